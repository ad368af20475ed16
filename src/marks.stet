// A set of whole numbers below some limit, with a bit for each.
import masks

pub type Marks { words: List<u64> }

pub spec fn Marks.holds(self, value: Int) -> Bool {
  0 <= value < 64 * @words.size and has_bit(@words[value / 64], value % 64)
}

pub fn Marks.below(limit: Size) -> Marks {
  claim every value: Int { not result.holds(value) }

  Marks { words: List.filled(limit.ceil_div(64), u64(0)) }
}

pub inline fn Marks.has(self, value: Size) -> Bool {
  claim result == @holds(value)

  ((@words[value / 64] >> (value % 64)) & 1) == 1
}

pub inline fn Marks.add(edit self, value: Size) {
  claim every other: Int { @holds(other) == (other == value or (old self).holds(other)) }

  @words[value / 64] |= u64(1) << (value % 64)
}

pub inline fn Marks.prefetch(self, value: Size) { @words.prefetch(value / 64) }

// Returns the values in `start..end` that aren't in the set.
pub fn Marks.missing(self, start: Size, end: Size) -> List<Size> {
  proved require start <= end
  claim every at: Size {
    result.count_of(at) == Int(start <= at < end and not @holds(at))
  }

  var found = List<Size>()
  for word in start / 64..end.ceil_div(64) {
    invariant every at: Size {
      found.count_of(at) == Int(start <= at < end and at < 64 * word and not @holds(at))
    }

    var bits = ~@words[word]
    while bits != 0 {
      invariant every k in 0..64 { not (has_bit(bits, k) and has_bit(@words[word], k)) }
      invariant every at: Size {
        is_passed = at / 64 < word or (at / 64 == word and not has_bit(bits, at % 64))
        found.count_of(at) == Int(start <= at < end and is_passed and not @holds(at))
      }

      value = 64 * word + masks.first_set_bit(bits)
      if start <= value < end { found.push(value) }
      bits = masks.clear_first_set_bit(bits)
    }
  }

  found
}

test "agrees with a plain list" (added: List<u8>, start: u8, count: u8) {
  var marks = Marks.below(512)
  for value in added { marks.add(value) }
  asked = List.filled_by(count, i => start + i)
  absent = asked.filter(value => not added.any(each => each == value))
  expect marks.missing(start, Int(start) + count) == absent
  expect asked.filter(value => not marks.has(value)) == absent
}
