// A set of payments' positions, with a bit for each.
import masks

pub type Marks { words: List<u64> }

pub spec fn Marks.holds(self, position: Int) -> Bool {
  0 <= position < 64 * @words.size and has_bit(@words[position / 64], position % 64)
}

pub fn Marks.below(limit: Size) -> Marks {
  claim every position: Int { not result.holds(position) }

  Marks { words: List.filled(limit.ceil_div(64), u64(0)) }
}

pub inline fn Marks.has(self, position: Size) -> Bool {
  claim result == @holds(position)

  ((@words[position / 64] >> (position % 64)) & 1) == 1
}

pub inline fn Marks.add(edit self, position: Size) {
  claim every other: Int {
    @holds(other) == (other == position or (old self).holds(other))
  }

  @words[position / 64] |= u64(1) << (position % 64)
}

pub inline fn Marks.prefetch(self, position: Size) { @words.prefetch(position / 64) }

// Returns the positions in `start..end` that aren't in the set.
pub fn Marks.missing(self, start: Size, end: Size) -> List<Size> {
  proved require start <= end
  claim every at: Size {
    result.count_of(at) == Int(start <= at < end and not @holds(at))
  }

  var found = List<Size>()
  for word in start / 64..end.ceil_div(64) {
    invariant every at: Size {
      found.count_of(at) == Int(start <= at < end and at < 64 * word and not @holds(at))
    }

    var bits = ~@words[word]
    while bits != 0 {
      invariant every k in 0..64 { not (has_bit(bits, k) and has_bit(@words[word], k)) }
      invariant every at: Size {
        is_passed = at / 64 < word or (at / 64 == word and not has_bit(bits, at % 64))
        found.count_of(at) == Int(start <= at < end and is_passed and not @holds(at))
      }

      position = 64 * word + masks.first_set_bit(bits)
      if start <= position < end { found.push(position) }
      bits = masks.clear_first_set_bit(bits)
    }
  }

  found
}

test "agrees with a plain list" (added: List<u8>, start: u8, count: u8) {
  var marks = Marks.below(512)
  for position in added { marks.add(position) }
  asked = List.filled_by(count, i => start + i)
  absent = asked.filter(position => not added.any(each => each == position))
  expect marks.missing(start, Int(start) + count) == absent
  expect asked.filter(position => not marks.has(position)) == absent
}
