// A set of payments' positions, with a bit for each.
import masks

pub type Marks { words: List<u64> }

pub fn Marks.below(limit: Size) -> Marks {
  Marks { words: List.filled(limit.ceil_div(64), u64(0)) }
}

pub inline fn Marks.has(self, position: Size) -> Bool {
  ((@words[position / 64] >> (position % 64)) & 1) == 1
}

pub inline fn Marks.add(edit self, position: Size) {
  @words[position / 64] |= u64(1) << (position % 64)
}

// Returns which of the `count` positions from `start` on aren't in the set.
pub fn Marks.missing(self, start: Size, count: Size) -> List<Size> {
  require start % 64 == 0

  var found = List<Size>()
  for first in start..start + count by 64 {
    var bits = ~@words[first / 64]
    while bits != 0 and first + masks.first_set_bit(bits) < start + count {
      found.push(first + masks.first_set_bit(bits))
      bits = masks.clear_first_set_bit(bits)
    }
  }

  found
}

test "agrees with a plain list" (added: List<u8>, count: u8) {
  var marks = Marks.below(64 + 256)
  for position in added { marks.add(position) }
  asked = List.filled_by(count, i => 64 + i)
  absent = asked.filter(position => not added.any(each => each == position))
  expect marks.missing(64, count) == absent
  expect asked.filter(position => not marks.has(position)) == absent
}
