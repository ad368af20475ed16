// Tries the whole catalog on each claim and the few payments that it may match.
import masks
import ./arrangement { catalog }
import ./id { Id, id_size }
import ./id_set { lookahead }
import ./index { Index, Pair }
import ./row { Row, shuffle }

// Returns how many claims each arrangement matches, in the catalog's order.
pub simd fn count_matches(claims: [Id], payments: Index, candidates: [Pair]) -> List<Size> {
  var fits = List.filled(claims.size, u64(0))
  for i, pair in candidates {
    if candidates.get(i + 2 * lookahead) is some(later) { payments.prefetch(later.payment_at) }
    fits[pair.claim_at] |= fitting(claims[pair.claim_at], payments.id_at(pair.payment_at))
  }

  var scores = List.filled(catalog.size, Size(0))
  for all in fits {
    var left = all
    while left != 0 {
      scores[masks.first_set_bit(left)] += 1
      left = masks.clear_first_set_bit(left)
    }
  }

  scores
}

// Returns a bit for each arrangement that turns one identifier into the other.
inline fn fitting(from: Id, to: Id) -> u64 {
  var fits = u64.max_value()
  for n in 0..trial_count {
    moved = shuffle(from, trials[n].sources)
    agreed = masks.bitmask_x16(k => moved[k] == to[k])
    fits &= trials[n].by_first_half[agreed & 255] & trials[n].by_second_half[agreed >> 8]
  }

  fits
}

// In the whole catalog, each byte comes from one of only a few places. So a few shuffles try them
// all, and each byte that then differs rules out the arrangements that take it from that place.
// Given a bit for each of eight bytes that agreed, a table has a bit for each arrangement that's
// left.
type Trial { sources: Row, by_first_half: [u64; 256], by_second_half: [u64; 256] }

const sources_by_byte: List<List<u8>> =
  List.filled_by(id_size, k => Set.of(catalog.map(each => u8(each.sources[k]))).keys())

const trial_count = sources_by_byte.map(sources => sources.size).max() else 0
const trials: List<Trial> = List.filled_by(trial_count, n => Trial(n))

fn Trial.new(n: Size) -> Trial {
  var sources = [u8(0); id_size]
  for k, choices in sources_by_byte { sources[k] = choices[n % choices.size] }
  Trial { sources, by_first_half: survivors(sources, 0), by_second_half: survivors(sources, 8) }
}

fn survivors(sources: Row, first: Size) -> [u64; 256] {
  var left = [(u64(1) << catalog.size) - 1; 256]
  for k in first..first + 8 {
    var takers: u64 = 0
    for at, arrangement in catalog {
      if arrangement.sources[k] == sources[k] { takers |= u64(1) << at }
    }

    for agreed in 0..256 {
      if ((agreed >> (k - first)) & 1) == 0 { left[agreed] &= ~takers }
    }
  }

  left
}
