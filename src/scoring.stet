// Tries the whole catalog on a claim and a payment at once.
import masks
import ./arrangement { Arrangement, catalog }
import ./id { Id, id_size }
import ./row { Row, half, lanes, shuffle, twice }

// Given a bit for each arrangement that matches each claim, returns how many claims each
// arrangement matches, in the catalog's order. It's quickest if most have just the bit of
// `likely_at`.
pub inline fn tally(fits: [u64], likely_at: Size) -> List<Size> {
  var scores = List.filled(catalog.size, Size(0))
  likely = u64(1) << likely_at
  scores[likely_at] = fits.count(all => (all & likely) != 0)
  for all in fits {
    var left = all & ~likely
    while left != 0 {
      scores[masks.first_set_bit(left)] += 1
      left = masks.clear_first_set_bit(left)
    }
  }

  scores
}

// Returns a bit for each arrangement that turns one identifier into the other.
pub inline fn fitting(from: Id, to: Id) -> u64 {
  (source, target) = (twice(from), twice(to))
  var fits = u64.max_value()
  for n in 0..trial_count {
    moved = shuffle(source, trials[n].sources)
    agreed = masks.bitmask_x16(k => moved.load_le16(2 * k) == target.load_le16(2 * k))
    fits &= trials[n].by_first_half[agreed & 255] & trials[n].by_second_half[agreed >> 8]
  }

  fits
}

// In the whole catalog, each pair of bytes comes from one of only a few places. So a few shuffles
// try them all, two in each vector, and a pair that then differs rules out the arrangements that
// take it from that place. Given a bit for each pair that agreed, a table has one for each
// arrangement that's left.
type Trial { sources: Row, by_first_half: [u64; 256], by_second_half: [u64; 256] }

const pair_count = id_size / 2

fn sources_of_pair(arrangement: Arrangement, pair: Size) -> (u8, u8) {
  (arrangement.sources[2 * pair], arrangement.sources[2 * pair + 1])
}

const choices_by_pair: List<List<(u8, u8)>> = List.filled_by(
  pair_count,
  pair => Set.of(catalog.map(each => sources_of_pair(each, pair))).keys(),
)

const trial_count = 3
const trials: [Trial; trial_count] = build_trials()

fn build_trials() -> [Trial; trial_count] {
  require choices_by_pair.all(choices => choices.size <= 2 * trial_count)

  all = [(u64(1) << catalog.size) - 1; 256]
  var built = [Trial { sources: [0; lanes], by_first_half: all, by_second_half: all }; trial_count]
  for n, edit trial in built {
    try_choice(2 * n, edit trial.sources[..half], edit trial.by_first_half)
    try_choice(2 * n + 1, edit trial.sources[half..], edit trial.by_second_half)
  }

  built
}

fn try_choice(choice: Size, edit sources: [u8], edit left: [u64; 256]) {
  for pair, choices in choices_by_pair {
    tried = choices[choice % choices.size]
    (sources[2 * pair], sources[2 * pair + 1]) = tried

    var takers: u64 = 0
    for at, arrangement in catalog {
      if sources_of_pair(arrangement, pair) == tried { takers |= u64(1) << at }
    }

    for agreed in 0..256 {
      if ((agreed >> pair) & 1) == 0 { left[agreed] &= ~takers }
    }
  }
}
