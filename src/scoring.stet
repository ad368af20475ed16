// Tries the whole catalog on a claim and a payment at once.
part proofs/scoring

import masks
import ./arrangement { Arrangement, catalog }
import ./id { Id, id_size }
import ./vector { Vector, half, lanes, shuffle, twice }

// Given a bit for each arrangement that matches each claim, returns how many claims each
// arrangement matches, in the catalog's order. It's quickest if most have just the bit of
// `likely_at`.
pub inline fn tally(fits: [u64], likely_at: Size) -> List<Size> {
  claim result.size == catalog.size
  claim every at in 0..catalog.size { result[at] == fits.count(all => has_bit(all, at)) }

  var scores = List.filled(catalog.size, Size(0))
  likely = u64(1) << likely_at
  scores[likely_at] = fits.count(all => (all & likely) != 0)
  for i, all in fits {
    invariant every at in 0..catalog.size {
      scores[at]
        == fits[..if at == likely_at { fits.size } else { i }].count(each => has_bit(each, at))
    }

    var left = all & ~likely
    while left != 0 {
      invariant every at in 0..catalog.size {
        scores[at] + Int(has_bit(left, at))
          == fits[..if at == likely_at { fits.size } else { i + 1 }].count(
            each => has_bit(each, at)
          )
      }

      scores[masks.first_set_bit(left)] += 1
      left = masks.clear_first_set_bit(left)
    }
  }

  scores
}

// Returns a bit for each arrangement that turns one identifier into the other.
pub inline fn fitting(from: Id, to: Id) -> u64 {
  claim every at, arrangement in catalog { has_bit(result, at) == arrangement.agrees(from, to) }

  prove are_right_for(trials.all, catalog)
  var fits = u64.max_value()
  for n in 0..trial_count {
    invariant every at, arrangement in catalog {
      has_bit(fits, at) == every m in 0..n { trials.all[m].allows(arrangement, from, to) }
    }

    fits &= trials.all[n].survivors(from, to)
  }

  prove every at, arrangement in catalog { has_bit(fits, at) == arrangement.agrees(from, to) } by {
    trials_decide(trials.all, arrangement, from, to)
  }

  fits
}

// In the whole catalog, each pair of bytes comes from one of only a few places. So a few shuffles
// try them all, two in each vector, and a pair that then differs rules out the arrangements that
// take it from that place. Given a bit for each pair that agreed, a table has one for each
// arrangement that's left.
type Trial { sources: Vector, by_first_half: [u64; 256], by_second_half: [u64; 256] }

const pair_count = id_size / 2

inline fn Trial.survivors(self, from: Id, to: Id) -> u64 {
  proved require every at, arrangement in catalog { at < 64 and @has_tables_for(arrangement, at) }
  claim every at, arrangement in catalog { has_bit(result, at) == @allows(arrangement, from, to) }

  agreed = @agreed_pairs(from, to)
  left = @by_first_half[agreed & 255] & @by_second_half[agreed >> 8]
  prove every at, arrangement in catalog {
    has_bit(left, at) == @allows(arrangement, from, to)
  } by {
    tables_decide(self, arrangement, at, agreed)
  }

  left
}

inline fn Trial.agreed_pairs(self, from: Id, to: Id) -> u16 {
  claim every arrangement in catalog {
    every k in 0..2 * pair_count {
      if @tries(arrangement, k) {
        has_bit(result, k) == pair_agrees(arrangement, from, to, k % pair_count)
      }
    }
  }

  (moved, target) = (shuffle(twice(from), @sources), twice(to))

  masks.bitmask_x16(k => moved.load_le16(2 * k) == target.load_le16(2 * k))
}

fn sources_of_pair(arrangement: Arrangement, pair: Size) -> (u8, u8) {
  (arrangement.sources[2 * pair], arrangement.sources[2 * pair + 1])
}

const choices_by_pair: List<List<(u8, u8)>> = List.filled_by(
  pair_count,
  pair => Set.of(catalog.map(each => sources_of_pair(each, pair))).keys(),
)

const trial_count = 3
type Trials { all: [Trial; trial_count] } where are_right_for(all, catalog)
const trials = Trials { all: build_trials() }

fn build_trials() -> [Trial; trial_count] {
  require choices_by_pair.all(choices => choices.size <= 2 * trial_count)

  all = [(u64(1) << catalog.size) - 1; 256]
  var built = [Trial { sources: [0; lanes], by_first_half: all, by_second_half: all }; trial_count]
  for n, edit trial in built {
    try_choice(2 * n, edit trial.sources[..half], edit trial.by_first_half)
    try_choice(2 * n + 1, edit trial.sources[half..], edit trial.by_second_half)
  }

  built
}

fn try_choice(choice: Size, edit sources: [u8], edit left: [u64; 256]) {
  for pair, choices in choices_by_pair {
    tried = choices[choice % choices.size]
    (sources[2 * pair], sources[2 * pair + 1]) = tried

    var takers: u64 = 0
    for at, arrangement in catalog {
      if sources_of_pair(arrangement, pair) == tried { takers |= u64(1) << at }
    }

    for agreed in 0..256 {
      if ((agreed >> pair) & 1) == 0 { left[agreed] &= ~takers }
    }
  }
}
