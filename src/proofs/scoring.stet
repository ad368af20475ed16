// Why three trials decide the whole catalog. The build checks the tables, entry by entry.
part of scoring

// The trial takes its pair `k` from where the arrangement does.
fn Trial.tries(self, arrangement: Arrangement, k: Int) -> Bool {
  0 <= k < 2 * pair_count
    and @sources[2 * k] == arrangement.sources[2 * (k % pair_count)]
    and @sources[2 * k + 1] == arrangement.sources[2 * (k % pair_count) + 1]
}

spec fn pair_agrees(arrangement: Arrangement, from: Id, to: Id, pair: Int) -> Bool {
  0 <= pair < pair_count
    and to[2 * pair] == from[Int(arrangement.sources[2 * pair])]
    and to[2 * pair + 1] == from[Int(arrangement.sources[2 * pair + 1])]
}

spec fn Trial.allows(self, arrangement: Arrangement, from: Id, to: Id) -> Bool {
  every k in 0..2 * pair_count {
    if @tries(arrangement, k) { pair_agrees(arrangement, from, to, k % pair_count) }
  }
}

fn Trial.has_tables_for(self, arrangement: Arrangement, at: Int) -> Bool {
  0 <= at < 64 and every agreed in 0..256 {
    (((@by_first_half[agreed] >> at) & 1) == 1)
        == ((@tried_bits(arrangement, 0) & ~u8(agreed)) == 0)
      and (((@by_second_half[agreed] >> at) & 1) == 1)
        == ((@tried_bits(arrangement, 8) & ~u8(agreed)) == 0)
  }
}

fn Trial.tried_bits(self, arrangement: Arrangement, first: u8) -> u8 {
  claim every k in 0..8 { has_bit(result, k) == @tries(arrangement, first + k) }

  u8.wrap(masks.bitmask_x16(k => @tries(arrangement, Int(first) + k)))
}

fn try_every_pair(all: [Trial; trial_count], arrangement: Arrangement) -> Bool {
  every pair in 0..pair_count {
    any n in 0..trial_count {
      all[n].tries(arrangement, pair) or all[n].tries(arrangement, pair + pair_count)
    }
  }
}

fn are_right_for(all: [Trial; trial_count], arrangements: [Arrangement]) -> Bool {
  every at in 0..arrangements.size {
    try_every_pair(all, arrangements[at])
      and every n in 0..trial_count { all[n].has_tables_for(arrangements[at], at) }
  }
}

proof fn tables_decide(trial: Trial, arrangement: Arrangement, at: Size, agreed: u16) {
  require trial.has_tables_for(arrangement, at)
  claim has_bit(trial.by_first_half[agreed & 255] & trial.by_second_half[agreed >> 8], at)
    == every k in 0..16 {
      if trial.tries(arrangement, k) { has_bit(agreed, k) }
    }

  (first, second) = (trial.tried_bits(arrangement, 0), trial.tried_bits(arrangement, 8))
  prove has_bit(trial.by_first_half[agreed & 255], at) == ((first & ~u8(agreed & 255)) == 0)
}

proof fn trials_decide(all: [Trial; trial_count], arrangement: Arrangement, from: Id, to: Id) {
  require try_every_pair(all, arrangement)
  claim arrangement.agrees(from, to)
    == every n in 0..trial_count { all[n].allows(arrangement, from, to) }

  if every n in 0..trial_count { all[n].allows(arrangement, from, to) } {
    prove every pair in 0..pair_count { pair_agrees(arrangement, from, to, pair) }
    prove every k in 0..16 { to[k] == from[Int(arrangement.sources[k])] } by {
      prove pair_agrees(arrangement, from, to, k / 2)
    }
  }
}
