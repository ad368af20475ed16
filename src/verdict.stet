// The rule that chooses an arrangement, from how many claims each one matches.

// An arrangement is named by its position in the catalog.
pub type Verdict =
  | chosen(Size)
  | beaten(named: Size, best: Size)
  | tie(leaders: List<Size>, settled_on: Size?)
  | no_matches

// The claims are paired under this one. There's none if the winner beat the named arrangement.
pub fn Verdict.arrangement_used(self) -> Size? {
  match self {
    :chosen(winner) => winner
    :tie(_, settled_on) => settled_on
    :beaten(_, _) | :no_matches => none
  }
}

// Some claims match, but there's no saying which are paired and which are left over.
pub fn Verdict.is_unresolved(self) -> Bool { self is :beaten(_, _) | :tie(_, none) }

// `named` is the only arrangement that the user will accept.
pub fn decide(scores: [Size], named: Size?) -> Verdict {
  claim (result is :no_matches) == every score in scores { score == 0 }

  // No other arrangement matches as many claims as an outright winner.
  claim if result is :chosen(winner) | :beaten(_, winner) {
    winner < scores.size
      and every other in 0..scores.size { other == winner or scores[other] < scores[winner] }
  }

  // It's chosen unless the user named another.
  claim if result is :chosen(winner) { named is none or named == winner }
  claim if result is :beaten(loser, winner) { named == loser and loser != winner }

  // A tie has at least two different arrangements, and is exactly those that nothing beats.
  claim if result is :tie(leaders, _) {
    leaders.size >= 2 and every i in 1..leaders.size { leaders[i - 1] < leaders[i] }
  }

  claim if result is :tie(leaders, _) {
    every leader in leaders {
      leader < scores.size and every score in scores { score <= scores[leader] }
    }
  }

  claim if result is :tie(leaders, _) {
    every other in 0..scores.size { leaders.has(other) or scores[other] < scores[leaders[0]] }
  }

  // A tie is settled exactly if the user named one of its arrangements, and then on that one.
  claim if result is :tie(leaders, settled_on) {
    if named is some(at) and leaders.has(at) { settled_on == named } else { settled_on is none }
  }

  best = scores.max() else return :no_matches
  if best == 0 { return :no_matches }

  var leaders = List<Size>()
  for position, score in scores {
    invariant every other in 0..position { leaders.has(other) or scores[other] < best }

    if score == best { leaders.push(position) }
  }

  if leaders is [winner] {
    return if named is some(at) and at != winner { :beaten(at, winner) } else { :chosen(winner) }
  }

  is_settled = named is some(at) and leaders.has(at)
  :tie(leaders, if is_settled { named } else { none })
}

expect decide([3, 4, 3], none) == :chosen(1)
expect decide([3, 4, 3], 1) == :chosen(1)
expect decide([3, 4, 3], 0) == :beaten(0, 1)
expect decide([4, 3, 4, 4], none) == :tie([0, 2, 3], none)
expect decide([4, 3, 4, 4], 1) == :tie([0, 2, 3], none)
expect decide([4, 3, 4, 4], 2) == :tie([0, 2, 3], 2)
expect decide([0, 0], none) == :no_matches
expect decide([0, 0], 0) == :no_matches
