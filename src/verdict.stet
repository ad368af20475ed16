// The rule that chooses an arrangement, from how many claims each one matches.

// An arrangement is named by its position in the catalog.
pub type Verdict = chosen(Size) | tie(List<Size>) | no_matches

pub fn Verdict.winner(self) -> Size? {
  if self is :chosen(winner) { winner } else { none }
}

pub fn decide(scores: [Size]) -> Verdict {
  claim (result is :no_matches) == every score in scores { score == 0 }

  // No other arrangement matches as many claims as the chosen one.
  claim if result is :chosen(winner) {
    winner < scores.size
      and every other in 0..scores.size { other == winner or scores[other] < scores[winner] }
  }

  // A tie has at least two different arrangements, and is exactly those that nothing beats.
  claim if result is :tie(leaders) {
    leaders.size >= 2 and every i in 1..leaders.size { leaders[i - 1] < leaders[i] }
  }

  claim if result is :tie(leaders) {
    every leader in leaders {
      leader < scores.size and every score in scores { score <= scores[leader] }
    }
  }

  claim if result is :tie(leaders) {
    every other in 0..scores.size { leaders.has(other) or scores[other] < scores[leaders[0]] }
  }

  best = scores.max() else return :no_matches
  if best == 0 { return :no_matches }

  var leaders = List<Size>()
  for position, score in scores {
    invariant every other in 0..position { leaders.has(other) or scores[other] < best }

    if score == best { leaders.push(position) }
  }

  if leaders is [winner] { :chosen(winner) } else { :tie(leaders) }
}

expect decide([3, 4, 3]) == :chosen(1)
expect decide([4, 3, 4, 4]) == :tie([0, 2, 3])
expect decide([0, 0]) == :no_matches
