// What's known once every claim has been read: the counts, the verdict and the unpaired lines.
import ./arrangement { catalog }
import ./cross_reference { CrossReference }
import ./export { Export, counts_add_up }
import ./verdict { Verdict, decide }

pub type Reconciliation {
  pub readonly claims: Export,
  pub readonly payments: Export,
  pub readonly scores: List<Size>,  // These are in the catalog's order.
  pub readonly verdict: Verdict,
  pub readonly cross_reference: ProofOnly<CrossReference>,
}
  // Every pair agrees in all sixteen bytes under one arrangement, which is the verdict's.
  claim if @verdict.arrangement_used() is some(used) { @cross_reference.agrees_under(used) }

  // Every identifier that agrees with a payment under that arrangement is paired.
  claim if @verdict.arrangement_used() is some(used) { @cross_reference.misses_nothing_under(used) }

  claim @scores.size == catalog.size
    and every at, score in @scores { score == @cross_reference.score(@claims, at) }

  // Nothing is paired if the named arrangement is beaten, or if a tie isn't settled.
  claim if @verdict is :beaten(_, _) | :tie(_, none) | :no_matches {
    @cross_reference.matches.size == 0
  }

  claim @cross_reference.has_no_payment_twice()
  claim @claims.lists_each_line_once(@cross_reference.claim_numbers())
  claim @payments.lists_each_line_once(@cross_reference.payment_numbers())

  // A line is listed as a duplicate only if it's a repeat, and as a leftover only if it isn't.
  claim every each in @payments.remainders { each.is_true_of(@cross_reference.payment_lines) }

  // The pairs and the leftover claims add up to the distinct claims.
  claim @cross_reference.matches.size + @claims.leftover_lines() == @claims.distinct_lines()

// The full counts call for pairs under `right`, or for no pairs if that's none.
pub data WrongGuess { right: Size? }

// `guess` is the arrangement that the claims were paired under, or none if nothing was paired.
pub fn Reconciliation.new(
  take claims: Export,
  take payments: Export,
  take scores: List<Size>,
  named: Size?,
  guess: Size?,
  cross_reference: ProofOnly<CrossReference>,
) -> Reconciliation {
  proved require cross_reference.agrees_under(guess)
  proved require cross_reference.misses_nothing_under(guess)
  proved require scores.size == catalog.size
    and every at, score in scores { score == cross_reference.score(claims, at) }
  proved require cross_reference.has_no_payment_twice()
  proved require claims.lists_each_line_once(cross_reference.claim_numbers())
  proved require payments.lists_each_line_once(cross_reference.payment_numbers())
  proved require every each in payments.remainders {
    each.is_true_of(cross_reference.payment_lines)
  }

  claim if succeeds { result.verdict == decide(result.scores, named) }

  // The pairs were made under the verdict's arrangement, and there are none if it has none.
  claim if succeeds {
    match result.verdict {
      :chosen(winner) => guess == winner
      :tie(_, settled_on) => guess == settled_on
      :beaten(_, _) | :no_matches => guess is none
    }
  }

  proof counts_add_up(claims, cross_reference.claim_numbers())
  verdict = decide(scores, named)
  right = verdict.arrangement_used()
  if right != guess { fail WrongGuess { right } }
  Reconciliation { claims, payments, scores, verdict, cross_reference }
}

pub fn Reconciliation.summary(self) -> Text {
  var lines: List<Text> = [describe(@claims), describe(@payments)]
  match @verdict {
    :chosen(winner) => lines.push("arrangement: {catalog[winner].name}")
    :beaten(named, best) => {
      lines.push("arrangement: none, because the named one is beaten")
      lines.push("named: {catalog[named].name}, with {@scores[named].with_noun("claim")}")
      lines.push("best: {catalog[best].name}, with {@scores[best].with_noun("claim")}")
    }
    :tie(leaders, settled_on) => {
      reason = "because these {leaders.size} tie with {@scores[leaders[0]].with_noun("claim")} each"
      if settled_on is some(named) {
        lines.push("arrangement: {catalog[named].name}")
        lines.push("settled as named, {reason}")
      } else {
        lines.push("arrangement: none, {reason}")
      }

      for leader in leaders { lines.push("  {catalog[leader].name}") }
    }
    :no_matches => lines.push("arrangement: none, because none matches any claim")
  }

  if @verdict.arrangement_used() is some(used) {
    next_best = @scores.sorted()[@scores.size - 2]
    lines.push("matched: {@scores[used].with_noun("claim")}")
    lines.push("next best arrangement: {next_best.with_noun("claim")}")
  }

  if not @verdict.is_unresolved() {
    claims = @claims.unmatched_count().with_noun("claim")
    payments = @payments.unmatched_count().with_noun("payment")
    lines.push("left over: {claims} and {payments}")
  }

  lines.join("\n") + "\n"
}

fn describe(export: Export) -> Text {
  lines = export.line_count.with_noun(if export.format.is_csv() { "record" } else { "line" })
  malformed = export.malformed_count().with_commas()
  duplicates = export.duplicate_count().with_noun("duplicate")
  "{export.format.side.name}: {lines}, {malformed} malformed, {duplicates}"
}
