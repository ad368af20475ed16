// The whole job, from two exports to the pairs and the leftovers.
import parallel
import ./arrangement { catalog }
import ./export { Export }
import ./index { Index, Part }
import ./pairing { Pairing, agrees, pair_up }
import ./scoring
import ./verdict { Verdict, decide }

pub type Reconciliation {
  pub readonly claims: Export,
  pub readonly payments: Export,
  pub readonly scores: List<Size>,  // These are in the catalog's order.
  pub readonly verdict: Verdict,
  pub readonly pairing: Pairing?,
}
  // Nothing is paired after a tie.
  claim (@pairing is none) == (@verdict is :tie(_))

  // Every pair agrees under one arrangement, which is the chosen one.
  claim if @pairing is some(pairing) {
    every pair in pairing.pairs {
      @verdict is :chosen(winner)
        and winner < catalog.size
        and agrees(pair, @claims.distinct, @payments.distinct, catalog[winner])
    }
  }

pub fn Reconciliation.new(take claims: Export, take payments: Export) -> Reconciliation {
  claim result.verdict == decide(result.scores)

  index = Index(parallel.map(payments.blocks, block => Part(block)))
  parts = parallel.map(claims.distinct.ids.chunks(4096).list(), ids => {
    scoring.count_matches(ids, index, index.candidates(ids))
  })

  scores: List<Size> = List.filled_by(catalog.size, at => parts.sum(part => part[at]))
  verdict = decide(scores)
  pairing: Pairing? = match verdict {
    :chosen(winner) => pair_up(claims.distinct, payments.distinct, catalog[winner])
    :no_matches => Pairing {
      pairs: [],
      unmatched_claims: List.filled_by(claims.first_lines.size, i => i),
      unmatched_payments: List.filled_by(payments.first_lines.size, i => i),
    }
    :tie(_) => none
  }

  Reconciliation { claims, payments, scores, verdict, pairing }
}

pub fn Reconciliation.summary(self) -> Text {
  var lines: List<Text> = ["claims: {describe(@claims)}", "payments: {describe(@payments)}"]
  match @verdict {
    :chosen(winner) => {
      next_best = @scores.sorted()[@scores.size - 2]
      lines.push("arrangement: {catalog[winner].name}")
      lines.push("matched: {@scores[winner].with_noun("claim")}")
      lines.push("next best arrangement: {next_best.with_noun("claim")}")
    }
    :tie(leaders) => {
      each_matches = @scores[leaders[0]].with_noun("claim")
      lines.push("arrangement: none, because these {leaders.size} tie with {each_matches} each")
      for leader in leaders { lines.push("  {catalog[leader].name}") }
    }
    :no_matches => lines.push("arrangement: none, because none matches any claim")
  }

  if @pairing is some(pairing) {
    claims = pairing.unmatched_claims.size.with_noun("claim")
    payments = pairing.unmatched_payments.size.with_noun("payment")
    lines.push("left over: {claims} and {payments}")
  }

  lines.join("\n") + "\n"
}

fn describe(export: Export) -> Text {
  lines = export.line_count().with_noun("line")
  duplicates = export.duplicates.size.with_noun("duplicate")
  "{lines}, {export.malformed_count().with_commas()} malformed, {duplicates}"
}
