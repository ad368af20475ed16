import ./dry_run { DryRun }
import ./samples { a, a_as_guid, b, b_as_guid, bare, c }

fn reconcile(claims: [Str], payments: [Str]) -> DryRun {
  DryRun(claims.join("\n"), payments.join("\n"), bare)
}

fn unmatched(export: Export) -> List<Size> {
  export.remainders.flat_map(remainder => remainder.unmatched.map(line => line.number))
}

test "the best arrangement is used for every line, even one that another would match" {
  run = reconcile([a, b, c], [c, b_as_guid, a_as_guid, "?"])
  expect run.pairs == "1,{a},3,{a_as_guid}\n2,{b},2,{b_as_guid}\n".bytes
  expect unmatched(run.reconciliation.claims) == [3]
  expect unmatched(run.reconciliation.payments) == [1]
  expect run.summary() == """
    claims: 3 lines, 0 malformed, 0 duplicates
    payments: 4 lines, 1 malformed, 0 duplicates
    arrangement: reverse 1-4 5-6 7-8
    matched: 2 claims
    next best arrangement: 1 claim
    left over: 1 claim and 1 payment

    """
}

test "a tie pairs nothing, and duplicates don't break it" {
  run = reconcile([a, a, c], [a_as_guid, a_as_guid, a_as_guid, c])
  expect run.pairs == []
  expect run.summary() == """
    claims: 3 lines, 0 malformed, 1 duplicate
    payments: 4 lines, 0 malformed, 2 duplicates
    arrangement: none, because these 2 tie with 1 claim each
      unchanged
      reverse 1-4 5-6 7-8

    """
}

test "if nothing matches, everything is left over" {
  run = reconcile([a, b], [c])
  expect run.pairs == []
  expect unmatched(run.reconciliation.claims) == [1, 2]
  expect unmatched(run.reconciliation.payments) == [1]
  expect run.summary().ends_with(
    "arrangement: none, because none matches any claim\nleft over: 2 claims and 1 payment\n"
  )
  expect reconcile([], []).reconciliation.verdict == :no_matches
}
