import ./pairing { Pair }
import ./pattern { Pattern }
import ./source { Source }

const a = "000102030405060708090a0b0c0d0e0f"
const a_as_guid = "030201000504070608090a0b0c0d0e0f"
const b = "101112131415161718191a1b1c1d1e1f"
const b_as_guid = "131211101514171618191a1b1c1d1e1f"
const c = "202122232425262728292a2b2c2d2e2f"

fn reconcile(claims: [Str], payments: [Str]) -> Reconciliation {
  pattern = Pattern("x".repeat(32))
  Reconciliation(
    Export(Source.of(claims.join("\n").into_bytes()), pattern),
    Export(Source.of(payments.join("\n").into_bytes()), pattern),
  )
}

test "the best arrangement is used for every line, even one that another would match" {
  outcome = reconcile([a, b, c], [c, b_as_guid, a_as_guid, "?"])
  expect outcome.pairing == Pairing {
    pairs: [Pair { claim_at: 0, payment_at: 2 }, Pair { claim_at: 1, payment_at: 1 }],
    unmatched_claims: [2],
    unmatched_payments: [0],
  }

  expect outcome.summary() == """
    claims: 3 lines, 0 malformed, 0 duplicates
    payments: 4 lines, 1 malformed, 0 duplicates
    arrangement: reverse 1-4 5-6 7-8
    matched: 2 claims
    next best arrangement: 1 claim
    left over: 1 claim and 1 payment

    """
}

test "a tie pairs nothing, and duplicates don't break it" {
  outcome = reconcile([a, a, c], [a_as_guid, a_as_guid, a_as_guid, c])
  expect outcome.pairing is none
  expect outcome.summary() == """
    claims: 3 lines, 0 malformed, 1 duplicate
    payments: 4 lines, 0 malformed, 2 duplicates
    arrangement: none, because these 2 tie with 1 claim each
      unchanged
      reverse 1-4 5-6 7-8

    """
}

test "if nothing matches, everything is left over" {
  outcome = reconcile([a, b], [c])
  expect outcome.pairing == Pairing { pairs: [], unmatched_claims: [0, 1], unmatched_payments: [0] }
  expect outcome.summary().ends_with(
    "arrangement: none, because none matches any claim\nleft over: 2 claims and 1 payment\n"
  )
  expect reconcile([], []).verdict == :no_matches
}
