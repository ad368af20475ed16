// Pairs claims with payments under one arrangement.
import ./arrangement { Arrangement }
import ./id { Id }
import ./index { Index, Pair }

// Pairs each claim with the first of its candidates that agrees, if there is one.
pub simd fn pair_up(
  claims: [Id],
  payments: Index,
  candidates: [Pair],
  arrangement: Arrangement,
) -> List<Pair> {
  tested claim every pair in result { agrees(pair, claims, payments, arrangement) }

  var pairs = List<Pair>(), last_claim_at = -1
  pairs.reserve(claims.size)
  for pair in candidates {
    is_same = arrangement.apply(claims[pair.claim_at]) == payments.ids[pair.payment_at]
    if is_same and pair.claim_at > last_claim_at {
      pairs.push(pair)
      last_claim_at = pair.claim_at
    }
  }

  pairs
}

// All sixteen bytes agree after rearranging.
pub spec fn agrees(pair: Pair, claims: [Id], payments: Index, arrangement: Arrangement) -> Bool {
  pair.claim_at < claims.size and pair.payment_at < payments.ids.size and every k in 0..16 {
    payments.ids[pair.payment_at][k] == claims[pair.claim_at][Int(arrangement.sources[k])]
  }
}
