// Pairs claims with payments under one arrangement, and scores the whole catalog on the way.
import ./arrangement { catalog }
import ./id { Id }
import ./id_set { lookahead }
import ./index { Index, Pair }
import ./scoring { fitting, tally }

// The pairs are in the claims' order, and the scores in the catalog's.
pub data Pairing { pairs: List<Pair>, scores: List<Size> }

// Pairs each claim with the first payment that agrees, if there is one.
pub simd fn pair_up(claims: [Id], payments: Index, arrangement_at: Size) -> Pairing {
  require arrangement_at < catalog.size
  claim every pair in result.pairs { agrees(pair, claims, payments.ids, arrangement_at) }
  claim is_in_order(result.pairs)

  arrangement = catalog[arrangement_at]
  candidates = payments.candidates(claims)
  nobody: Size = payments.ids.size
  var fits = List.filled(claims.size, u64(0)), partners = List.filled(claims.size, nobody)
  for i, pair in candidates {
    invariant every at in 0..claims.size {
      partners[at] == nobody
        or agrees(
          Pair { claim_at: at, payment_at: partners[at] },
          claims,
          payments.ids,
          arrangement_at,
        )
    }

    if candidates.get(i + lookahead) is some(later) { payments.ids.prefetch(later.payment_at) }
    (claimed, paid) = (claims[pair.claim_at], payments.ids[pair.payment_at])
    fits[pair.claim_at] |= fitting(claimed, paid)
    offered = if arrangement.turns(claimed, paid) { pair.payment_at } else { nobody }
    partners[pair.claim_at] = min(partners[pair.claim_at], offered)
  }

  var pairs = List<Pair>()
  pairs.reserve(claims.size)
  for claim_at, payment_at in partners {
    invariant is_in_order(pairs) and every pair in pairs { pair.claim_at < claim_at }
    invariant every pair in pairs { agrees(pair, claims, payments.ids, arrangement_at) }

    if payment_at < nobody { pairs.push(Pair { claim_at, payment_at }) }
  }

  Pairing { pairs, scores: tally(fits, arrangement_at) }
}

pub spec fn agrees(pair: Pair, claims: [Id], payments: [Id], arrangement_at: Size) -> Bool {
  pair.claim_at < claims.size
    and pair.payment_at < payments.size
    and arrangement_at < catalog.size
    and catalog[arrangement_at].agrees(claims[pair.claim_at], payments[pair.payment_at])
}

pub spec fn is_in_order(pairs: [Pair]) -> Bool {
  every j in 0..pairs.size {
    every i in 0..j { pairs[i].claim_at < pairs[j].claim_at }
  }
}
