// Pairs claims with payments under one arrangement.
import ./arrangement { Arrangement }
import ./id_set { IdSet, lookahead }

// These hold positions among each export's distinct identifiers, and are in the export's order.
pub data Pair { claim_at: Size, payment_at: Size }
pub data Pairing { pairs: List<Pair>, unmatched_claims: List<Size>, unmatched_payments: List<Size> }

pub simd fn pair_up(claims: IdSet, payments: IdSet, arrangement: Arrangement) -> Pairing {
  claim every pair in result.pairs { agrees(pair, claims, payments, arrangement) }
  claim result.pairs.size + result.unmatched_claims.size == claims.ids.size

  var pairs = List<Pair>(), unmatched_claims = List<Size>()
  var is_paired = List.filled(payments.ids.size, false)
  for claim_at, id in claims.ids {
    if claims.ids.get(claim_at + lookahead) is some(later) {
      payments.prefetch(arrangement.apply(later))
    }

    if payments.find(arrangement.apply(id)) is some(payment_at) {
      pairs.push(Pair { claim_at, payment_at })
      is_paired[payment_at] = true
    } else {
      unmatched_claims.push(claim_at)
    }
  }

  var unmatched_payments = List<Size>()
  for payment_at, paired in is_paired {
    if not paired { unmatched_payments.push(payment_at) }
  }

  Pairing { pairs, unmatched_claims, unmatched_payments }
}

// All sixteen bytes agree after rearranging.
pub spec fn agrees(pair: Pair, claims: IdSet, payments: IdSet, arrangement: Arrangement) -> Bool {
  pair.claim_at < claims.ids.size and pair.payment_at < payments.ids.size and every k in 0..16 {
    payments.ids[pair.payment_at][k] == claims.ids[pair.claim_at][Int(arrangement.sources[k])]
  }
}
