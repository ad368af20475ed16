// Pairs claims with payments under one arrangement, and scores the whole catalog on the way.
import ./arrangement { catalog }
import ./cross_reference { count_paid, is_first_paid_at, is_paid, is_paid_at, pays }
import ./id { Id }
import ./id_set { lookahead }
import ./index { Index, Pair, has_pair }
import ./scoring { fitting, tally }
import ./shard { Listing, are_in_order, is_first }

// The pairs are in the claims' order, and the scores in the catalog's.
pub data Pairing { pairs: List<Pair>, scores: List<Size> }

// Pairs each claim with the first payment that agrees, if there is one.
pub simd fn pair_up(claims: [Id], payments: Index, arrangement_at: Size) -> Pairing {
  require arrangement_at < catalog.size
  claim every pair in result.pairs { agrees(pair, claims, payments.lines, arrangement_at) }
  claim has_each_paid_claim(result.pairs, claims, payments.lines, arrangement_at)
  claim is_in_order(result.pairs)
  claim are_scores_of(result.scores, claims, payments.lines)

  (fits, partners) = try_candidates(claims, payments, arrangement_at)
  var pairs = List<Pair>()
  pairs.reserve(claims.size)
  for claim_at, payment_at in partners {
    invariant is_in_order(pairs) and every pair in pairs { pair.claim_at < claim_at }

    if payment_at < payments.ids.size { pairs.push(Pair { claim_at, payment_at }) }
  }

  Pairing { pairs, scores: tally(fits, arrangement_at) }
}

// For each claim, returns a bit for each arrangement that matches it, and its payment's position,
// which is past the end if it has none.
inline fn try_candidates(
  claims: [Id],
  payments: Index,
  arrangement_at: Size,
) -> (List<u64>, List<Size>) {
  require arrangement_at < catalog.size
  spec lines = payments.lines
  claim result.0.size == claims.size and result.1.size == claims.size
  claim every n, id in claims {
    every at in 0..catalog.size { has_bit(result.0[n], at) == is_paid(id, lines, at) }
  }

  claim every n, id in claims {
    if result.1[n] < payments.ids.size {
      is_first_paid_at(result.1[n], id, lines, arrangement_at)
    } else {
      not is_paid(id, lines, arrangement_at)
    }
  }

  arrangement = catalog[arrangement_at]
  candidates = payments.candidates(claims)
  nobody: Size = payments.ids.size
  var fits = List.filled(claims.size, u64(0)), partners = List.filled(claims.size, nobody)
  for i, pair in candidates {
    invariant every n, id in claims {
      partners[n] == nobody or is_paid_at(partners[n], id, lines, arrangement_at)
    }

    invariant every n, id in claims {
      every at in 0..catalog.size {
        if has_bit(fits[n], at) { is_paid(id, lines, at) }
      }
    }

    invariant every tried in candidates[..i] {
      if arrangement.agrees(claims[tried.claim_at], payments.ids[tried.payment_at]) {
        partners[tried.claim_at] <= tried.payment_at
      }
    }

    invariant every tried in candidates[..i] {
      every at in 0..catalog.size {
        if catalog[at].agrees(claims[tried.claim_at], payments.ids[tried.payment_at]) {
          has_bit(fits[tried.claim_at], at)
        }
      }
    }

    if candidates.get(i + lookahead) is some(later) { payments.ids.prefetch(later.payment_at) }
    (claimed, paid) = (claims[pair.claim_at], payments.ids[pair.payment_at])
    fits[pair.claim_at] |= fitting(claimed, paid)
    offered = if arrangement.turns(claimed, paid) { pair.payment_at } else { nobody }
    partners[pair.claim_at] = min(partners[pair.claim_at], offered)
  }

  prove every n, id in claims {
    every at in 0..catalog.size {
      every line in lines {
        if pays(line, id, at) {
          has_bit(fits[n], at) and (at != arrangement_at or partners[n] <= line.position)
        }
      }
    }
  }

  (fits, partners)
}

pub spec fn agrees(pair: Pair, claims: [Id], payments: [Listing], arrangement_at: Size) -> Bool {
  claims.get(pair.claim_at) is some(claimed)
    and is_first_paid_at(pair.payment_at, claimed, payments, arrangement_at)
}

pub spec fn has_each_paid_claim(
  pairs: [Pair],
  claims: [Id],
  payments: [Listing],
  arrangement_at: Size,
) -> Bool {
  every at, id in claims {
    if is_paid(id, payments, arrangement_at) {
      any pair in pairs { pair.claim_at == at }
    }
  }
}

pub spec fn is_in_order(pairs: [Pair]) -> Bool {
  every j in 0..pairs.size {
    every i in 0..j { pairs[i].claim_at < pairs[j].claim_at }
  }
}

pub spec fn are_scores_of(scores: [Size], claims: [Id], payments: [Listing]) -> Bool {
  scores.size == catalog.size
    and every at, score in scores { score == count_paid(claims, payments, at) }
}
