import ./arrangement { catalog }
import ./plain
import ./samples { Family, Sample, set_of }

test "the pairs and leftovers are those of comparing everything with everything" (
  claim_samples: List<Sample>,
  paid: List<Sample>,
  choice: u8,
) {
  arrangement = catalog[Int(choice) % catalog.size]
  claims = set_of(claim_samples.map(sample => sample.id()))
  payments = set_of(paid.map(sample => sample.id()))
  restored = payments.ids.map(id => plain.rearrange(arrangement.name, id))

  var expected = Pairing { pairs: [], unmatched_claims: [], unmatched_payments: [] }
  for claim_at, id in claims.ids {
    if restored.find(id.list()) is some(payment_at) {
      expected.pairs.push(Pair { claim_at, payment_at })
    } else {
      expected.unmatched_claims.push(claim_at)
    }
  }

  for payment_at, bytes in restored {
    if not claims.ids.any(id => id.list() == bytes) { expected.unmatched_payments.push(payment_at) }
  }

  expect pair_up(claims, payments, arrangement) == expected
}

test "identifiers that differ in any one bit don't match" {
  id = Family.counting.bytes
  for arrangement in catalog {
    moved = arrangement.apply(id)
    var payments = [moved].list()
    for bit in 0..128 {
      var near_miss = moved
      near_miss[bit / 8] ^= u8(1) << (bit % 8)
      payments.push(near_miss)
    }

    expect pair_up(set_of([id]), set_of(payments[1..]), arrangement).pairs == []
    expect pair_up(set_of([id]), set_of(payments), arrangement).pairs.size == 1
  }
}
