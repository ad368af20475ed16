import ./plain
import ./samples { Family, Sample, index_of, set_of }

// Returns each pair's places in the two lists.
fn pairs_of(claims: [Id], payments: [Id], arrangement_at: Size) -> List<(Int, Int)> {
  pair_up(claims, index_of(payments), arrangement_at).pairs
    .map(pair => (pair.claim_at, pair.payment_at))
}

test "the pairs are those of comparing everything with everything" (
  claim_samples: List<Sample>,
  paid: List<Sample>,
  choice: u8,
) {
  arrangement_at = Int(choice) % catalog.size
  arrangement = catalog[arrangement_at]
  claims = set_of(claim_samples.map(sample => sample.id()))
  payments = paid.map(sample => sample.id())
  restored = payments.map(id => plain.rearrange(arrangement.name, id))

  var expected = List<(Int, Int)>()
  for claim_at, id in claims.ids {
    if restored.find(id.list()) is some(payment_at) { expected.push((claim_at, payment_at)) }
  }

  expect pairs_of(claims.ids, payments, arrangement_at) == expected
}

test "identifiers that differ in any one bit don't match" {
  id = Family.counting.bytes
  for arrangement_at, arrangement in catalog {
    moved = arrangement.apply(id)
    var payments = [moved].list()
    for bit in 0..128 {
      var near_miss = moved
      near_miss[bit / 8] ^= u8(1) << (bit % 8)
      payments.push(near_miss)
    }

    expect pairs_of([id], payments[1..], arrangement_at) == []
    expect pairs_of([id], payments, arrangement_at).size == 1
  }
}
