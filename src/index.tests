import ./samples { Sample, index_of, one_family, random_ids }

fn expect_first_lines(index: Index, claims: [Id], payments: [Id]) {
  var first_numbers = Map<Id, Int>()
  for at, id in payments { _ = first_numbers.get_or_insert(id, at + 1) }

  candidates = index.candidates(claims).sorted_by(pair => pair.payment_at)
  var found = Map<(Int, Id), Int>()
  for pair in candidates {
    _ = found.get_or_insert((pair.claim_at, index.ids[pair.payment_at]), pair.payment_at + 1)
  }

  for claim_at, id in claims {
    for arrangement in catalog {
      moved = arrangement.apply(id)
      expect found.get((claim_at, moved)) == first_numbers.get(moved)
    }
  }
}

test "the first line with each arrangement is a candidate" (
  claimed: List<Sample>,
  paid: List<Sample>,
) {
  payments = paid.map(sample => sample.id())
  expect_first_lines(index_of(payments), claimed.map(sample => sample.id()), payments)
}

test "a family that overflows its buckets is found, whatever the size of a position" {
  payments = one_family(100) + random_ids(100) + one_family(120)
  position_size = each(3..=7)
  shape = Shape { homes: 1, position_size, slots: tags_start / position_size, salt: Salt() }
  index = index_with(payments, samples.parts_of(payments), shape)
  expect index.crowd.ids.size > 0
  expect_first_lines(index, one_family(130) + random_ids(110), payments)
}

// An index that offered every line would give the right answers too, but slowly.
test "few candidates are from another family" {
  ids = random_ids(2000)
  expect index_of(ids).candidates(ids).size < 2200
}

test "a payment that's repeated very often is only one candidate" {
  ids = random_ids(1)
  expect index_of(ids.repeat(200)).candidates(ids) == [Pair { claim_at: 0, payment_at: 0 }]
}
