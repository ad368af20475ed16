import ./pairing { pair_up }
import ./plain
import ./samples { Family, Sample, index_of, one_family, set_of }

fn plain_scores(claims: [Id], payments: [Id]) -> List<Int> {
  known = Set.of(claims.map(id => id.list()))
  catalog.map(arrangement => payments.count(id => known.has(plain.rearrange(arrangement.name, id))))
}

fn scores_of(claims: [Id], payments: [Id]) -> List<Size> {
  pair_up(claims, index_of(payments), claims.size % catalog.size).scores
}

test "the scores are the plain version's" (claim_samples: List<Sample>, paid: List<Sample>) {
  claims = set_of(claim_samples.map(sample => sample.id()))
  payments = paid.map(sample => sample.id())
  expect scores_of(claims.ids, payments) == plain_scores(claims.ids, set_of(payments).ids)
}

test "a family that overflows its buckets gets the plain version's scores" {
  family = one_family(300)
  distinct = set_of(family)
  expect scores_of(distinct.ids, family) == plain_scores(distinct.ids, distinct.ids)
}

test "an arrangement fits only if every bit agrees" {
  id = Family.counting.bytes
  for at, arrangement in catalog {
    expect fitting(id, arrangement.apply(id)) == u64(1) << at
    for bit in 0..128 {
      var near_miss = arrangement.apply(id)
      near_miss[bit / 8] ^= u8(1) << (bit % 8)
      expect fitting(id, near_miss) == 0
    }
  }
}

test "no claim is missed where a block ends" {
  ids = List.filled_by(4161, n => {
    var id = [u8(0xee); 16]
    id.store_le16(0, u16(n))
    id
  })

  expect scores_of(ids, ids)[0] == ids.size
}
