import ./id { Id }
import ./plain
import ./samples { Sample, set_of }

fn plain_scores(claims: [Id], payments: [Id]) -> List<Int> {
  known = Set.of(claims.map(id => id.list()))
  catalog.map(arrangement => payments.count(id => known.has(plain.rearrange(arrangement.name, id))))
}

test "the scores are the plain version's" (claim_samples: List<Sample>, paid: List<Sample>) {
  claims = set_of(claim_samples.map(sample => sample.id()))
  payments = set_of(paid.map(sample => sample.id()))
  expect count_matches(claims, payments) == plain_scores(claims.ids, payments.ids)
}

test "no claim is missed where a batch or a part ends" {
  ids = List.filled_by(part_size + batch_size + 1, n => {
    var id = [u8(0xee); 16]
    id.store_le16(0, u16(n))
    id
  })

  expect count_matches(set_of(ids), set_of(ids))[0] == ids.size
}
