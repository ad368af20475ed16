import ./id { Id }
import ./plain
import ./samples { Sample, set_of }

fn plain_scores(claims: [Id], payments: [Id]) -> List<Int> {
  known = Set.of(claims.map(id => id.list()))
  catalog.map(arrangement => payments.count(id => known.has(plain.rearrange(arrangement.name, id))))
}

test "the scores are the plain version's" (claim_samples: List<Sample>, paid: List<Sample>) {
  claims = set_of(claim_samples.map(sample => sample.id()))
  payments = set_of(paid.map(sample => sample.id()))
  expect count_matches(claims, payments) == plain_scores(claims.ids, payments.ids)
}
