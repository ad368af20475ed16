// Tries the whole catalog on every claim.
import ./arrangement { catalog }
import ./id_set { IdSet }

// Returns how many claims each arrangement matches, in the catalog's order.
pub simd fn count_matches(claims: IdSet, payments: IdSet) -> List<Size> {
  var scores = List.filled(catalog.size, Size(0))
  for id in claims.ids {
    for position, arrangement in catalog {
      if payments.find(arrangement.apply(id)) is not none { scores[position] += 1 }
    }
  }

  scores
}
