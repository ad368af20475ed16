// Tries the whole catalog on every claim.
import parallel
import ./arrangement { catalog }
import ./filter { Filter }
import ./id { Id }
import ./id_set { IdSet }

// Each stage runs over a whole batch, so that the memory it prefetches arrives before the next.
const batch_size = 64

// A core takes this many claims at a time.
const part_size = 4096

// A rearranged claim that the filter couldn't rule out.
type Candidate { id: Id, arrangement_at: Size }

// Returns how many claims each arrangement matches, in the catalog's order.
pub fn count_matches(claims: IdSet, payments: IdSet) -> List<Size> {
  filter = Filter(payments.ids)
  parts =
    parallel.map(claims.ids.chunks(part_size).list(), ids => score_part(ids, payments, filter))
  List.filled_by(catalog.size, arrangement_at => parts.sum(scores => scores[arrangement_at]))
}

simd fn score_part(claims: [Id], payments: IdSet, filter: Filter) -> List<Size> {
  var scores = List.filled(catalog.size, Size(0)), candidates = List<Candidate>()
  for batch in claims.chunks(batch_size) {
    for id in batch { filter.prefetch(id) }

    candidates.clear()
    for id in batch {
      block = filter.block_of(id)
      for arrangement_at, arrangement in catalog {
        moved = arrangement.apply(id)
        if block.may_have(moved) {
          payments.prefetch(moved)
          candidates.push(Candidate { id: moved, arrangement_at })
        }
      }
    }

    for candidate in candidates {
      if payments.find(candidate.id) is not none { scores[candidate.arrangement_at] += 1 }
    }
  }

  scores
}
