// The whole cross-reference, which only proofs hold. The program prints each pair and forgets it.
import ./arrangement { catalog }
import ./id { Id }

pub spec data Match { claim_number: Int, claimed: Id, payment_at: Int }

// `payment_ids` has a place for each line of the payments.
pub spec data CrossReference { payment_ids: List<Id>, matches: List<Match> }

// Each pair agrees in all sixteen bytes under this one arrangement. Without one, there's no pair.
pub spec fn CrossReference.agrees_under(self, arrangement_at: Size?) -> Bool {
  every pair in @matches {
    arrangement_at is some(at)
      and at < catalog.size
      and 0 <= pair.payment_at < @payment_ids.size
      and catalog[at].agrees(pair.claimed, @payment_ids[pair.payment_at])
  }
}

pub spec fn CrossReference.has_no_payment_twice(self) -> Bool {
  every j in 0..@matches.size {
    every i in 0..j { @matches[i].payment_at != @matches[j].payment_at }
  }
}

pub spec fn CrossReference.claim_numbers(self) -> [Int] { @matches.map(pair => pair.claim_number) }
