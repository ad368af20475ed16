// The whole cross-reference, which only proofs hold. The program prints each pair and forgets it.
import ./arrangement { catalog }
import ./export { Export, Remainder }
import ./id { Id }
import ./shard { Listing }

pub spec data Match { claim_number: Int, claimed: Id, payment_at: Int }

// The first two have every line that fits its pattern, including duplicates.
pub spec data CrossReference {
  claim_ids: List<Id>,
  payment_lines: List<Listing>,
  matches: List<Match>,
}

pub spec fn pays(line: Listing, claimed: Id, arrangement_at: Int) -> Bool {
  0 <= arrangement_at < catalog.size and catalog[arrangement_at].agrees(claimed, line.id)
}

pub spec fn is_paid(claimed: Id, lines: [Listing], arrangement_at: Int) -> Bool {
  any line in lines { pays(line, claimed, arrangement_at) }
}

pub spec fn is_paid_at(position: Int, claimed: Id, lines: [Listing], arrangement_at: Int) -> Bool {
  any line in lines {
    line.position == position and pays(line, claimed, arrangement_at)
  }
}

pub spec fn is_first_paid_at(
  position: Int,
  claimed: Id,
  lines: [Listing],
  arrangement_at: Int,
) -> Bool {
  is_paid_at(position, claimed, lines, arrangement_at) and every line in lines {
    line.position >= position or not pays(line, claimed, arrangement_at)
  }
}

pub spec fn count_paid(claims: [Id], lines: [Listing], arrangement_at: Int) -> Int {
  claims.count(claimed => is_paid(claimed, lines, arrangement_at))
}

// Each pair has the first payment that agrees under this one arrangement. Without one, there's no
// pair.
pub spec fn CrossReference.agrees_under(self, arrangement_at: Size?) -> Bool {
  every pair in @matches {
    arrangement_at is some(at)
      and is_first_paid_at(pair.payment_at, pair.claimed, @payment_lines, at)
  }
}

pub spec fn CrossReference.misses_nothing_under(self, arrangement_at: Size?) -> Bool {
  every id in @claim_ids {
    if arrangement_at is some(at) and is_paid(id, @payment_lines, at) {
      any pair in @matches { pair.claimed == id }
    }
  }
}

pub spec fn CrossReference.has_no_payment_twice(self) -> Bool {
  every j in 0..@matches.size {
    every i in 0..j { @matches[i].payment_at != @matches[j].payment_at }
  }
}

pub spec fn CrossReference.has_payment(self, position: Int) -> Bool {
  any pair in @matches { pair.payment_at == position }
}

pub spec fn CrossReference.claim_numbers(self) -> [Int] { @matches.map(pair => pair.claim_number) }

pub spec fn CrossReference.payment_numbers(self) -> [Int] {
  @matches.map(pair => pair.payment_at + 1)
}

pub proof fn payments_are_numbered_once(whole: CrossReference, number: Int) {
  require whole.has_no_payment_twice()
  decreases whole.matches.size
  claim whole.payment_numbers().count_of(number) == Int(whole.has_payment(number - 1))

  if whole.matches.last() is some(last) {
    earlier = CrossReference { ..whole, matches: whole.matches[..whole.matches.size - 1] }
    payments_are_numbered_once(earlier, number)
  }
}

// How many lines of the claims an arrangement matches.
pub spec fn CrossReference.lines_matched(self, arrangement_at: Int) -> Int {
  count_paid(@claim_ids, @payment_lines, arrangement_at)
}

// The same, without the lines that are listed as duplicates.
pub spec fn CrossReference.score(self, claims: Export, arrangement_at: Int) -> Int {
  @lines_matched(arrangement_at)
    - claims.remainders.sum(each => duplicates_matched(each, @payment_lines, arrangement_at))
}

pub spec fn duplicates_matched(remainder: Remainder, lines: [Listing], arrangement_at: Int) -> Int {
  opaque

  count_paid(remainder.duplicates.map(duplicate => duplicate.line.id), lines, arrangement_at)
}
