// What has to be remembered of the claims, as they pass a block at a time.
//
// A claim that repeats a paired one is known at once, since its payment is taken. So only the
// claims that weren't paired are kept, and searched for duplicates at the end.
import parallel
import ./arrangement { catalog, unchanged_at }
import ./block { Block }
import ./cross_reference { CrossReference, Match }
import ./export { Duplicate, Export, Remainder }
import ./id { Id }
import ./id_set { IdSet, lookahead }
import ./index { Index, Pair }
import ./marks { Marks }
import ./pairing { Pairing, agrees, pair_up }
import ./payments { Payments }
import ./printer { Printer }
import ./reconciliation { Reconciliation }

pub type Ledger {
  pub readonly arrangement_at: Size?,  // Nothing is paired without one.
  line_count: Size = 0,
  paired: Marks,
  claimed_again: Marks,  // This has line numbers, as `Record.partners` does, and not positions.
  scores: List<Size>,    // Until the end, these count duplicates too.
  records: List<Record> = [],
  pub readonly cross_reference: ProofOnly<CrossReference>,
}
  claim @cross_reference.agrees_under(@arrangement_at)
  claim @cross_reference.has_no_payment_twice()
  claim every pair in @cross_reference.matches { @paired.holds(pair.payment_at) }

// A block of claims, and what they match.
pub type Comparison {
  pub readonly claims: Block,
  pub readonly pairs: List<Pair>,
  pub readonly arrangement_at: Size?,
  pub readonly payment_ids: ProofOnly<List<Id>>,
  scores: List<Size>,
}
  claim every pair in @pairs {
    @arrangement_at is some(at) and agrees(pair, @claims.ids, @payment_ids, at)
  }

// What's kept of a block. For each of its identifiers, `partners` has its payment's line number,
// or else 0, in as few bytes as the index uses.
pub type Record { remainder: Remainder, partners: List<u8> }

// A number is read and written as eight bytes, so `partners` has that many to spare.
const spare_bytes = 8

pub fn Ledger.new(payments: Index, arrangement_at: Size?) -> Ledger {
  Ledger {
    arrangement_at,
    paired: Marks.below(payments.ids.size),
    claimed_again: Marks.below(payments.ids.size + 1),
    scores: List.filled(catalog.size, 0),
    cross_reference: proof_only(CrossReference { payment_ids: payments.ids, matches: [] }),
  }
}

// Blocks may be compared in any order.
pub fn Ledger.compare(self, take claims: Block, payments: Index) -> Comparison {
  Pairing { pairs, scores } = pair_up(claims.ids, payments, @arrangement_at else unchanged_at)
  Comparison {
    claims,
    pairs: if @arrangement_at is none { [] } else { pairs },
    arrangement_at: @arrangement_at,
    payment_ids: proof_only(payments.ids),
    scores,
  }
}

// Takes the blocks in order. It numbers their lines, and drops each pair whose payment is taken.
pub fn Ledger.enter(edit self, edit comparison: Comparison) {
  proved require comparison.arrangement_at == @arrangement_at
  proved require comparison.payment_ids == @cross_reference.payment_ids
  claim @cross_reference.payment_ids == old @cross_reference.payment_ids

  comparison.claims.place_after(@line_count)
  @line_count = comparison.claims.last_number()
  for at, score in comparison.scores { @scores[at] += score }

  drop_taken(edit comparison.pairs, edit @paired, edit @claimed_again)
  @cross_reference = proof_only(
    CrossReference {
      payment_ids: @cross_reference.payment_ids,
      matches: @cross_reference.matches + comparison.matches(),
    }
  )
}

pub spec fn Comparison.matches(self) -> [Match] {
  @pairs.map(pair => Match {
    claimed: @claims.ids.get(pair.claim_at) else [0; 16],
    payment_at: pair.payment_at,
  })
}

fn drop_taken(edit pairs: List<Pair>, edit paired: Marks, edit claimed_again: Marks) {
  claim every pair in pairs { (old pairs).has(pair) }
  claim every pair in pairs {
    paired.holds(pair.payment_at) and not (old paired).holds(pair.payment_at)
  }

  claim every at: Int {
    if (old paired).holds(at) { paired.holds(at) }
  }

  claim every j in 0..pairs.size {
    every i in 0..j { pairs[i].payment_at != pairs[j].payment_at }
  }

  var kept: Size = 0
  for i in 0..pairs.size {
    invariant kept <= i
    invariant every pair in pairs { (old pairs).has(pair) }
    invariant every k in 0..kept {
      paired.holds(pairs[k].payment_at) and not (old paired).holds(pairs[k].payment_at)
    }

    invariant every at: Int {
      if (old paired).holds(at) { paired.holds(at) }
    }

    invariant every j in 0..kept {
      every k in 0..j { pairs[k].payment_at != pairs[j].payment_at }
    }

    if pairs.get(i + lookahead) is some(later) { paired.prefetch(later.payment_at) }
    pair = pairs[i]
    if paired.has(pair.payment_at) {
      claimed_again.add(pair.payment_at + 1)
    } else {
      paired.add(pair.payment_at)
      pairs[kept] = pair
      kept += 1
    }
  }

  pairs.truncate(kept)
}

// Returns what to `keep` of a block that has been entered.
pub fn Comparison.record(self, payments: Index) -> Record {
  width = payments.position_size()
  var partners = List.filled(@claims.ids.size * width + spare_bytes, u8(0))
  var remainder = Remainder { malformed: Frozen.of(@claims.malformed) }, next: Size = 0
  remainder.unmatched.reserve_exact(@claims.ids.size - @pairs.size)
  for pair in @pairs {
    for at in next..pair.claim_at { remainder.unmatched.push(@claims.line(at)) }
    partners.store_le64(pair.claim_at * width, u64(pair.payment_at + 1))
    next = pair.claim_at + 1
  }

  for at in next..@claims.ids.size { remainder.unmatched.push(@claims.line(at)) }
  Record { remainder, partners }
}

pub fn Ledger.keep(edit self, take records: List<Record>) { @records.append(records) }

// `printer` is the claims'.
pub fn Ledger.close(take self, take printer: Printer, payments: Payments) -> Reconciliation {
  claim if succeeds { result.cross_reference == old @cross_reference }

  index = payments.index
  originals = parallel.map(@records, record => @originals_in(record, index)).flatten()
  Ledger { arrangement_at, line_count, paired, scores, records, cross_reference, .. } = take self
  var remainders = List<Remainder>()
  for record in take records { remainders.push(take record.remainder) }
  (_, unpaired) = parallel.both_complete(
    () => separate_duplicates(edit remainders, originals),
    () => payments.without(paired),
  )

  excesses = parallel.map(remainders, remainder => {
    pair_up(remainder.duplicates.map(duplicate => duplicate.line.id), index, unchanged_at).scores
  })

  distinct_scores: List<Size> =
    List.filled_by(catalog.size, at => scores[at] - excesses.sum(excess => excess[at]))
  claims = Export { printer, line_count, remainders }
  Reconciliation(claims, unpaired, distinct_scores, arrangement_at, cross_reference)
}

// A paired claim that a later line repeats.
type Original { id: Id, number: Size }

fn Ledger.originals_in(self, record: Record, payments: Index) -> List<Original> {
  arrangement = catalog[@arrangement_at else return []]
  width = payments.position_size()
  mask = (u64(1) << (8 * width)) - 1
  partners = record.partners[..]
  var repeated = List<Pair>()
  for claim_at in 0..(partners.size - spare_bytes) / width {
    partner = Int(partners.load_le64(claim_at * width) & mask)
    if @claimed_again.has(partner) { repeated.push(Pair { claim_at, payment_at: partner - 1 }) }
  }

  repeated.map(pair => Original {
    id: arrangement.apply(payments.ids[pair.payment_at]),
    number: record.remainder.malformed.number_of_id(pair.claim_at),
  })
}

// Moves each line that repeats an original or an earlier line from `unmatched` to `duplicates`.
fn separate_duplicates(edit remainders: [Remainder], originals: [Original]) {
  var seen = IdSet.with_room(originals.size + remainders.sum(each => each.unmatched.size))
  for original in originals { _ = seen.add(original.id) }

  var first_numbers = originals.map(original => original.number)
  for edit remainder in remainders {
    edit lines = remainder.unmatched
    var kept: Size = 0
    for i in 0..lines.size {
      if lines.get(i + lookahead) is some(later) { seen.prefetch(later.id) }
      line = lines[i]
      if seen.add(line.id) is some(earlier) {
        remainder.duplicates.push(Duplicate { line, first_number: first_numbers[earlier] })
      } else {
        first_numbers.push(line.number)
        lines[kept] = line
        kept += 1
      }
    }

    lines.truncate(kept)
  }
}
