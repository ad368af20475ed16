// What has to be remembered of the claims, as they pass a block at a time.
//
// A claim that repeats a paired one is known at once, since its payment is taken. So only the
// claims that weren't paired are kept, and searched for duplicates at the end.
import parallel
import ./arrangement { catalog, only_one_agrees, unchanged_at }
import ./block { Block, lines_are_numbered_once }
import ./cross_reference {
  CrossReference, Match, duplicates_matched, is_paid_at, payments_are_numbered_once,
}
import ./export { Duplicate, Export, Remainder, numbers_of, times_listed }
import ./format { Format }
import ./id { Id, Line }
import ./id_set { IdSet, Salt, lookahead }
import ./index { Index, Pair }
import ./marks { Marks }
import ./pairing { Pairing, agrees, are_scores_of, has_each_paid_claim, is_in_order, pair_up }
import ./payments { Payments }
import ./reconciliation { Reconciliation }
import ./shard { Listing, are_in_order }
import ./verdict { decide }

pub type Ledger {
  pub readonly arrangement_at: Size?,  // Nothing is paired without one.
  line_count: Size = 0,
  paired: Marks,                 // This has the positions of the payments that are taken.
  numbers_claimed_again: Marks,  // This has payments' numbers, as `Memo.partners` does.
  scores: List<Size>,            // Until the end, these count duplicates too.
  memos: List<Memo> = [],
  pub readonly cross_reference: ProofOnly<CrossReference>,
}
  claim @cross_reference.agrees_under(@arrangement_at)
  claim @cross_reference.has_no_payment_twice()
  claim @cross_reference.misses_nothing_under(@arrangement_at)
  claim are_scores_of(@scores, @cross_reference.claim_ids, @cross_reference.payment_lines)
  claim are_in_order(@cross_reference.payment_lines)
  claim every pair in @cross_reference.matches { @paired.holds(pair.payment_at) }
  claim every at: Int {
    if @paired.holds(at) { @cross_reference.has_payment(at) }
  }
  claim every pair in @cross_reference.matches { 1 <= pair.claim_number <= @line_count }

// A block of claims, and what they match.
pub type Comparison {
  pub readonly claims: Block,
  pub readonly pairs: List<Pair>,
  pub readonly arrangement_at: Size?,
  pub readonly payment_lines: ProofOnly<List<Listing>>,
  scores: List<Size>,
}
  claim every pair in @pairs {
    @arrangement_at is some(at) and agrees(pair, @claims.ids, @payment_lines, at)
  }
  claim is_in_order(@pairs)
  claim are_scores_of(@scores, @claims.ids, @payment_lines)

// What's remembered of a block. For each of its identifiers, `partners` has its payment's number,
// or else 0, in as few bytes as the index uses.
pub type Memo { remainder: Remainder, partners: List<u8> }

// A number is read and written as eight bytes, so `partners` has that many to spare.
const spare_bytes = 8

pub fn Ledger.new(payments: Index, arrangement_at: Size?) -> Ledger {
  Ledger {
    arrangement_at,
    paired: Marks.below(payments.ids.size),
    numbers_claimed_again: Marks.below(payments.ids.size + 1),
    scores: List.filled(catalog.size, 0),
    cross_reference: proof_only(
      CrossReference { claim_ids: [], payment_lines: payments.lines, matches: [] }
    ),
  }
}

// A line that isn't paired is owed from when it's entered until its memo is kept.
pub spec fn Ledger.times_owed(self, number: Int) -> Int {
  Int(1 <= number <= @line_count)
    - @cross_reference.claim_numbers().count_of(number)
    - @memos.sum(memo => memo.times_listed(number))
}

pub spec fn Memo.times_listed(self, number: Int) -> Int { @remainder.numbers().count_of(number) }

pub spec fn Comparison.times_unpaired(self, number: Int) -> Int {
  first = @claims.first_number()
  Int(first <= number < first + @claims.line_count()) - @claim_numbers().count_of(number)
}

spec fn Comparison.claim_numbers(self) -> [Int] {
  @pairs.map(pair => @claims.malformed.id_number(pair.claim_at))
}

// Blocks may be compared in any order.
pub fn Ledger.compare(self, take claims: Block, payments: Index) -> Comparison {
  claim result.is_complete()
    and result.arrangement_at == @arrangement_at
    and result.payment_lines == payments.lines

  Pairing { pairs, scores } = pair_up(claims.ids, payments, @arrangement_at else unchanged_at)
  Comparison {
    claims,
    pairs: if @arrangement_at is none { [] } else { pairs },
    arrangement_at: @arrangement_at,
    payment_lines: proof_only(payments.lines),
    scores,
  }
}

// Takes the blocks in order. It numbers their lines, and drops each pair whose payment is taken.
pub fn Ledger.enter_all(edit self, edit comparisons: [Comparison]) {
  proved require every comparison in comparisons {
    @is_source_of(comparison) and comparison.is_complete()
  }

  claim @cross_reference.payment_lines == old @cross_reference.payment_lines
  claim every comparison in comparisons { @is_source_of(comparison) }
  claim every number: Int {
    @times_owed(number)
      == (old self).times_owed(number) + comparisons.sum(each => each.times_unpaired(number))
  }

  for n in 0..comparisons.size { @enter(edit comparisons[n]) }
}

// The comparison was made under this ledger's arrangement, and against its payments.
pub spec fn Ledger.is_source_of(self, comparison: Comparison) -> Bool {
  comparison.arrangement_at == @arrangement_at
    and comparison.payment_lines == @cross_reference.payment_lines
}

// This is true until it's entered, which drops the pairs that repeat a claim.
pub spec fn Comparison.is_complete(self) -> Bool {
  if @arrangement_at is some(at) {
    has_each_paid_claim(@pairs, @claims.ids, @payment_lines, at)
  } else {
    true
  }
}

fn Ledger.enter(edit self, edit comparison: Comparison) {
  proved require @is_source_of(comparison) and comparison.is_complete()
  claim @is_source_of(comparison) and @arrangement_at == old @arrangement_at
  claim @cross_reference.payment_lines == old @cross_reference.payment_lines
  claim every number: Int {
    @times_owed(number) == (old self).times_owed(number) + comparison.times_unpaired(number)
  }

  comparison.claims.place_after(@line_count)
  @line_count = comparison.claims.last_number()
  for at, score in comparison.scores {
    invariant every k in 0..catalog.size {
      @scores[k] == (old @scores)[k] + if k < at { comparison.scores[k] } else { 0 }
    }

    @scores[at] += score
  }

  drop_taken(edit comparison.pairs, edit @paired, edit @numbers_claimed_again)
  @cross_reference = proof_only(
    CrossReference {
      claim_ids: @cross_reference.claim_ids + comparison.claims.ids,
      payment_lines: @cross_reference.payment_lines,
      matches: @cross_reference.matches + comparison.matches(),
    }
  )
  prove @cross_reference.claim_numbers()
    == (old self).cross_reference.claim_numbers() + comparison.claim_numbers()
  prove every pair in (old comparison).pairs {
    any made in @cross_reference.matches { made.claimed == comparison.claims.ids[pair.claim_at] }
  } by {
    if @arrangement_at is some(at) {
      taken_payment_has_same_claim(
        @cross_reference,
        at,
        comparison.claims.ids[pair.claim_at],
        pair.payment_at,
      )
    }
  }
}

pub spec fn Comparison.matches(self) -> [Match] {
  @pairs.map(pair => Match {
    claim_number: @claims.malformed.id_number(pair.claim_at),
    claimed: @claims.ids.get(pair.claim_at) else [0; 16],
    payment_at: pair.payment_at,
  })
}

// So dropping a pair whose payment is taken loses no identifier.
proof fn taken_payment_has_same_claim(whole: CrossReference, at: Size, claimed: Id, position: Int) {
  require whole.agrees_under(at), are_in_order(whole.payment_lines), whole.has_payment(position)
  require is_paid_at(position, claimed, whole.payment_lines, at)
  claim any pair in whole.matches { pair.claimed == claimed }

  pair = whole.matches[whole.matches.find_where(each => each.payment_at == position) else 0]
  line =
    whole.payment_lines[whole.payment_lines.find_where(each => each.position == position) else 0]
  only_one_agrees(catalog[at], pair.claimed, claimed, line.id)
}

fn drop_taken(edit pairs: List<Pair>, edit paired: Marks, edit numbers_claimed_again: Marks) {
  proved require is_in_order(pairs)
  claim is_in_order(pairs)
  claim every pair in pairs { (old pairs).has(pair) }
  claim every pair in old pairs { paired.holds(pair.payment_at) }
  claim every at: Int {
    if paired.holds(at) {
      (old paired).holds(at) or any pair in pairs { pair.payment_at == at }
    }
  }

  claim every pair in pairs {
    paired.holds(pair.payment_at) and not (old paired).holds(pair.payment_at)
  }

  claim every at: Int {
    if (old paired).holds(at) { paired.holds(at) }
  }

  claim every j in 0..pairs.size {
    every i in 0..j { pairs[i].payment_at != pairs[j].payment_at }
  }

  var kept: Size = 0
  for i in 0..pairs.size {
    invariant every k in i..pairs.size { pairs[k] == (old pairs)[k] }
    invariant every k in 0..kept {
      every j in i..pairs.size { pairs[k].claim_at < pairs[j].claim_at }
    }

    invariant every at: Int {
      if (old paired).holds(at) { paired.holds(at) }
    }

    if pairs.get(i + lookahead) is some(later) { paired.prefetch(later.payment_at) }
    pair = pairs[i]
    if paired.has(pair.payment_at) {
      numbers_claimed_again.add(pair.payment_at + 1)
    } else {
      paired.add(pair.payment_at)
      pairs[kept] = pair
      kept += 1
    }
  }

  pairs.truncate(kept)
}

// Returns what to `keep` of a block that has been entered.
pub fn Comparison.memo(self, payments: Index) -> Memo {
  claim every number: Int { result.times_listed(number) == @times_unpaired(number) }

  width = payments.position_size()
  var partners = List.filled(@claims.ids.size * width + spare_bytes, u8(0))
  var remainder = Remainder { malformed: Frozen.of(@claims.malformed) }, next: Size = 0
  remainder.unmatched.reserve_exact(@claims.ids.size - @pairs.size)
  for i, pair in @pairs {
    invariant every number: Int {
      numbers_of(remainder.unmatched).count_of(number) + @claim_numbers()[..i].count_of(number)
        == @claims.malformed.ids_numbered(next, number)
    }

    add_lines(edit remainder.unmatched, @claims, next, pair.claim_at)
    partners.store_le64(pair.claim_at * width, u64(pair.payment_at + 1))
    next = pair.claim_at + 1
  }

  add_lines(edit remainder.unmatched, @claims, next, @claims.ids.size)
  prove every number: Int {
    remainder.numbers().count_of(number) == @times_unpaired(number)
  } by {
    lines_are_numbered_once(@claims, number)
  }

  Memo { remainder, partners }
}

inline fn add_lines(edit lines: List<Line>, block: Block, start: Size, end: Size) {
  proved require start <= end
  claim every number: Int {
    numbers_of(lines).count_of(number) - numbers_of(old lines).count_of(number)
      == block.malformed.ids_numbered(end, number) - block.malformed.ids_numbered(start, number)
  }

  for at in start..end { lines.push(block.line(at)) }
}

pub fn Ledger.keep(edit self, take memos: List<Memo>) {
  claim every number: Int {
    @times_owed(number)
      == (old self).times_owed(number) - (old memos).sum(memo => memo.times_listed(number))
  }

  @memos.append(memos)
}

// `format` is the claims'.
pub fn Ledger.close(
  take self,
  take format: Format,
  payments: Payments,
  named: Size?,
) -> Reconciliation {
  proved require @cross_reference.payment_lines == payments.index.lines
  proved require every number: Int { @times_owed(number) == 0 }
  claim if succeeds { result.cross_reference == old @cross_reference }
  claim if succeeds { result.verdict == decide(result.scores, named) }
  claim if succeeds { result.verdict.arrangement_used() == old @arrangement_at }

  index = payments.index
  originals = parallel.map(@memos, memo => @originals_in(memo, index)).flatten()
  Ledger { arrangement_at, line_count, paired, scores, memos, cross_reference, .. } = take self
  var remainders = List<Remainder>()
  spec kept = memos
  for n, memo in take memos {
    invariant remainders == kept[..n].map(each => each.remainder)

    remainders.push(take memo.remainder)
  }

  prove every number: Int {
    times_listed(remainders, number) == kept.sum(memo => memo.times_listed(number))
  }

  salt = Salt()
  (_, unpaired) = parallel.both_complete(
    () => separate_duplicates(edit remainders, originals, salt),
    () => payments.without(paired),
  )

  prove every number: Int {
    cross_reference.payment_numbers().count_of(number) + times_listed(unpaired.remainders, number)
      == Int(1 <= number <= unpaired.line_count)
  } by {
    payments_are_numbered_once(cross_reference, number)
  }

  distinct_scores = without_duplicates(scores, remainders, index)

  claims = Export { format, line_count, remainders }
  Reconciliation(claims, unpaired, distinct_scores, named, arrangement_at, cross_reference)
}

fn without_duplicates(scores: [Size], remainders: [Remainder], payments: Index) -> List<Size> {
  claim result.size == catalog.size
  claim every at, score in result {
    score == scores[at] - remainders.sum(each => duplicates_matched(each, payments.lines, at))
  }

  excesses = parallel.map(remainders, remainder => scores_of_duplicates(remainder, payments))

  List.filled_by(catalog.size, at => scores[at] - excesses.sum(excess => excess[at]))
}

fn scores_of_duplicates(remainder: Remainder, payments: Index) -> List<Size> {
  claim result.size == catalog.size
  claim every at, score in result { score == duplicates_matched(remainder, payments.lines, at) }

  pair_up(remainder.duplicates.map(duplicate => duplicate.line.id), payments, unchanged_at).scores
}

// A paired claim that a later line repeats.
type Original { id: Id, number: Size }

fn Ledger.originals_in(self, memo: Memo, payments: Index) -> List<Original> {
  arrangement = catalog[@arrangement_at else return []]
  width = payments.position_size()
  mask = (u64(1) << (8 * width)) - 1
  partners = memo.partners[..]
  var repeated = List<Pair>()
  for claim_at in 0..(partners.size - spare_bytes) / width {
    partner = Int(partners.load_le64(claim_at * width) & mask)
    if @numbers_claimed_again.has(partner) {
      repeated.push(Pair { claim_at, payment_at: partner - 1 })
    }
  }

  repeated.map(pair => Original {
    id: arrangement.apply(payments.ids[pair.payment_at]),
    number: memo.remainder.malformed.number_of_id(pair.claim_at),
  })
}

// Moves each line that repeats an original or an earlier line from `unmatched` to `duplicates`.
fn separate_duplicates(edit remainders: [Remainder], originals: [Original], salt: Salt) {
  claim every number: Int {
    times_listed(remainders, number) == times_listed(old remainders, number)
  }

  var seen = IdSet.with_room(originals.size + remainders.sum(each => each.unmatched.size), salt)
  for original in originals { _ = seen.add(original.id) }

  var first_numbers = originals.map(original => original.number)
  for edit remainder in remainders { move_seen(edit remainder, edit seen, edit first_numbers) }
}

// `first_numbers` has the first line of each identifier in `seen`.
fn move_seen(edit remainder: Remainder, edit seen: IdSet, edit first_numbers: List<Size>) {
  claim every number: Int {
    remainder.numbers().count_of(number) == (old remainder).numbers().count_of(number)
  }

  edit lines = remainder.unmatched
  edit duplicates = remainder.duplicates
  var kept: Size = 0
  spec before = lines
  spec earlier_duplicates = duplicates
  for i in 0..lines.size {
    invariant kept <= i
      and lines.size == before.size
      and every k in i..lines.size { lines[k] == before[k] }
    invariant every number: Int {
      numbers_of(lines[..kept]).count_of(number)
          + duplicates.map(duplicate => Int(duplicate.line.number)).count_of(number)
        == numbers_of(before[..i]).count_of(number)
          + earlier_duplicates.map(duplicate => Int(duplicate.line.number)).count_of(number)
    }

    if lines.get(i + lookahead) is some(later) { seen.prefetch(later.id) }
    line = lines[i]
    spec done = lines[..kept]
    if seen.add(line.id) is some(earlier) {
      duplicates.push(Duplicate { line, first_number: first_numbers[earlier] })
    } else {
      first_numbers.push(line.number)
      lines[kept] = line
      kept += 1
      prove numbers_of(lines[..kept]) == numbers_of(done) + [Int(before[i].number)]
    }
  }

  lines.truncate(kept)
}
