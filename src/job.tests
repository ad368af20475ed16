import codec
import io
import system { Disk, FakeDisk, Fs, decode_file_name }
import unix { FakeProcess, FileControl, FileInfo, Process }
import ./block { block_bytes }
import ./dry_run { job_of }
import ./id { Id }
import ./plain { Columns, Printed }
import ./samples { Sample, as_csv, bare, dashed, one_family, plain_report, print, random_ids }

with Fs, Disk, FileInfo, FileControl = FakeDisk.new(), Process = FakeProcess.new()

// The plain report is the one that plain.tests gives.
fn expect_plain_report(claims: Printed, payments: Printed, piece_size: Size, named: Size? = none) {
  _ = job_of(claims, payments, piece_size, named).save_report("out")
  saved = Map.of(io.list_names("out"), name => (name, decode_file_name(io.read("out/{name}"))))
  expect saved == plain_report(claims, payments, named)
  expect io.list_names(".") == ["out"]
}

fn tidy(ids: [Id]) -> Printed {
  Printed { pattern: bare.bytes, bytes: ids.map(id => codec.hex(id) + "\n").join("").into_bytes() }
}

test "the whole report is the plain version's" (
  claimed: List<Sample>,
  paid: List<Sample>,
  seed: u32,
  piece_size: u8,
) {
  claims = print(claimed.map(sample => sample.id()), seed)
  payments = print(paid.map(sample => sample.id()), u64(seed) + 1)
  expect_plain_report(claims, payments, Int(piece_size) + 20)
}

// Most names would change nothing, so this draws from the best few.
test "naming an arrangement gives the plain report, and changes no more of it than it may" (
  claimed: List<Sample>,
  paid: List<Sample>,
  seed: u32,
  rank: u8,
) {
  claims = print(claimed.map(sample => sample.id()), seed)
  payments = print(paid.map(sample => sample.id()), u64(seed) + 1)
  unnamed = plain_report(claims, payments, none)
  name = unnamed["arrangements.csv"].lines()[1 + rank % 4].cut(',').0
  expect_plain_report(claims, payments, 100, catalog.find_where(each => each.name == name))

  is_in_tie = unnamed["summary.txt"].contains("\n  {name}\n")
  is_beaten = unnamed["summary.txt"].contains("\nmatched: ") and rank % 4 > 0
  for file, text in unnamed {
    if is_beaten and file.contains("matche") {
      expect not io.exists("out/{file}")
    } else if file != "summary.txt" or not (is_in_tie or is_beaten) {
      expect decode_file_name(io.read("out/{file}")) == text
    }
  }

  expect io.list_names("out").size
    == if is_beaten { 4 } else if is_in_tie { 7 } else { unnamed.size }
}

test "each way to settle a tie of repeated and damaged serial numbers gives the plain report" {
  ids = List.filled_by(40, n => {
    var id = [u8(0); 16]
    id[15] = u8(n + 1)
    id
  })

  expect_plain_report(print(ids[..35], 1), print(ids[5..], 2), 100, each(0..catalog.size))
}

test "exports that mostly match give the plain report" (seed: u32, choice: u8) {
  ids = random_ids(60)
  paid = ids[10..].reversed().map(id => catalog[Int(choice) % catalog.size].apply(id))
  expect_plain_report(print(ids[..50], seed), print(paid, u64(seed) + 1), 100)
}

test "one CSV export or two give the plain report, wherever their pieces end" (
  claimed: List<Sample>,
  paid: List<Sample>,
  seed: u32,
  piece_size: u8,
  named: u8,
) {
  var claims = print(claimed.map(sample => sample.id()), seed)
  var payments = print(paid.map(sample => sample.id()), u64(seed) + 1)
  if seed % 4 != 0 { claims = as_csv(claims, u64(seed) + 2) }
  if seed % 4 != 1 { payments = as_csv(payments, u64(seed) + 3) }
  expect_plain_report(claims, payments, Int(piece_size) + 20, named % 4)
}

test "CSV exports that mostly match give the plain report" (seed: u32, choice: u8) {
  ids = random_ids(60)
  paid = ids[10..].reversed().map(id => catalog[Int(choice) % catalog.size].apply(id))
  claims = as_csv(print(ids[..50], seed), u64(seed) + 1)
  expect_plain_report(claims, as_csv(print(paid, u64(seed) + 2), u64(seed) + 3), 100)
}

test "long blocks, with a family that overflows its buckets, give the plain report" {
  ids = random_ids(200) + one_family(200)
  expect_plain_report(print(ids[..380], 1), print(ids[20..].reversed(), 2), block_bytes)
}

test "exports with far more lines than their size suggests give the plain report" {
  ids = random_ids(3)
  var spaced = tidy(ids)
  spaced.bytes = concat([spaced.bytes[..66], "\n".repeat(32_765), spaced.bytes[33..]])
  expect_plain_report(tidy(ids.reversed()), spaced, block_bytes)
}

const example_claims: [u8] = embed "../example/claims.txt"
const example_payments: [u8] = embed "../example/payments.txt"

test "the example's exports give the plain report" {
  claims = Printed { pattern: dashed.bytes, bytes: example_claims }
  expect_plain_report(claims, Printed { pattern: bare.bytes, bytes: example_payments }, block_bytes)
}

const example_claims_csv: [u8] = embed "../example/claims.csv"
const example_payments_csv: [u8] = embed "../example/payments.csv"

test "the CSV example's exports give the plain report" {
  claim_columns = Columns { id: "claim_id", kept: ["billed", "provider"] }
  payment_columns = Columns { id: "reference", kept: ["paid"] }
  expect_plain_report(
    Printed { pattern: dashed.bytes, bytes: example_claims_csv, columns: claim_columns },
    Printed { pattern: bare.bytes, bytes: example_payments_csv, columns: payment_columns },
    block_bytes,
  )
}

// With a piece for each line, the sample has the first claim and not the next two.
const line_size = 33
const many = random_ids(4 * sample_pieces)

test "a misleading sample changes nothing, whether it hides a winner, a tie or every match" {
  paid = [many[0], catalog[1].apply(many[1]), catalog[1].apply(many[2])]
  (first, end) = each((0, 3), (0, 2), (1, 3))
  payments = tidy(paid[first..end])
  job = job_of(tidy(many), payments, line_size)
  expect job.reconcile(job.guess(), (edit _) => {}) fails WrongGuess { .. }
  expect_plain_report(tidy(many), payments, line_size)
}

test "the full counts decide if a name settles a tie or is beaten, whatever the sample has" {
  // The sample has the first two of these. Each case gives the arrangement that each is paid under.
  claimed = [many[0], many[4], many[1], many[2], many[3]]
  (paid_under, is_tie) = each(
    ([0, 1, 0, 1, 2], true),
    ([0, 0, 1, 1, 2], true),
    ([0, 1, 2, 2, 0], true),
    // The first arrangement wins outright, where the sample has a tie, a loser or it.
    ([0, 1, 0, 2, 3], false),
    ([1, 1, 0, 0, 0], false),
    ([0, 0, 1, 2, 3], false),
  )

  named = each(0..3)
  best = "{paid_under.count(at => at == 0)} claims"
  verdict = if is_tie {
    "these 2 tie with {best} each"
  } else if named == 0 {
    "arrangement: unchanged\nmatched: {best}"
  } else {
    "\nbest: unchanged, with {best}"
  }

  payments = tidy(List.filled_by(claimed.size, i => catalog[paid_under[i]].apply(claimed[i])))
  expect plain_report(tidy(many), payments, named)["summary.txt"].contains(verdict)
  expect_plain_report(tidy(many), payments, line_size, named)
}

test "a tie is saved on a disk that has no room for the guess's cross-reference" {
  ids = random_ids(800)
  paid = List.filled_by(ids.size, i => catalog[i % 2].apply(ids[i]))
  named: Size? = each(none, 2)
  job = job_of(tidy(ids), tidy(paid), line_size, named)
  expect job.guess() == if named is none { 0 } else { none }

  Fs.free_bytes = 20_000
  expect job.save_report("out").summary.contains("these 2 tie with 400 claims each")
}

test "a beaten name's report is saved on a disk that has no room for the guess's cross-reference" {
  ids = random_ids(800)
  paid = List.filled_by(ids.size, i => catalog[i % 2].apply(ids[i]))
  job = job_of(tidy(ids), tidy(paid[1..]), line_size, 0)
  expect job.guess() == 0

  Fs.free_bytes = 20_000
  expect job.save_report("out").summary.contains("named: unchanged, with 399 claims")
}
