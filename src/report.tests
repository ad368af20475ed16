import codec
import csv
import ./pattern { Pattern }
import ./samples { Printed, Sample }
import ./source { Source }

const bare = "xxxxxxxxxxxxxxxxxxxxxxxxxxxxxxxx"
const a = "000102030405060708090a0b0c0d0e0f"
const a_backward = "0F0E0D0C0B0A09080706050403020100"
const b = "101112131415161718191a1b1c1d1e1f"
const c = "202122232425262728292a2b2c2d2e2f"

fn reconcile(claims: [u8], payments: [u8], pattern: Str = bare) -> Reconciliation {
  Reconciliation(
    Export(Source.of(claims), Pattern(pattern)),
    Export(Source.of(payments), Pattern(pattern)),
  )
}

fn Reconciliation.sheet(self, sheet: Sheet) -> Text {
  var out = List<u8>()
  write(sheet, self, (edit pieces) => out.extend(pieces.flatten()))
  out.into_text() else panic("a sheet is UTF-8")
}

test "each sheet lists its lines by number, as they were printed" {
  outcome = reconcile("{b}\noops\n{a}\n{b}\n", "{a_backward}\n{c}\n\n{a_backward.lower_ascii()}\n")
  expect sheets_of(outcome) == Sheet.all.list()
  expect outcome.sheet(:matches)
    == "claim_line,claim_id,payment_line,payment_id\n3,{a},1,{a_backward}\n"
  expect outcome.sheet(:unmatched_claims) == "line,id\n1,{b}\n"
  expect outcome.sheet(:unmatched_payments) == "line,id\n2,{c}\n"
  expect outcome.sheet(:malformed) == "export,line,text\nclaims,2,oops\npayments,3,\n"
  expect outcome.sheet(:duplicates)
    == "export,line,id,first_line\nclaims,4,{b},1\npayments,4,{a_backward.lower_ascii()},1\n"

  scores = outcome.sheet(:arrangements)
  expect scores.starts_with("arrangement,matches\nreverse 1-16,1\nunchanged,0\nreverse 1-4,0\n")
  expect scores.lines().size == 59
}

test "a tie has no cross-reference and no leftovers" {
  outcome = reconcile("{a}\n{b}\n", "{a_backward}\n{b}\n")
  expect sheets_of(outcome) == [:arrangements, :malformed, :duplicates]
}

test "an identifier whose punctuation has commas or quotes stays one cell" {
  outcome = reconcile("\"{a}\",", "", pattern: "\"{bare}\",")
  expect csv.rows(outcome.sheet(:unmatched_claims), ',') == [["line", "id"], ["1", "\"{a}\","]]
}

test "a malformed line can't act on a terminal or a spreadsheet" {
  expect reconcile("=1+1\n\u{1b}[2J\r\t\né\\\na,\"b\"\n", "").sheet(:malformed).lines()[1..] == [
    `claims,1,\x3d1+1`,
    `claims,2,\x1b[2J\x0d\x09`,
    `claims,3,\xc3\xa9\x5c`,
    `claims,4,"a,""b"""`,
  ]
}

test "any bytes at all give one row of three cells for each malformed line" (bytes: List<u8>) {
  outcome = reconcile(bytes, "")
  rows = csv.rows(outcome.sheet(:malformed), ',')
  expect rows.size == 1 + outcome.claims.malformed_count()
  expect rows.all(row => row.size == 3)
}

test "no row is lost where a piece or a round ends" {
  numbers = List.filled_by(each(rows_per_piece, rows_per_round) + each(-1, 0, 1), i => i)
  var out = List<u8>()
  write_rows(
    numbers,
    (edit pieces) => out.extend(pieces.flatten()),
    (edit row, n) => row.extend_number(n, 10),
  )
  expect out == numbers.map(n => "{n}\n").join("").into_bytes()
}

// A missing sample is a malformed line.
fn export_text(lines: [Sample?]) -> Text {
  lines.map(line => (line.map(sample => codec.hex(sample.id())) else "?") + "\n").join("")
}

// Returns the export and the line number of each line that a row lists.
fn lines_listed(sheet: Sheet, row: [Text]) -> List<Text> {
  match sheet {
    :arrangements => []
    :matches => ["claims {row[0]}", "payments {row[2]}"]
    :unmatched_claims => ["claims {row[0]}"]
    :unmatched_payments => ["payments {row[0]}"]
    :malformed | :duplicates => ["{row[0]} {row[1]}"]
  }
}

test "unless there's a tie, every line is listed exactly once" (
  claims: List<Sample?>,
  payments: List<Sample?>,
) {
  outcome = reconcile(export_text(claims), export_text(payments))
  if outcome.verdict is :tie(_) { return }

  var listed = List<Text>()
  for sheet in sheets_of(outcome) {
    rows = csv.rows(outcome.sheet(sheet), ',')
    for row in rows[1..] { listed.append(lines_listed(sheet, row)) }
  }

  expected = List.filled_by(claims.size, i => "claims {i + 1}")
    + List.filled_by(payments.size, i => "payments {i + 1}")
  expect listed.sorted() == expected.sorted()
}

fn report_of(claims: Printed, payments: Printed) -> Map<Text, Text> {
  outcome = Reconciliation(
    Export(Source.of(claims.bytes, 100), Pattern(claims.pattern)),
    Export(Source.of(payments.bytes, 100), Pattern(payments.pattern)),
  )

  var files = Map<Text, Text>()
  files["summary.txt"] = outcome.summary()
  for sheet in sheets_of(outcome) { files[sheet.file_name] = outcome.sheet(sheet) }
  files
}

test "the whole report is the plain version's" (
  claimed: List<Sample>,
  paid: List<Sample>,
  seed: u32,
) {
  claims = samples.print(claimed.map(sample => sample.id()), seed)
  payments = samples.print(paid.map(sample => sample.id()), u64(seed) + 1)
  expect report_of(claims, payments) == samples.plain_report(claims, payments)
}

const example_claims: [u8] = embed "../example/claims.txt"
const example_payments: [u8] = embed "../example/payments.txt"

test "the example's report is the plain version's" {
  claims = Printed { pattern: "xxxxxxxx-xxxx-xxxx-xxxx-xxxxxxxxxxxx", bytes: example_claims }
  payments = Printed { pattern: bare, bytes: example_payments }
  expect report_of(claims, payments) == samples.plain_report(claims, payments)
}
