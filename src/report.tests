import codec
import csv
import ./dry_run { DryRun }
import ./samples { Sample, a, a_backward, b, bare, c }

fn reconcile(claims: [u8], payments: [u8], pattern: Str = bare) -> DryRun {
  DryRun(claims, payments, pattern)
}

test "each sheet lists its lines by number, as they were printed" {
  run = reconcile("{b}\noops\n{a}\n{b}\n", "{a_backward}\n{c}\n\n{a_backward.lower_ascii()}\n")
  expect sheets_of(run.reconciliation) == Sheet.all.list()
  expect run.matches_csv() == "claim_line,claim_id,payment_line,payment_id\n3,{a},1,{a_backward}\n"
  expect run.sheet(:unmatched_claims) == "line,id\n1,{b}\n"
  expect run.sheet(:unmatched_payments) == "line,id\n2,{c}\n"
  expect run.sheet(:malformed) == "export,line,text\nclaims,2,oops\npayments,3,\n"
  expect run.sheet(:duplicates)
    == "export,line,id,first_line\nclaims,4,{b},1\npayments,4,{a_backward.lower_ascii()},1\n"

  scores = run.sheet(:arrangements)
  expect scores.starts_with("arrangement,matches\nreverse 1-16,1\nunchanged,0\nreverse 1-4,0\n")
  expect scores.lines().size == 59
}

test "a tie has no cross-reference and no leftovers" {
  run = reconcile("{a}\n{b}\n", "{a_backward}\n{b}\n")
  expect sheets_of(run.reconciliation) == [:arrangements, :malformed, :duplicates]
  expect run.pairs == []
}

test "an identifier whose punctuation has commas or quotes stays one cell" {
  run = reconcile("\"{a}\",", "", pattern: "\"{bare}\",")
  expect csv.rows(run.sheet(:unmatched_claims), ',') == [["line", "id"], ["1", "\"{a}\","]]
}

test "a malformed line can't act on a terminal or a spreadsheet" {
  expect reconcile("=1+1\n\u{1b}[2J\r\t\né\\\na,\"b\"\n{a}", "").sheet(:malformed).lines()[1..] == [
    `claims,1,\x3d1+1`,
    `claims,2,\x1b[2J\x0d\x09`,
    `claims,3,\xc3\xa9\x5c`,
    `claims,4,"a,""b"""`,
  ]
}

test "any bytes at all give one row of three cells for each malformed line" (bytes: List<u8>) {
  run = reconcile(bytes, concat([bytes, "\n{a}"]))
  rows = csv.rows(run.sheet(:malformed), ',')
  expect rows.size
    == 1
      + run.reconciliation.claims.malformed_count()
      + run.reconciliation.payments.malformed_count()
  expect rows.all(row => row.size == 3)
}

test "one line that fits shows the others, whichever block or round it's in" {
  count = blocks_per_round + 2
  fitting = each(none, 0, count / 2, count - 1)
  lines = List.filled_by(count, i => if i == fitting { a } else { "?".repeat(a.size) })
  run = DryRun(lines.join("\n"), lines.join("\n"), bare, a.size + 1)
  text = if fitting is none { "(hidden: no line fits)" } else { "?".repeat(a.size) }
  expect csv.rows(run.sheet(:malformed), ',')[1..].map(row => row[2])
    == List.filled(2 * lines.count(line => line != a), text)
}

test "no row is lost where a block or a round ends" {
  lines_per_block = each(1, 3)
  count = lines_per_block * blocks_per_round + each(-1, 0, 1)
  lines = List.filled_by(count, i => "{i.hex(32)}\n")
  run = DryRun(lines.join(""), "", bare, lines_per_block * lines[0].size)
  rows = List.filled_by(count, i => "{i + 1},{lines[i]}")
  expect run.sheet(:unmatched_claims) == "line,id\n" + rows.join("")
}

// A missing sample is a malformed line.
fn export_text(lines: [Sample?]) -> Text {
  lines.map(line => (line.map(sample => codec.hex(sample.id())) else "?") + "\n").join("")
}

// Returns the export and the line number of each line that a row lists.
fn lines_listed(sheet: Sheet, row: [Text]) -> List<Text> {
  match sheet {
    :arrangements => []
    :unmatched_claims => ["claims {row[0]}"]
    :unmatched_payments => ["payments {row[0]}"]
    :malformed | :duplicates => ["{row[0]} {row[1]}"]
  }
}

test "unless there's a tie, every line is listed exactly once" (
  claims: List<Sample?>,
  payments: List<Sample?>,
) {
  run = reconcile(export_text(claims), export_text(payments))
  if run.reconciliation.verdict is :tie(_, none) { return }

  pairs = csv.rows(run.matches_csv(), ',')[1..]
  var listed = pairs.map(row => "claims {row[0]}") + pairs.map(row => "payments {row[2]}")
  for sheet in sheets_of(run.reconciliation) {
    rows = csv.rows(run.sheet(sheet), ',')
    for row in rows[1..] { listed.append(lines_listed(sheet, row)) }
  }

  expected = List.filled_by(claims.size, i => "claims {i + 1}")
    + List.filled_by(payments.size, i => "payments {i + 1}")
  expect listed.sorted() == expected.sorted()
}
