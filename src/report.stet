// The report's CSV files.
import parallel
import ./arrangement { Arrangement, catalog, unchanged_at }
import ./export { Duplicate, Export, Remainder }
import ./format { Format }
import ./block { Malformed }
import ./id { Line }
import ./ledger { Comparison }
import ./mail { Pieces }
import ./numbers { digits_of_each, max_number_size, put_number, short_limit }
import ./payments { Payments }
import ./printer { Printer }
import ./reconciliation { Reconciliation }
import ./records { put_cell }

pub table Sheet      | file_name: Str           | header: Str {
  arrangements       | "arrangements.csv"       | "arrangement,matches"
  matches            | "matches.csv"            | "claim_line,claim_id,payment_line,payment_id"
  unmatched_claims   | "unmatched-claims.csv"   | "line,id"
  unmatched_payments | "unmatched-payments.csv" | "line,id"
  malformed          | "malformed.csv"          | "export,line,text"
  duplicates         | "duplicates.csv"         | "export,line,id,first_line"
}

// Cores format this many blocks side by side, and then those are sent to be written.
const blocks_per_round = 64

// If a tie stands or the named arrangement is beaten, the sheets that depend on one are left out.
pub fn sheets_of(outcome: Reconciliation) -> List<Sheet> {
  if outcome.verdict.is_unresolved() {
    [:arrangements, :malformed, :duplicates]
  } else {
    Sheet.all.list()
  }
}

// Returns a sheet's first row, which ends with the headings of its kept columns.
pub fn header_of(sheet: Sheet, claims: Format, payments: Format) -> List<u8> {
  var row = copy sheet.header.bytes
  if sheet is :matches | :malformed | :duplicates | :unmatched_claims {
    row.extend(claims.headings())
  }

  if sheet is :matches | :malformed | :duplicates | :unmatched_payments {
    row.extend(payments.headings())
  }

  row.push('\n')
  row
}

// Passes the rows of one of `sheets_of(outcome)` to `send`, a batch at a time.
pub fn write<E>(sheet: Sheet, outcome: Reconciliation, send: fn(edit Pieces) fails E) {
  match sheet {
    :arrangements => write_scores(outcome.scores, send)
    :matches => panic("the cross-reference is written as the claims are read")
    :unmatched_claims => write_unmatched(outcome.claims, send)
    :unmatched_payments => write_unmatched(outcome.payments, send)
    :malformed => each_export(outcome, (export, blanks) => write_malformed(export, blanks, send))
    :duplicates => each_export(outcome, (export, blanks) => write_duplicates(export, blanks, send))
  }
}

// In a sheet that lists both exports, a row has blanks in the other export's kept columns.
fn each_export<E>(outcome: Reconciliation, visit: fn(Export, [u8]) fails E) {
  visit(outcome.claims, outcome.payments.format.empty_cells())
  visit(outcome.payments, outcome.claims.format.empty_cells())
}

pub fn write_text<E>(text: [u8], send: fn(edit Pieces) fails E) {
  var pieces: Pieces = [text]
  send(edit pieces)
}

fn write_scores<E>(scores: [Size], send: fn(edit Pieces) fails E) {
  best_first = scores.sorted_indexes((a, b) => a > b)
  write_text(best_first.map(at => "{catalog[at].name},{scores[at]}\n").join(""), send)
}

// Replaces what's in `out` with a block's rows of the cross-reference.
pub fn put_matches(edit out: List<u8>, comparison: Comparison, format: Format, payments: Payments) {
  proved require comparison.payment_lines == payments.index.lines

  arrangement = catalog[comparison.arrangement_at else unchanged_at]
  (last_claim, last_payment) = (comparison.claims.last_number(), payments.index.ids.size)
  has_csv = format.is_csv() or payments.format.is_csv()
  has_one_case = comparison.claims.casing.own.is_empty() and payments.casing.own.is_empty()
  row_room = format.room(last_claim) + payments.format.room(last_payment)
  kept_size = if has_csv { kept_size_of(comparison, format, payments) } else { 0 }
  out.grow_to(comparison.pairs.size * row_room + kept_size + format.printer.short_room(), 0)
  size = if max(last_claim, last_payment) < short_limit and has_one_case and not has_csv {
    put_usual_matches(edit out, comparison, format.printer, payments, arrangement)
  } else {
    put_any_matches(edit out, comparison, format, payments)
  }

  out.truncate(size)
}

fn kept_size_of(comparison: Comparison, format: Format, payments: Payments) -> Size {
  comparison.pairs.sum(pair => {
    format.kept_size(comparison.claims.line(pair.claim_at).number)
      + payments.format.kept_size(pair.payment_at + 1)
  })
}

simd fn put_any_matches(
  edit out: [u8],
  comparison: Comparison,
  format: Format,
  payments: Payments,
) -> Size {
  paid = comparison.pairs.map(pair => payments.line(pair.payment_at))
  var end: Size = 0
  for i, pair in comparison.pairs {
    claimed = comparison.claims.line(pair.claim_at)
    end = format.put(edit out, end, claimed, ',')
    end = payments.format.put(edit out, end, paid[i], '\n')
    end = format.add_kept(edit out, end, claimed.number)
    end = payments.format.add_kept(edit out, end, paid[i].number)
  }

  end
}

simd fn put_usual_matches(
  edit out: [u8],
  comparison: Comparison,
  printer: Printer,
  payments: Payments,
  arrangement: Arrangement,
) -> Size {
  // This never reads a payment, so a wrong pair would look right in the report.
  proved require every pair in comparison.pairs {
    comparison.claims.ids.get(pair.claim_at) is some(claimed)
      and payments.index.ids.get(pair.payment_at) is some(paid)
      and arrangement.agrees(claimed, paid)
  }

  claims = comparison.claims
  claim_numbers = digits_of_each(claims.numbers().map(number => u32(number)))
  paid_numbers = digits_of_each(comparison.pairs.map(pair => u32(pair.payment_at + 1)))
  (claim_capitals, paid_capitals) = (claims.casing.of(0), payments.casing.of(0))
  (claim_room, paid_room) = (printer.short_room(), payments.format.printer.short_room())
  var end = 0
  for i, pair in comparison.pairs {
    edit row = out[end..][..claim_room + paid_room]
    id = claims.ids[pair.claim_at]
    middle = printer.put_short(
      edit row[..claim_room],
      claim_numbers[pair.claim_at],
      id,
      claim_capitals,
      ',',
    )

    // Rearranging the claim gives the payment's bytes without a cache miss.
    paid_id = arrangement.apply(id)
    edit rest = row[middle..][..paid_room]
    end += middle
      + payments.format.printer.put_short(edit rest, paid_numbers[i], paid_id, paid_capitals, '\n')
  }

  end
}

fn write_unmatched<E>(export: Export, send: fn(edit Pieces) fails E) {
  write_blocks(export, send, remainder => unmatched_rows(export, remainder.unmatched))
}

simd fn unmatched_rows(export: Export, lines: [Line]) -> List<u8> {
  format = export.format
  kept_size = lines.sum(line => format.kept_size(line.number))
  var out = List.filled(lines.size * format.room(export.line_count) + kept_size, u8(0))
  var end: Size = 0
  for line in lines {
    end = format.put(edit out, end, line, '\n')
    end = format.add_kept(edit out, end, line.number)
  }

  out.truncate(end)
  out
}

fn write_malformed<E>(export: Export, blanks: [u8], send: fn(edit Pieces) fails E) {
  // This may be CSV whose column option was forgotten, so its lines could have anything in them.
  is_hidden = not export.format.is_csv() and export.malformed_count() == export.line_count
  write_blocks(export, send, remainder => {
    malformed_rows(export.format, blanks, is_hidden, remainder.malformed)
  })
}

fn malformed_rows(format: Format, blanks: [u8], is_hidden: Bool, lines: Malformed) -> List<u8> {
  var out = List<u8>()
  lines.each_line((number, text) => {
    out.extend(format.side.name)
    out.push(',')
    out.extend_number(format.file_line(number), 10)
    out.push(',')
    if is_hidden {
      out.extend("(hidden: no line fits)")
    } else {
      put_cell(edit out, defused(format.malformed_text(number, text)))
    }

    out.push('\n')
    end = out.size
    out.grow_by(format.kept_size(number) + blanks.size, 0)
    _ = format.add_kept(edit out, end, number, blanks)
  })

  out
}

fn write_duplicates<E>(export: Export, blanks: [u8], send: fn(edit Pieces) fails E) {
  write_blocks(export, send, remainder => duplicate_rows(export, blanks, remainder.duplicates))
}

simd fn duplicate_rows(export: Export, blanks: [u8], duplicates: [Duplicate]) -> List<u8> {
  format = export.format
  start = "{format.side.name},"
  room = start.size + format.room(export.line_count) + max_number_size + blanks.size + 1
  kept_size = duplicates.sum(duplicate => format.kept_size(duplicate.line.number))
  var out = List.filled(duplicates.size * room + kept_size, u8(0)), end: Size = 0
  for duplicate in duplicates {
    out[end..][..start.size].copy_from(start)
    end = format.put(edit out, end + start.size, duplicate.line, ',')
    end = put_number(edit out, end, format.file_line(duplicate.first_number))
    out[end] = '\n'
    end = format.add_kept(edit out, end + 1, duplicate.line.number, blanks)
  }

  out.truncate(end)
  out
}

fn write_blocks<E>(
  export: Export,
  send: fn(edit Pieces) fails E,
  rows_of: pure fn(Remainder) -> List<u8>,
) {
  for round in export.remainders.chunks(blocks_per_round) {
    var pieces = parallel.map(round, rows_of)
    send(edit pieces)
  }
}

// A malformed line may hold anything. This writes a byte as \xNN if it wouldn't show, or if a
// terminal or a spreadsheet might act on it.
fn defused(text: [u8]) -> List<u8> {
  var out = List<u8>()
  for at, byte in text {
    starts_formula = at == 0 and byte is '=' | '+' | '-' | '@'
    if byte is ' '..='~' and byte != '\\' and not starts_formula {
      out.push(byte)
    } else {
      out.extend("\\x{byte.hex(2)}")
    }
  }

  out
}
