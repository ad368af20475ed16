// The report's CSV files.
import parallel
import ./arrangement { Arrangement, catalog, unchanged_at }
import ./export { Export, Remainder }
import ./extract { Extract, Extracts }
import ./id { Line }
import ./ledger { Comparison }
import ./numbers { digits_of_each, short_limit }
import ./payments { Payments }
import ./printer { Printer }
import ./reconciliation { Reconciliation }
import ./records { put_cell }
import ./saving { Pieces }

pub table Sheet      | file_name: Str           | header: Str {
  arrangements       | "arrangements.csv"       | "arrangement,matches"
  matches            | "matches.csv"            | "claim_line,claim_id,payment_line,payment_id"
  unmatched_claims   | "unmatched-claims.csv"   | "line,id"
  unmatched_payments | "unmatched-payments.csv" | "line,id"
  malformed          | "malformed.csv"          | "export,line,text"
  duplicates         | "duplicates.csv"         | "export,line,id,first_line"
}

// Cores format this many blocks side by side, and then those are sent to be written.
const blocks_per_round = 64

// If a tie stands or the named arrangement is beaten, the sheets that depend on one are left out.
pub fn sheets_of(outcome: Reconciliation) -> List<Sheet> {
  if outcome.verdict.is_unresolved() {
    [:arrangements, :malformed, :duplicates]
  } else {
    Sheet.all.list()
  }
}

// Returns a sheet's first row, which ends with the headings of its kept columns.
pub fn header_of(sheet: Sheet, extracts: Extracts) -> List<u8> {
  var row = copy sheet.header.bytes
  if sheet is :matches | :malformed | :duplicates | :unmatched_claims {
    put_headings(edit row, "claim:", extracts.claims)
  }

  if sheet is :matches | :malformed | :duplicates | :unmatched_payments {
    put_headings(edit row, "payment:", extracts.payments)
  }

  row.push('\n')
  row
}

fn put_headings(edit row: List<u8>, prefix: Str, extract: Extract?) {
  names = extract?.kept else return
  for name in names {
    row.push(',')
    put_cell(edit row, concat([prefix, name]))
  }
}

// Passes the rows of one of `sheets_of(outcome)` to `send`, a batch at a time.
pub fn write<E>(
  sheet: Sheet,
  outcome: Reconciliation,
  extracts: Extracts,
  send: fn(edit Pieces) fails E,
) {
  claims = Margins { name: "claims", after: empty_cells(extracts.payments) }
  payments = Margins { name: "payments", before: empty_cells(extracts.claims) }
  match sheet {
    :arrangements => write_scores(outcome.scores, send)
    :matches => panic("the cross-reference is written as the claims are read")
    :unmatched_claims => write_unmatched(outcome.claims, extracts.claims, send)
    :unmatched_payments => write_unmatched(outcome.payments, extracts.payments, send)
    :malformed => {
      write_malformed(claims, outcome.claims, extracts.claims, send)
      write_malformed(payments, outcome.payments, extracts.payments, send)
    }
    :duplicates => {
      write_duplicates(claims, outcome.claims, extracts.claims, send)
      write_duplicates(payments, outcome.payments, extracts.payments, send)
    }
  }
}

pub fn write_text<E>(text: [u8], send: fn(edit Pieces) fails E) {
  var pieces: Pieces = [text]
  send(edit pieces)
}

fn write_scores<E>(scores: [Size], send: fn(edit Pieces) fails E) {
  best_first = scores.sorted_indexes((a, b) => a > b)
  write_text(best_first.map(at => "{catalog[at].name},{scores[at]}\n").join(""), send)
}

// In a CSV export, a number is a record's, and the report gives the line on which that starts.
inline fn line_number(number: Size, extract: Extract?) -> Size {
  extract?.line_of(number) else number
}

inline fn renumbered(line: Line, extract: Extract?) -> Line {
  Line { ..line, number: line_number(line.number, extract) }
}

// Returns a bound on the line numbers that go with the first `count` numbers.
fn last_line(count: Size, extract: Extract?) -> Size { extract?.last_line() else count }

inline fn kept_cells(number: Size, extract: Extract?) -> [u8] { extract?.cells_of(number) else [] }

// Lengthens the row whose line feed is just before `end`, and returns its new end.
inline fn add_cells(edit out: [u8], end: Size, cells: [u8]) -> Size {
  if cells.is_empty() { return end }

  out[end - 1..][..cells.size].copy_from(cells)
  out[end - 1 + cells.size] = '\n'
  end + cells.size
}

// Replaces what's in `out` with a block's rows of the cross-reference.
pub fn put_matches(
  edit out: List<u8>,
  comparison: Comparison,
  printer: Printer,
  payments: Payments,
  extracts: Extracts,
) {
  proved require comparison.payment_lines == payments.index.lines

  arrangement = catalog[comparison.arrangement_at else unchanged_at]
  last_number = max(
    last_line(comparison.claims.last_number(), extracts.claims),
    last_line(payments.index.ids.size, extracts.payments),
  )

  has_csv = extracts.claims is not none or extracts.payments is not none
  has_one_case = comparison.claims.casing.own.is_empty() and payments.casing.own.is_empty()
  row_room = printer.room(last_number) + payments.printer.room(last_number)
  kept_size = if has_csv { kept_size_of(comparison, extracts) } else { 0 }
  out.grow_to(comparison.pairs.size * row_room + kept_size + printer.short_room(), 0)
  size = if last_number < short_limit and has_one_case and not has_csv {
    put_usual_matches(edit out, comparison, printer, payments, arrangement)
  } else {
    put_any_matches(edit out, comparison, printer, payments, extracts)
  }

  out.truncate(size)
}

fn kept_size_of(comparison: Comparison, extracts: Extracts) -> Size {
  comparison.pairs.sum(pair => {
    kept_cells(comparison.claims.line(pair.claim_at).number, extracts.claims).size
      + kept_cells(pair.payment_at + 1, extracts.payments).size
  })
}

simd fn put_any_matches(
  edit out: [u8],
  comparison: Comparison,
  printer: Printer,
  payments: Payments,
  extracts: Extracts,
) -> Size {
  paid = comparison.pairs.map(pair => renumbered(payments.line(pair.payment_at), extracts.payments))
  var end: Size = 0
  for i, pair in comparison.pairs {
    claimed = comparison.claims.line(pair.claim_at)
    end = printer.put(edit out, end, renumbered(claimed, extracts.claims), ',')
    end = payments.printer.put(edit out, end, paid[i], '\n')
    end = add_cells(edit out, end, kept_cells(claimed.number, extracts.claims))
    end = add_cells(edit out, end, kept_cells(pair.payment_at + 1, extracts.payments))
  }

  end
}

simd fn put_usual_matches(
  edit out: [u8],
  comparison: Comparison,
  printer: Printer,
  payments: Payments,
  arrangement: Arrangement,
) -> Size {
  // This never reads a payment, so a wrong pair would look right in the report.
  proved require every pair in comparison.pairs {
    comparison.claims.ids.get(pair.claim_at) is some(claimed)
      and payments.index.ids.get(pair.payment_at) is some(paid)
      and arrangement.agrees(claimed, paid)
  }

  claims = comparison.claims
  claim_numbers = digits_of_each(claims.numbers().map(number => u32(number)))
  paid_numbers = digits_of_each(comparison.pairs.map(pair => u32(pair.payment_at + 1)))
  (claim_capitals, paid_capitals) = (claims.casing.of(0), payments.casing.of(0))
  (claim_room, paid_room) = (printer.short_room(), payments.printer.short_room())
  var end = 0
  for i, pair in comparison.pairs {
    edit row = out[end..][..claim_room + paid_room]
    id = claims.ids[pair.claim_at]
    middle = printer.put_short(
      edit row[..claim_room],
      claim_numbers[pair.claim_at],
      id,
      claim_capitals,
      ',',
    )

    // Rearranging the claim gives the payment's bytes without a cache miss.
    paid_id = arrangement.apply(id)
    edit rest = row[middle..][..paid_room]
    end += middle
      + payments.printer.put_short(edit rest, paid_numbers[i], paid_id, paid_capitals, '\n')
  }

  end
}

fn write_unmatched<E>(export: Export, extract: Extract?, send: fn(edit Pieces) fails E) {
  write_blocks(export, send, remainder => unmatched_rows(export, extract, remainder.unmatched))
}

simd fn unmatched_rows(export: Export, extract: Extract?, lines: [Line]) -> List<u8> {
  room = export.printer.room(last_line(export.line_count, extract))
  kept_size = lines.sum(line => kept_cells(line.number, extract).size)
  var out = List.filled(lines.size * room + kept_size, u8(0)), end: Size = 0
  for line in lines {
    end = export.printer.put(edit out, end, renumbered(line, extract), '\n')
    end = add_cells(edit out, end, kept_cells(line.number, extract))
  }

  out.truncate(end)
  out
}

// What all of an export's rows have in a list of both exports: its name, and the other export's
// empty cells, which come before or after its own.
type Margins { name: Text, before: Text = "", after: Text = "" }

fn empty_cells(extract: Extract?) -> Text { ",".repeat(extract?.kept.size else 0) }

inline fn Margins.end_row(self, edit out: List<u8>, cells: [u8]) {
  out.extend(@before)
  out.extend(cells)
  out.extend(@after)
  out.push('\n')
}

fn write_malformed<E>(
  margins: Margins,
  export: Export,
  extract: Extract?,
  send: fn(edit Pieces) fails E,
) {
  // This may be CSV whose column option was forgotten, so its lines could have anything in them.
  is_hidden = extract is none and export.malformed_count() == export.line_count
  write_blocks(export, send, remainder => {
    var out = List<u8>()
    remainder.malformed.each_line((number, text) => {
      out.extend("{margins.name},{line_number(number, extract)},")
      if is_hidden {
        out.extend("(hidden: no line fits)")
      } else {
        put_cell(edit out, defused(extract?.fault_of(number) else text))
      }

      margins.end_row(edit out, kept_cells(number, extract))
    })

    out
  })
}

fn write_duplicates<E>(
  margins: Margins,
  export: Export,
  extract: Extract?,
  send: fn(edit Pieces) fails E,
) {
  write_blocks(export, send, remainder => duplicate_rows(margins, export, extract, remainder))
}

simd fn duplicate_rows(
  margins: Margins,
  export: Export,
  extract: Extract?,
  remainder: Remainder,
) -> List<u8> {
  room = export.printer.room(last_line(export.line_count, extract))
  var out = List<u8>(), cells = List.filled(room, u8(0))
  for duplicate in remainder.duplicates {
    end = export.printer.put(edit cells, 0, renumbered(duplicate.line, extract), ',')
    out.extend(margins.name)
    out.push(',')
    out.extend(cells[..end])
    out.extend_number(line_number(duplicate.first_number, extract), 10)
    margins.end_row(edit out, kept_cells(duplicate.line.number, extract))
  }

  out
}

fn write_blocks<E>(
  export: Export,
  send: fn(edit Pieces) fails E,
  rows_of: pure fn(Remainder) -> List<u8>,
) {
  for round in export.remainders.chunks(blocks_per_round) {
    var pieces = parallel.map(round, rows_of)
    send(edit pieces)
  }
}

// A malformed line may hold anything. This writes a byte as \xNN if it wouldn't show, or if a
// terminal or a spreadsheet might act on it.
fn defused(text: [u8]) -> List<u8> {
  var out = List<u8>()
  for at, byte in text {
    starts_formula = at == 0 and byte is '=' | '+' | '-' | '@'
    if byte is ' '..='~' and byte != '\\' and not starts_formula {
      out.push(byte)
    } else {
      out.extend("\\x{byte.hex(2)}")
    }
  }

  out
}
