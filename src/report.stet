// The report's sheets, which are the CSV files that are written once every claim has been read.
// The cross-reference is written before that, by matches.stet.
import parallel
import ./arrangement { catalog }
import ./block { Malformed }
import ./export { Duplicate, Export, Remainder }
import ./format { Format, Side }
import ./id { Line }
import ./mail { Pieces }
import ./numbers { max_number_size, put_number }
import ./reconciliation { Reconciliation }
import ./records { put_cell }

// A sheet has the kept columns of each export that it lists.
pub table Sheet      | file_name: Str           | header: Str                 | lists: List<Side> {
  arrangements       | "arrangements.csv"       | "arrangement,matches"       | []
  unmatched_claims   | "unmatched-claims.csv"   | "line,id"                   | [:claims]
  unmatched_payments | "unmatched-payments.csv" | "line,id"                   | [:payments]
  malformed          | "malformed.csv"          | "export,line,text"          | [:claims, :payments]
  duplicates         | "duplicates.csv"         | "export,line,id,first_line" | [:claims, :payments]
}

// Cores format this many blocks side by side, and then those are sent to be written.
const blocks_per_round = 64

// If a tie stands or the named arrangement is beaten, the sheets that depend on one are left out.
pub fn sheets_of(reconciliation: Reconciliation) -> List<Sheet> {
  if reconciliation.verdict.is_unresolved() {
    [:arrangements, :malformed, :duplicates]
  } else {
    Sheet.all.list()
  }
}

// Passes a sheet's rows to `send`, a batch at a time.
pub fn write<E>(sheet: Sheet, reconciliation: Reconciliation, send: fn(edit Pieces) fails E) {
  write_text(header_of(sheet, reconciliation), send)
  match sheet {
    :arrangements => write_scores(reconciliation.scores, send)
    :unmatched_claims => write_unmatched(reconciliation.claims, send)
    :unmatched_payments => write_unmatched(reconciliation.payments, send)
    :malformed =>
      each_export(reconciliation, (export, blanks) => write_malformed(export, blanks, send))
    :duplicates =>
      each_export(reconciliation, (export, blanks) => write_duplicates(export, blanks, send))
  }
}

fn header_of(sheet: Sheet, reconciliation: Reconciliation) -> List<u8> {
  var row = copy sheet.header.bytes
  if sheet.lists.has(:claims) { row.extend(reconciliation.claims.format.headings()) }
  if sheet.lists.has(:payments) { row.extend(reconciliation.payments.format.headings()) }
  row.push('\n')
  row
}

// In a sheet that lists both exports, a row has blanks in the other export's kept columns.
fn each_export<E>(reconciliation: Reconciliation, visit: fn(Export, [u8]) fails E) {
  visit(reconciliation.claims, reconciliation.payments.format.empty_cells())
  visit(reconciliation.payments, reconciliation.claims.format.empty_cells())
}

pub fn write_text<E>(text: [u8], send: fn(edit Pieces) fails E) {
  var pieces: Pieces = [text]
  send(edit pieces)
}

fn write_scores<E>(scores: [Size], send: fn(edit Pieces) fails E) {
  best_first = scores.sorted_indexes((a, b) => a > b)
  write_text(best_first.map(at => "{catalog[at].name},{scores[at]}\n").join(""), send)
}

fn write_unmatched<E>(export: Export, send: fn(edit Pieces) fails E) {
  write_blocks(export, send, remainder => unmatched_rows(export, remainder.unmatched))
}

simd fn unmatched_rows(export: Export, lines: [Line]) -> List<u8> {
  format = export.format
  kept_size = lines.sum(line => format.kept_size(line.number))
  var out = List.filled(lines.size * format.room(export.line_count) + kept_size, u8(0))
  var end: Size = 0
  for line in lines {
    end = format.put(edit out, end, line, '\n')
    end = format.add_kept(edit out, end, line.number)
  }

  out.truncate(end)
  out
}

fn write_malformed<E>(export: Export, blanks: [u8], send: fn(edit Pieces) fails E) {
  // This may be CSV whose column option was forgotten, so its lines could have anything in them.
  is_hidden = not export.format.is_csv() and export.malformed_count() == export.line_count
  write_blocks(export, send, remainder => {
    malformed_rows(export.format, blanks, is_hidden, remainder.malformed)
  })
}

fn malformed_rows(format: Format, blanks: [u8], is_hidden: Bool, lines: Malformed) -> List<u8> {
  var out = List<u8>()
  lines.each_line((number, text) => {
    out.extend(format.side.name)
    out.push(',')
    out.extend_number(format.file_line(number), 10)
    out.push(',')
    if is_hidden {
      out.extend("(hidden: no line fits)")
    } else {
      put_cell(edit out, defused(format.malformed_text(number, text)))
    }

    out.push('\n')
    end = out.size
    out.grow_by(format.kept_size(number) + blanks.size, 0)
    _ = format.add_kept(edit out, end, number, blanks)
  })

  out
}

fn write_duplicates<E>(export: Export, blanks: [u8], send: fn(edit Pieces) fails E) {
  write_blocks(export, send, remainder => duplicate_rows(export, blanks, remainder.duplicates))
}

simd fn duplicate_rows(export: Export, blanks: [u8], duplicates: [Duplicate]) -> List<u8> {
  format = export.format
  start = "{format.side.name},"
  room = start.size + format.room(export.line_count) + max_number_size + blanks.size + 1
  kept_size = duplicates.sum(duplicate => format.kept_size(duplicate.line.number))
  var out = List.filled(duplicates.size * room + kept_size, u8(0)), end: Size = 0
  for duplicate in duplicates {
    out[end..][..start.size].copy_from(start)
    end = format.put(edit out, end + start.size, duplicate.line, ',')
    end = put_number(edit out, end, format.file_line(duplicate.first_number))
    out[end] = '\n'
    end = format.add_kept(edit out, end + 1, duplicate.line.number, blanks)
  }

  out.truncate(end)
  out
}

fn write_blocks<E>(
  export: Export,
  send: fn(edit Pieces) fails E,
  rows_of: pure fn(Remainder) -> List<u8>,
) {
  for round in export.remainders.chunks(blocks_per_round) {
    var pieces = parallel.map(round, rows_of)
    send(edit pieces)
  }
}

// A malformed line may hold anything. This writes a byte as \xNN if it wouldn't show, or if a
// terminal or a spreadsheet might act on it.
fn defused(text: [u8]) -> List<u8> {
  var out = List<u8>()
  for at, byte in text {
    starts_formula = at == 0 and byte is '=' | '+' | '-' | '@'
    if byte is ' '..='~' and byte != '\\' and not starts_formula {
      out.push(byte)
    } else {
      out.extend("\\x{byte.hex(2)}")
    }
  }

  out
}
