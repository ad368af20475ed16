// The report's CSV files.
import parallel
import ./arrangement { catalog }
import ./export { Export, Line }
import ./pairing { Pairing }
import ./reconciliation { Reconciliation }

pub table Sheet      | file_name: Str           | header: Str {
  arrangements       | "arrangements.csv"       | "arrangement,matches"
  matches            | "matches.csv"            | "claim_line,claim_id,payment_line,payment_id"
  unmatched_claims   | "unmatched-claims.csv"   | "line,id"
  unmatched_payments | "unmatched-payments.csv" | "line,id"
  malformed          | "malformed.csv"          | "export,line,text"
  duplicates         | "duplicates.csv"         | "export,line,id,first_line"
}

// Cores format a round of pieces side by side, and then those are written in order.
const rows_per_piece = 512
const rows_per_round = 32 * rows_per_piece

// After a tie, the sheets that depend on an arrangement are left out.
pub fn sheets_of(outcome: Reconciliation) -> List<Sheet> {
  if outcome.pairing is none { [:arrangements, :malformed, :duplicates] } else { Sheet.all.list() }
}

// Passes one of `sheets_of(outcome)` to `add`, a piece at a time.
pub fn write<E>(sheet: Sheet, outcome: Reconciliation, add: fn([u8]) fails E) {
  add("{sheet.header}\n")
  match sheet {
    :arrangements => write_scores(outcome.scores, add)
    :matches => write_matches(outcome.claims, outcome.payments, pairing_of(outcome), add)
    :unmatched_claims => write_unmatched(outcome.claims, pairing_of(outcome).unmatched_claims, add)
    :unmatched_payments => {
      write_unmatched(outcome.payments, pairing_of(outcome).unmatched_payments, add)
    }
    :malformed => {
      write_malformed("claims", outcome.claims, add)
      write_malformed("payments", outcome.payments, add)
    }
    :duplicates => {
      write_duplicates("claims", outcome.claims, add)
      write_duplicates("payments", outcome.payments, add)
    }
  }
}

fn pairing_of(outcome: Reconciliation) -> read Pairing {
  outcome.pairing else panic("this sheet isn't written after a tie")
}

fn write_scores<E>(scores: [Size], add: fn([u8]) fails E) {
  for position in scores.sorted_indexes((a, b) => a > b) {
    add("{catalog[position].name},{scores[position]}\n")
  }
}

fn write_matches<E>(claims: Export, payments: Export, pairing: Pairing, add: fn([u8]) fails E) {
  write_rows(pairing.pairs, add, (edit out, pair) => {
    put_id(edit out, claims, claims.first_lines[pair.claim_at])
    out.push(',')
    put_id(edit out, payments, payments.first_lines[pair.payment_at])
  })
}

fn write_unmatched<E>(export: Export, positions: [Size], add: fn([u8]) fails E) {
  write_rows(positions, add, (edit out, at) => put_id(edit out, export, export.first_lines[at]))
}

fn write_malformed<E>(name: Str, export: Export, add: fn([u8]) fails E) {
  write_rows(export.malformed, add, (edit out, line) => {
    out.extend("{name},{line.number},")
    put_cell(edit out, defused(export.text_of(line)))
  })
}

fn write_duplicates<E>(name: Str, export: Export, add: fn([u8]) fails E) {
  write_rows(export.duplicates, add, (edit out, duplicate) => {
    out.extend(name)
    out.push(',')
    put_id(edit out, export, duplicate.line)
    out.push(',')
    out.extend_number(duplicate.first_number, 10)
  })
}

fn write_rows<T: Plain, E>(rows: [T], add: fn([u8]) fails E, put_row: pure fn(edit List<u8>, T)) {
  for round in rows.chunks(rows_per_round) {
    pieces = parallel.map(round.chunks(rows_per_piece).list(), piece => {
      var out = List<u8>()
      for row in piece {
        put_row(edit out, row)
        out.push('\n')
      }

      out
    })

    for piece in pieces { add(piece) }
  }
}

// Appends two cells: the line's number, and the identifier exactly as its own system printed it.
fn put_id(edit out: List<u8>, export: Export, line: Line) {
  out.extend_number(line.number, 10)
  out.push(',')
  put_cell(edit out, export.text_of(line))
}

// No cell has a line break, since a pattern can't have one and `defused` escapes them.
const needs_quotes = ascii_set(",\"")

fn put_cell(edit out: List<u8>, text: [u8]) {
  if text.find_in(needs_quotes) is none {
    out.extend(text)
  } else {
    out.push('"')
    out.extend(text.replace("\"", "\"\""))
    out.push('"')
  }
}

// A malformed line may hold anything. This writes a byte as \xNN if it wouldn't show, or if a
// terminal or a spreadsheet might act on it.
fn defused(text: [u8]) -> List<u8> {
  var out = List<u8>()
  for at, byte in text {
    starts_formula = at == 0 and byte is '=' | '+' | '-' | '@'
    if byte is ' '..='~' and byte != '\\' and not starts_formula {
      out.push(byte)
    } else {
      out.extend("\\x{byte.hex(2)}")
    }
  }

  out
}
