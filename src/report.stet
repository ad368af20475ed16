// The report's CSV files.
import parallel
import ./arrangement { catalog }
import ./export { Export }
import ./id { Line }
import ./pairing { Pairing }
import ./reconciliation { Reconciliation }
import ./saving { Pieces }

pub table Sheet      | file_name: Str           | header: Str {
  arrangements       | "arrangements.csv"       | "arrangement,matches"
  matches            | "matches.csv"            | "claim_line,claim_id,payment_line,payment_id"
  unmatched_claims   | "unmatched-claims.csv"   | "line,id"
  unmatched_payments | "unmatched-payments.csv" | "line,id"
  malformed          | "malformed.csv"          | "export,line,text"
  duplicates         | "duplicates.csv"         | "export,line,id,first_line"
}

// Cores format a round of pieces side by side, and then those are written in order.
const rows_per_piece = 512
const pieces_per_round = 32
const rows_per_round = pieces_per_round * rows_per_piece

// After a tie, the sheets that depend on an arrangement are left out.
pub fn sheets_of(outcome: Reconciliation) -> List<Sheet> {
  if outcome.pairing is none { [:arrangements, :malformed, :duplicates] } else { Sheet.all.list() }
}

// Passes one of `sheets_of(outcome)` to `send`, a batch at a time.
pub fn write<E>(sheet: Sheet, outcome: Reconciliation, send: fn(edit Pieces) fails E) {
  write_text("{sheet.header}\n", send)
  match sheet {
    :arrangements => write_scores(outcome.scores, send)
    :matches => write_matches(outcome.claims, outcome.payments, pairing_of(outcome), send)
    :unmatched_claims => write_unmatched(outcome.claims, pairing_of(outcome).unmatched_claims, send)
    :unmatched_payments => {
      write_unmatched(outcome.payments, pairing_of(outcome).unmatched_payments, send)
    }
    :malformed => {
      write_malformed("claims", outcome.claims, send)
      write_malformed("payments", outcome.payments, send)
    }
    :duplicates => {
      write_duplicates("claims", outcome.claims, send)
      write_duplicates("payments", outcome.payments, send)
    }
  }
}

pub fn write_text<E>(take text: Text, send: fn(edit Pieces) fails E) {
  var pieces: Pieces = [text.into_bytes()]
  send(edit pieces)
}

fn pairing_of(outcome: Reconciliation) -> read Pairing {
  outcome.pairing else panic("this sheet isn't written after a tie")
}

fn write_scores<E>(scores: [Size], send: fn(edit Pieces) fails E) {
  best_first = scores.sorted_indexes((a, b) => a > b)
  write_text(best_first.map(at => "{catalog[at].name},{scores[at]}\n").join(""), send)
}

fn write_matches<E>(
  claims: Export,
  payments: Export,
  pairing: Pairing,
  send: fn(edit Pieces) fails E,
) {
  write_rows(pairing.pairs, send, (edit out, pair) => {
    put_id(edit out, claims, claims.first_lines[pair.claim_at])
    out.push(',')
    put_id(edit out, payments, payments.first_lines[pair.payment_at])
  })
}

fn write_unmatched<E>(export: Export, positions: [Size], send: fn(edit Pieces) fails E) {
  write_rows(positions, send, (edit out, at) => put_id(edit out, export, export.first_lines[at]))
}

fn write_malformed<E>(name: Str, export: Export, send: fn(edit Pieces) fails E) {
  for round in export.blocks.chunks(pieces_per_round) {
    var pieces = parallel.map(round, block => {
      var out = List<u8>()
      block.malformed.each_line((number, text) => {
        out.extend("{name},{number},")
        put_cell(edit out, defused(text))
        out.push('\n')
      })

      out
    })

    send(edit pieces)
  }
}

fn write_duplicates<E>(name: Str, export: Export, send: fn(edit Pieces) fails E) {
  write_rows(export.duplicates, send, (edit out, duplicate) => {
    out.extend(name)
    out.push(',')
    put_id(edit out, export, duplicate.line)
    out.push(',')
    out.extend_number(duplicate.first_number, 10)
  })
}

fn write_rows<T: Owned, E>(
  rows: [T],
  send: fn(edit Pieces) fails E,
  put_row: pure fn(edit List<u8>, T),
) {
  for round in rows.chunks(rows_per_round) {
    var pieces = parallel.map(round.chunks(rows_per_piece).list(), piece => {
      var out = List<u8>()
      for row in piece {
        put_row(edit out, row)
        out.push('\n')
      }

      out
    })

    send(edit pieces)
  }
}

// Appends two cells: the line's number, and the identifier exactly as its own system printed it.
simd fn put_id(edit out: List<u8>, export: Export, line: Line) {
  start = out.size
  out.grow_by(export.printer.room(line.number), 0)
  end = export.printer.put(edit out, start, line, ',')
  out.truncate(end - 1)
}

// No cell has a line break, since a pattern can't have one and `defused` escapes them.
const needs_quotes = ascii_set(",\"")

fn put_cell(edit out: List<u8>, text: [u8]) {
  if text.find_in(needs_quotes) is none {
    out.extend(text)
  } else {
    out.push('"')
    out.extend(text.replace("\"", "\"\""))
    out.push('"')
  }
}

// A malformed line may hold anything. This writes a byte as \xNN if it wouldn't show, or if a
// terminal or a spreadsheet might act on it.
fn defused(text: [u8]) -> List<u8> {
  var out = List<u8>()
  for at, byte in text {
    starts_formula = at == 0 and byte is '=' | '+' | '-' | '@'
    if byte is ' '..='~' and byte != '\\' and not starts_formula {
      out.push(byte)
    } else {
      out.extend("\\x{byte.hex(2)}")
    }
  }

  out
}
