// The whole job, from two exports to a saved report.
//
// Writing the cross-reference takes longer than all the rest, so it starts before the counts are
// in, under the arrangement that wins a sample of the claims. If the full counts choose otherwise,
// that report is dropped unsaved, and the claims are read again.
import error
import parallel
import ./arrangement { catalog, unchanged_at }
import ./block { Block }
import ./export { Export }
import ./ledger { Ledger }
import ./pairing { pair_up }
import ./pattern { Pattern }
import ./payments { Payments }
import ./printer { Printer }
import ./reconciliation { Reconciliation, WrongGuess }
import ./report { Sheet }
import ./saving { Mail, Mailboxes, Pieces }
import ./source { Piece, Source }
import ./verdict { decide }

const sample_pieces = 8

pub data Job { claims: Source, claims_pattern: Pattern, payments: Payments }

// The claims had other counts when they were read again.
pub data ClaimsChanged {}

// What the command tells its user.
pub data Outcome { summary: Text, is_chosen: Bool }

pub fn Job.save_report(self, folder: Path) -> Outcome {
  @attempt(folder, @guess()) catch WrongGuess(wrong) {
    @attempt(folder, wrong.winner) catch WrongGuess(_) { fail ClaimsChanged {} }
  }
}

fn Job.guess(self) -> Size? {
  count = min(sample_pieces, @claims.piece_count())
  var pieces = List.filled(count, Piece())
  for n, edit piece in pieces { @claims.read(n * @claims.piece_count() / count, edit piece) }

  parts = parallel.map(pieces, piece => {
    block = Block(piece.lines(), @claims_pattern)
    pair_up(block.ids, @payments.index, unchanged_at).scores
  })

  decide(List.filled_by(catalog.size, at => parts.sum(scores => scores[at]))).winner()
}

fn Job.attempt(self, folder: Path, guess: Size?) -> Outcome {
  with Mail = Mailboxes() {
    saving.save_folder(folder, () => @write_files(guess)) catch error.Error(e) {
      // The disk may have been filled by a cross-reference that a tie won't have.
      if e.code != "exists" {
        _ = @reconcile(guess, (edit _) => {})
      }

      fail e
    }
  }
}

fn Job.write_files(self, guess: Size?) -> Outcome {
  reconciliation = if guess is none {
    @reconcile(none, (edit _) => {})
  } else {
    add_sheet(:matches, send => @reconcile(guess, send))
  }

  if reconciliation.verdict is :no_matches {
    add_sheet(:matches, _ => {})
  }

  for sheet in report.sheets_of(reconciliation) {
    if sheet is not :matches {
      add_sheet(sheet, send => report.write(sheet, reconciliation, send))
    }
  }

  summary = reconciliation.summary()
  saving.add_file("summary.txt", send => report.write_text(summary, send))
  Outcome { summary, is_chosen: reconciliation.verdict is :chosen(_) }
}

fn add_sheet<T: Owned, E>(
  sheet: Sheet,
  fill: fn(fn(edit Pieces) fails error.Error) -> T fails E | error.Error,
) -> T {
  saving.add_file(sheet.file_name, send => {
    report.write_text("{sheet.header}\n", send)
    fill(send)
  })
}

// Reads all of the claims, and sends the rows of their cross-reference under `guess`.
pub fn Job.reconcile<E>(self, guess: Size?, send: fn(edit Pieces) fails E) -> Reconciliation {
  pattern = @claims_pattern
  payments = @payments
  index = payments.index
  printer = Printer(pattern)
  var pass = Pass { ledger: Ledger(index, guess), rows: [] }
  @claims.each_round(
    edit pass,
    (edit state, pieces) => state.add_round(pieces, pattern, printer, payments),
    (edit state) => send(edit state.rows),
  )

  ledger = take pass.ledger
  unpaired = payments.without(ledger.paired)
  line_count = ledger.line_count
  (remainders, scores) = ledger.close(index)
  Reconciliation(Export { printer, line_count, remainders }, unpaired, scores, guess)
}

// `rows` has the latest round's part of the cross-reference.
type Pass { ledger: Ledger, rows: Pieces }

fn Pass.add_round(
  edit self,
  pieces: [Piece],
  pattern: Pattern,
  printer: Printer,
  payments: Payments,
) {
  index = payments.index
  var comparisons =
    parallel.map(pieces, piece => { @ledger.compare(Block(piece.lines(), pattern), index) })

  for edit comparison in comparisons { @ledger.enter(edit comparison) }

  guess = @ledger.arrangement_at
  @rows.grow_to(pieces.size, [])
  @rows.truncate(pieces.size)
  bounds = List.filled_by(pieces.size + 1, n => n)
  records = parallel.map_parts(edit @rows, bounds, (n, edit own) => {
    if guess is some(at) {
      report.put_matches(edit own[0], comparisons[n], printer, payments, catalog[at])
    }

    comparisons[n].record(index)
  })

  @ledger.keep(records)
}
