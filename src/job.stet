// The whole job, from two exports to a saved report.
//
// Writing the cross-reference takes longer than all the rest, so it starts before the counts are
// in, under the arrangement that wins a sample of the claims. If the full counts choose otherwise,
// that report is dropped unsaved, and the claims are read again.
import error
import parallel
import ./arrangement { catalog }
import ./block { Block }
import ./export { Export }
import ./ledger { Ledger }
import ./pattern { Pattern }
import ./payments { Payments }
import ./printer { Printer }
import ./reconciliation { Reconciliation, WrongGuess }
import ./report { Sheet }
import ./saving { Mail, Mailboxes, Pieces }
import ./scoring { count_matches }
import ./source { Piece, Source }
import ./verdict { decide }

const sample_pieces = 8

// Cores work on a round of pieces side by side.
const pieces_per_round = 12

pub data Job { claims: Source, claims_pattern: Pattern, payments: Payments }

// The claims had other counts when they were read again.
pub data ClaimsChanged {}

// What the command tells its user.
pub data Outcome { summary: Text, is_chosen: Bool }

pub fn Job.save_report(self, folder: Path) -> Outcome {
  @attempt(folder, @guess()) catch WrongGuess(wrong) {
    @attempt(folder, wrong.winner) catch WrongGuess(_) { fail ClaimsChanged {} }
  }
}

fn Job.guess(self) -> Size? {
  count = min(sample_pieces, @claims.piece_count())
  var pieces = List.filled(count, Piece())
  for n, edit piece in pieces { @claims.read(n * @claims.piece_count() / count, edit piece) }

  parts = parallel.map(pieces, piece => {
    block = Block(piece.lines(), @claims_pattern)
    count_matches(block.ids, @payments.index, @payments.index.candidates(block.ids))
  })

  decide(List.filled_by(catalog.size, at => parts.sum(scores => scores[at]))).winner()
}

fn Job.attempt(self, folder: Path, guess: Size?) -> Outcome {
  with Mail = Mailboxes() {
    saving.save_folder(folder, () => @write_files(guess)) catch error.Error(e) {
      // The disk may have been filled by a cross-reference that a tie won't have.
      if e.code != "exists" {
        _ = @reconcile(guess, (edit _) => {})
      }

      fail e
    }
  }
}

fn Job.write_files(self, guess: Size?) -> Outcome {
  reconciliation = if guess is none {
    @reconcile(none, (edit _) => {})
  } else {
    add_sheet(:matches, send => @reconcile(guess, send))
  }

  if reconciliation.verdict is :no_matches {
    add_sheet(:matches, _ => {})
  }

  for sheet in report.sheets_of(reconciliation) {
    if sheet is not :matches {
      add_sheet(sheet, send => report.write(sheet, reconciliation, send))
    }
  }

  summary = reconciliation.summary()
  saving.add_file("summary.txt", send => report.write_text(summary, send))
  Outcome { summary, is_chosen: reconciliation.verdict is :chosen(_) }
}

fn add_sheet<T: Owned, E>(
  sheet: Sheet,
  fill: fn(fn(edit Pieces) fails error.Error) -> T fails E | error.Error,
) -> T {
  saving.add_file(sheet.file_name, send => {
    report.write_text("{sheet.header}\n", send)
    fill(send)
  })
}

// Reads all of the claims, and sends the rows of their cross-reference under `guess`.
pub fn Job.reconcile<E>(self, guess: Size?, send: fn(edit Pieces) fails E) -> Reconciliation {
  index = @payments.index
  printer = Printer(@claims_pattern)
  var ledger = Ledger(index, guess), rows = Pieces()
  var pieces = List.filled(pieces_per_round, Piece())
  for first in 0..@claims.piece_count() by pieces_per_round {
    pieces.truncate(@claims.piece_count() - first)
    for n, edit piece in pieces { @claims.read(first + n, edit piece) }

    var comparisons =
      parallel.map(pieces, piece => ledger.compare(Block(piece.lines(), @claims_pattern), index))
    for edit comparison in comparisons { ledger.enter(edit comparison) }
    ledger.keep(parallel.map(comparisons, comparison => comparison.record(index)))

    arrangement = catalog[guess else continue]
    rows.grow_to(pieces.size, [])
    rows.truncate(pieces.size)
    rows.parallel_each((n, edit out) => {
      report.put_matches(edit out, comparisons[n], printer, @payments, arrangement)
    })

    send(edit rows)
  }

  payments = @payments.without(ledger.paired)
  line_count = ledger.line_count
  (remainders, scores) = ledger.close(index)
  Reconciliation(Export { printer, line_count, remainders }, payments, scores, guess)
}
