// The whole job, from two exports to a saved report.
//
// Writing the cross-reference takes longer than all the rest, so it starts before the counts are
// in, under the arrangement that wins a sample of the claims. If the full counts choose otherwise,
// that report is dropped unsaved, and the claims are read again.
import error
import parallel
import ./arrangement { catalog, unchanged_at }
import ./block { Block }
import ./format { Format }
import ./input { Input }
import ./ledger { Comparison, Ledger }
import ./mail { Mail, Mailboxes, Pieces }
import ./matches
import ./pairing { pair_up }
import ./pattern { Pattern }
import ./payments { Payments }
import ./reconciliation { Reconciliation, WrongGuess }
import ./report
import ./saving { Target }
import ./source { Piece }
import ./verdict { decide }

const sample_pieces = 8

pub type Job {
  claims: Input,
  payments: Payments,
  named: Size?,  // This is the only arrangement that the user will accept.
}

// Reads all of the payments.
pub fn Job.new(take claims: Input, payments: Input, named: Size?) -> Job {
  require claims.format.side is :claims, payments.format.side is :payments

  Job { claims, payments: Payments(payments), named }
}

// The claims had other counts when they were read again.
pub data ClaimsChanged {}

// What the command tells its user.
pub data Outcome { summary: Text, has_pairs: Bool }

pub fn Job.save_report(self, folder: Path) -> Outcome {
  guess = @guess()
  target = Target(folder)
  @attempt(target, guess) catch WrongGuess(wrong) {
    @attempt(target, wrong.right) catch WrongGuess(_) { fail ClaimsChanged {} }
  }
}

fn Job.guess(self) -> Size? {
  ids = @claims.ids
  count = min(sample_pieces, ids.piece_count())
  var pieces = List.filled(count, Piece())
  for n, edit piece in pieces { ids.read(n * ids.piece_count() / count, edit piece) }

  parts = parallel.map(pieces, piece => {
    block = Block(piece.lines(), @claims.pattern)
    pair_up(block.ids, @payments.index, unchanged_at).scores
  })

  decide(List.filled_by(catalog.size, at => parts.sum(scores => scores[at])), @named)
    .arrangement_used()
}

// Fails with WrongGuess, and saves nothing, if the full counts don't choose `guess`.
fn Job.attempt(self, target: Target, guess: Size?) -> Outcome {
  with Mail = Mailboxes() {
    saving.save_folder(target, () => @write_files(guess)) catch error.Error(e) {
      // A wrong guess's rows may have filled a disk that has room for the right report, so check.
      // If the folder's name is taken, though, no other guess could do better.
      if e.code != "exists" { @check_guess(guess) }
      fail e
    }
  }
}

// Reads all of the claims and writes nothing, just to fail with WrongGuess if the guess is wrong.
fn Job.check_guess(self, guess: Size?) {
  _ = @reconcile(guess, (edit _) => {})
}

fn Job.write_files(self, guess: Size?) -> Outcome {
  reconciliation = @write_matches(guess)
  for sheet in report.sheets_of(reconciliation) {
    mail.add_file(sheet.file_name, send => report.write(sheet, reconciliation, send))
  }

  summary = reconciliation.summary()
  mail.add_file("summary.txt", send => report.write_text(summary, send))
  Outcome { summary, has_pairs: reconciliation.verdict.arrangement_used() is not none }
}

// Reads all of the claims, and writes their cross-reference if the report is to have one.
fn Job.write_matches(self, guess: Size?) -> Reconciliation {
  header = matches.header(@claims.format, @payments.format)
  if guess is not none {
    return mail.add_file(matches.file_name, send => {
      report.write_text(header, send)
      @reconcile(guess, send)
    })
  }

  // There are no pairs, and only the verdict can say whether that's because nothing matches.
  reconciliation = @reconcile(none, (edit _) => {})
  if reconciliation.verdict is :no_matches {
    mail.add_file(matches.file_name, send => report.write_text(header, send))
  }

  reconciliation
}

// Reads all of the claims, and sends the rows of their cross-reference under `guess`.
pub fn Job.reconcile<E>(self, guess: Size?, send: fn(edit Pieces) fails E) -> Reconciliation {
  claim if succeeds {
    result.cross_reference.payment_lines == @payments.index.lines
  }

  claim if succeeds { result.verdict == decide(result.scores, @named) }

  // Whatever the user names, claims are only paired under an arrangement that nothing beats, and
  // under one that another equals only if it's the named one.
  claim if succeeds and result.cross_reference.matches.size > 0 {
    result.verdict.arrangement_used() is some(used)
      and used < result.scores.size
      and result.cross_reference.agrees_under(used)
      and every other, score in result.scores {
        score <= result.scores[used]
          and (score < result.scores[used] or other == used or @named == used)
      }
  }

  // If the user names an arrangement, no pair or row is made under any other.
  claim if succeeds and @named is some(at) {
    result.cross_reference.agrees_under(at) and (guess is none or guess == at)
  }

  // If the named arrangement matches a claim and nothing beats it, it's used, and misses no pair.
  claim if succeeds and @named is some(at) and at < result.scores.size and result.scores[at] > 0 {
    if result.scores.all(score => score <= result.scores[at]) {
      result.cross_reference.agrees_under(at) and result.cross_reference.misses_nothing_under(at)
    }
  }

  @read_claims(guess, send).close(@claims.format, @payments, @named)
}

fn Job.read_claims<E>(self, guess: Size?, send: fn(edit Pieces) fails E) -> Ledger {
  claim if succeeds {
    every number: Int { result.times_owed(number) == 0 }
  }

  claim if succeeds {
    result.cross_reference.payment_lines == @payments.index.lines and result.arrangement_at == guess
  }

  // A parallel loop can't capture all of `self`, which has an open file.
  pattern = @claims.pattern
  format = @claims.format
  payments = @payments
  var pass = Pass { ledger: Ledger(payments.index, guess) }
  @claims.ids.each_round(
    edit pass,
    (edit state, pieces) => state.add_round(pieces, pattern, format, payments),
    (edit state) => send(edit state.rows),
  )

  pass.add_round([], pattern, format, payments)
  send(edit pass.rows)
  take pass.ledger
}

// The latest round has been entered in the ledger, and the one before it has become rows.
type Pass { ledger: Ledger, entered: List<Comparison> = [], rows: Pieces = [] }
  claim every number: Int {
    @ledger.times_owed(number) == @entered.sum(comparison => comparison.times_unpaired(number))
  }
  claim every comparison in @entered {
    comparison.payment_lines == @ledger.cross_reference.payment_lines
  }

// Entering is work for one core, so the others print the last round meanwhile.
fn Pass.add_round(
  edit self,
  pieces: [Piece],
  pattern: Pattern,
  format: Format,
  payments: Payments,
) {
  proved require @ledger.cross_reference.payment_lines == payments.index.lines
  claim @ledger.cross_reference.payment_lines == payments.index.lines
  claim @ledger.arrangement_at == old @ledger.arrangement_at
  claim @entered.size == pieces.size

  index = payments.index
  edit ledger = @ledger
  edit rows = @rows
  earlier = @entered.take()
  rows.grow_to(earlier.size, [])
  rows.truncate(earlier.size)
  (entered, memos) = parallel.both_complete(
    () => {
      var comparisons =
        parallel.map(pieces, piece => ledger.compare(Block(piece.lines(), pattern), index))
      ledger.enter_all(edit comparisons)
      comparisons
    },
    () => parallel.map_parts(edit rows, List.filled_by(earlier.size + 1, n => n), (n, edit own) => {
      matches.put_rows(edit own[0], earlier[n], format, payments)
      earlier[n].memo(index)
    }),
  )

  prove every number: Int {
    memos.sum(memo => memo.times_listed(number))
      == earlier.sum(comparison => comparison.times_unpaired(number))
  }

  @entered = entered
  @ledger.keep(memos)
}
