// Runs the job in memory, with no disk.
import ./block { block_bytes }
import ./job { Job }
import ./pattern { Pattern }
import ./payments { Payments }
import ./reconciliation { Reconciliation }
import ./report { Sheet }
import ./samples { Printed }
import ./source { Source }

pub fn job_of(claims: Printed, payments: Printed, piece_size: Size, named: Size? = none) -> Job {
  Job {
    claims: Source.of(claims.bytes, piece_size),
    claims_pattern: Pattern(claims.pattern),
    payments: Payments(Source.of(payments.bytes, piece_size), Pattern(payments.pattern)),
    named,
  }
}

pub data DryRun { outcome: Reconciliation, matches: List<u8> }

pub fn DryRun.new(
  claims: [u8],
  payments: [u8],
  pattern: Str,
  piece_size: Size = block_bytes,
) -> DryRun {
  job = job_of(Printed { pattern, bytes: claims }, Printed { pattern, bytes: payments }, piece_size)
  var matches = List<u8>()
  outcome = job.reconcile(
    none,
    (edit rows) => matches.extend(rows.flatten()),
  ) catch reconciliation.WrongGuess(wrong) {
    job.reconcile(wrong.winner, (edit rows) => matches.extend(rows.flatten()))
  }

  DryRun { outcome, matches }
}

pub fn DryRun.sheet(self, sheet: Sheet) -> Text {
  var out = copy "{sheet.header}\n".bytes
  if sheet is :matches {
    out.extend(@matches)
  } else {
    report.write(sheet, @outcome, (edit pieces) => out.extend(pieces.flatten()))
  }

  out.into_text() else panic("a sheet is UTF-8")
}
