// Runs the job in memory, with no disk.
import ./block { block_bytes }
import ./extract { Columns, Extract, Extracts }
import ./job { Job }
import ./pattern { Pattern }
import ./payments { Payments }
import ./plain { Printed }
import ./reconciliation { Reconciliation }
import ./report { Sheet }
import ./source { Source }

fn identifiers(export: Printed, piece_size: Size) -> (Source, Extract?) {
  source = Source.of(export.bytes, piece_size)
  columns = export.columns else return (source, none)
  kept = columns.kept.map(name => name.bytes.list())
  (ids, rest) =
    extract.read(source, Columns { id: columns.id.bytes, kept }, Pattern(export.pattern))
  (ids, rest)
}

pub fn job_of(claims: Printed, payments: Printed, piece_size: Size, named: Size? = none) -> Job {
  (claim_ids, claims_extract) = identifiers(claims, piece_size)
  (payment_ids, payments_extract) = identifiers(payments, piece_size)
  Job {
    claims: claim_ids,
    claims_pattern: Pattern(claims.pattern),
    payments: Payments(payment_ids, Pattern(payments.pattern)),
    extracts: Extracts { claims: claims_extract, payments: payments_extract },
    named,
  }
}

pub data DryRun { outcome: Reconciliation, matches: List<u8> }

pub fn DryRun.new(
  claims: [u8],
  payments: [u8],
  pattern: [u8],
  piece_size: Size = block_bytes,
) -> DryRun {
  job = job_of(Printed { pattern, bytes: claims }, Printed { pattern, bytes: payments }, piece_size)
  var matches = List<u8>()
  outcome = job.reconcile(
    none,
    (edit rows) => matches.extend(rows.flatten()),
  ) catch reconciliation.WrongGuess(wrong) {
    job.reconcile(wrong.winner, (edit rows) => matches.extend(rows.flatten()))
  }

  DryRun { outcome, matches }
}

pub fn DryRun.sheet(self, sheet: Sheet) -> Text {
  var out = copy "{sheet.header}\n".bytes
  if sheet is :matches {
    out.extend(@matches)
  } else {
    report.write(sheet, @outcome, Extracts {}, (edit pieces) => out.extend(pieces.flatten()))
  }

  out.into_text() else panic("a sheet is UTF-8")
}

pub fn DryRun.summary(self) -> Text { @outcome.summary(Extracts {}) }
