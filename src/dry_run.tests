// Runs the job in memory, with no disk.
import ./block { block_bytes }
import ./extract { Columns }
import ./format { Side }
import ./input { Input }
import ./job { Job }
import ./matches
import ./pattern { Pattern }
import ./plain { Printed }
import ./reconciliation { Reconciliation, WrongGuess }
import ./report { Sheet }
import ./source { Source }

pub fn input_of(side: Side, export: Printed, piece_size: Size = block_bytes) -> Input {
  columns = export.columns.map(names => {
    Columns { id: names.id.bytes, kept: names.kept.map(name => name.bytes.list()) }
  })

  Input(side, Source.of(export.bytes, piece_size), Pattern(export.pattern), columns)
}

pub fn job_of(claims: Printed, payments: Printed, piece_size: Size, named: Size? = none) -> Job {
  Job(input_of(:claims, claims, piece_size), input_of(:payments, payments, piece_size), named)
}

// `pairs` has the rows of the cross-reference, without its header.
pub data DryRun { reconciliation: Reconciliation, pairs: List<u8> }

pub fn DryRun.new(
  claims: [u8],
  payments: [u8],
  pattern: [u8],
  piece_size: Size = block_bytes,
) -> DryRun {
  job = job_of(Printed { pattern, bytes: claims }, Printed { pattern, bytes: payments }, piece_size)
  var pairs = List<u8>()
  reconciliation = job.reconcile(
    none,
    (edit rows) => pairs.extend(rows.flatten()),
  ) catch WrongGuess(wrong) {
    job.reconcile(wrong.right, (edit rows) => pairs.extend(rows.flatten()))
  }

  DryRun { reconciliation, pairs }
}

pub fn DryRun.matches_csv(self) -> Text {
  header = matches.header(@reconciliation.claims.format, @reconciliation.payments.format)
  concat([header, @pairs]).into_text() else panic("the cross-reference is UTF-8")
}

pub fn DryRun.sheet(self, sheet: Sheet) -> Text {
  var out = List<u8>()
  report.write(sheet, @reconciliation, (edit pieces) => out.extend(pieces.flatten()))
  out.into_text() else panic("a sheet is UTF-8")
}

pub fn DryRun.summary(self) -> Text { @reconciliation.summary() }
