// reconcile CLAIMS PAYMENTS --claims-pattern PATTERN --payments-pattern PATTERN --out FOLDER
import cli
import io
import ./export { Export }
import ./pattern { Pattern }
import ./reconciliation { Reconciliation }
import ./report
import ./saving
import ./source { Source }

// Matches two lists of 16-byte identifiers, and finds which groups of bytes one has reversed.
// In a pattern, each x is a hexadecimal digit, and \x is the letter itself.
data Options {
  claims: cli.File,        // the claims export, with one identifier on each line
  payments: cli.File,      // the payments export, likewise
  claims_pattern: Text,    // how a claim is printed, as in xxxxxxxx-xxxx-xxxx-xxxx-xxxxxxxxxxxx
  payments_pattern: Text,  // how a payment is printed
  out: cli.File,           // a new or empty folder for the report
}

Options is cli.Cli {
  claims as "CLAIMS",
  payments as "PAYMENTS",
  claims_pattern as "--claims-pattern PATTERN",
  payments_pattern as "--payments-pattern PATTERN",
  out as "-o --out FOLDER"
}

const exit_chosen: u8 = 0
const exit_not_chosen: u8 = 1
const exit_bad_input: u8 = 2
const exit_not_written: u8 = 3

type Failure { exit_code: u8, message: LogLine }

fn compile(option: Literal, text: Str) -> Pattern {
  Pattern(text) catch e {
    fail Failure { exit_code: exit_bad_input, message: "{option} {e}" }
  }
}

fn read_export(path: Path, pattern: Pattern) -> Export {
  Export(Source.open(path), pattern) catch e {
    fail Failure { exit_code: exit_bad_input, message: "{e}" }
  }
}

fn save_report(folder: Path, outcome: Reconciliation) {
  saving.save_folder(folder, () => {
    saving.add_file("summary.txt", send => report.write_text(outcome.summary(), send))
    for sheet in report.sheets_of(outcome) {
      saving.add_file(sheet.file_name, send => report.write(sheet, outcome, send))
    }
  }) catch e {
    fail Failure { exit_code: exit_not_written, message: "can't write the report: {e}" }
  }
}

fn run(options: Options) -> u8 {
  claims_pattern = compile("--claims-pattern", options.claims_pattern)
  payments_pattern = compile("--payments-pattern", options.payments_pattern)
  claims = read_export(options.claims.path(), claims_pattern)
  payments = read_export(options.payments.path(), payments_pattern)
  outcome = Reconciliation(claims, payments)
  with saving.Mail = saving.Mailboxes() { save_report(options.out.path(), outcome) }
  io.with_stdout(add => add(outcome.summary())) catch e {
    fail Failure { exit_code: exit_not_written, message: "can't print the summary: {e}" }
  }

  if outcome.verdict is :chosen(_) { exit_chosen } else { exit_not_chosen }
}

fn main() -> u8 {
  options = cli.read<Options>("reconcile") catch e { return cli.report(e) }
  run(options) catch failure { io.report(failure.exit_code, "reconcile: {failure.message}") }
}
