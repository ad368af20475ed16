// reconcile CLAIMS PAYMENTS --claims-pattern PATTERN --payments-pattern PATTERN --out FOLDER
//   [--settle-tie NAME] [--claims-column NAME] [--payments-column NAME]
//   [--claims-keep NAME]... [--payments-keep NAME]...
import cli
import error
import io
import system
import ./arrangement
import ./extract { BadName, Columns }
import ./format { Side }
import ./input { Input }
import ./job { ClaimsChanged, Job }
import ./pattern { Pattern }
import ./records { BadQuote }
import ./source { SameFile, Source }

// Matches two lists of 16-byte identifiers, and finds which groups of bytes one has reversed.
// In a pattern, each x is a hexadecimal digit, and \x is the letter itself.
data Options {
  claims: cli.File,  // the claims export, with one identifier on each line, unless it's CSV
  payments: cli.File,  // the payments export, likewise
  claims_pattern: Text,  // how a claim is printed, as in xxxxxxxx-xxxx-xxxx-xxxx-xxxxxxxxxxxx
  payments_pattern: Text,  // how a payment is printed
  out: cli.File,  // a new or empty folder for the report
  settle_tie: Text?,  // pair under this arrangement or not at all, as in 'reverse 1-4 5-6 7-8'
  claims_column: Text?,  // read the claims as CSV, with the identifier in this column
  payments_column: Text?,  // read the payments as CSV, likewise
  claims_keep: List<Text>,  // copy this column of the claims into the report
  payments_keep: List<Text>,  // copy this column of the payments, likewise
}

Options is cli.Cli {
  claims as "CLAIMS",
  payments as "PAYMENTS",
  claims_pattern as "--claims-pattern PATTERN",
  payments_pattern as "--payments-pattern PATTERN",
  out as "-o --out FOLDER",
  settle_tie as "--settle-tie NAME",
  claims_column as "--claims-column NAME",
  payments_column as "--payments-column NAME",
  claims_keep as "--claims-keep NAME",
  payments_keep as "--payments-keep NAME"
}

const exit_paired: u8 = 0
const exit_nothing_paired: u8 = 1
const exit_bad_input: u8 = 2
const exit_not_written: u8 = 3

type Failure { exit_code: u8, message: LogLine }

fn compile(option: Literal, text: Str) -> Pattern {
  Pattern(system.raw_name_bytes(text)) catch e {
    fail Failure { exit_code: exit_bad_input, message: "{option} {e}" }
  }
}

fn look_up(name: Str) -> Size {
  arrangement.position_named(name) else fail Failure {
    exit_code: exit_bad_input,
    message: "--settle-tie needs an arrangement's name, spelled exactly as in arrangements.csv",
  }
}

fn columns_of(export: Literal, id: Text?, kept: [Text]) -> Columns? {
  if id is none and not kept.is_empty() {
    fail Failure { exit_code: exit_bad_input, message: "--{export}-keep needs --{export}-column" }
  }

  Columns { id: system.raw_name_bytes(try id), kept: kept.map(name => system.raw_name_bytes(name)) }
}

fn input_of(
  side: Side,
  take export: Source,
  path: Path,
  pattern: Pattern,
  columns: Columns?,
) -> Input {
  Input(side, export, pattern, columns) catch e {
    message: LogLine = match e {
      io.Error(cause) => "{cause}"
      BadQuote(cause) => "{path}: {cause}"
      BadName(cause) => "{path}: {cause}"
    }

    fail Failure { exit_code: exit_bad_input, message }
  }
}

fn job_for(options: Options) -> Job {
  (claims_path, payments_path) = (options.claims.path(), options.payments.path())
  source.refuse_same_file(claims_path, payments_path)
  claims_pattern = compile("--claims-pattern", options.claims_pattern)
  payments_pattern = compile("--payments-pattern", options.payments_pattern)
  named = options.settle_tie.map(name => look_up(name))
  claims_columns = columns_of("claims", options.claims_column, options.claims_keep)
  payments_columns = columns_of("payments", options.payments_column, options.payments_keep)

  claims_file = Source.open(claims_path)
  payments_file = claims_file.open_another(payments_path)
  claims = input_of(:claims, claims_file, claims_path, claims_pattern, claims_columns)
  payments = input_of(:payments, payments_file, payments_path, payments_pattern, payments_columns)
  Job(claims, payments, named)
}

fn run(options: Options) -> u8 {
  outcome = job_for(options).save_report(options.out.path()) catch e {
    fail match e {
      Failure(failure) => failure
      io.Error(cause) => Failure { exit_code: exit_bad_input, message: "{cause}" }
      SameFile(_) => {
        Failure { exit_code: exit_bad_input, message: "the two exports are the same file" }
      }
      ClaimsChanged(_) => {
        Failure { exit_code: exit_bad_input, message: "the claims changed while they were read" }
      }
      error.Error(cause) => {
        Failure { exit_code: exit_not_written, message: "can't write the report: {cause}" }
      }
    }
  }

  io.write_stdout(outcome.summary) catch e {
    fail Failure { exit_code: exit_not_written, message: "can't print the summary: {e}" }
  }

  if outcome.has_pairs { exit_paired } else { exit_nothing_paired }
}

fn main() -> u8 {
  options = cli.read<Options>("reconcile") catch e { return cli.report(e) }
  run(options) catch failure { io.report(failure.exit_code, "reconcile: {failure.message}") }
}
