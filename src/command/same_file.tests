// One file is never reconciled against itself.
import file_details
import io
import server/scenarios { CommandResult, main_host, read_file, run_command, write_file }
import ../block { block_bytes }
import ../samples { bare, dashed }
import ./tool { counting_claims, interfere_ever_later, patterns, two_claims, with_exports }

const both_dashed = "--claims-pattern {dashed} --payments-pattern {dashed}"

const same_file = CommandResult {
  exit_code: 2,
  stderr: "reconcile: the two exports are the same file\n",
}

test "one file is refused as both exports, but a copy of it isn't" with scenarios {
  with_exports(two_claims, two_claims, () => {
    expect run_command("claims ./claims {both_dashed} --out report") == same_file
    expect read_file("report/summary.txt") is none

    expect run_command("claims payments {both_dashed} --out report") == CommandResult {
      stdout: """
        claims: 2 lines, 0 malformed, 0 duplicates
        payments: 2 lines, 0 malformed, 0 duplicates
        arrangement: unchanged
        matched: 2 claims
        next best arrangement: 0 claims
        left over: 0 claims and 0 payments

        """,
    }
  })
}

test "one file is refused as both exports, though different columns are named" with scenarios {
  with_exports("", "a,b\n", () => {
    columns = "--claims-column a --payments-column b"
    expect run_command("payments ./payments {patterns} {columns} --out report") == same_file
  })
}

// These are ways to name FILE, once `add_links` has run.
table Alias   | form: Str {
  plain       | "FILE"
  dotted      | "./FILE"
  absolute    | "/here/FILE"
  symlink     | "FILE.symlink"
  hard_link   | "FILE.hard"
  linked_path | "this-folder/FILE"
}

fn add_links() {
  files: List<Path> = ["claims", "payments"]
  main_host().run_function(() => {
    file_details.make_symlink(".", "this-folder")
    for file in files {
      file_details.make_symlink(file, "{file}.symlink")
      file_details.make_hard_link(file, "{file}.hard")
    }
  })
}

test "two names are refused exactly if they lead to one file" (
  first: Alias,
  second: Alias,
  is_one_file: Bool,
  is_large: Bool,
  pattern_choice: u8,
) with scenarios {
  text = two_claims + "?".repeat(if is_large { block_bytes } else { 0 })
  (pattern, exit_code) = [(dashed, 0), (bare, 1), ("xx", 2)][pattern_choice % 3]
  other = if is_one_file { "claims" } else { "payments" }
  names = first.form.replace("FILE", "claims") + " " + second.form.replace("FILE", other)
  with_exports(text, text, () => {
    add_links()
    ran = run_command("{names} --claims-pattern {dashed} --payments-pattern {pattern} -o report")
    if is_one_file {
      expect ran == same_file
      expect read_file("report/summary.txt") is none
    } else {
      expect ran != same_file and ran.exit_code == exit_code
    }
  })
}

test "no claim pays itself, whenever the payments become a link to the claims" with scenarios {
  with_exports(counting_claims, "", () => {
    interfere_ever_later(
      "claims payments {both_dashed} --out report",
      max_operations: 100,
      prepare: () => {
        main_host().run_function(() => io.remove("payments"))
        write_file("payments", "")
      },
      interfere: _ => main_host().run_function(() => {
        io.remove("payments")
        file_details.make_symlink("claims", "payments")
      }),
      check: (ran, _) => {
        is_too_late = ran.stdout.ends_with("left over: 2 claims and 0 payments\n")
        expect is_too_late or ran == same_file
        is_too_late
      },
    )
  })
}
