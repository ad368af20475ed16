// What the user didn't ask for stays out of the report and the messages.
import io
import server/scenarios { CommandResult, main_host, read_file, run_command, write_file }
import ../samples { a_dashed, bare }
import ./tool { both_bare, one_guid, patterns, run_with, with_exports }

test "a comma too many or too few can't put a patient's name in a kept column" with scenarios {
  claimed = """
    claim_id,provider,patient,billed
    00112233-4455-6677-8899-aabbccddeeff,Northside, Inc.,Ann Lee,45.00
    0f1e2d3c-4b5a-6978-8796-a5b4c3d2e1f0,Kim Roe,80.50

    ,Mercy Clinic,Joe Bloggs,12.00

    """
  paid = "ref,patient,paid\n?,Lee, Ann,9.00\n"
  options = "--claims-column claim_id --claims-keep provider --claims-keep billed"
    + " --payments-column ref --payments-keep paid"
  with_exports(claimed, paid, () => {
    expect run_with(options).exit_code == 1
    expect read_file("report/malformed.csv") == """
      export,line,text,claim:provider,claim:billed,payment:paid
      claims,2,"(5 fields, not 4)",,,
      claims,3,"(3 fields, not 4)",,,
      claims,4,"(1 field, not 4)",,,
      claims,5,,Mercy Clinic,12.00,
      payments,2,"(4 fields, not 3)",,,

      """
  })
}

test "forgetting a column option puts no patient in the report" with scenarios {
  paid = """
    id,patient,paid
    00112233445566778899aabbccddeeff,Ann Lee,45.00
    0f1e2d3c4b5a69788796a5b4c3d2e1f0,Bob Ray,9.00

    """
  with_exports("id,billed\n00112233445566778899aabbccddeeff,45.00\n", paid, () => {
    options = "{both_bare} --claims-column id --claims-keep billed"
    expect run_command("claims payments {options} -o report") == CommandResult {
      exit_code: 1,
      stdout: """
        claims: 1 record, 0 malformed, 0 duplicates
        payments: 3 lines, 3 malformed, 0 duplicates
        arrangement: none, because none matches any claim
        left over: 1 claim and 0 payments

        """,
    }

    expect read_file("report/malformed.csv") == """
      export,line,text,claim:billed
      payments,1,(hidden: no line fits),
      payments,2,(hidden: no line fits),
      payments,3,(hidden: no line fits),

      """

    again = "claims report/malformed.csv -o again --claims-column id --payments-column text"
      + " --claims-pattern {bare} --payments-pattern '{bare},Ann Lee,45.00'"
    expect run_command(again) == CommandResult {
      exit_code: 1,
      stdout: """
        claims: 1 record, 0 malformed, 0 duplicates
        payments: 3 records, 3 malformed, 0 duplicates
        arrangement: none, because none matches any claim
        left over: 1 claim and 0 payments

        """,
    }
  })
}

test "one line that fits shows the others of its own export, and of no other" with scenarios {
  (first, second) = ("00112233445566778899aabbccddeeff", "0f1e2d3c4b5a69788796a5b4c3d2e1f0")
  paid = "{second};void\n123456789abcdef00fedcba987654321\n"
  with_exports("id;note\n{first};void\n", paid, () => {
    expect run_command("claims payments {both_bare} -o report") == CommandResult {
      exit_code: 1,
      stdout: """
        claims: 2 lines, 2 malformed, 0 duplicates
        payments: 2 lines, 1 malformed, 0 duplicates
        arrangement: none, because none matches any claim
        left over: 0 claims and 1 payment

        """,
    }

    expect read_file("report/malformed.csv") == """
      export,line,text
      claims,1,(hidden: no line fits)
      claims,2,(hidden: no line fits)
      payments,1,{second};void

      """

    write_file("both", "{first}\n{second}\n")
    again = "report/malformed.csv both -o again --claims-column text"
      + " --claims-pattern '{bare};void' --payments-pattern {bare}"
    expect run_command(again) == CommandResult {
      stdout: """
        claims: 3 records, 2 malformed, 0 duplicates
        payments: 2 lines, 0 malformed, 0 duplicates
        arrangement: unchanged
        matched: 1 claim
        next best arrangement: 0 claims
        left over: 0 claims and 1 payment

        """,
    }
  })
}

// Returns all that a run gives its user, if these are the lines of `export`.
fn all_output(
  export: Str,
  lines: [List<u8>],
  options: Str,
  out: Str,
) -> (CommandResult, List<Text?>) {
  write_file(export, lines.flat_map(line => concat([line, "\n"])))
  ran = run_command("claims payments {patterns} {options} -o {out}")
  names = main_host().run_function(() => io.list_names("./{out}"))
  (ran, names.map(name => read_file("{out}/{name}").map(text => "{name}: {text}")))
}

test "if no line of an export fits, only their count affects the report and the messages" (
  notes: List<List<u8>>,
  is_claims: Bool,
  is_other_csv: Bool,
) with scenarios {
  (export, id, other, other_id) = if is_claims {
    ("claims", a_dashed, "payments", one_guid.trim())
  } else {
    ("payments", one_guid.trim(), "claims", a_dashed)
  }

  lines = notes.map(note => {
    text = note.filter(byte => byte != '\n')
    if text.size % 2 == 0 { concat([id, ",", text]) } else { concat(["?", text]) }
  })

  options = if is_other_csv { "--{other}-column id --{other}-keep id" } else { "" }
  with_exports("", "", () => {
    write_file(other, "id\n{other_id}\n{other_id}\n?\n")
    blanks = List<List<u8>>.filled(lines.size, [])
    expect all_output(export, lines, options, "report")
      == all_output(export, blanks, options, "again")
  })
}
