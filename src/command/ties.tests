// Ties, and what naming an arrangement does.
import io
import server/scenarios { CommandResult, main_host, read_file, run_command }
import ../samples { bare }
import ./tool {
  both_bare, command, counting_claims, one_guid, one_unchanged, run_with, two_claims, with_exports,
}

const tied_claims = two_claims + "00112233-4455-6677-8899-aabbccddeeff\n"
const tied_payments = "3C2D1E0F5A4B78698796A5B4C3D2E1F0\n00112233445566778899AABBCCDDEEFF\n"

fn serials(numbers: [Int]) -> Text { numbers.map(n => "{n.hex(32)}\n").join("") }

test "a tie exits with 1, and saves no cross-reference" with scenarios {
  with_exports(counting_claims, one_guid + one_unchanged, () => {
    ran = run_command(command)
    expect ran.exit_code == 1
    expect ran.stdout.ends_with("tie with 1 claim each\n  unchanged\n  reverse 1-4 5-6 7-8\n")
    expect read_file("report/malformed.csv") == "export,line,text\n"
    expect read_file("report/matches.csv") is none
  })
}

test "a tie is settled on the arrangement that's named" with scenarios {
  summary = """
    claims: 3 lines, 0 malformed, 1 duplicate
    payments: 2 lines, 0 malformed, 0 duplicates
    arrangement: reverse 1-4 5-6 7-8
    settled as named, because these 2 tie with 1 claim each
      unchanged
      reverse 1-4 5-6 7-8
    matched: 1 claim
    next best arrangement: 1 claim
    left over: 1 claim and 1 payment

    """
  with_exports(tied_claims, tied_payments, () => {
    expect run_with("--settle-tie 'reverse 1-4 5-6 7-8'") == CommandResult { stdout: summary }
    expect read_file("report/summary.txt") == summary
    expect read_file("report/matches.csv") == """
      claim_line,claim_id,payment_line,payment_id
      2,0f1e2d3c-4b5a-6978-8796-a5b4c3d2e1f0,1,3C2D1E0F5A4B78698796A5B4C3D2E1F0

      """
    expect read_file("report/unmatched-claims.csv")
      == "line,id\n1,00112233-4455-6677-8899-aabbccddeeff\n"
    expect read_file("report/unmatched-payments.csv")
      == "line,id\n2,00112233445566778899AABBCCDDEEFF\n"
  })
}

test "a settled tie of serial numbers lists all 23 arrangements" with scenarios {
  claimed = """
    00000000-0000-0000-0000-000000000001
    00000000-0000-0000-0000-000000000002
    claim_id
    00000000-0000-0000-0000-000000000003
    00000000-0000-0000-0000-000000000002
    00000000-0000-0000-0000-000000000004

    """
  paid = serials([3, 1, 2, 9])
  summary = """
    claims: 6 lines, 1 malformed, 1 duplicate
    payments: 4 lines, 0 malformed, 0 duplicates
    arrangement: reverse 1-4 5-6 7-8
    settled as named, because these 23 tie with 3 claims each
      unchanged
      reverse 1-4
      reverse 5-6
      reverse 1-4 5-6
      reverse 7-8
      reverse 1-4 7-8
      reverse 5-6 7-8
      reverse 1-4 5-6 7-8
      reverse 9-10
      reverse 1-4 9-10
      reverse 5-6 9-10
      reverse 1-4 5-6 9-10
      reverse 7-8 9-10
      reverse 1-4 7-8 9-10
      reverse 5-6 7-8 9-10
      reverse 1-4 5-6 7-8 9-10
      reverse 5-8
      reverse 1-4 5-8
      reverse 9-12
      reverse 1-4 9-12
      reverse 5-8 9-12
      reverse 1-4 5-8 9-12
      reverse 1-8
    matched: 3 claims
    next best arrangement: 3 claims
    left over: 1 claim and 1 payment

    """
  with_exports(claimed, paid, () => {
    expect run_with("--settle-tie 'reverse 1-4 5-6 7-8'") == CommandResult { stdout: summary }
  })
}

test "a tie stands if the name isn't in it" with scenarios {
  summary = """
    claims: 3 lines, 0 malformed, 1 duplicate
    payments: 2 lines, 0 malformed, 0 duplicates
    arrangement: none, because these 2 tie with 1 claim each
      unchanged
      reverse 1-4 5-6 7-8

    """
  with_exports(tied_claims, tied_payments, () => {
    expect run_with("--settle-tie 'reverse 1-16'")
      == CommandResult { exit_code: 1, stdout: summary }
    expect read_file("report/matches.csv") is none
  })
}

test "nothing is paired if an outright winner beats the named arrangement" with scenarios {
  claimed = two_claims + "12345678-9abc-def0-0fed-cba987654321\n"
  paid = tied_payments + "78563412BC9AF0DE0FEDCBA987654321\n"
  summary = """
    claims: 3 lines, 0 malformed, 0 duplicates
    payments: 3 lines, 0 malformed, 0 duplicates
    arrangement: none, because the named one is beaten
    named: unchanged, with 1 claim
    best: reverse 1-4 5-6 7-8, with 2 claims

    """
  with_exports(claimed, paid, () => {
    expect run_with("--settle-tie 'unchanged'") == CommandResult { exit_code: 1, stdout: summary }
    expect read_file("report/summary.txt") == summary
    expect main_host().run_function(() => io.list_names("report"))
      == ["arrangements.csv", "duplicates.csv", "malformed.csv", "summary.txt"]
  })
}

test "serial numbers that a 2-byte swap fits best aren't paired under another name" with scenarios {
  swapped = "reverse 1-2 3-4 5-6 7-8 9-10 11-12 13-14 15-16"
  counts = """
    claims: 3 lines, 0 malformed, 0 duplicates
    payments: 3 lines, 0 malformed, 0 duplicates

    """
  with_exports(serials([0x102, 0x103, 0x104]), serials([0x102, 0x301, 0x401]), () => {
    naming = "claims payments {both_bare} --settle-tie"
    expect run_command("{naming} unchanged -o report") == CommandResult {
      exit_code: 1,
      stdout: counts + """
        arrangement: none, because the named one is beaten
        named: unchanged, with 1 claim
        best: {swapped}, with 2 claims

        """,
    }

    expect run_command("report/matches.csv payments {both_bare} -o again --claims-column claim_id")
      == CommandResult {
        exit_code: 2,
        stderr: "reconcile: \"report/matches.csv\": no such file or folder\n",
      }

    expect run_command("{naming} '{swapped}' -o third") == CommandResult {
      stdout: counts + """
        arrangement: {swapped}
        matched: 2 claims
        next best arrangement: 1 claim
        left over: 1 claim and 1 payment

        """,
    }
  })
}

test "a name that matches no record is beaten by one match" with scenarios {
  claimed = """
    id,billed
    0011223344556677–8899aabbccddeeff,120.00
    0011223344556677–8899AABBCCDDEEFF,120.00
    0f1e2d3c4b5a6978-8796a5b4c3d2e1f0,80.50

    """
  paid = """
    ref,paid
    33221100554477668899AABBCCDDEEFF,96.00
    3C2D1E0F5A4B78698796A5B4C3D2E1F0,80.50

    """
  options = "--claims-pattern xxxxxxxxxxxxxxxx–xxxxxxxxxxxxxxxx --payments-pattern {bare}"
    + " --claims-column id --claims-keep billed --payments-column ref --settle-tie 'reverse 1-16'"
  with_exports(claimed, paid, () => {
    expect run_command("claims payments {options} -o report") == CommandResult {
      exit_code: 1,
      stdout: """
        claims: 3 records, 1 malformed, 1 duplicate
        payments: 2 records, 0 malformed, 0 duplicates
        arrangement: none, because the named one is beaten
        named: reverse 1-16, with 0 claims
        best: reverse 1-4 5-6 7-8, with 1 claim

        """,
    }
  })
}

test "a name settles nothing if nothing matches" with scenarios {
  claimed = "00112233-4455-6677-8899-aabbccddeeff\n"
  paid = "0F1E2D3C4B5A69788796A5B4C3D2E1F0\n"
  summary = """
    claims: 1 line, 0 malformed, 0 duplicates
    payments: 1 line, 0 malformed, 0 duplicates
    arrangement: none, because none matches any claim
    left over: 1 claim and 1 payment

    """
  with_exports(claimed, paid, () => {
    expect run_with("--settle-tie 'unchanged'") == CommandResult { exit_code: 1, stdout: summary }
  })
}

test "a name that isn't in the catalog exits with 2, though there's no tie" with scenarios {
  name = each("reverse 15-16", "", "Unchanged", "unchanged ", "reverse 5-6 1-4", "reverse", "-x")
  paid = "3C2D1E0F5A4B78698796A5B4C3D2E1F0\n33221100554477668899AABBCCDDEEFF\n"
  with_exports(two_claims, paid, () => {
    ran = run_with("--settle-tie '{name}'")
    expect ran.exit_code == 2 and ran.stdout == ""
    expect ran.stderr.contains("--settle-tie")
    expect read_file("report/summary.txt") is none
  })
}
