// Patterns as they're typed on the command line, and the lines that fit them.
import system { decode_file_name }
import server/scenarios { CommandResult, read_file, read_file_bytes, run_command }
import ../samples { bare, dashed }
import ./tool { expect_refusal, two_claims, with_exports }

const prefixed = `0\x` + bare

test "a byte-order mark, CR LF and a prefix are read, and a repeat keeps its case" with scenarios {
  claimed = """
    \u{feff}00112233-4455-6677-8899-aabbccddeeff\r
    \r
    0f1e2d3c-4b5a-6978-8796-a5b4c3d2e1f0\r
    00112233-4455-6677-8899-AABBCCDDEEFF\r
    a1a2a3a4-b1b2-c1c2-d1d2-e1e2e3e4e5e6
    """
  paid = """
    0x3C2D1E0F5A4B78698796A5B4C3D2E1F0
    0XA4A3A2A1B2B1C2C1D1D2E1E2E3E4E5E6
    0x33221100554477668899AABBCCDDEEFF

    """
  with_exports(claimed, paid, () => {
    first = "claims payments --claims-pattern {dashed} --payments-pattern '{prefixed}' -o report"
    expect run_command(first) == CommandResult {
      stdout: """
        claims: 5 lines, 1 malformed, 1 duplicate
        payments: 3 lines, 1 malformed, 0 duplicates
        arrangement: reverse 1-4 5-6 7-8
        matched: 2 claims
        next best arrangement: 0 claims
        left over: 1 claim and 0 payments

        """,
    }

    swapped = "payments claims --claims-pattern '{prefixed}' --payments-pattern {dashed} -o report"
    expect run_command(swapped) == CommandResult {
      exit_code: 3,
      stderr: "reconcile: can't write the report: \"report\": it already exists\n",
    }

    expect read_file("report/duplicates.csv")
      == "export,line,id,first_line\nclaims,4,00112233-4455-6677-8899-AABBCCDDEEFF,1\n"

    again = "report/duplicates.csv payments -o again"
      + " --claims-pattern claims,4,{dashed},1 --payments-pattern '{prefixed}'"
    expect run_command(again) == CommandResult {
      stdout: """
        claims: 2 lines, 1 malformed, 0 duplicates
        payments: 3 lines, 1 malformed, 0 duplicates
        arrangement: reverse 1-4 5-6 7-8
        matched: 1 claim
        next best arrangement: 0 claims
        left over: 0 claims and 1 payment

        """,
    }
  })
}

test "the x of a prefix counts as a digit unless it has a backslash" with scenarios {
  paid = "0x33221100554477668899AABBCCDDEEFF\n"
  with_exports(two_claims, paid, () => {
    ran = run_command(
      "claims payments --claims-pattern {dashed} --payments-pattern 0x{bare} -o report"
    )
    expect_refusal(ran, "--payments-pattern needs an x for each of 32 digits, but has 33")
  })
}

test "a pattern's punctuation is compared byte for byte, in any encoding" with scenarios {
  // The last is the character that stands for the first in an argument.
  dashes: List<List<u8>> = [
    [0x96],
    [0xa0],
    [0xff, 0xfe],
    [0xe2, 0x80],
    "–".bytes,
    "\u{10fe96}".bytes,
  ]
  dash = dashes[each(0..dashes.size)]
  (header, options) = each(("", ""), ("id\n", "--claims-column id --payments-column id"))
  pattern = "x".repeat(16) + decode_file_name(dash) + "x".repeat(16)
  both = "--claims-pattern '{pattern}' --payments-pattern '{pattern}'"
  lines = ([dash] + dashes.filter(other => other != dash)).map(each => concat([
    "0001020304050607",
    each,
    "08090a0b0c0d0e0f",
  ]))
  with_exports(concat([header, lines.join("\n".bytes)]), concat([header, lines[0]]), () => {
    ran = run_command("claims payments {both} {options} -o report")
    expect ran.exit_code == 0 and ran.stdout.contains("5 malformed, 0 duplicates\n")

    line = header.lines().size + 1
    expect read_file_bytes("report/matches.csv") == concat([
      "claim_line,claim_id,payment_line,payment_id\n{line},",
      lines[0],
      ",{line},",
      lines[0],
      "\n",
    ])
  })
}
