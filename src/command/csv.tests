// Reading CSV exports, and refusing those with a bad quote or header.
import server/scenarios { CommandResult, read_file }
import ./tool { expect_refusal, run_with, two_claims, with_exports }

const four_payments = """
  102030405060708090a0b0c0d0e0f001
  a1a2a3a4b1b2c1c2d1d2e1e2e3e4e5e6
  0f1e2d3c4b5a69788796a5b4c3d2e1f0
  00112233445566778899aabbccddeeff

  """

test "a CSV export's records are counted, and listed by the lines that start them" with scenarios {
  claimed = """
    \u{feff}"claim, id",item,note\r
    "00112233-4455-6677-8899-aabbccddeeff",2" gauze,\r
    0f1e2d3c-4b5a-6978-8796-a5b4c3d2e1f0,splint,"see also\r
    a1a2a3a4-b1b2-c1c2-d1d2-e1e2e3e4e5e6,splint,x\r
    "\r
    \r
    a1a2a3a4-b1b2-c1c2-d1d2-e1e2e3e4e5e6,splint\r
    a1a2a3a4-b1b2-c1c2-d1d2-e1e2e3e4e5e6,splint,a,b\r
    \u{20}a1a2a3a4-b1b2-c1c2-d1d2-e1e2e3e4e5e6,splint,\r
    ,splint,\r
    00112233-4455-6677-8899-AABBCCDDEEFF,,""\r
    10203040-5060-7080-90a0-b0c0d0e0f001,"",last
    """
  with_exports(claimed, four_payments, () => {
    expect run_with("--claims-column 'claim, id'") == CommandResult {
      stdout: """
        claims: 9 records, 5 malformed, 1 duplicate
        payments: 4 lines, 0 malformed, 0 duplicates
        arrangement: unchanged
        matched: 3 claims
        next best arrangement: 0 claims
        left over: 0 claims and 1 payment

        """,
    }

    expect read_file("report/matches.csv") == """
      claim_line,claim_id,payment_line,payment_id
      2,00112233-4455-6677-8899-aabbccddeeff,4,00112233445566778899aabbccddeeff
      3,0f1e2d3c-4b5a-6978-8796-a5b4c3d2e1f0,3,0f1e2d3c4b5a69788796a5b4c3d2e1f0
      12,10203040-5060-7080-90a0-b0c0d0e0f001,1,102030405060708090a0b0c0d0e0f001

      """
    expect read_file("report/malformed.csv") == """
      export,line,text
      claims,6,"(1 field, not 3)"
      claims,7,"(2 fields, not 3)"
      claims,8,"(4 fields, not 3)"
      claims,9, a1a2a3a4-b1b2-c1c2-d1d2-e1e2e3e4e5e6
      claims,10,

      """
    expect read_file("report/duplicates.csv")
      == "export,line,id,first_line\nclaims,11,00112233-4455-6677-8899-AABBCCDDEEFF,2\n"
  })
}

test "a header may be the only record, and may repeat a name that isn't asked for" with scenarios {
  paid = """
    REF,ref,note,note
    3C2D1E0F5A4B78698796A5B4C3D2E1F0,33221100554477668899AABBCCDDEEFF,a,b
    3C2D1E0F5A4B78698796A5B4C3D2E1F0,A4A3A2A1B2B1C2C1D1D2E1E2E3E4E5E6,c,d

    """
  claimed = "claim_id,billed"
  options = "--claims-column claim_id --claims-keep billed --payments-column ref"
  with_exports(claimed, paid, () => {
    expect run_with(options) == CommandResult {
      exit_code: 1,
      stdout: """
        claims: 0 records, 0 malformed, 0 duplicates
        payments: 2 records, 0 malformed, 0 duplicates
        arrangement: none, because none matches any claim
        left over: 0 claims and 2 payments

        """,
    }

    expect read_file("report/matches.csv")
      == "claim_line,claim_id,payment_line,payment_id,claim:billed\n"
    expect read_file("report/malformed.csv") == "export,line,text,claim:billed\n"
  })
}

test "a bad quote is refused, with its file and the line that starts its record" with scenarios {
  text = """
    claim_id,note
    00112233-4455-6677-8899-aabbccddeeff,fine
    0f1e2d3c-4b5a-6978-8796-a5b4c3d2e1f0,"never closed
    a1a2a3a4-b1b2-c1c2-d1d2-e1e2e3e4e5e6,fine
    10203040-5060-7080-90a0-b0c0d0e0f001,{each("\"fine\"", "fine")}

    """
  (file, claimed, paid) = each(("claims", text, four_payments), ("payments", two_claims, text))
  with_exports(claimed, paid, () => {
    expect_refusal(
      run_with("--{file}-column claim_id"),
      "\"{file}\": line 3 starts a record with an unclosed quote, or text after a closing quote",
    )
  })
}

test "a name that isn't once in the header is refused, without the header's values" with scenarios {
  name = "réf \"1\""
  (paid, count) = each(("", 0), ("Ann Lee,{name} \n", 0), ("{name},\"réf \"\"1\"\"\"", 2))
  with_exports(two_claims, paid, () => {
    expect_refusal(
      run_with("--payments-column '{name}'"),
      "\"payments\": needs exactly one column named '{name}', but has {count}",
    )
  })
}

test "a name that the claims' header lacks is refused before any bad quote" with scenarios {
  claimed = "id,amount\n00112233-4455-6677-8899-aabbccddeeff,\"120.00\n"
  paid = "ref,paid\n33221100554477668899AABBCCDDEEFF,\"96.00\n"
  with_exports(claimed, paid, () => {
    ran = run_with("--claims-column id --claims-keep billed --payments-column ref")
    expect_refusal(ran, "\"claims\": needs exactly one column named 'billed', but has 0")
  })
}
