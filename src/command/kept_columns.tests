// The columns that are carried from a CSV export into each of the report's files.
import server/scenarios { CommandResult, read_file, run_command }
import ../samples { bare, dashed }
import ./tool { expect_refusal, patterns, run_with, with_exports }

test "kept columns follow the others, in a report that can be read as an export" with scenarios {
  claimed = """
    provider,claim_id,billed,note
    "Northside, Inc.",00112233-4455-6677-8899-aabbccddeeff,120.00,"called back,
    resubmitted"
    Mercy Clinic,a1a2a3a4-b1b2-c1c2-d1d2-e1e2e3e4e5e6,45.00,
    "The ""Elm"" Clinic",0f1e2d3c-4b5a-6978-8796-a5b4c3d2e1f0,80.50,

    """
  paid = """
    ref,paid\r
    3C2D1E0F5A4B78698796A5B4C3D2E1F0,80.50\r
    33221100554477668899AABBCCDDEEFF,96.00\r
    33221100554477668899AABBCCDDEEFF,-96.00\r
    403020106050807090A0B0C0D0E0F001,12.00\r

    """
  options = "--claims-column claim_id --claims-keep billed --claims-keep provider"
    + " --payments-column ref --payments-keep paid"
  with_exports(claimed, paid, () => {
    expect run_with(options) == CommandResult {
      stdout: """
        claims: 3 records, 0 malformed, 0 duplicates
        payments: 4 records, 0 malformed, 1 duplicate
        arrangement: reverse 1-4 5-6 7-8
        matched: 2 claims
        next best arrangement: 0 claims
        left over: 1 claim and 1 payment

        """,
    }

    expect read_file("report/matches.csv") == """
      claim_line,claim_id,payment_line,payment_id,claim:billed,claim:provider,payment:paid
      2,00112233-4455-6677-8899-aabbccddeeff,3,33221100554477668899AABBCCDDEEFF,120.00,"Northside, Inc.",96.00
      5,0f1e2d3c-4b5a-6978-8796-a5b4c3d2e1f0,2,3C2D1E0F5A4B78698796A5B4C3D2E1F0,80.50,"The ""Elm"" Clinic",80.50

      """
    expect read_file("report/duplicates.csv") == """
      export,line,id,first_line,claim:billed,claim:provider,payment:paid
      payments,4,33221100554477668899AABBCCDDEEFF,3,,,-96.00

      """
    expect read_file("report/unmatched-claims.csv") == """
      line,id,claim:billed,claim:provider
      4,a1a2a3a4-b1b2-c1c2-d1d2-e1e2e3e4e5e6,45.00,Mercy Clinic

      """
    expect read_file("report/unmatched-payments.csv")
      == "line,id,payment:paid\n5,403020106050807090A0B0C0D0E0F001,12.00\n"

    again = "report/matches.csv payments --claims-pattern {bare} --payments-pattern {bare} -o again"
      + " --claims-column payment_id --claims-keep claim:provider --claims-keep payment:paid"
      + " --payments-column ref"
    expect run_command(again) == CommandResult {
      stdout: """
        claims: 2 records, 0 malformed, 0 duplicates
        payments: 4 records, 0 malformed, 1 duplicate
        arrangement: unchanged
        matched: 2 claims
        next best arrangement: 0 claims
        left over: 0 claims and 1 payment

        """,
    }
  })
}

test "the last column option counts, and a column may be kept twice or unnamed" with scenarios {
  claimed = """
    note,id,,billed
    "called back,
    resubmitted",a1a2a3a4-b1b2-c1c2-d1d2-e1e2e3e4e5e6,north,45.00
    ,00112233-4455-6677-8899-aabbccddeeff,"south, ""B""\",120.00

    """
  paid = """
    memo,ref,paid
    "one
    two
    three",403020106050807090A0B0C0D0E0F001,12.00
    "four
    five",33221100554477668899AABBCCDDEEFF,96.00
    ,33221100554477668899aabbccddeeff,-96.00

    """
  options = "--claims-column note --claims-column id"
    + " --claims-keep billed --claims-keep '' --claims-keep billed"
    + " --payments-column ref --payments-keep paid"
  with_exports(claimed, paid, () => {
    expect run_with(options) == CommandResult {
      stdout: """
        claims: 2 records, 0 malformed, 0 duplicates
        payments: 3 records, 0 malformed, 1 duplicate
        arrangement: reverse 1-4 5-6 7-8
        matched: 1 claim
        next best arrangement: 0 claims
        left over: 1 claim and 1 payment

        """,
    }

    // Each of these patterns spells out a whole row of the report.
    pair = "4,{dashed},5,33221100554477668899AABBCCDDEEFF,120.00,\"south, \"\"B\"\"\",120.00,96.00"
    again = "report/matches.csv payments -o again --payments-column ref"
      + " --claims-pattern '{pair}' --payments-pattern {bare}"
    expect run_command(again) == CommandResult {
      stdout: """
        claims: 2 lines, 1 malformed, 0 duplicates
        payments: 3 records, 0 malformed, 1 duplicate
        arrangement: reverse 1-4 5-6 7-8
        matched: 1 claim
        next best arrangement: 0 claims
        left over: 0 claims and 1 payment

        """,
    }

    third = "claims report/duplicates.csv -o third --claims-column id"
      + " --claims-pattern {dashed} --payments-pattern payments,7,{bare},5,,,,-96.00"
    expect run_command(third) == CommandResult {
      stdout: """
        claims: 2 records, 0 malformed, 0 duplicates
        payments: 2 lines, 1 malformed, 0 duplicates
        arrangement: reverse 1-4 5-6 7-8
        matched: 1 claim
        next best arrangement: 0 claims
        left over: 1 claim and 0 payments

        """,
    }
  })
}

test "a settled tie has its kept values, and a formula stays as it is" with scenarios {
  claimed = "01020201-0506-0708-090a-0b0c0d0e0f10\n00112233-4455-6677-8899-aabbccddeeff\n"
  paid = "paid,ref\n=1+1,0102020105060708090a0b0c0d0e0f10\n"
  options = "--payments-column ref --payments-keep paid --settle-tie 'reverse 1-4'"
  with_exports(claimed, paid, () => {
    expect run_with(options) == CommandResult {
      stdout: """
        claims: 2 lines, 0 malformed, 0 duplicates
        payments: 1 record, 0 malformed, 0 duplicates
        arrangement: reverse 1-4
        settled as named, because these 2 tie with 1 claim each
          unchanged
          reverse 1-4
        matched: 1 claim
        next best arrangement: 1 claim
        left over: 1 claim and 0 payments

        """,
    }

    expect read_file("report/matches.csv") == """
      claim_line,claim_id,payment_line,payment_id,payment:paid
      1,01020201-0506-0708-090a-0b0c0d0e0f10,2,0102020105060708090a0b0c0d0e0f10,=1+1

      """
  })
}

test "a kept column needs one column of its name, and its export's column option" with scenarios {
  claimed = "claim_id,billed\n00112233-4455-6677-8899-aabbccddeeff,120.00\n"
  paid = "ref,amount,\"amount\"\n33221100554477668899AABBCCDDEEFF,120.00,96.00\n"
  (options, message) = each(
    (
      "--claims-column claim_id --payments-column ref --payments-keep amount",
      "\"payments\": needs exactly one column named 'amount', but has 2",
    ),
    (
      "--claims-column claim_id --claims-keep billed --claims-keep Billed",
      "\"claims\": needs exactly one column named 'Billed', but has 0",
    ),
    ("--claims-column claim_id --payments-keep ref", "--payments-keep needs --payments-column"),
    ("--claims-keep billed --payments-column ref", "--claims-keep needs --claims-column"),
  )

  with_exports(claimed, paid, () => expect_refusal(run_with(options), message))
}

test "a malformed record has its own kept values, and only its text is escaped" with scenarios {
  claimed = """
    claim_id,provider,billed
    00112233-4455-6677-8899-aabbccddeeff,Mercy Clinic,120.00
    ,"Northside, Inc.",45.00
    0f1e2d3c-4b5a,"The ""Elm"" Clinic",80.50

    """
  paid = "ref,paid\n33221100554477668899AABBCCDDEEFF,96.00\n=VOID,-12.50\n"
  options = "--claims-column claim_id --claims-keep billed --claims-keep provider"
    + " --payments-column ref --payments-keep paid"
  with_exports(claimed, paid, () => {
    expect run_with(options) == CommandResult {
      stdout: """
        claims: 3 records, 2 malformed, 0 duplicates
        payments: 2 records, 1 malformed, 0 duplicates
        arrangement: reverse 1-4 5-6 7-8
        matched: 1 claim
        next best arrangement: 0 claims
        left over: 0 claims and 0 payments

        """,
    }

    expect read_file("report/malformed.csv") == """
      export,line,text,claim:billed,claim:provider,payment:paid
      claims,3,,45.00,"Northside, Inc.",
      claims,4,0f1e2d3c-4b5a,80.50,"The ""Elm"" Clinic",
      payments,3,\\x3dVOID,,,-12.50

      """
  })
}

test "a malformed record's kept identifier neither matches nor repeats" with scenarios {
  claimed = """
    note,claim_id,replaces\r
    "called back,\r
    resubmitted",pending,0f1e2d3c-4b5a-6978-8796-a5b4c3d2e1f0\r
    ok,00112233-4455-6677-8899-aabbccddeeff,\r
    "a ""new"" one",,00112233-4455-6677-8899-aabbccddeeff\r

    """
  paid = """
    ref,offsets
    33221100554477668899AABBCCDDEEFF,
    3C2D1E0F5A4B78698796A5B4C3D2E1F0,
    none,a1a2a3a4-b1b2-c1c2-d1d2-e1e2e3e4e5e6

    """
  options = "--claims-column claim_id --claims-keep note --claims-keep replaces"
    + " --payments-column ref --payments-keep offsets"
  with_exports(claimed, paid, () => {
    expect run_with(options) == CommandResult {
      stdout: """
        claims: 3 records, 2 malformed, 0 duplicates
        payments: 3 records, 1 malformed, 0 duplicates
        arrangement: reverse 1-4 5-6 7-8
        matched: 1 claim
        next best arrangement: 0 claims
        left over: 0 claims and 1 payment

        """,
    }

    again = "report/malformed.csv payments {patterns} -o again --claims-column claim:replaces"
      + " --claims-keep claim:note --claims-keep payment:offsets --payments-column ref"
    expect run_command(again) == CommandResult {
      stdout: """
        claims: 3 records, 1 malformed, 0 duplicates
        payments: 3 records, 1 malformed, 0 duplicates
        arrangement: reverse 1-4 5-6 7-8
        matched: 2 claims
        next best arrangement: 0 claims
        left over: 0 claims and 0 payments

        """,
    }
  })
}

test "a malformed line of an export that isn't CSV has empty cells" with scenarios {
  claimed = "00112233-4455-6677-8899-aabbccddeeff\n\{0f1e2d3c-4b5a-6978-8796-a5b4c3d2e1f0}\n"
  paid = """
    paid,ref
    96.00,33221100554477668899AABBCCDDEEFF
    80.50,3C2D1E0F5A4B78698796A5B4C3D2E1F0

    """
  with_exports(claimed, paid, () => {
    expect run_with("--payments-column ref --payments-keep paid") == CommandResult {
      stdout: """
        claims: 2 lines, 1 malformed, 0 duplicates
        payments: 2 records, 0 malformed, 0 duplicates
        arrangement: reverse 1-4 5-6 7-8
        matched: 1 claim
        next best arrangement: 0 claims
        left over: 0 claims and 1 payment

        """,
    }

    expect read_file("report/malformed.csv")
      == "export,line,text,payment:paid\nclaims,2,\{0f1e2d3c-4b5a-6978-8796-a5b4c3d2e1f0},\n"

    again = "report/malformed.csv payments --claims-pattern '\{{dashed}}' --payments-pattern {bare}"
      + " -o again --claims-column text --claims-keep payment:paid --payments-column ref"
    expect run_command(again) == CommandResult {
      stdout: """
        claims: 1 record, 0 malformed, 0 duplicates
        payments: 2 records, 0 malformed, 0 duplicates
        arrangement: reverse 1-4 5-6 7-8
        matched: 1 claim
        next best arrangement: 0 claims
        left over: 0 claims and 1 payment

        """,
    }
  })
}

test "malformed.csv has kept columns after a tie, and none without a keep option" with scenarios {
  claimed = "00112233-4444-6677-8899-aabbccddeeff\n0f1e2d3c-4b5a-6978-8796-a5b4c3d2e1f0\n"
  paid = "ref,memo\n00112233444466778899aabbccddeeff,\n?,3C2D1E0F5A4B78698796A5B4C3D2E1F0\n"
  with_exports(claimed, paid, () => {
    expect run_with("--payments-column ref --payments-keep memo") == CommandResult {
      exit_code: 1,
      stdout: """
        claims: 2 lines, 0 malformed, 0 duplicates
        payments: 2 records, 1 malformed, 0 duplicates
        arrangement: none, because these 2 tie with 1 claim each
          unchanged
          reverse 5-6

        """,
    }

    options = "{patterns} --payments-column payment:memo"
    expect run_command("claims report/malformed.csv {options} -o again") == CommandResult {
      stdout: """
        claims: 2 lines, 0 malformed, 0 duplicates
        payments: 1 record, 0 malformed, 0 duplicates
        arrangement: reverse 1-4 5-6 7-8
        matched: 1 claim
        next best arrangement: 0 claims
        left over: 1 claim and 0 payments

        """,
    }

    expect run_command("claims again/malformed.csv {options} -o third") == CommandResult {
      exit_code: 2,
      stderr: "reconcile: \"again/malformed.csv\": needs exactly one column named 'payment:memo',"
        + " but has 0\n",
    }
  })
}
