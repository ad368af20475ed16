// What a run prints and how it exits. The other tests of the whole command are in src/command/.
import server/scenarios { CommandResult, read_file, run_command, start_command }
import ./samples { dashed }
import ./command/tool { command, counting_claims, one_guid, patterns, with_exports }

test "a run prints its summary and saves its report" with scenarios {
  summary = """
    claims: 2 lines, 0 malformed, 0 duplicates
    payments: 1 line, 0 malformed, 0 duplicates
    arrangement: reverse 1-4 5-6 7-8
    matched: 1 claim
    next best arrangement: 0 claims
    left over: 1 claim and 0 payments

    """
  with_exports(counting_claims, one_guid, () => {
    expect run_command(command) == CommandResult { stdout: summary }
    expect read_file("report/summary.txt") == summary
    expect read_file("report/matches.csv") == """
      claim_line,claim_id,payment_line,payment_id
      1,00010203-0405-0607-0809-0a0b0c0d0e0f,1,030201000504070608090A0B0C0D0E0F

      """
  })
}

test "a run that matches nothing exits with 1" with scenarios {
  with_exports(counting_claims, "", () => { expect run_command(command).exit_code == 1 })
}

test "bad input exits with 2, and saves nothing" with scenarios {
  with_exports(counting_claims, one_guid, () => {
    expect run_command("claims lost {patterns} -o report")
      == CommandResult { exit_code: 2, stderr: "reconcile: \"lost\": no such file or folder\n" }
    expect run_command("claims payments --claims-pattern {dashed} --payments-pattern xx -o report")
      == CommandResult {
        exit_code: 2,
        stderr: "reconcile: --payments-pattern needs an x for each of 32 digits, but has 2\n",
      }

    expect run_command("claims payments -o report").exit_code == 2
    expect read_file("report/summary.txt") is none
  })
}

test "a summary that nobody reads exits with 3, and the report is still saved" with scenarios {
  with_exports(counting_claims, one_guid, () => {
    process = start_command(command, has_piped_output: true)
    process.close_output()
    expect process.wait_for_exit(1m) == 3
    expect process.stderr().starts_with("reconcile: can't print the summary: ")
    expect read_file("report/summary.txt") is not none
  })
}
