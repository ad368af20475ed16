// A report is of one version of each export, even if another program rewrites it during the run.
import server/scenarios { main_host, read_file, run_command, write_file }
import ../block { block_bytes }
import ../samples { a_dashed, b_dashed }
import ./tool {
  command, counting_claims, expect_refusal, interfere_ever_later, one_guid, one_unchanged, patterns,
  with_exports,
}

// Rewrites the payments from `before` to `after` at each moment of a run. Each run has to be
// refused, or else give the answer for one version. Returns how many were refused.
fn refusals_of_rewrite(before: Str, after: Str, options: Str = "") -> Int {
  write_file("payments", before)
  for_before = run_command("claims payments {patterns} {options} -o before")
  write_file("payments", after)
  for_after = run_command("claims payments {patterns} {options} -o after")

  var refusals = 0
  interfere_ever_later(
    "{command} {options}",
    max_operations: 100,
    prepare: () => write_file("payments", before),
    interfere: _ => write_file("payments", after),
    check: (ran, _) => {
      if ran != for_before and ran != for_after {
        expect_refusal(ran, "\"payments\": it has changed since it was read")
        refusals += 1
      }

      ran == for_before
    },
  )

  refusals
}

test "a small export that's rewritten at any moment is read as one version" with scenarios {
  with_exports(counting_claims, "", () => {
    expect refusals_of_rewrite(one_guid, one_unchanged.repeat(2)) == 0
  })
}

test "a large CSV export that's rewritten is refused, or read as one version" with scenarios {
  set_time_limit(120s)

  note = "?".repeat(block_bytes)
  (before, after) = ("note,id\n\"\n{note}\",{one_guid}", "note,id\n{note},{one_unchanged},\n")
  with_exports(counting_claims, "", () => {
    expect refusals_of_rewrite(before, after, "--payments-column id") > 0
  })
}

fn write_claims(text: Str, keeps_time: Bool) {
  if keeps_time {
    main_host().edit_disk(disk => { disk.files["claims"] = text.bytes })
  } else {
    write_file("claims", text)
  }
}

// The repeated claim misleads the sample, so that the claims are read twice. The padding is there
// because a small export would be held in memory.
fn claims_ending_with(last: Str) -> Text {
  "{a_dashed}\n".repeat(2) + "{last}\n" + "?".repeat(block_bytes)
}

test "claims that choose differently when read again exit with 2, and save nothing" with scenarios {
  set_time_limit(120s)

  // If a rewrite keeps the file's size and time, only the counts give it away.
  (keeps_time, message) = each(
    (true, "the claims changed while they were read"),
    (false, "\"claims\": it has changed since it was read"),
  )

  tied = claims_ending_with(b_dashed)
  untied = claims_ending_with("ffffffff-ffff-ffff-ffff-ffffffffffff")
  with_exports(tied, one_guid + one_unchanged, () => {
    var exit_codes = List<Int>()
    interfere_ever_later(
      command,
      max_operations: 1000,
      prepare: () => write_claims(tied, keeps_time),
      interfere: _ => write_claims(untied, keeps_time),
      check: (ran, _) => {
        exit_codes.push(ran.exit_code)
        if ran.exit_code == 2 {
          expect_refusal(ran, message)
        } else {
          expect read_file("report/summary.txt") == ran.stdout
        }

        ran.exit_code == 1
      },
    )

    // Before both readings, the rewrite breaks a tie. After both, it isn't seen.
    exit_codes.dedup()
    expect exit_codes == [0, 2, 1]
  })
}
