// A report is whole or absent, replaces nothing and keeps an empty folder's permissions.
import file_details
import io
import server/scenarios {
  CommandResult, check_all_or_nothing, check_concurrent, main_host, read_file, run_command,
  write_file,
}
import ../samples { a_dashed, b_dashed }
import ./tool {
  command, counting_claims, interfere_ever_later, one_guid, one_unchanged, patterns, with_exports,
}

test "a report replaces neither an earlier report nor an input" with scenarios {
  with_exports(counting_claims, one_guid, () => {
    summary = run_command(command).stdout
    write_file("payments", one_guid + one_unchanged)
    expect run_command(command) == CommandResult {
      exit_code: 3,
      stderr: "reconcile: can't write the report: \"report\": it already exists\n",
    }

    expect read_file("report/summary.txt") == summary

    expect run_command("claims payments {patterns} --out claims").exit_code == 3
    expect read_file("claims") == counting_claims
  })
}

test "two runs into one folder don't mix their reports" with scenarios {
  with_exports(counting_claims, one_guid, () => {
    write_file("tied", one_guid + one_unchanged)
    check_concurrent(command, "claims tied {patterns} --out report")
  })
}

test "whatever fails, the report is whole or absent" with scenarios {
  set_time_limit(120s)

  with_exports(counting_claims, one_guid, () => check_all_or_nothing(command))
}

test "whatever fails, a report that replaces an empty folder is whole or absent" with scenarios {
  set_time_limit(120s)

  with_exports(counting_claims, one_guid, () => {
    main_host().edit_disk(disk => { disk.folders["report"] = true })
    check_all_or_nothing(command)
  })
}

type FolderChange = locked | regrouped | given_away | made_again | removed

// It's empty if there's no such folder.
fn mode_and_owners(folder: Path) -> List<Int> {
  details = file_details.metadata(folder, false) else return []
  [details.mode, details.user, details.group]
}

// Returns the folder's mode and owners afterward.
fn change_folder(folder: Path, change: FolderChange) -> List<Int> {
  match change {
    :locked => file_details.chmod(folder, 0o700)
    :regrouped => file_details.chown(folder, none, 50)
    :given_away => file_details.chown(folder, 7, none)
    :made_again | :removed => io.remove(folder)
  }

  if change is :made_again { file_details.make_folder(folder, 0o755) }
  mode_and_owners(folder)
}

// This counts every write, sync and rename.
fn disk_changes() -> Int { main_host().edit_disk(disk => disk.changes_tried) }

test "a change to the empty folder holds, unless only the rename is left" with scenarios {
  set_time_limit(120s)

  // A repeated claim misleads the sample, so that the report is begun twice.
  (change, repeats) = each(
    (FolderChange.locked, 1),
    (FolderChange.locked, 2),
    (FolderChange.regrouped, 1),
    (FolderChange.given_away, 1),
    (FolderChange.made_again, 1),
    (FolderChange.removed, 1),
  )

  claimed = "{a_dashed}\n".repeat(repeats) + b_dashed
  with_exports(claimed, one_guid + one_unchanged, () => {
    // Each run that misses the change notes how many changes it had made to the disk by then.
    var missed_after = Set<Int>()
    interfere_ever_later(
      command,
      max_operations: 1000,
      prepare: () => {
        main_host().run_function(() => file_details.make_folder("report", 0o755))
        disk_changes()
      },
      interfere: start => {
        progress = disk_changes() - start
        is_saved = read_file("report/summary.txt") is not none
        wanted = main_host()
          .run_function(() => if is_saved { [] } else { change_folder("report", change) })
        (progress, is_saved, wanted)
      },
      check: (ran, interference) => {
        (progress, is_saved, wanted) = interference else panic("a run syncs after its rename")
        is_refused = ran.exit_code == 3
        if is_saved {
          expect not is_refused
          expect missed_after.keys().all(count => count == progress - 1)
          return true
        }

        expect read_file("report/summary.txt") == if is_refused { none } else { ran.stdout }
        if progress > 0 and not is_refused {
          missed_after.add(progress)
        } else if is_refused or change is not :removed {
          expect main_host().run_function(() => mode_and_owners("report")) == wanted
        }

        false
      },
    )
  })
}
