import file_details
import system { Disk, FakeDisk, Fs }
import unix { FileControl, FileInfo, Process }
import ./mail { Mail, Mailboxes, add_file, spare_batches }
import ./writer { sync_step }

with Fs, Disk, FileInfo, FileControl = FakeDisk.new(),
  Process = unix.FakeProcess.new(),
  Mail = Mailboxes()

type GaveUp {}

fn add_bytes(name: Str, bytes: [u8]) {
  add_file(name, send => {
    var pieces = bytes.chunks(100_000).map(piece => piece.list())
    send(edit pieces)
  })
}

test "a file that's large enough to be synced early is saved whole" {
  large = List.filled(sync_step + 1, u8(7))
  save_folder(Target("out"), () => {
    add_bytes("large", large)
    add_bytes("empty", [])
  })

  expect io.read("out/large") == large
  expect io.list_names("out") == ["empty", "large"]
}

test "nothing is saved if an early sync fails" {
  Disk.sync_yielding.answer_next(:failed(:other))
  expect save_folder(
    Target("out"),
    () => add_bytes("large", List.filled(sync_step, u8(7))),
  ) fails error.Error { .. }
  expect FileInfo.open_parent(how: :read) called
  expect io.list_names(".") == []
}

test "nothing is left behind if the caller gives up" {
  expect save_folder(Target("out"), () => {
    for n in 0..=spare_batches { add_bytes("file{n}", "text") }
    fail GaveUp {}
  }) fails GaveUp {}

  expect io.list_names(".") == []
}

const auditors = 50

// The fake disk has no ACLs, so test/permissions.py tries those.
data Permissions { mode: Int, group: Int }

fn permissions_of(path: Path) -> Permissions {
  details = file_details.metadata_of(io.open(path))
  Permissions { mode: details.mode, group: details.group }
}

fn make_folder_with(path: Path, wanted: Permissions) {
  io.make_folders(path)
  file_details.chown(path, none, wanted.group)
  file_details.chmod(path, wanted.mode)
}

test "an empty folder that only one group may read isn't opened to another" {
  for_auditors = Permissions { mode: 0o750, group: auditors }
  make_folder_with("out", for_auditors)
  save_folder(Target("out"), () => add_bytes("file", "text"))
  expect permissions_of("out") == for_auditors
}

test "whatever an empty folder's permissions, it's as if the files had been written in it" (
  mode: u16,
  group: u8,
) {
  wanted = Permissions { mode: Int(mode & 0o3077) | 0o700, group }
  make_folder_with("by_hand", wanted)
  io.save("by_hand/file", "text")
  make_folder_with("out", wanted)
  save_folder(Target("out"), () => add_bytes("file", "text"))
  expect permissions_of("out") == permissions_of("by_hand")
  expect permissions_of("out/file") == permissions_of("by_hand/file")
}

test "a leftover that the save won't remove doesn't get the permissions in its place" {
  for_auditors = Permissions { mode: 0o750, group: auditors }
  make_folder_with("out", for_auditors)
  io.make_folders(".partial-tree-of-out/.partial-tree-1")
  file_details.chmod(".partial-tree-of-out", each(0o700, 0o755))
  save_folder(Target("out"), () => add_bytes("file", "text"))
  expect permissions_of("out") == for_auditors
}

test "an empty folder whose group this user can't give is left as it is" {
  outsider = 7
  for_auditors = Permissions { mode: 0o750, group: auditors }
  make_folder_with("out", for_auditors)
  file_details.chown("out", outsider, none)
  (Fs.user, Fs.group, Process.own_user) = (outsider, outsider, outsider)
  expect save_folder(Target("out"), () => add_bytes("file", "text")) fails error.Error {
    reason: "the folder's permissions can't be kept, so name a new one inside it",
    ..,
  }

  expect io.list_names(".") == ["out"] and io.list_names("out") == []
  expect permissions_of("out") == for_auditors
}

test "the owner of an empty folder gets full rights to it" {
  make_folder_with("out", Permissions { mode: 0o2550, group: auditors })
  save_folder(Target("out"), () => add_bytes("file", "text"))
  expect permissions_of("out") == Permissions { mode: 0o2750, group: auditors }
}

test "an empty folder is still replaced on a disk that has no modes" {
  Fs.fixed_mode = 0o755
  io.make_folders("out")
  save_folder(Target("out"), () => add_bytes("file", "text"))
  expect io.read_text("out/file") == "text"
}

test "an empty folder that's made during the save isn't replaced" {
  expect save_folder(Target("out"), () => {
    for n in 0..=spare_batches { add_bytes("file{n}", "text") }
    file_details.make_folder("out", 0o700) catch e { fail e.error() }
  }) fails error.Error { code: "exists", .. }

  expect io.list_names("out") == []
}

test "an empty folder that's locked, given to a group or made again during the save stays so" {
  make_folder_with("out", Permissions { mode: 0o755, group: 0 })
  (wanted, is_made_again) = each(
    (Permissions { mode: 0o700, group: 0 }, false),
    (Permissions { mode: 0o755, group: auditors }, false),
    (Permissions { mode: 0o700, group: 0 }, true),
  )

  expect save_folder(Target("out"), () => {
    for n in 0..=spare_batches { add_bytes("file{n}", "text") }
    {
      if is_made_again { io.remove("out") }
      make_folder_with("out", wanted)
    } catch e {
      fail e.error()
    }
  }) fails error.Error { .. }

  expect io.list_names(".") == ["out"] and io.list_names("out") == []
  expect permissions_of("out") == wanted
}
