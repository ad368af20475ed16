import file_details
import system { FakeDisk, Fs }
import unix { FileControl, Process }

with Fs, Disk, FileInfo, FileControl = FakeDisk.new(),
  Process = unix.FakeProcess.new(),
  Mail = Mailboxes()

type GaveUp {}

fn add_bytes(name: Str, bytes: [u8]) {
  add_file(name, send => {
    var pieces = bytes.chunks(100_000).map(piece => piece.list())
    send(edit pieces)
  })
}

test "writes are aligned, and lose no byte" {
  bytes = List.filled_by(3 * alignment, i => u8(i % 251))
  cut = each(1, alignment, 2 * alignment) + each(-1, 0, 1)
  var written = List<u8>(), rest = List<u8>()
  for piece in [bytes[..cut], [], bytes[cut..], "end".bytes] {
    add_aligned(edit rest, piece, part => written.extend(part))
    expect written.size % alignment == 0
  }

  expect written == bytes
  expect rest == "end".bytes
}

test "a file that's large enough to be synced early is saved whole" {
  large = List.filled(sync_step + 1, u8(7))
  save_folder("out", () => {
    add_bytes("large", large)
    add_bytes("empty", [])
  })

  expect io.read("out/large") == large
  expect io.list_names("out") == ["empty", "large"]
}

test "nothing is saved if an early sync fails" {
  Disk.sync_yielding.answer_next(:failed(:other))
  expect save_folder(
    "out",
    () => add_bytes("large", List.filled(sync_step, u8(7))),
  ) fails error.Error { .. }
  expect FileInfo.open_parent(how: :read) called
  expect io.list_names(".") == []
}

test "nothing is left behind if the caller gives up" {
  expect save_folder("out", () => {
    for n in 0..=spare_batches { add_bytes("file{n}", "text") }
    fail GaveUp {}
  }) fails GaveUp {}

  expect io.list_names(".") == []
}

const auditors = 50

fn details_of(path: Path) -> unix.Metadata {
  file_details.metadata(path, follow: false) else panic("it's there")
}

test "an empty folder that only one group may read isn't opened to another" {
  file_details.make_folder("out", 0o750)
  file_details.chown("out", none, auditors)
  save_folder("out", () => add_bytes("file", "text"))
  expect details_of("out").mode == 0o750
  expect details_of("out").group == auditors
}
