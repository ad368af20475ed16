import system { Disk, FakeDisk, Fs }
import tasks
import unix { FileControl, FileInfo }

with Fs, Disk, FileInfo, FileControl = FakeDisk.new()

fn Source.pieces(self) -> List<List<u8>> {
  var piece = Piece()
  List.filled_by(@piece_count(), number => {
    @read(number, edit piece)
    expect piece.line_count == piece.lines().split_inclusive('\n').size
    piece.lines().list()
  })
}

table Part    | text: Str {
  letter      | "a"
  line_feed   | "\n"
  both_breaks | "\r\n"
  mark        | "\u{feff}"
}

test "the pieces are whole lines, and add up to the file" (parts: List<Part>, size: u8) {
  text = parts.map(part => part.text).join("")
  Fs.files["export"] = text.bytes
  pieces = Source.open("export", size % 8 + 1).pieces().filter(piece => not piece.is_empty())
  expect pieces.flatten() == text.trim_prefix(byte_order_mark).bytes
  for at in 1..pieces.size { expect pieces[at - 1].ends_with("\n") }
}

test "a line may be far longer than a piece" {
  long = "a".repeat(9 * overrun)
  pieces = Source.of("{long}\nb\n{long}".into_bytes(), each(1, 100)).pieces()
  expect pieces[0] == "{long}\n".bytes
  expect pieces[1..].flatten() == "b\n{long}".bytes
}

test "a file that grows or shrinks fails" {
  Fs.files["export"] = "one\ntwo".bytes
  source = Source.open("export", 2)
  io.open_to_write("export").add("\nthree")
  expect source.pieces() fails io.Error { reason: :changed, .. }

  io.open_to_write("export").resize(5)
  expect source.pieces() fails io.Error { reason: :changed, .. }
}

test "a file whose name is given to another is still read as it was" {
  Fs.files["export"] = "one\ntwo".bytes
  source = Source.open("export", 2)
  io.save("export", "three")
  expect source.pieces().flatten() == "one\ntwo".bytes
}

test "a file that's rewritten between two pieces fails, and isn't read as a mix" {
  Fs.files["export"] = "one\ntwo\n".bytes
  source = Source.open("export", 4)
  var piece = Piece()
  source.read(0, edit piece)
  expect piece.lines() == "one\n".bytes

  _ = tasks.sleep(1s)
  Fs.write_file("export", "two\none\n")
  expect source.read(1, edit piece) fails io.Error { reason: :changed, .. }
}

test "whatever is written to a file, and whenever, no piece has any of it" (
  parts: List<Part>,
  later_parts: List<Part>,
  size: u8,
  moment: u8,
) {
  text = parts.map(part => part.text).join("")
  Fs.files["export"] = text.bytes
  source = Source.open("export", size % 8 + 1)
  var piece = Piece()
  for number, lines in source.pieces() {
    is_rewritten = number == Int(moment) % source.piece_count()
    if is_rewritten {
      _ = tasks.sleep(1s)
      Fs.write_file("export", later_parts.map(part => part.text).join(""))
    }

    source.read(number, edit piece) catch e {
      expect is_rewritten and e.reason is :changed
      return
    }

    expect piece.lines() == lines
  }
}
