// An export's bytes, cut into pieces that can be read in any order. A piece has the
// lines that start in its range of bytes.
import io
import parallel
import system { Disk }
import ./block { block_bytes }
import ./vector { lanes }

pub const byte_order_mark = "\u{feff}"

// A piece is read with this many more bytes, which nearly always have the end of its last line.
const overrun = 256

// Cores work on this many pieces side by side.
const round_size = 12

type Contents = in_file(file: io.File, when_opened: io.Stat) | in_memory(List<u8>)

pub type Source {
  contents: Contents,
  origin: io.Stat? = none,  // This identifies the file or the pipe that was opened.
  pub readonly size: Size,
  pub readonly piece_size: Size,
} where piece_size > 0

// A pipe can't be read out of order, so it's read whole. So is a small file, since those in /proc
// and /sys don't know their size. Any other file can only be read until it changes.
pub fn Source.open(path: Path, piece_size: Size = block_bytes) -> Source {
  file = io.open(path)
  stat = file.stat()
  if stat.kind is :file and stat.size > piece_size {
    return Source { contents: :in_file(file, stat), origin: stat, size: stat.size, piece_size }
  }

  Source { ..Source.of(file.read_all(), piece_size), origin: stat }
}

pub fn Source.of(take bytes: List<u8>, piece_size: Size = block_bytes) -> Source {
  Source { size: bytes.size, contents: :in_memory(bytes), piece_size }
}

// One file as both exports would report every claim as paid.
pub data SameFile {}

// Call this before either is opened, since a pipe that's read twice may wait forever.
pub fn refuse_same_file(first: Path, second: Path) {
  if io.is_same_file(first, second) { fail SameFile {} }
}

// This compares what was opened, since a name may have come to lead elsewhere after it was checked.
pub fn Source.open_another(self, path: Path) -> Source {
  other = Source.open(path)
  if @origin is some(first) and other.origin is some(second) and first.is_same_file(second) {
    fail SameFile {}
  }

  other
}

pub fn Source.piece_count(self) -> Size { @size.ceil_div(@piece_size) }

// A buffer for one piece after another.
pub type Piece { bytes: List<u8>, start: Size, end: Size, pub readonly line_count: Size }

pub fn Piece.new() -> Piece { Piece { bytes: [], start: 0, end: 0, line_count: 0 } }

pub fn Piece.lines(self) -> [u8] { @bytes[@start..@end] }

// Passes each piece's lines to `visit`, in order.
pub inline fn Source.each_piece<E>(self, visit: fn([u8]) fails E | io.Error) {
  var piece = Piece()
  for number in 0..@piece_count() {
    @read(number, edit piece)
    visit(piece.lines())
  }
}

// Passes the pieces to `work` in order, a round at a time, while it reads the next round. Then it
// passes that round's result to `finish`.
pub inline fn Source.each_round<S: Owned, E>(
  self,
  edit state: S,
  work: pure fn(edit S, [Piece]),
  finish: fn(edit S) fails E | io.Error,
) {
  var current = List<Piece>(), next = List<Piece>()
  @read_round(0, edit current)
  for first in 0..@piece_count() by round_size {
    _ = parallel.both_complete(
      () => @read_round(first + round_size, edit next),
      () => work(edit state, current),
    )

    finish(edit state)
    swap(edit current, edit next)
  }
}

fn Source.read_round(self, first: Size, edit pieces: List<Piece>) {
  count = (@piece_count() - first).clamp(0, round_size)
  pieces.grow_to(count, Piece())
  pieces.truncate(count)
  for n, edit piece in pieces { @read(first + n, edit piece) }
}

pub fn Source.read(self, number: Size, edit piece: Piece) {
  require number < @piece_count()

  // A line starts in the range if the line feed before it is in `from..to`.
  from = max(number * @piece_size - 1, 0)
  to = min((number + 1) * @piece_size, @size) - 1
  var filled = @fill(edit piece.bytes, from, 0, to - from + overrun)
  piece.start = if number > 0 {
    piece.bytes[..to - from].find_or_end('\n') + 1
  } else if piece.bytes[..filled].starts_with(byte_order_mark) {
    byte_order_mark.size
  } else {
    0
  }

  (piece.end, piece.line_count) = (piece.start, 0)
  if number > 0 and piece.start > to - from { return }

  loop {
    line_feed = to - from + piece.bytes[to - from..filled].find_or_end('\n')
    piece.end = min(line_feed + 1, filled)
    if line_feed < filled or from + filled == @size { break }
    filled = @fill(edit piece.bytes, from, filled, 2 * filled)
  }

  piece.line_count = count_lines(piece.lines())
}

simd fn count_lines(text: [u8]) -> Size {
  if text.is_empty() { return 0 }

  var total: Size = 1
  for part in text[..text.size - 1].chunks(255 * lanes) {
    // Each lane counts by itself, as far as a byte can.
    var counts = [u8(0); lanes]
    for n in 0..part.size / lanes {
      for k in 0..lanes {
        counts[k] +%= if part[n * lanes + k] == '\n' { 1 } else { 0 }
      }
    }

    total += counts.sum(count => Int(count))
    total += part.last_items(part.size % lanes).count(byte => byte == '\n')
  }

  total
}

// `bytes` has `filled` bytes from offset `from` on. This reads until it has `wanted`, or all that
// there are, and returns how many that is.
fn Source.fill(self, edit bytes: List<u8>, from: Size, filled: Size, wanted: Size) -> Size {
  size = min(wanted, @size - from)
  bytes.grow_to(size, 0)
  match @contents {
    :in_memory(whole) => bytes[filled..size].copy_from(whole[from + filled..from + size])
    :in_file(file, when_opened) => {
      read_unchanged(file, when_opened, from + filled, edit bytes[filled..size])
    }
  }

  size
}

// Even growth counts as a change, since a longer version written over the old one looks the same.
// Unlike File's methods, Disk's operations may be called beside a parallel loop.
fn read_unchanged(file: io.File, when_opened: io.Stat, at: Size, edit bytes: [u8]) {
  match Disk.read_at(file.handle, at, edit bytes) {
    :ok(count) => if count < bytes.size { fail file.error(:changed) }
    :failed(reason) => fail file.error(reason)
  }

  match Disk.stat_file(file.handle) {
    :ok(now) => if now != when_opened { fail file.error(:changed) }
    :failed(reason) => fail file.error(reason)
  }
}
