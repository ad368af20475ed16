// Some thousands of an export's lines, decoded. A line that fits takes only its identifier's
// sixteen bytes, since its number follows from where it is, and its case is usually the whole
// block's.
import ./id { Capitals, Id, Line, all_capitals, id_size, no_capitals }
import ./pattern { Pattern, Reading }

pub const block_bits = 13
pub const block_capacity = 1 << block_bits

// The lines that start within this many bytes have room in one block, whatever the pattern.
pub const block_bytes = block_capacity * 2 * id_size

const stride = 128

pub type Block {
  pub readonly ids: List<Id>,
  pub readonly malformed: Malformed,
  shared_capitals: Capitals,
  own_capitals: List<Capitals>,  // This is empty unless the block has letters of both cases.

  // For the first identifier of each stride, this counts the malformed lines before it.
  gaps_before: [u32; block_capacity / stride],
}

// The lines of a block that don't fit the pattern.
pub type Malformed {
  lines_before: Size = 0,  // These are the export's lines in earlier blocks.
  gaps: List<u16> = [],    // For each line, this counts the block's identifiers before it.
  texts: List<u8> = [],    // Each ends in a line feed.
}

// `text` is whole lines, which all start within `block_bytes`.
pub simd fn Block.new(text: [u8], pattern: Pattern) -> Block {
  var ids = List<Id>(), malformed = Malformed {}
  ids.reserve_exact(min(text.size / pattern.width, block_capacity))
  var capitals = [no_capitals; block_capacity], any_capitals: u32 = 0, any_smalls: u32 = 0
  var start: Size = 0
  while start < text.size {
    if read_line(text[start..], pattern) is some((reading, size)) {
      capitals[ids.size] = reading.capitals
      ids.push(reading.id)
      any_capitals |= reading.capitals
      any_smalls |= reading.smalls
      start += size
    } else {
      start += malformed.add_line(text[start..], ids.size)
    }
  }

  var gaps_before = [u32(0); block_capacity / stride]
  for n, edit count in gaps_before {
    count = u32(malformed.gaps.partition_point(gap => gap <= n * stride))
  }

  Block {
    shared_capitals: if any_capitals == 0 { no_capitals } else { all_capitals },
    own_capitals: if any_capitals == 0 or any_smalls == 0 { [] } else { capitals[..ids.size] },
    ids,
    malformed,
    gaps_before,
  }
}

// If the first line fits, returns it and its size with its line break. A pattern has no line break,
// so there's only one place to look for it.
inline fn read_line(text: [u8], pattern: Pattern) -> (Reading, Size)? {
  if text.size < pattern.width { return none }

  var end = pattern.width
  if end < text.size and text[end] == '\r' { end += 1 }
  if end < text.size and text[end] != '\n' { return none }
  (try pattern.read(text[..pattern.width]), end + 1)
}

// Lines count from 1 until a block is told how many came before it.
pub fn Block.place_after(edit self, lines: Size) { @malformed.lines_before = lines }

pub fn Block.last_number(self) -> Size { @malformed.lines_before + @ids.size + @malformed.count() }

// Returns the line of `ids[at]`.
pub inline fn Block.line(self, at: Size) -> Line {
  Line { number: @number(at), id: @ids[at], capitals: @capitals(at) }
}

pub inline fn Block.number(self, at: Size) -> Size {
  gaps = @malformed.gaps[..]
  var skipped = Int(@gaps_before[at / stride])
  while skipped < gaps.size and gaps[skipped] <= at { skipped += 1 }
  @malformed.lines_before + at + skipped + 1
}

pub inline fn Block.capitals(self, at: Size) -> Capitals {
  if @own_capitals.is_empty() { @shared_capitals } else { @own_capitals[at] }
}

// Adds the first line of `text`, and returns its size with its line break.
fn Malformed.add_line(edit self, text: [u8], ids_before: Size) -> Size {
  line = text[..text.find_or_end('\n')]
  @gaps.push(u16(ids_before))
  @texts.extend(line.strip_suffix("\r") else line)
  @texts.push('\n')
  line.size + 1
}

pub fn Malformed.count(self) -> Size { @gaps.size }

// Returns what `Block.number` does, but slowly, for when the rest of the block is gone.
pub fn Malformed.number_of_id(self, at: Size) -> Size {
  @lines_before + at + @gaps.partition_point(gap => gap <= at) + 1
}

// Passes each line's number and text to `visit`.
pub fn Malformed.each_line(self, visit: fn(Size, [u8])) {
  var rest = @texts[..]
  for skipped, gap in @gaps {
    size = rest.find_or_end('\n')
    visit(@lines_before + gap + skipped + 1, rest[..size])
    rest = rest[size + 1..]
  }
}
