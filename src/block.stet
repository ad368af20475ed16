// Some thousands of an export's lines, decoded. A line that fits takes only its identifier's
// sixteen bytes, since its number follows from where it is, and its case is usually the whole
// block's.
import masks
import ./id { Capitals, Id, Line, all_capitals, id_size, no_capitals }
import ./pattern { Pattern, Reading }
import ./vector { lanes }

const block_capacity = 8192

// The lines that start within this many bytes have room in one block, whatever the pattern.
pub const block_bytes = block_capacity * 2 * id_size

pub type Block {
  pub readonly ids: List<Id>,
  pub readonly malformed: Malformed,
  pub readonly casing: Casing,
}
  claim every gap in @malformed.gaps { gap <= @ids.size }

// `own` has each identifier's capitals, but only if the block has letters of both cases.
pub data Casing { has_capitals: Bool, has_smalls: Bool, own: List<Capitals> }

// The lines of a block that don't fit the pattern.
pub type Malformed {
  lines_before: Size = 0,  // These are the export's lines in earlier blocks.
  gaps: List<u16> = [],    // For each line, this counts the block's identifiers before it.
  texts: List<u8> = [],    // Each ends in a line feed.
}
  claim every j in 0..@gaps.size {
    every i in 0..j { @gaps[i] <= @gaps[j] }
  }

// Each kind of line is numbered by counting the lines of both kinds that come before it.
pub spec fn Malformed.numbers(self) -> [Int] { range_list(0, @gaps.size).map(n => @own_number(n)) }

spec fn Malformed.own_number(self, n: Int) -> Int { @lines_before + (@gaps.get(n) else 0) + n + 1 }

pub spec fn Malformed.id_number(self, at: Int) -> Int {
  @lines_before + at + @gaps.count(gap => gap <= at) + 1
}

// How many of the block's first `count` identifiers have this line number.
pub spec fn Malformed.ids_numbered(self, count: Int, number: Int) -> Int {
  claim result >= 0 and (result > 0) == any at in 0..count { @id_number(at) == number }

  if count <= 0 {
    0
  } else {
    @ids_numbered(count - 1, number) + Int(@id_number(count - 1) == number)
  }
}

// Each number in a block's range belongs to one identifier or one malformed line.
pub proof fn lines_are_numbered_once(block: Block, number: Int) {
  claim block.malformed.ids_numbered(block.ids.size, number)
      + block.malformed.numbers().count_of(number)
    == Int(block.first_number() <= number < block.first_number() + block.line_count())

  first_lines_are_numbered_once(block.malformed, block.ids.size, block.malformed.gaps.size, number)
}

proof fn first_lines_are_numbered_once(lines: Malformed, ids: Size, others: Size, number: Int) {
  require others <= lines.gaps.size
  require every n, gap in lines.gaps {
    if n < others { gap <= ids } else { gap >= ids }
  }

  decreases ids + others
  claim lines.ids_numbered(ids, number) + lines.numbers()[..others].count_of(number)
    == Int(lines.lines_before < number <= lines.lines_before + ids + others)

  if others > 0 and lines.gaps[others - 1] == ids {
    first_lines_are_numbered_once(lines, ids, others - 1, number)
  } else if ids > 0 {
    first_lines_are_numbered_once(lines, ids - 1, others, number)
    gaps_up_to(lines.gaps, ids - 1, others)
  }
}

pub proof fn numbers_rise(lines: Malformed, count: Int) {
  claim every j in 0..count {
    every i in 0..j { lines.id_number(i) < lines.id_number(j) }
  }
}

proof fn gaps_up_to(gaps: [u16], at: Int, count: Int) {
  require 0 <= count <= gaps.size, every n, gap in gaps { (n < count) == (gap <= at) }
  claim gaps.count(gap => gap <= at) == count
}

// `text` is whole lines, which all start within `block_bytes`.
pub fn Block.new(text: [u8], pattern: Pattern) -> Block {
  room = min(text.size / pattern.layout.width, block_capacity)
  var ids = List<Id>.filled(room, [0; id_size]), capitals = List.filled(room, no_capitals)
  var malformed = Malformed {}, count: Size = 0, has_smalls = false, rest = text
  while not rest.is_empty() {
    run = read_run(rest, pattern, edit ids[count..], edit capitals[count..])
    count += run.count
    has_smalls |= run.has_smalls
    rest = rest[run.size..]
    if rest.is_empty() { break }

    (whole_line, after) = rest.cut('\n')
    line = whole_line.strip_suffix("\r") else whole_line
    rest = after else []
    if read_one(line, pattern) is some(reading) {
      (ids[count], capitals[count]) = (reading.id, reading.capitals())
      count += 1
      has_smalls |= reading.digits.any(digit => digit >= 'a')
    } else {
      malformed.add(line, count)
    }
  }

  ids.truncate(count)
  capitals.truncate(count)
  var any_capitals = no_capitals
  for each in capitals { any_capitals |= each }
  has_capitals = any_capitals != no_capitals
  own: List<Capitals> = if has_capitals and has_smalls { capitals } else { [] }
  Block { ids, malformed, casing: Casing { has_capitals, has_smalls, own } }
}

pub simd fn read_one(line: [u8], pattern: Pattern) -> Reading? { pattern.read(line) }

type Run { count: Size, size: Size, has_smalls: Bool }

// Reads lines up to one that's malformed or at the very end. A pattern has no line break, so
// there's only one place to look for each.
simd fn read_run(text: [u8], pattern: Pattern, edit ids: [Id], edit capitals: [Capitals]) -> Run {
  require ids.size == capitals.size

  width = pattern.layout.width
  var start: Size = 0, count: Size = 0, highest = [u8(0); lanes]
  while start <= text.size - width - 2 and count < ids.size {
    line = text[start..][..width + 2]
    ending = line.load_le16(width)
    if u8.wrap(ending) != '\n' and ending != 0x0a0d { break }

    reading = pattern.read(line[..width]) else break
    ids[count] = reading.id
    capitals[count] = reading.capitals()
    for k in 0..lanes { highest[k] = max(highest[k], reading.digits[k]) }
    count += 1
    start += width + 1 + Int(ending == 0x0a0d)
  }

  Run { count, size: start, has_smalls: masks.bitmask_x32(k => highest[k] >= 'a') != 0 }
}

// Lines count from 1 until a block is told how many came before it.
pub fn Block.place_after(edit self, lines: Size) { @malformed.lines_before = lines }

pub spec fn Block.first_number(self) -> Int { @malformed.lines_before + 1 }

pub spec fn Block.line_count(self) -> Int { @ids.size + @malformed.gaps.size }

pub fn Block.last_number(self) -> Size { @malformed.lines_before + @ids.size + @malformed.count() }

// Returns the line of `ids[at]`.
pub inline fn Block.line(self, at: Size) -> Line {
  Line { number: @malformed.number_of_id(at), id: @ids[at], capitals: @casing.of(at) }
}

// Returns the line number of each identifier.
pub simd fn Block.numbers(self) -> List<Size> {
  claim result.size == @ids.size
    and every at, number in result { number == @malformed.id_number(at) }

  var numbers = List.filled(@ids.size, Size(0))
  for skipped in 0..@malformed.gaps.size + 1 {
    invariant every at in 0..@malformed.run_start(skipped, @ids.size) {
      numbers[at] == @malformed.id_number(at)
    }

    (start, end) = @malformed.run(skipped, @ids.size)
    first = @malformed.lines_before + skipped + 1
    for at in start..end { numbers[at] = first + at }
  }

  numbers
}

pub inline fn Casing.of(self, at: Size) -> Capitals {
  if not @has_smalls { all_capitals } else if not @has_capitals { no_capitals } else { @own[at] }
}

fn Malformed.add(edit self, line: [u8], ids_before: Size) {
  proved require every gap in @gaps { gap <= ids_before }

  @gaps.push(u16(ids_before))
  @texts.extend(line)
  @texts.push('\n')
}

pub fn Malformed.count(self) -> Size { @gaps.size }

// Returns the line number of the block's malformed line `n`.
pub fn Malformed.number(self, n: Size) -> Size {
  claim n < @gaps.size and result == @numbers()[n]

  @lines_before + @gaps[n] + n + 1
}

// Returns the line number of the block's identifier `at`.
pub fn Malformed.number_of_id(self, at: Size) -> Size {
  claim result == @id_number(at)

  @lines_before + at + @gaps.partition_point(gap => gap <= at) + 1
}

// Copies a value for each of the block's identifiers to a list with a place for each of its lines.
pub fn Malformed.spread<T: Plain>(self, values: [T], edit by_line: [T]) {
  claim every at in 0..values.size { @has_spread(values, by_line, at) }

  for skipped in 0..@gaps.size + 1 {
    invariant every at in 0..@run_start(skipped, values.size) {
      @has_spread(values, by_line, at) and @id_number(at) <= @lines_before + at + skipped
    }

    (start, end) = @run(skipped, values.size)
    by_line[start + skipped..end + skipped].copy_from(values[start..end])
  }
}

pub spec fn Malformed.has_spread<T: Exact>(self, values: [T], by_line: [T], at: Int) -> Bool {
  place = @id_number(at) - @lines_before - 1
  0 <= at < values.size and place < by_line.size and identical(by_line[place], values[at])
}

// Returns the range of the identifiers that come after just `skipped` malformed lines.
inline fn Malformed.run(self, skipped: Size, id_count: Size) -> (Size, Size) {
  proved require skipped <= @gaps.size
  claim result == (@run_start(skipped, id_count), @run_start(skipped + 1, id_count))
  claim every at in result.0..result.1 { @id_number(at) == @lines_before + at + skipped + 1 }

  (@run_start(skipped, id_count), @run_start(skipped + 1, id_count))
}

inline fn Malformed.run_start(self, skipped: Int, id_count: Size) -> Size {
  if skipped <= 0 { 0 } else if skipped > @gaps.size { id_count } else { @gaps[skipped - 1] }
}

// Passes each line's number and text to `visit`.
pub fn Malformed.each_line(self, visit: fn(Size, [u8])) {
  var rest = @texts[..]
  for n in 0..@count() {
    size = rest.find_or_end('\n')
    visit(@number(n), rest[..size])
    rest = rest[size + 1..]
  }
}
