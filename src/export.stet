// One system's list of identifiers, with every line sorted into distinct, duplicate or malformed.
import ./id { Line }
import ./id_set { IdSet, lookahead }
import ./pattern { Pattern }
import ./printer { Printer }

const byte_order_mark = "\u{feff}"

pub data Malformed { number: Size, text: List<u8> }
pub data Duplicate { line: Line, first_number: Size }

pub type Export {
  pub readonly printer: Printer,
  pub readonly distinct: IdSet,
  pub readonly first_lines: List<Line>,  // This has the line of each of the distinct identifiers.
  pub readonly duplicates: List<Duplicate>,
  pub readonly malformed: List<Malformed>,
}

pub fn Export.new(take bytes: List<u8>, pattern: Pattern) -> Export {
  (entries, malformed) = read_lines(bytes, pattern)

  var distinct = IdSet.with_room(entries.size)
  var first_lines = List<Line>(), duplicates = List<Duplicate>()
  first_lines.reserve(entries.size)
  for i, entry in entries {
    if entries.get(i + lookahead) is some(later) { distinct.prefetch(later.id) }
    if distinct.add(entry.id) is some(earlier) {
      duplicates.push(Duplicate { line: entry, first_number: first_lines[earlier].number })
    } else {
      first_lines.push(entry)
    }
  }

  Export { printer: Printer(pattern), distinct, first_lines, duplicates, malformed }
}

pub fn Export.line_count(self) -> Int { @first_lines.size + @duplicates.size + @malformed.size }

// Returns the lines that fit the pattern, and those that don't.
fn read_lines(bytes: [u8], pattern: Pattern) -> (List<Line>, List<Malformed>) {
  var entries = List<Line>(), malformed = List<Malformed>()
  entries.reserve(bytes.size / pattern.width)

  var start = if bytes.starts_with(byte_order_mark) { byte_order_mark.size } else { 0 }
  var number = 1
  while start < bytes.size {
    line_feed = start + bytes[start..].find_or_end('\n')
    end = if bytes[start..line_feed].ends_with("\r") { line_feed - 1 } else { line_feed }
    if pattern.read(bytes[start..end]) is some(reading) {
      entries.push(Line { number, id: reading.id, capitals: reading.capitals })
    } else {
      malformed.push(Malformed { number, text: bytes[start..end] })
    }

    start = line_feed + 1
    number += 1
  }

  (entries, malformed)
}
