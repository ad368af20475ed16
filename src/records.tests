import csv
import ./plain

// Reads `text` in pieces of `piece_size` bytes.
fn read_all(text: [u8], piece_size: Size) -> List<plain.Record> {
  var reader = Reader(), found = List<plain.Record>()
  for piece in text.chunks(piece_size) {
    var at: Size = 0
    while at < piece.size {
      at += reader.read(piece[at..])
      if reader.is_between_records() { found.push(reader.record.plain()) }
    }
  }

  if reader.finish() { found.push(reader.record.plain()) }
  found
}

fn Record.plain(self) -> plain.Record {
  plain.Record { line: @line, fields: List.filled_by(@field_count(), at => @field(at).list()) }
}

fn shown(text: Str) -> List<Text> {
  read_all(text, each(1, 100)).map(record => {
    "{record.line}:" + record.fields.map(field => "<{field.utf8_lossy()}>").join("")
  })
}

test "a quoted field may hold commas, quotes and line breaks" {
  expect shown("\"a,b\",\"\"\"c\"\"\",\"\"\r\n\"d\r\n\n\r\",e\nf")
    == ["1:<a,b><\"c\"><>", "2:<d\r\n\n\r><e>", "5:<f>"]
}

test "a quote is ordinary in any other field" {
  expect shown("2\" gauze, \"a,b\"\"\nc") == ["1:<2\" gauze>< \"a><b\"\">", "2:<c>"]
}

test "records end as lines do, and a blank line has one field" {
  expect shown("a\r,\r\n\r\n\nb\r\r\n\"c\r\",\n\"d\"\r")
    == ["1:<a\r><>", "2:<>", "3:<>", "4:<b\r>", "5:<c\r><>", "6:<d>"]
  expect shown("a\n\r") == ["1:<a>", "2:<>"]
  expect shown("") == []
}

test "a bad quote is refused with the line on which its record starts" {
  bad = each("\"b", "\"b\"\"", "\"b\" ", "\"b\"c\"", "\"b\"\r,", "\"b\"\r\r", "\"b\"\r\"")
  expect shown("\"\n\"\n\"a\n\",{bad}{each("", "\n", "\n\"c\"d\n")}") fails BadQuote { line: 3 }
}

const alphabet = "a,\"\r\n"

fn expect_plain_records(text: [u8], piece_size: Size) {
  expected = plain.read_csv(text) catch e {
    expect read_all(text, piece_size) fails BadQuote { line } and line == e.line
    return
  }

  expect read_all(text, piece_size) == expected
}

test "every short text is read as the plain version reads it" {
  for size in 0..=6 {
    for number in 0..alphabet.size.pow(size) {
      text = List.filled_by(size, at => alphabet[number / alphabet.size.pow(at) % alphabet.size])
      expect_plain_records(text, number % 6 + 1)
    }
  }
}

test "any text is read as the plain version reads it, wherever its pieces end" (
  choices: List<u8>,
  piece_size: u8,
) {
  parts: List<Text> = ["a", "é".repeat(20), ",", ",\"", "\",", "\"\"", "\"\n", "\r", "\n"]
  text = choices.map(choice => parts[Int(choice) % parts.size]).join("")
  expect_plain_records(text, Int(piece_size) + 1)
}

test "what the csv library writes is read back" (rows: List<(Text, List<u8>)>, piece_size: u8) {
  written = rows.map(((first, choices)) => {
    second = choices.map(choice => alphabet[Int(choice) % alphabet.size]).utf8_lossy()
    [first, second].list()
  })

  var writer = csv.Writer.for_programs(',')
  for row in written { writer.write_row(row) }
  found = read_all(writer.take_text(), Int(piece_size) + 1)
  expect found.map(record => record.fields.map(field => field.utf8_lossy())) == written
}
