// Cuts CSV text into records, and writes cells. The text may come in pieces, which can end
// anywhere.

// Its fields' values, without CSV's quoting, lie end to end in `bytes`.
pub type Record { pub readonly line: Size = 1, bytes: List<u8> = [], bounds: List<Size> = [0] }

pub fn Record.field_count(self) -> Size { @bounds.size - 1 }

pub fn Record.field(self, at: Size) -> [u8] { @bytes[@bounds[at]..@bounds[at + 1]] }

// A quote in a quoted field closes it, unless the next byte is another.
type Place = between_records | field_start | bare | quoted | after_quote | after_quote_and_return

pub type Reader { pub readonly record: Record, place: Place, line: Size }

// The record that starts on `line` has a quote that's never closed, or text after a closing one.
pub data BadQuote { line: Size }

BadQuote is Shown {
  fn text(self) -> LogLine {
    "line {@line} starts a record with an unclosed quote, or text after a closing quote"
  }
}

pub fn Reader.new() -> Reader {
  Reader { record: Record {}, place: :between_records, line: 1 }
}

// This is true after `read` if `record` is whole.
pub fn Reader.is_between_records(self) -> Bool { @place is :between_records }

const special = ascii_set(",\"\n")

// Reads `text` until it ends or a record does, and returns how many bytes that took.
pub fn Reader.read(edit self, text: [u8]) -> Size {
  require not text.is_empty()

  var at: Size = 0
  loop {
    @step(text[at])
    at += 1
    if @place is :bare | :quoted {
      end = at + text[at..].find_in_or_end(special)
      @record.bytes.extend(text[at..end])
      at = end
    }

    if at == text.size or @place is :between_records { return at }
  }
}

// Call this when the text has ended. Returns whether that ended a record, which lacked its LF.
pub fn Reader.finish(edit self) -> Bool {
  if @place is :between_records { return false }
  if @place is :quoted { fail BadQuote { line: @record.line } }

  @step('\n')
  true
}

inline fn Reader.step(edit self, byte: u8) {
  edit record = @record
  if @place is :between_records {
    record.line = @line
    record.bytes.clear()
    record.bounds.truncate(1)
    @place = :field_start
  }

  @line += Int(byte == '\n')
  match (@place, byte) {
    (:field_start, '"') => @place = :quoted
    (:quoted, '"') => @place = :after_quote
    (:quoted, _) | (:after_quote, '"') => {
      record.bytes.push(byte)
      @place = :quoted
    }
    (:field_start | :bare | :after_quote, ',') => {
      record.bounds.push(record.bytes.size)
      @place = :field_start
    }
    (_, '\n') => {
      if @place is :bare and record.bytes.last() == '\r' { record.bytes.pop() }
      record.bounds.push(record.bytes.size)
      @place = :between_records
    }
    (:after_quote, '\r') => @place = :after_quote_and_return
    (:after_quote | :after_quote_and_return, _) => fail BadQuote { line: record.line }
    else => {
      record.bytes.push(byte)
      @place = :bare
    }
  }
}

const needs_quotes = ascii_set(",\"\r\n")

pub fn put_cell(edit out: List<u8>, value: [u8]) {
  if value.find_in(needs_quotes) is none {
    out.extend(value)
    return
  }

  out.push('"')
  for byte in value {
    if byte == '"' { out.push('"') }
    out.push(byte)
  }

  out.push('"')
}
