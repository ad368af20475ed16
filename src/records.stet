// Cuts CSV text into records, and writes cells. The text may come in pieces, which can end
// anywhere.
import ./grammar { Parsed, Place, Scan, cell_for, doubled, parse, run_is_kept, scan, stays_broken }

// Its fields' values, without CSV's quoting, lie end to end in `bytes`.
pub type Record { pub readonly line: Size = 1, bytes: List<u8> = [], bounds: List<Size> = [0] }

pub spec fn Record.stands_for(self, parsed: Parsed) -> Bool {
  @line == parsed.line
    and @bounds.size == parsed.fields.size + 1
    and every at, field in parsed.fields {
      @bounds[at] <= @bounds[at + 1] <= @bounds[parsed.fields.size] <= @bytes.size
        and @bytes[@bounds[at]..@bounds[at + 1]] == field
    }
}

// These bytes come after its last field.
spec fn Record.goes_on_with(self, value: [u8]) -> Bool {
  @bounds.last() is some(end) and end <= @bytes.size and @bytes[end..] == value
}

pub fn Record.field_count(self) -> Size { @bounds.size - 1 }

pub fn Record.field(self, at: Size) -> [u8] { @bytes[@bounds[at]..@bounds[at + 1]] }

// `seen` is all the text that has been read.
pub type Reader {
  pub readonly record: Record = Record {},
  place: Place = :between_records,
  line: Size = 1,
  pub readonly seen: ProofOnly<List<u8>> = proof_only([]),
}
  claim follows(@record, @place, @line, scan(@seen))

spec fn follows(record: Record, place: Place, line: Int, state: Scan) -> Bool {
  not state.is_broken
    and place == state.place
    and line == state.line
    and if place is :between_records {
      record.bounds.first() == 0 and state.open == Parsed { line, fields: [] } and state.value == []
    } else {
      record.bounds.first() == 0
        and record.stands_for(state.open)
        and record.goes_on_with(state.value)
        and (place is not :bare or state.value.size > 0)
    }
}

// The record that starts on `line` has a quote that's never closed, or text after a closing one.
pub data BadQuote { line: Size }

BadQuote is Shown {
  fn text(self) -> LogLine {
    "line {@line} starts a record with an unclosed quote, or text after a closing quote"
  }
}

pub fn Reader.new() -> Reader {
  claim result.seen == []

  Reader {}
}

// This is true after `read` if `record` is whole.
pub fn Reader.is_between_records(self) -> Bool { @place is :between_records }

// The records are the `earlier` ones, and then this reader's if it has just ended.
pub spec fn Reader.has_added(self, earlier: [Parsed]) -> Bool {
  records = scan(@seen).records
  if @place is :between_records {
    records.last() is some(last) and records == earlier + [last] and @record.stands_for(last)
  } else {
    records == earlier
  }
}

pub spec fn Reader.last_parsed(self) -> Parsed { scan(@seen).records.last() else scan(@seen).open }

const special = ascii_set(",\"\n")

// Reads `text` until it ends or a record does, and returns how many bytes that took.
pub fn Reader.read(edit self, text: [u8]) -> Size {
  require not text.is_empty()
  claim if succeeds {
    0 < result <= text.size
      and @seen == old @seen + text[..result]
      and @has_added(scan(old @seen).records)
  }

  claim if fails BadQuote { line } {
    scan(old @seen + text).is_broken and line == scan(old @seen + text).open.line
  }

  var at: Size = 0
  loop {
    invariant at < text.size and @seen == old @seen + text[..at]
    invariant scan(@seen).records == scan(old @seen).records

    prove if scan(@seen).after(text[at]).is_broken {
      scan(old @seen + text) == scan(@seen).after(text[at])
    } by {
      stays_broken(old @seen + text, @seen.size + 1)
    }

    @step(text[at])
    at += 1
    if @place is :bare | :quoted { at += @read_run(text[at..]) }
    if at == text.size or @place is :between_records { return at }
  }
}

// Takes the bytes that can only lengthen a value, and returns how many there were.
inline fn Reader.read_run(edit self, text: [u8]) -> Size {
  proved require @place is :bare | :quoted
  claim result <= text.size and @seen == old @seen + text[..result] and @place == old @place
  claim scan(@seen).records == scan(old @seen).records

  run = text[..text.find_in_or_end(special)]
  proof run_is_kept(@seen, run)
  @record.bytes.extend(run)
  @seen = proof_only(@seen + run)
  run.size
}

// Call this when the text has ended. Returns whether that ended a record, which lacked its LF.
pub fn Reader.finish(edit self) -> Bool {
  claim fails == parse(old @seen).has_bad_quote()
  claim if fails BadQuote { line } { line == parse(old @seen).open.line }
  claim if succeeds {
    scan(@seen) == parse(old @seen)
      and @is_between_records()
      and if result { @has_added(scan(old @seen).records) } else { @seen == old @seen }
  }

  if @place is :between_records { return false }
  if @place is :quoted { fail BadQuote { line: @record.line } }

  @step('\n')
  true
}

inline fn Reader.step(edit self, byte: u8) {
  claim fails == scan(old @seen).after(byte).is_broken
  claim if fails BadQuote { line } { line == scan(old @seen).open.line }
  claim if succeeds {
    @seen == old @seen + [byte] and @has_added(scan(old @seen).records)
  }

  prove scan(@seen + [byte]) == scan(@seen).after(byte)
  edit record = @record
  if @place is :between_records {
    record.line = @line
    record.bytes.clear()
    record.bounds.truncate(1)
    @place = :field_start
  }

  @line += Int(byte == '\n')
  match (@place, byte) {
    (:field_start, '"') => @place = :quoted
    (:quoted, '"') => @place = :after_quote
    (:quoted, _) | (:after_quote, '"') => {
      record.bytes.push(byte)
      @place = :quoted
    }
    (:field_start | :bare | :after_quote, ',') => {
      record.bounds.push(record.bytes.size)
      @place = :field_start
    }
    (_, '\n') => {
      if @place is :bare and record.bytes.last() == '\r' { record.bytes.pop() }
      record.bounds.push(record.bytes.size)
      @place = :between_records
    }
    (:after_quote, '\r') => @place = :after_quote_and_return
    (:after_quote | :after_quote_and_return, _) => fail BadQuote { line: record.line }
    else => {
      record.bytes.push(byte)
      @place = :bare
    }
  }

  @seen = proof_only(@seen + [byte])
}

const needs_quotes = ascii_set(",\"\r\n")

pub fn put_cell(edit out: List<u8>, value: [u8]) {
  claim out == old out + cell_for(value).text()

  if value.find_in(needs_quotes) is none {
    out.extend(value)
    return
  }

  out.push('"')
  for at, byte in value {
    invariant out == old out + ['"'] + doubled(value[..at])

    if byte == '"' { out.push('"') }
    out.push(byte)
  }

  out.push('"')
}
