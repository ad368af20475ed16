// What CSV text means, a byte at a time. Reading and writing are both proved against this, and
// neither calls it.
part proofs/grammar

// `line` is the one on which the record starts.
pub spec data Parsed { line: Int, fields: List<List<u8>> }

// A quote in a quoted field closes it, unless the next byte is another.
pub type Place =
  | between_records
  | field_start
  | bare
  | quoted
  | after_quote
  | after_quote_and_return

// `open` has the finished fields of the record that's being read, and `value` has the next one so
// far. Nothing more is read once a field has gone on after its closing quote.
pub spec data Scan {
  records: List<Parsed>,
  open: Parsed,
  value: List<u8>,
  place: Place,
  line: Int,
  is_broken: Bool,
}

pub spec fn scan(text: [u8]) -> Scan {
  last = text.last() else return Scan {
    records: [],
    open: Parsed { line: 1, fields: [] },
    value: [],
    place: :between_records,
    line: 1,
    is_broken: false,
  }

  scan(text[..text.size - 1]).after(last)
}

pub spec fn Scan.after(self, byte: u8) -> Scan {
  if @is_broken { return self }
  if @place is :quoted {
    if byte == '"' { return Scan { ..self, place: :after_quote } }
    return Scan { ..self, value: @value + [byte], line: @line + Int(byte == '\n') }
  }

  if byte == '\n' { return @with_record_ended() }
  if @place is :after_quote_and_return { return Scan { ..self, is_broken: true } }
  if byte == ',' {
    open = Parsed { ..@open, fields: @open.fields + [@value] }
    return Scan { ..self, open, value: [], place: :field_start }
  }

  if @place is :after_quote {
    if byte == '"' {
      return Scan { ..self, value: @value + [byte], place: :quoted }
    }

    if byte == '\r' { return Scan { ..self, place: :after_quote_and_return } }
    return Scan { ..self, is_broken: true }
  }

  if byte == '"' and @place is not :bare { return Scan { ..self, place: :quoted } }
  Scan { ..self, value: @value + [byte], place: :bare }
}

spec fn Scan.with_record_ended(self) -> Scan {
  value = if @place is :bare and @value.last() == '\r' {
    @value[..@value.size - 1]
  } else {
    @value[..]
  }

  Scan {
    records: @records + [Parsed { ..@open, fields: @open.fields + [value] }],
    open: Parsed { line: @line + 1, fields: [] },
    value: [],
    place: :between_records,
    line: @line + 1,
    is_broken: false,
  }
}

// The last record of a whole export may lack its LF.
pub spec fn parse(text: [u8]) -> Scan {
  if scan(text).place is :between_records { scan(text) } else { scan(text).after('\n') }
}

// If a whole export has a bad quote, it's in the record that's left open.
pub spec fn Scan.has_bad_quote(self) -> Bool { @is_broken or @place is :quoted }

pub proof fn stays_broken(text: [u8], size: Int) {
  require 0 <= size <= text.size, scan(text[..size]).is_broken
  decreases text.size
  claim scan(text) == scan(text[..size])

  if size < text.size { stays_broken(text[..text.size - 1], size) }
}

// Bytes other than commas, quotes and LFs only lengthen a value that has begun.
pub proof fn run_is_kept(text: [u8], run: [u8]) {
  require not scan(text).is_broken, scan(text).place is :bare | :quoted
  require every byte in run { byte is not ',' | '"' | '\n' }
  decreases run.size
  claim scan(text + run) == Scan { ..scan(text), value: scan(text).value + run }

  if run.size > 0 { run_is_kept(text, run[..run.size - 1]) }
}

// A value as a writer put it. It may go without quotes only if it couldn't be taken for another.
pub spec data Cell { value: List<u8>, is_quoted: Bool }

pub spec fn Cell.is_sound(self) -> Bool {
  @is_quoted
    or (@value.first() != '"'
      and @value.last() != '\r'
      and every byte in @value { byte is not ',' | '\n' })
}

pub spec fn Cell.text(self) -> [u8] {
  if @is_quoted { ['"'] + doubled(@value) + ['"'] } else { @value }
}

pub spec fn doubled(value: [u8]) -> [u8] {
  last = value.last() else return []
  doubled(value[..value.size - 1]) + if last == '"' { [last, last] } else { [last] }
}

// The report quotes a value if it has a comma, a quote, a CR or an LF.
pub spec fn cell_for(value: [u8]) -> Cell {
  claim result.is_sound()

  Cell { value, is_quoted: any byte in value { byte is ',' | '"' | '\r' | '\n' } }
}
