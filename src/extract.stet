// What's taken from a CSV export. No other module sees its records, so the columns that the user
// didn't name can't reach the report or a message.
//
// The identifiers become an export of their own, with a line for each record after the header. So
// to the rest of the program, a record's number is its place among those, counting from 1.
import system
import ./block { read_one }
import ./pattern { Pattern }
import ./records { Reader, Record, put_cell }
import ./source { Source, byte_order_mark }

pub type Name = List<u8>
pub data Columns { id: Name, kept: List<Name> }

pub type Extract { pub readonly kept: List<Name>, entries: List<Entry> = [], texts: List<u8> = [] }

// A record's text ends at `end`, where the next one's starts.
type Entry { line: Size, end: Size }

pub fn Extract.line_of(self, number: Size) -> Size { @entries[number - 1].line }

pub fn Extract.last_line(self) -> Size { @entries.last()?.line else 0 }

// Returns a record's kept values as CSV cells, each after a comma. For a malformed record, this is
// what malformed.csv says of it, before that's escaped.
pub fn Extract.text_of(self, number: Size) -> [u8] {
  start = if number > 1 { @entries[number - 2].end } else { 0 }
  @texts[start..@entries[number - 1].end]
}

// An export that isn't CSV has none.
pub data Extracts { claims: Extract? = none, payments: Extract? = none }

// The header has `count` columns with this name, and not one. An empty export has none.
pub data BadName { name: Name, count: Size }

BadName is Shown {
  fn text(self) -> LogLine {
    name = system.unquoted_line(system.decode_file_name(@name))
    "needs exactly one column named '{name}', but has {@count}"
  }
}

// Returns the identifiers, and what else the report needs.
pub fn read(source: Source, columns: Columns, pattern: Pattern) -> (Source, Extract) {
  var reader = Reader(), extraction = Extraction { extract: Extract { kept: columns.kept } }
  source.each_piece(text => {
    var at: Size = 0
    while at < text.size {
      at += reader.read(text[at..])
      if reader.is_between_records() { extraction.add(reader.record, columns, pattern) }
    }
  })

  if reader.finish() { extraction.add(reader.record, columns, pattern) }
  if extraction.header is none { fail BadName { name: columns.id, count: 0 } }

  Extraction { ids, extract, .. } = take extraction
  (Source.of(ids, source.piece_size), extract)
}

type Header { field_count: Size, id_at: Size, kept_at: List<Size> }

fn Header.new(record: Record, columns: Columns) -> Header {
  Header {
    field_count: record.field_count(),
    id_at: position_of(columns.id, record),
    kept_at: columns.kept.map(name => position_of(name, record)),
  }
}

fn position_of(name: Name, header: Record) -> Size {
  var found = List<Size>()
  for at in 0..header.field_count() {
    if header.field(at) == name { found.push(at) }
  }

  [only] = found else fail BadName { name, count: found.size }
  only
}

// `ids` starts with a mark of its own, so that none is dropped from its first identifier. A
// malformed record's line there is blank, since its value may have line breaks.
type Extraction { header: Header? = none, ids: List<u8> = byte_order_mark.bytes, extract: Extract }

fn Extraction.add(edit self, record: Record, columns: Columns, pattern: Pattern) {
  header = @header else {
    @header = Header(record, columns)
    return
  }

  edit texts = @extract.texts
  count = record.field_count()
  if count != header.field_count {
    texts.extend(
      "({count} {if count == 1 { "field" } else { "fields" }}, not {header.field_count})"
    )
  } else if read_one(record.field(header.id_at), pattern) is none {
    texts.extend(record.field(header.id_at))
  } else {
    @ids.extend(record.field(header.id_at))
    for at in header.kept_at {
      texts.push(',')
      put_cell(edit texts, record.field(at))
    }
  }

  @ids.push('\n')
  @extract.entries.push(Entry { line: record.line, end: texts.size })
}
