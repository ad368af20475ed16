// What's taken from a CSV export. Its records go no further than this module, so the columns that
// the user didn't name can't reach the report or a message.
//
// The identifiers become an export of their own, with a line for each record after the header. So
// to the rest of the program, a record's number is its place among those, counting from 1.
part proofs/extract

import system
import ./block { read_one }
import ./grammar { Parsed, cell_for, parse, scan }
import ./pattern { Pattern, Symbol }
import ./records { BadQuote, Reader, Record, put_cell }
import ./source { Source, byte_order_mark }
import ./spelling { fits }

pub type Name = List<u8>
pub data Columns { id: Name, kept: List<Name> }

pub type Extract { pub readonly kept: List<Name>, entries: List<Entry> = [], texts: List<u8> = [] }

// A record's fault starts in `texts` where the last entry ends, and its cells follow it.
type Entry { line: Size, cells_at: Size, end: Size }

pub fn Extract.file_line_of(self, number: Size) -> Size { @entries[number - 1].line }

// Returns what malformed.csv says of a malformed record, before that's escaped.
pub fn Extract.fault_of(self, number: Size) -> [u8] {
  claim 0 < number <= @entries.size
    and result == @texts[@start_of(number - 1)..@entries[number - 1].cells_at]

  start = if number > 1 { @entries[number - 2].end } else { 0 }
  @texts[start..@entries[number - 1].cells_at]
}

// Returns a CSV cell for each of a record's kept columns, each after a comma.
pub fn Extract.cells_of(self, number: Size) -> [u8] {
  claim 0 < number <= @entries.size
    and result == @texts[@entries[number - 1].cells_at..@entries[number - 1].end]

  entry = @entries[number - 1]
  @texts[entry.cells_at..entry.end]
}

// The header has `count` columns with this name, and not one. An empty export has none.
pub data BadName { name: Name, count: Size }

BadName is Shown {
  fn text(self) -> LogLine {
    name = system.unquoted_line(system.decode_file_name(@name))
    "needs exactly one column named '{name}', but has {@count}"
  }
}

// Returns the identifiers, and what else the report needs.
pub fn read(source: Source, columns: Columns, pattern: Pattern) -> (Source, Extract) {
  var reader = Reader()
  var extraction = Extraction { columns, pattern, extract: Extract { kept: columns.kept } }
  source.each_piece(text => extraction.add_piece(edit reader, text))

  extraction.finish(edit reader)
  Extraction { ids, extract, .. } = take extraction
  (Source.of(ids, source.piece_size), extract)
}

type Header { field_count: Size, id_at: Size, kept_at: List<Size> }

fn Header.new(record: Record, columns: Columns, parsed: ProofOnly<Parsed>) -> Header {
  proved require record.stands_for(parsed)
  claim succeeds == columns.are_in(parsed)
  claim if succeeds { result.is_for(parsed, columns) }

  Header {
    field_count: record.field_count(),
    id_at: position_of(columns.id, record, parsed),
    kept_at: columns.kept.map(name => position_of(name, record, parsed)),
  }
}

fn position_of(name: Name, header: Record, parsed: ProofOnly<Parsed>) -> Size {
  proved require header.stands_for(parsed)
  claim succeeds == has_once(parsed, name)
  claim if succeeds { result == column_named(name, parsed) }

  var count: Size = 0, found: Size = 0
  for at in 0..header.field_count() {
    invariant count == parsed.fields[..at].count(field => field == name)

    if header.field(at) == name { (count, found) = (count + 1, at) }
  }

  if count != 1 { fail BadName { name, count } }
  found
}

// `ids` starts with a mark of its own, so that none is dropped from its first identifier. A
// malformed record's line there is blank, since its value may have line breaks.
type Extraction {
  columns: Columns,
  pattern: Pattern,
  extract: Extract,
  header: Header? = none,
  ids: List<u8> = byte_order_mark.bytes,
  records: ProofOnly<List<Parsed>> = proof_only([]),
}
  claim if @header is some(header) {
    @records.size > 0 and header.is_for(@records[0], @columns)
  } else {
    @records.size == 0
  }
  claim @extract.is_of(@records, @columns, @pattern.symbols)
  claim @ids == ids_for(@records, @columns, @pattern.symbols)

fn Extraction.add_piece(edit self, edit reader: Reader, text: [u8]) {
  proved require @records == scan(reader.seen).records
  claim if succeeds {
    reader.seen == old reader.seen + text and @records == scan(reader.seen).records
  }

  claim if fails BadQuote { line } {
    scan(old reader.seen + text).is_broken and line == scan(old reader.seen + text).open.line
  }

  var at: Size = 0
  while at < text.size {
    at += reader.read(text[at..])
    if reader.is_between_records() { @add(reader.record, proof_only(reader.last_parsed())) }
  }
}

fn Extraction.finish(edit self, edit reader: Reader) {
  proved require @records == scan(reader.seen).records

  spec whole = parse((old reader).seen)
  claim succeeds
    == (not whole.has_bad_quote() and whole.records.size > 0 and @columns.are_in(whole.records[0]))
  claim if succeeds { @records == whole.records }

  if reader.finish() { @add(reader.record, proof_only(reader.last_parsed())) }
  if @header is none { fail BadName { name: @columns.id, count: 0 } }
}

fn Extraction.add(edit self, record: Record, parsed: ProofOnly<Parsed>) {
  proved require record.stands_for(parsed)
  claim fails == ((old @records).size == 0 and not @columns.are_in(parsed))
  claim if succeeds { @records == old @records + [parsed] }

  if @header is some(header) {
    edit texts = @extract.texts
    has_each_column = record.field_count() == header.field_count
    if not has_each_column {
      put_counts(edit texts, record.field_count(), header.field_count)
    } else if read_one(record.field(header.id_at), @pattern) is none {
      texts.extend(record.field(header.id_at))
    } else {
      @ids.extend(record.field(header.id_at))
    }

    cells_at = texts.size
    if has_each_column {
      spec before = texts
      for n, at in header.kept_at {
        invariant texts == before + cells_named(@columns.kept[..n], @records[0], parsed)

        texts.push(',')
        put_cell(edit texts, record.field(at))
      }
    } else {
      // The fields may have shifted, so any of them could be from a column that wasn't named.
      texts.grow_by(header.kept_at.size, ',')
    }

    @ids.push('\n')
    @extract.entries.push(Entry { line: record.line, cells_at, end: texts.size })
  } else {
    @header = Header(record, @columns, parsed)
  }

  @records = proof_only(@records + [parsed])
}

fn put_counts(edit out: List<u8>, count: Size, wanted: Size) {
  claim out == old out + count_text(count, wanted)

  out.extend("(")
  out.extend_number(count, 10)
  out.extend(if count == 1 { " field, not " } else { " fields, not " })
  out.extend_number(wanted, 10)
  out.extend(")")
}
