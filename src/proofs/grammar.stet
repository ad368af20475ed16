// Why no record is lost, split or counted twice, whatever its values hold and however it's quoted.
part of grammar

// A record as a writer put it, ending in CR LF or just LF.
pub spec data Written { cells: List<Cell>, has_return: Bool }

spec fn Written.is_sound(self) -> Bool {
  @cells.size > 0 and every cell in @cells { cell.is_sound() }
}

spec fn Written.text(self) -> [u8] {
  joined(@cells) + if @has_return { ['\r', '\n'] } else { ['\n'] }
}

spec fn joined(cells: [Cell]) -> [u8] {
  last = cells.last() else return []
  if cells.size == 1 { last.text() } else { joined(cells[..cells.size - 1]) + [','] + last.text() }
}

spec fn text_of(records: [Written]) -> [u8] {
  last = records.last() else return []
  text_of(records[..records.size - 1]) + last.text()
}

spec fn line_after(text: [u8]) -> Int { 1 + text.count(byte => byte == '\n') }

// Any records are read back as just those, each with its own values and the line that it starts on.
pub proof fn records_read_back(records: [Written]) {
  require every record in records { record.is_sound() }
  decreases records.size

  spec state = scan(text_of(records))
  claim not state.has_bad_quote() and state.place is :between_records
  claim state.records.size == records.size and every n, record in records {
    state.records[n].fields == record.cells.map(cell => cell.value)
      and state.records[n].line == line_after(text_of(records[..n]))
  }

  if records.last() is some(last) {
    earlier = records[..records.size - 1]
    records_read_back(earlier)
    scan_is_orderly(text_of(earlier))
    record_reads_back(text_of(earlier), last)
  }
}

proof fn scan_is_orderly(text: [u8]) {
  decreases text.size

  spec state = scan(text)
  claim state.is_broken or state.line == line_after(text)
  claim if state.place is :between_records {
    state.open == Parsed { line: state.line, fields: [] } and state.value == []
  }

  if text.size > 0 { scan_is_orderly(text[..text.size - 1]) }
}

spec fn Scan.awaits_field(self) -> Bool {
  not @is_broken and @value == [] and @place is :between_records | :field_start
}

// Since `before`, it has read `fields` and then all of `cell`, and no record has ended.
spec fn Scan.has_read(self, before: Scan, fields: [List<u8>], cell: Cell) -> Bool {
  not @is_broken
    and @records == before.records
    and @open.line == before.open.line
    and @open.fields == before.open.fields + fields
    and @value == cell.value
    and if cell.is_quoted {
      @place is :after_quote
    } else if cell.value.size > 0 {
      @place is :bare
    } else {
      @awaits_field()
    }
}

proof fn record_reads_back(before: [u8], record: Written) {
  require scan(before).awaits_field(), scan(before).open.fields == [], record.is_sound()

  spec state = scan(before + record.text())
  claim not state.is_broken and state.place is :between_records
  claim state.records
    == scan(before).records
      + [Parsed { line: scan(before).open.line, fields: record.cells.map(cell => cell.value) }]

  cells_read_back(before, record.cells)
  body = before + joined(record.cells)
  prove scan(body + ['\n']) == scan(body).after('\n')
  prove scan(body + ['\r']) == scan(body).after('\r')
  prove scan(body + ['\r', '\n']) == scan(body + ['\r']).after('\n')
}

proof fn cells_read_back(before: [u8], cells: [Cell]) {
  require scan(before).awaits_field(), cells.size > 0, every cell in cells { cell.is_sound() }
  decreases cells.size

  spec earlier = cells[..cells.size - 1]
  spec last = cells[cells.size - 1]
  claim scan(before + joined(cells)).has_read(scan(before), earlier.map(cell => cell.value), last)

  if cells.size == 1 {
    cell_reads_back(before, last)
  } else {
    cells_read_back(before, earlier)
    body = before + joined(earlier)
    prove scan(body + [',']) == scan(body).after(',')
    cell_reads_back(body + [','], last)
    prove before + joined(cells) == body + [','] + last.text()
  }
}

proof fn cell_reads_back(before: [u8], cell: Cell) {
  require scan(before).awaits_field(), cell.is_sound()
  claim scan(before + cell.text()).has_read(scan(before), [], cell)

  if cell.is_quoted {
    quoted_reads_back(before + ['"'], cell.value)
  } else {
    bare_reads_back(before, cell.value)
  }
}

proof fn quoted_reads_back(before: [u8], value: [u8]) {
  require not scan(before).is_broken, scan(before).place is :quoted
  decreases value.size

  spec state = scan(before + doubled(value))
  claim state == Scan { ..scan(before), value: scan(before).value + value, line: state.line }

  if value.last() is some(last) {
    quoted_reads_back(before, value[..value.size - 1])
    body = before + doubled(value[..value.size - 1])
    prove scan(body + [last]) == scan(body).after(last)
    prove scan(body + [last, last]) == scan(body + [last]).after(last)
  }
}

proof fn bare_reads_back(before: [u8], value: [u8]) {
  require scan(before).awaits_field(), value.first() != '"'
  require every byte in value { byte is not ',' | '\n' }
  decreases value.size
  claim scan(before + value).has_read(scan(before), [], Cell { value, is_quoted: false })

  if value.size > 0 { bare_reads_back(before, value[..value.size - 1]) }
}
