// What an extract has to say of an export's records, whose first is the header.
part of extract

spec fn has_once(header: Parsed, name: [u8]) -> Bool {
  header.fields.count(field => field == name) == 1
}

spec fn Columns.are_in(self, header: Parsed) -> Bool {
  has_once(header, @id) and every name in @kept { has_once(header, name) }
}

spec fn column_named(name: [u8], header: Parsed) -> Int {
  header.fields.find_where(field => field == name) else -1
}

spec fn value_named(name: [u8], header: Parsed, record: Parsed) -> [u8] {
  record.fields.get(column_named(name, header)) else []
}

spec fn cells_named(names: [Name], header: Parsed, record: Parsed) -> [u8] {
  last = names.last() else return []
  cells_named(names[..names.size - 1], header, record)
    + [',']
    + cell_for(value_named(last, header, record)).text()
}

spec fn count_text(count: Int, wanted: Int) -> [u8] {
  noun = if count == 1 { " field, not " } else { " fields, not " }
  "(".bytes + signed_decimal(count) + noun.bytes + signed_decimal(wanted) + ")".bytes
}

// A malformed record's fault is only its count of fields or its identifier.
spec fn fault_for(record: Parsed, header: Parsed, columns: Columns, symbols: [Symbol]) -> [u8] {
  id = value_named(columns.id, header, record)
  if record.fields.size != header.fields.size {
    count_text(record.fields.size, header.fields.size)
  } else if fits(id, symbols) {
    []
  } else {
    id
  }
}

// A record has its kept values whatever its identifier is, unless its fields can't be told apart.
spec fn cells_for(record: Parsed, header: Parsed, columns: Columns) -> [u8] {
  if record.fields.size == header.fields.size {
    cells_named(columns.kept, header, record)
  } else {
    columns.kept.map(_ => u8(','))
  }
}

// The report can't tell two records apart by the columns that weren't named. If their count of
// fields is wrong, it can't tell them apart by any of their values.
pub proof fn hides_other_columns(
  a: Parsed,
  b: Parsed,
  header: Parsed,
  columns: Columns,
  symbols: [Symbol],
) {
  require a.fields.size == b.fields.size
  require a.fields.size != header.fields.size or every at, name in header.fields {
    a.fields[at] == b.fields[at] or (name != columns.id and not columns.kept.has(name))
  }

  claim fault_for(a, header, columns, symbols) == fault_for(b, header, columns, symbols)
  claim cells_for(a, header, columns) == cells_for(b, header, columns)

  if a.fields.size == header.fields.size { same_cells(columns.kept, header, a, b) }
}

proof fn same_cells(names: [Name], header: Parsed, a: Parsed, b: Parsed) {
  require every name in names { value_named(name, header, a) == value_named(name, header, b) }
  claim cells_named(names, header, a) == cells_named(names, header, b)

  if names.size > 0 { same_cells(names[..names.size - 1], header, a, b) }
}

// There's a line for each record after the header, which is blank if the record is malformed.
spec fn ids_for(records: [Parsed], columns: Columns, symbols: [Symbol]) -> [u8] {
  if records.size <= 1 { return byte_order_mark.bytes }

  (header, last) = (records[0], records[records.size - 1])
  id = value_named(columns.id, header, last)
  is_well_formed = last.fields.size == header.fields.size and fits(id, symbols)
  ids_for(records[..records.size - 1], columns, symbols)
    + (if is_well_formed { id } else { [] })
    + ['\n']
}

// There's an entry for each record after the header, with that record's own line, fault and cells.
spec fn Extract.is_of(self, records: [Parsed], columns: Columns, symbols: [Symbol]) -> Bool {
  @kept == columns.kept
    and @entries.size == max(records.size - 1, 0)
    and @texts.size == @start_of(@entries.size)
    and every at, entry in @entries {
      entry.line == records[at + 1].line
        and @start_of(at) <= entry.cells_at <= entry.end <= @texts.size
        and @texts[@start_of(at)..entry.cells_at]
          == fault_for(records[at + 1], records[0], columns, symbols)
        and @texts[entry.cells_at..entry.end] == cells_for(records[at + 1], records[0], columns)
    }
}

spec fn Extract.start_of(self, at: Int) -> Int { @entries.get(at - 1)?.end else 0 }

spec fn Header.is_for(self, header: Parsed, columns: Columns) -> Bool {
  columns.are_in(header)
    and @field_count == header.fields.size
    and @id_at == column_named(columns.id, header)
    and @kept_at.size == columns.kept.size
    and every n, name in columns.kept { @kept_at[n] == column_named(name, header) }
}
