// How the report shows one export, whether that's a list of lines or CSV.
//
// Throughout the program, a `number` counts what an export lists, from 1: its lines, or its records
// after the header. The report shows a `file_line`, which is the line on which one of those starts.
import ./extract { Extract, Name }
import ./id { Line }
import ./pattern { Pattern }
import ./printer { Printer }
import ./records { put_cell }

pub table Side | heading_prefix: Str {
  claims       | "claim:"
  payments     | "payment:"
}

pub type Format {
  pub readonly side: Side,
  pub readonly printer: Printer,
  kept_names: List<Name> = [],
  extract: Frozen<Extract>? = none,  // Only CSV has one.
}

pub fn Format.of_lines(side: Side, pattern: Pattern) -> Format {
  Format { side, printer: Printer(pattern) }
}

pub fn Format.of_records(side: Side, pattern: Pattern, take extract: Extract) -> Format {
  Format { side, printer: Printer(pattern), kept_names: extract.kept, extract: Frozen.of(extract) }
}

pub inline fn Format.is_csv(self) -> Bool { @extract is not none }

// What a row needs besides the identifier. Each of the kept cells starts with its comma.
data Details { file_line: Size, cells: [u8] }

inline fn Format.details(self, number: Size) -> Details {
  extract = @extract else return Details { file_line: number, cells: [] }
  Details { file_line: extract.file_line_of(number), cells: extract.cells_of(number) }
}

pub inline fn Format.file_line(self, number: Size) -> Size { @details(number).file_line }

// Returns what malformed.csv says of a line with this text, before that's escaped.
pub fn Format.malformed_text(self, number: Size, text: [u8]) -> [u8] {
  @extract?.fault_of(number) else text
}

// Writes the file line and the identifier as two cells, and then `end`. Returns where it stopped.
pub inline fn Format.put(self, edit out: [u8], at: Size, line: Line, end: u8) -> Size {
  @printer.put(edit out, at, @file_line(line.number), line.id, line.capitals, end)
}

// Returns how many bytes `put` needs for any number up to `last_number`.
pub fn Format.room(self, last_number: Size) -> Size {
  @printer.room(if last_number == 0 { 0 } else { @file_line(last_number) })
}

// Returns the kept columns' cells for a sheet's first row.
pub fn Format.headings(self) -> List<u8> {
  var cells = List<u8>()
  for name in @kept_names {
    cells.push(',')
    put_cell(edit cells, concat([@side.heading_prefix, name]))
  }

  cells
}

// Returns the kept columns' cells for a row that lists the other export.
pub fn Format.empty_cells(self) -> Text { ",".repeat(@kept_names.size) }

pub inline fn Format.kept_size(self, number: Size) -> Size { @details(number).cells.size }

// Adds the kept cells to the row whose line feed is just before `end`, and returns its new end.
// In a sheet that lists both exports, `blanks` fill the other's columns. The claims' come first.
pub inline fn Format.add_kept(
  self,
  edit out: [u8],
  end: Size,
  number: Size,
  blanks: [u8] = [],
) -> Size {
  start = if @side is :payments { add_cells(edit out, end, blanks) } else { end }
  stop = add_cells(edit out, start, @details(number).cells)
  if @side is :claims { add_cells(edit out, stop, blanks) } else { stop }
}

inline fn add_cells(edit out: [u8], end: Size, cells: [u8]) -> Size {
  if cells.is_empty() { return end }

  out[end - 1..][..cells.size].copy_from(cells)
  out[end - 1 + cells.size] = '\n'
  end + cells.size
}
