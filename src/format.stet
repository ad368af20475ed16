// How the report shows one export. Other modules needn't ask whether that export is CSV.
//
// Throughout the program, a `number` counts what an export lists, from 1: its lines, or its records
// after the header. The report gives a `file_line` instead, which is the line where that one
// starts.
import ./extract { Extract, Name }
import ./pattern { Pattern }
import ./printer { Printer }
import ./records { put_cell }

pub table Side | heading_prefix: Str {
  claims       | "claim:"
  payments     | "payment:"
}

pub type Format {
  pub readonly side: Side,
  pub readonly printer: Printer,
  kept: List<Name> = [],
  extract: Frozen<Extract>? = none,
}

pub fn Format.of_lines(side: Side, pattern: Pattern) -> Format {
  Format { side, printer: Printer(pattern) }
}

pub fn Format.of_records(side: Side, pattern: Pattern, take extract: Extract) -> Format {
  Format { side, printer: Printer(pattern), kept: extract.kept, extract: Frozen.of(extract) }
}

pub fn Format.is_csv(self) -> Bool { @extract is not none }

// What a row needs besides the identifier. Each of the kept cells starts with its comma.
pub data Details { file_line: Size, cells: [u8] }

pub inline fn Format.details(self, number: Size) -> Details {
  extract = @extract else return Details { file_line: number, cells: [] }
  Details { file_line: extract.line_of(number), cells: extract.cells_of(number) }
}

// Returns what malformed.csv says of a line with this text. A record's text there is its fault.
pub fn Format.malformed_text(self, number: Size, text: [u8]) -> [u8] {
  @extract?.fault_of(number) else text
}

// Returns how many bytes the printer needs for any number up to `last_number`.
pub fn Format.room(self, last_number: Size) -> Size {
  @printer.room(if last_number == 0 { 0 } else { @details(last_number).file_line })
}

// Returns the kept columns' cells for a sheet's first row.
pub fn Format.headings(self) -> List<u8> {
  var cells = List<u8>()
  for name in @kept {
    cells.push(',')
    put_cell(edit cells, concat([@side.heading_prefix, name]))
  }

  cells
}

// Returns the kept columns' cells for a row that lists the other export.
pub fn Format.empty_cells(self) -> Text { ",".repeat(@kept.size) }
