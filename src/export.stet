// What the report says of one system's export, apart from the lines that were paired.
import ./block { Malformed }
import ./id { Line }
import ./printer { Printer }

pub data Export { printer: Printer, line_count: Size, remainders: List<Remainder> }

// The lines of one block that weren't paired, in order.
pub data Remainder {
  malformed: Frozen<Malformed>,
  duplicates: List<Duplicate> = [],
  unmatched: List<Line> = [],
}

pub data Duplicate { line: Line, first_number: Size }

pub fn Export.malformed_count(self) -> Size { @remainders.sum(each => each.malformed.count()) }

pub fn Export.duplicate_count(self) -> Size { @remainders.sum(each => each.duplicates.size) }

pub fn Export.unmatched_count(self) -> Size { @remainders.sum(each => each.unmatched.size) }
