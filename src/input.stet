// One export, ready to be matched, whether it was a list of lines or CSV.
import ./extract { Columns }
import ./format { Format, Side }
import ./pattern { Pattern }
import ./source { Source }

pub type Input {
  pub readonly ids: Source,  // This has one identifier to a line.
  pub readonly pattern: Pattern,
  pub readonly format: Format,
}

// The export is CSV if it has `columns`, and then this reads all of it.
pub fn Input.new(side: Side, take export: Source, pattern: Pattern, columns: Columns?) -> Input {
  if columns is some(wanted) {
    (ids, rest) = extract.read(export, wanted, pattern)
    Input { ids, pattern, format: Format.of_records(side, pattern, rest) }
  } else {
    Input { ids: export, pattern, format: Format.of_lines(side, pattern) }
  }
}
