import ./dry_run { DryRun }
import ./samples { a_dashed, b_dashed, dashed }

// Claims and payments are sorted by different code, so this tries the text as each.
fn export_of(text: [u8]) -> Export {
  piece_size = each(7, 70, 700)
  if each(true, false) {
    DryRun(text, "", dashed, piece_size).reconciliation.claims
  } else {
    DryRun("", text, dashed, piece_size).reconciliation.payments
  }
}

fn Export.first_lines(self) -> List<Line> { @remainders.flat_map(each => each.unmatched) }

fn Export.duplicates(self) -> List<Duplicate> { @remainders.flat_map(each => each.duplicates) }

fn Export.show(self, lines: [Line]) -> List<Text> {
  lines.map(line => {
    var out = List.filled(@format.room(line.number), u8(0))
    out[..@format.put(edit out, 0, line, '\n') - 1].utf8_lossy().replace(",", ":")
  })
}

fn Export.show_malformed(self) -> List<Text> {
  var shown = List<Text>()
  for remainder in @remainders {
    remainder.malformed.each_line((number, text) => shown.push("{number}:{text.utf8_lossy()}"))
  }

  shown
}

test "each line is distinct, a duplicate or malformed" {
  export = export_of(
    "{a_dashed}\nnonsense\n{b_dashed}\n{a_dashed.upper_ascii()}\n\n {b_dashed}\n{a_dashed}\nnonsense\n"
  )
  expect export.line_count == 8
  expect export.show(export.first_lines()) == ["1:{a_dashed}", "3:{b_dashed}"]
  expect export.show_malformed() == ["2:nonsense", "5:", "6: {b_dashed}", "8:nonsense"]
  expect export.duplicates().map(each => (each.line.number, each.first_number)) == [(4, 1), (7, 1)]
}

test "a byte-order mark and line breaks aren't part of a line" {
  start = each("", "\u{feff}")
  line_break = each("\n", "\r\n")
  export = export_of("{start}{a_dashed}{line_break}{b_dashed}{each("", line_break)}")
  expect export.show(export.first_lines()) == ["1:{a_dashed}", "2:{b_dashed}"]
  expect export.line_count == 2
}

test "an empty export has no lines" { expect export_of(each("", "\u{feff}")).line_count == 0 }

test "any bytes at all give one entry for each line" (bytes: List<u8>) {
  export = export_of(concat([bytes, "\n"]))
  expect export.line_count == bytes.count(byte => byte == '\n') + 1
}
