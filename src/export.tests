const a = "0123456789abcdef-0123456789abcdef"
const b = "ffffffffffffffff-0000000000000000"

fn export_of(text: Str) -> Export {
  Export(Source.of(text.bytes, each(7, 70, 700)), Pattern("xxxxxxxxxxxxxxxx-xxxxxxxxxxxxxxxx"))
}

fn Export.show(self, lines: [Line]) -> List<Text> {
  lines.map(line => {
    var out = List.filled(@printer.room(line.number), u8(0))
    out[..@printer.put(edit out, 0, line, '\n') - 1].utf8_lossy().replace(",", ":")
  })
}

fn Export.show_malformed(self) -> List<Text> {
  var shown = List<Text>()
  for block in @blocks {
    block.malformed.each_line((number, text) => shown.push("{number}:{text.utf8_lossy()}"))
  }

  shown
}

test "each line is distinct, a duplicate or malformed" {
  export = export_of("{a}\nnonsense\n{b}\n{a.upper_ascii()}\n\n {b}\n{a}\nnonsense\n")
  expect export.line_count() == 8
  expect export.show(export.first_lines) == ["1:{a}", "3:{b}"]
  expect export.show_malformed() == ["2:nonsense", "5:", "6: {b}", "8:nonsense"]
  expect export.duplicates.map(each => (each.line.number, each.first_number)) == [(4, 1), (7, 1)]
}

test "a byte-order mark and line breaks aren't part of a line" {
  start = each("", "\u{feff}")
  line_break = each("\n", "\r\n")
  export = export_of("{start}{a}{line_break}{b}{each("", line_break)}")
  expect export.show(export.first_lines) == ["1:{a}", "2:{b}"]
  expect export.line_count() == 2
}

test "an empty export has no lines" { expect export_of(each("", "\u{feff}")).line_count() == 0 }

test "any bytes at all give one entry for each line" (bytes: List<u8>) {
  export = Export(Source.of(concat([bytes, "\n"])), Pattern("x".repeat(32)))
  expect export.line_count() == bytes.count(byte => byte == '\n') + 1
}
