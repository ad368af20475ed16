import ./samples { a, bare }

// Returns each record's line, its line among the identifiers, and its fault.
fn extracted(text: Str, id: Str, pattern: Str = bare) -> List<(Int, Text, Text)> {
  (ids, extract) =
    read(Source.of(text.bytes, each(3, 1000)), Columns { id: id.bytes, kept: [] }, Pattern(pattern))
  var lines = List<u8>()
  ids.each_piece(piece => lines.extend(piece))
  expect lines.count(byte => byte == '\n') == extract.entries.size
  List.filled_by(extract.entries.size, at => {
    line = lines.split('\n').list()[at]
    (extract.file_line_of(at + 1), line.utf8_lossy(), extract.fault_of(at + 1).utf8_lossy())
  })
}

test "each record after the header gives its identifier, and the line on which it starts" {
  expect extracted("\u{feff}\"a\nb\",id\r\n\"\n{a}\n\",\"{a}\"\r\nsecret,{a}", "id")
    == [(3, a, ""), (6, a, "")]
  expect extracted("id", "id") == []
}

test "a record with the wrong count of fields gives only that count" {
  expect extracted("id,name\n\n{a}\n{a},Ann,Lee\n{",".repeat(1199)}", "id") == [
    (2, "", "(1 field, not 2)"),
    (3, "", "(1 field, not 2)"),
    (4, "", "(3 fields, not 2)"),
    (5, "", "(1200 fields, not 2)"),
  ]
}

test "a value that doesn't fit exactly is malformed, though a line like it would be read" {
  value = each("{a}\r", "{a}\n", "{a}\n{a}", "\u{feff}{a}", " {a}", "")
  expect extracted("id,name\n\"{value}\",Ann\n", "id") == [(2, "", value)]
}

test "a pattern may start with a byte-order mark" {
  expect extracted("id\n\u{feff}{a}", "id", "\u{feff}{bare}") == [(2, "\u{feff}{a}", "")]
}

test "a name has to equal exactly one of the header's values" {
  (text, expected) = each(("", 0), ("\u{feff}", 0), ("ID, id,id \nid", 0), ("id,b,\"id\"\n", 2))
  expect extracted(text, "id") fails BadName { name, count } and name == "id" and count == expected
}

test "an empty name is that of a blank header, but an empty export has no header" {
  expect extracted("\n{a}", "") == [(2, a, "")]
  expect extracted("", "") fails BadName { .. }
}

// Returns each record's fault and its cells.
fn kept_from(text: Str, kept: [Text]) -> List<(Text, Text)> {
  columns = Columns { id: "id".bytes, kept: kept.map(name => name.bytes.list()) }
  (_, extract) = read(Source.of(text.bytes, each(3, 1000)), columns, Pattern(bare))
  List.filled_by(extract.entries.size, at => {
    (extract.fault_of(at + 1).utf8_lossy(), extract.cells_of(at + 1).utf8_lossy())
  })
}

test "a record has its kept values, whether or not its identifier fits" {
  text = "name,id,paid\nAnn,,-1.50\nLee,{a},2\nKim,\",x\",\"3,00\"\n"
  expect kept_from(text, ["paid", "id"])
    == [("", ",-1.50,"), ("", ",2,{a}"), (",x", `,"3,00",",x"`)]
}

test "a record with the wrong count of fields has an empty cell for each kept column" {
  expect kept_from("id,name,paid\n{a},Lee, Ann,1\n{a},Lee\n\n", ["paid", "id"])
    == [("(4 fields, not 3)", ",,"), ("(2 fields, not 3)", ",,"), ("(1 field, not 3)", ",,")]
}
