// Slow and obvious versions, written from the spec's words. They call none of the program's code.
import system { decode_file_name }

// Reads `line` one character at a time.
pub fn read_id(pattern: [u8], line: [u8]) -> List<u8>? {
  var digits = List<Int>(), at = 0, position = 0
  while position < pattern.size {
    character = try line.get(at)
    if pattern[position] is 'x' | 'X' {
      digits.push(try character.to_digit(16))
    } else {
      if pattern[position] == '\\' { position += 1 }
      if character != pattern[position] { return none }
    }

    position += 1
    at += 1
  }

  if at != line.size { return none }
  List.filled_by(16, i => u8(digits[2 * i] * 16 + digits[2 * i + 1]))
}

// Does what an arrangement's name says, such as "reverse 1-4 7-8", where bytes count from 1.
pub fn rearrange(name: Str, id: [u8]) -> List<u8> {
  var moved = copy id
  for word in name.words() {
    (first, some(last)) = word.cut('-') else continue
    from = first.to_int() else panic("a range starts with a number")
    to = last.to_int() else panic("a range ends with a number")
    for byte in from..=to { moved[byte - 1] = id[from + to - byte - 1] }
  }

  moved
}

pub data Record { line: Int, fields: List<List<u8>> }
pub data BadQuote { line: Int }

// Reads CSV a field at a time.
pub fn read_csv(bytes: [u8]) -> List<Record> {
  text = concat([bytes, if bytes.is_empty() or bytes.ends_with("\n") { "" } else { "\n" }])
  var records = List<Record>(), rest = text[..]
  while not rest.is_empty() {
    line = 1 + text[..text.size - rest.size].count(byte => byte == '\n')
    var fields = List<List<u8>>()
    loop {
      (value, size) = first_field(rest) else fail BadQuote { line }
      fields.push(value)
      rest = rest[size..]
      rest = rest.strip_prefix(",") else break
    }

    rest = after_line_break(rest) else fail BadQuote { line }
    records.push(Record { line, fields })
  }

  records
}

fn after_line_break(text: [u8]) -> [u8]? { text.strip_prefix("\n") else text.strip_prefix("\r\n") }

// Returns its value and how many bytes it takes, or none if its quote is never closed.
fn first_field(text: [u8]) -> (List<u8>, Int)? {
  if not text.starts_with("\"") {
    var size = 0
    while text[size] != ',' and after_line_break(text[size..]) is none { size += 1 }
    return (text[..size].list(), size)
  }

  var close = 1 + try text[1..].find('"')
  while text[close + 1] == '"' { close += 2 + try text[close + 2..].find('"') }
  (text[1..close].replace("\"\"", "\""), close + 1)
}

// An export's rows. `cells` has the line number and the text of each distinct identifier.
type Export {
  unit: Text,
  cells: Map<List<u8>, Text> = Map(),
  kept: Map<List<u8>, Text> = Map(),
  first_numbers: Map<List<u8>, Int> = Map(),
  malformed: List<Text> = [],
  duplicates: List<Text> = [],
}

// An export is CSV if it has columns.
pub data Printed { pattern: List<u8>, bytes: List<u8>, columns: Columns? = none }
pub data Columns { id: Text, kept: List<Text> }

// A line, or a record after the header. `text` is its identifier, or else why it has none.
type Item { line: Int, text: List<u8>, has_id: Bool = true, kept: List<Text> = [] }

fn items_of(printed: Printed) -> List<Item> {
  bytes = printed.bytes.strip_prefix("\u{feff}") else printed.bytes[..]
  columns = printed.columns else {
    var lines = bytes.split('\n').list()
    if lines.last() is some([]) { lines.pop() }
    return List.filled_by(lines.size, i => {
      Item { line: i + 1, text: lines[i].strip_suffix("\r") else lines[i] }
    })
  }

  records = read_csv(bytes)
  header = records[0].fields
  records[1..].map(record => {
    if record.fields.size != header.size {
      text = "({record.fields.size.with_noun("field")}, not {header.size})"
      return Item {
        line: record.line,
        text: text.bytes,
        has_id: false,
        kept: columns.kept.map(_ => ""),
      }
    }

    // A kept value needn't be UTF-8, and this conversion loses none of its bytes.
    kept = columns.kept.map(name => decode_file_name(value_of(name, header, record)))
    Item { line: record.line, text: value_of(columns.id, header, record), kept }
  })
}

fn value_of(name: Str, header: [List<u8>], record: Record) -> List<u8> {
  record.fields[header.find_where(each => each == name) else panic("the header has each name")]
}

fn later_cells(values: [Text]) -> Text { values.map(value => ",{quoted(value)}").join("") }

fn headings(prefix: Str, printed: Printed) -> List<Text> {
  (printed.columns?.kept else []).map(name => "{prefix}:{name}")
}

// The other export keeps `others` columns.
fn read_export(name: Str, printed: Printed, others: Size) -> Export {
  var export = Export { unit: if printed.columns is none { "line" } else { "record" } }
  empty = List<Text>.filled(others, "")
  items = items_of(printed)
  is_shown = printed.columns is not none
    or items.any(item => read_id(printed.pattern, item.text) is not none)
  for item in items {
    all_kept = later_cells(if name == "claims" { item.kept + empty } else { empty + item.kept })
    id = (if item.has_id { read_id(printed.pattern, item.text) } else { none }) else {
      text = if is_shown { quoted(escaped(item.text)) } else { "(hidden: no line fits)" }
      export.malformed.push("{name},{item.line},{text}{all_kept}")
      continue
    }

    cells = "{item.line},{quoted(decode_file_name(item.text))}"
    if export.first_numbers.get(id) is some(first) {
      export.duplicates.push("{name},{cells},{first}{all_kept}")
    } else {
      export.first_numbers[id] = item.line
      export.cells[id] = cells
      export.kept[id] = later_cells(item.kept)
    }
  }

  export
}

fn escaped(line: [u8]) -> Text {
  var text = ""
  for at, byte in line {
    is_unsafe = byte < ' ' or byte > '~' or byte == '\\' or (at == 0 and "=+-@".bytes.has(byte))
    text.add(if is_unsafe { "\\x{byte.hex(2)}" } else { "{Char(byte)}" })
  }

  text
}

fn quoted(cell: Str) -> Text {
  if cell.has(',') or cell.has('"') or cell.has('\r') or cell.has('\n') {
    "\"" + cell.replace("\"", "\"\"") + "\""
  } else {
    cell
  }
}

fn Export.describe(self) -> Text {
  lines = (@cells.size + @malformed.size + @duplicates.size).with_noun(@unit)
  "{lines}, {@malformed.size.with_commas()} malformed, {@duplicates.size.with_noun("duplicate")}"
}

// Returns the text of each file of the report, by its name. `catalog` has the arrangements' names.
pub fn report(
  catalog: [Text],
  printed_claims: Printed,
  printed_payments: Printed,
  settle_tie: Text?,
) -> Map<Text, Text> {
  claim_headings = headings("claim", printed_claims)
  payment_headings = headings("payment", printed_payments)
  all_headings = later_cells(claim_headings + payment_headings)
  claims = read_export("claims", printed_claims, payment_headings.size)
  payments = read_export("payments", printed_payments, claim_headings.size)
  scores = catalog
    .map(name => (name, claims.cells.count((id, _) => payments.cells.has(rearrange(name, id)))))
    .sorted_by(((_, score)) => -score)
  best = scores[0].1
  leaders = scores.filter(((_, score)) => score == best).map(((name, _)) => name)
  is_tie = best > 0 and leaders.size > 1
  settled_name = leaders.first_where(name => is_tie and settle_tie == name)
  best_name = settled_name else leaders[0]

  var files = Map<Text, List<Text>>()
  files["arrangements.csv"] = ["arrangement,matches"] + scores.map(((name, n)) => "{name},{n}")
  files["malformed.csv"] =
    ["export,line,text{all_headings}"] + claims.malformed + payments.malformed
  files["duplicates.csv"] =
    ["export,line,id,first_line{all_headings}"] + claims.duplicates + payments.duplicates

  var summary: List<Text> = ["claims: {claims.describe()}", "payments: {payments.describe()}"]
  matched = best.with_noun("claim")
  if is_tie and settled_name is none {
    summary.push("arrangement: none, because these {leaders.size} tie with {matched} each")
    for name in leaders { summary.push("  {name}") }
  } else if best > 0 and settle_tie is some(named) and named != best_name {
    count = claims.cells.count((id, _) => payments.cells.has(rearrange(named, id)))
    summary.push("arrangement: none, because the named one is beaten")
    summary.push("named: {named}, with {count.with_noun("claim")}")
    summary.push("best: {best_name}, with {matched}")
  } else {
    var matches = List<Text>(), unpaid = List<Text>(), paid = Set<Text>()
    for id, claim_cells in claims.cells {
      paid_id = rearrange(best_name, id)
      if payments.cells.get(paid_id) is some(payment_cells) {
        matches.push("{claim_cells},{payment_cells}{claims.kept[id]}{payments.kept[paid_id]}")
        paid.add(payment_cells)
      } else {
        unpaid.push(claim_cells + claims.kept[id])
      }
    }

    spare = payments.cells.filter_map((id, cells) => {
      if paid.has(cells) { none } else { cells + payments.kept[id] }
    })

    files["matches.csv"] = ["claim_line,claim_id,payment_line,payment_id{all_headings}"] + matches
    files["unmatched-claims.csv"] = ["line,id{later_cells(claim_headings)}"] + unpaid
    files["unmatched-payments.csv"] = ["line,id{later_cells(payment_headings)}"] + spare
    if best == 0 {
      summary.push("arrangement: none, because none matches any claim")
    } else {
      summary.push("arrangement: {best_name}")
      if is_tie {
        summary.push("settled as named, because these {leaders.size} tie with {matched} each")
        for name in leaders { summary.push("  {name}") }
      }

      summary.push("matched: {matched}")
      summary.push("next best arrangement: {scores[1].1.with_noun("claim")}")
    }

    summary.push(
      "left over: {unpaid.size.with_noun("claim")} and {spare.size.with_noun("payment")}"
    )
  }

  files["summary.txt"] = summary
  Map.of_pairs(files.map((name, lines) => (name, lines.join("\n") + "\n")))
}
