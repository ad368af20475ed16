import codec
import csv
import ./id { Id }
import ./samples { bare }

fn reprinted(pattern: Pattern, number: Size, text: [u8]) -> Text {
  reading = pattern.read(text) else panic("the line fits")
  printer = Printer(pattern)
  var out = List.filled(printer.room(number), u8(0))
  expect printer.put(edit out, 0, number, reading.id, reading.capitals(), '\n') == out.size
  out.utf8_lossy()
}

test "a line is printed as it was read, in any mix of cases" (id: Id, capitals: u32) {
  var digits = codec.hex(id).into_bytes()
  for k, edit digit in digits {
    if ((capitals >> k) & 1) == 1 { digit = digit.upper_ascii() }
  }

  for mark in ["", "-", ",", "\"", "Ab·cdefghijklmnopq"] {
    pattern = Pattern("{mark}xxx{mark}{"x".repeat(29)}{mark}")
    text = concat([mark, digits[..3], mark, digits[3..], mark]).utf8_lossy()
    expect csv.rows(reprinted(pattern, 7, text), ',') == [["7", text]]
  }
}

test "numbers of every length are printed in full" {
  text = "a".repeat(32)
  for zeros in 1..=16 {
    for number in [10.pow(zeros) - 1, 10.pow(zeros), 12_345_678_901_234_567 / 10.pow(zeros)] {
      expect reprinted(Pattern(bare), number, text) == "{number},{text}\n"
    }
  }
}
