import codec
import ./plain
import ./samples { bare, dashed }

const example: Id = [
  0x01, 0x23, 0x45, 0x67, 0x89, 0xab, 0xcd, 0xef, 0xfe, 0xdc, 0xba, 0x98, 0x76, 0x54, 0x32, 0x10,
]

fn read_bytes(pattern: Pattern, line: [u8]) -> List<u8>? {
  pattern.read(line).map(reading => reading.id.list())
}

test "punctuation is stripped, and digits may be in either case" {
  expect Pattern(dashed).read("01234567-89ab-cdef-FEDC-BA9876543210")?.id == example
  expect Pattern("X".repeat(32)).read("0123456789abcdefFEDCBA9876543210")?.id == example
  expect Pattern("\{{dashed}}").read("\{01234567-89ab-cdef-fedc-ba9876543210}")?.id == example
}

test "a backslash makes the next character stand for itself" {
  pattern = Pattern(`0\x` + bare + `\\`)
  expect pattern.read(`0x0123456789abcdeffedcba9876543210\`)?.id == example
  expect pattern.read(`000123456789abcdeffedcba9876543210\`) is none
}

test "a line of another size doesn't fit" {
  line = each(
    "",
    "01234567-89ab-cdef-fedc-ba987654321",
    "01234567-89ab-cdef-fedc-ba9876543210 ",
    "0123456789abcdeffedcba9876543210",
  )
  expect Pattern(dashed).read(line) is none
}

test "a bad pattern is refused" {
  expect Pattern("") fails :wrong_digit_count(0)
  expect Pattern("x".repeat(31)) fails :wrong_digit_count(31)
  expect Pattern("0x" + bare) fails :wrong_digit_count(33)
  expect Pattern(dashed + `\`) fails :unfinished_escape
  expect Pattern(dashed + each("\n", "\r", "\\\n")) fails :line_break
}

test "every byte at every position is read as the plain version reads it" {
  pattern = Pattern(dashed)
  for position in 0..dashed.size {
    var line = copy "01234567-89ab-cdef-fedc-ba9876543210".bytes
    for byte in 0..256 {
      line[position] = u8(byte)
      expect read_bytes(pattern, line) == plain.read_id(dashed, line)
    }
  }
}

table Separator | in_pattern: Str      | in_line: Str {
  dash          | "-"                  | "-"
  hex_prefix    | `, 0\x`              | ", 0x"
  hex_letter    | "a"                  | "a"
  dot           | "·"                  | "·"
  whole_window  | "urn:insurer:claim:" | "urn:insurer:claim:"
}

test "any pattern reads back what it prints, and agrees with the plain version on damage" (
  id: Id,
  separators: List<(u8, Separator)>,
  damaged_at: u16,
  damage: u8,
) {
  digits = codec.hex(id)
  var text = "", line = List<u8>()
  for gap in 0..=32 {
    for (place, separator) in separators {
      if place % 33 != gap { continue }
      text.add(separator.in_pattern)
      line.extend(separator.in_line)
    }

    if gap < 32 {
      text.add("x")
      line.push(digits[gap])
    }
  }

  pattern = Pattern(text)
  expect pattern.read(line)?.id == id

  line[Int(damaged_at) % line.size] = damage
  expect read_bytes(pattern, line) == plain.read_id(text, line)
}
