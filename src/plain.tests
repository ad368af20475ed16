// Slow and obvious versions, written from the spec's words. They call none of the program's code.

// Reads `line` one character at a time.
pub fn read_id(pattern: Str, line: [u8]) -> List<u8>? {
  var digits = List<Int>(), at = 0, position = 0
  while position < pattern.size {
    character = try line.get(at)
    if pattern[position] is 'x' | 'X' {
      digits.push(try character.to_digit(16))
    } else {
      if pattern[position] == '\\' { position += 1 }
      if character != pattern[position] { return none }
    }

    position += 1
    at += 1
  }

  if at != line.size { return none }
  List.filled_by(16, i => u8(digits[2 * i] * 16 + digits[2 * i + 1]))
}
