// Slow and obvious versions, written from the spec's words. They call none of the program's code.

// Reads `line` one character at a time.
pub fn read_id(pattern: Str, line: [u8]) -> List<u8>? {
  var digits = List<Int>(), at = 0, position = 0
  while position < pattern.size {
    character = try line.get(at)
    if pattern[position] is 'x' | 'X' {
      digits.push(try character.to_digit(16))
    } else {
      if pattern[position] == '\\' { position += 1 }
      if character != pattern[position] { return none }
    }

    position += 1
    at += 1
  }

  if at != line.size { return none }
  List.filled_by(16, i => u8(digits[2 * i] * 16 + digits[2 * i + 1]))
}

// Does what an arrangement's name says, such as "reverse 1-4 7-8", where bytes count from 1.
pub fn rearrange(name: Str, id: [u8]) -> List<u8> {
  var moved = copy id
  for word in name.words() {
    (first, some(last)) = word.cut('-') else continue
    from = first.to_int() else panic("a range starts with a number")
    to = last.to_int() else panic("a range ends with a number")
    for byte in from..=to { moved[byte - 1] = id[from + to - byte - 1] }
  }

  moved
}
