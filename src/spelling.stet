// What a line of an export means, a character at a time. Reading and printing are both proved
// against this, and neither calls it.
import ./id { Capitals, Id }
import ./pattern { Symbol }

// The line has its pattern's punctuation, a hexadecimal digit for each x, and nothing else.
pub spec fn fits(line: [u8], symbols: [Symbol]) -> Bool {
  line.size == symbols.size and every at, symbol in symbols {
    if symbol is :literal(byte) { line[at] == byte } else { is_hexadecimal(line[at]) }
  }
}

pub spec fn is_hexadecimal(character: u8) -> Bool { character is '0'..='9' | 'a'..='f' | 'A'..='F' }

// The line is this identifier, in this pattern and these capitals.
pub spec fn spells(line: [u8], symbols: [Symbol], id: Id, capitals: Capitals) -> Bool {
  line.size == symbols.size
    and every at in 0..symbols.size { line[at] == character_at(at, symbols, id, capitals) }
}

pub spec fn character_at(at: Int, symbols: [Symbol], id: Id, capitals: Capitals) -> u8 {
  if symbols.get(at) is some(:literal(byte)) {
    byte
  } else {
    digit_at(digits_before(symbols, at), id, capitals)
  }
}

pub spec fn digits_before(symbols: [Symbol], at: Int) -> Int {
  claim result >= 0
  claim if 0 <= at <= symbols.size { result == symbols[..at].count(symbol => symbol is :digit) }

  if 0 < at <= symbols.size {
    digits_before(symbols, at - 1) + Int(symbols[at - 1] is :digit)
  } else {
    0
  }
}

// Each byte is two digits, with its high half first.
pub spec fn digit_at(n: Int, id: Id, capitals: Capitals) -> u8 {
  if not 0 <= n < 32 { return 0 }
  digit_for(if n % 2 == 0 { id[n / 2] / 16 } else { id[n / 2] % 16 }, has_bit(capitals, n))
}

pub spec fn digit_for(value: Int, is_capital: Bool) -> u8 {
  require 0 <= value < 16

  u8(
    if value < 10 {
      0x30 + value
    } else if is_capital {
      0x41 + value - 10
    } else {
      0x61 + value - 10
    }
  )
}

// So a line that's read and then printed, with the capitals that were found, is the same line.
pub proof fn only_one_line_spells(a: [u8], b: [u8], symbols: [Symbol], id: Id, capitals: Capitals) {
  require spells(a, symbols, id, capitals), spells(b, symbols, id, capitals)
  claim a == b
}
