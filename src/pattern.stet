// Punctuation patterns, and the vector code that reads an identifier by one.
//
// A line is taken as two halves of 16 digits each, side by side in one vector. A pattern is
// compiled to windows, which have 16 characters of each half. A window's shuffle drops its
// punctuation and moves its digits to their lanes.
import masks
import ./id { Capitals, Id, id_size }
import ./row { Row, half, lanes, load_halves, nowhere, shuffle }

const digit_count = 2 * id_size

// What a pattern asks for at one position of a line.
pub type Symbol = digit | literal(u8)

pub data Window {
  first_start: Size = 0,
  second_start: Size = 0,
  punctuation: Row = [0; lanes],
  is_punctuation: Row = [0; lanes],  // All of a lane's bits are set if it holds punctuation.
  to_digits: Row = [nowhere; lanes],
  from_digits: Row = [nowhere; lanes],
}

// The usual patterns need no more than two windows, which can then stay in registers.
pub data Layout { width: Size, first: Window, second: Window, others: List<Window> }
  where first.first_start + half <= width,
    first.second_start + half <= width,
    second.first_start + half <= width,
    second.second_start + half <= width

pub type Pattern { pub readonly symbols: List<Symbol>, pub readonly layout: Layout }

// `digits` are the line's characters without their punctuation.
pub data Reading { id: Id, digits: Row }

pub type PatternError = wrong_digit_count(Int) | unfinished_escape | line_break

PatternError is Shown {
  fn text(self) -> LogLine {
    match self {
      :wrong_digit_count(count) => "needs an x for each of {digit_count} digits, but has {count}"
      :unfinished_escape => "ends with a backslash, which needs a character after it"
      :line_break => "can't have a line break"
    }
  }
}

// Each x or X is a hexadecimal digit. Any other character stands for itself, and so does one that
// follows a backslash.
pub fn Pattern.new(text: Str) -> Pattern {
  symbols = read_symbols(text)
  digits = symbols.count(symbol => symbol is :digit)
  if digits != digit_count { fail PatternError.wrong_digit_count(digits) }

  Pattern { layout: Layout(symbols), symbols }
}

pub fn Layout.new(symbols: [Symbol]) -> Layout {
  positions = List.filled_by(symbols.size, at => at).filter(at => symbols[at] is :digit)
  middle = positions[digit_count / 2]
  count = max(middle, symbols.size - middle).ceil_div(half)
  windows = List.filled_by(max(count, 2), number => {
    var window = Window {}
    window.first_start = window.fill_half(0, symbols[..middle], number)
    window.second_start = middle + window.fill_half(half, symbols[middle..], number)
    window
  })

  Layout { width: symbols.size, first: windows[0], second: windows[1], others: windows[2..] }
}

fn read_symbols(text: Str) -> List<Symbol> {
  var symbols = List<Symbol>(), is_escaped = false
  for byte in text.bytes {
    match byte {
      '\n' | '\r' => fail PatternError.line_break
      'x' | 'X' if not is_escaped => symbols.push(:digit)
      '\\' if not is_escaped => {}
      else => symbols.push(:literal(byte))
    }

    is_escaped = byte == '\\' and not is_escaped
  }

  if is_escaped { fail PatternError.unfinished_escape }
  symbols
}

// Sets the lanes from `offset` on for one half of a pattern, and returns where in that half they
// start. The last window overlaps the one before it, so that none passes the end of its half.
fn Window.fill_half(edit self, offset: Size, symbols: [Symbol], number: Size) -> Size {
  start = min(number * half, symbols.size - half)
  var digits_before = symbols[..start].count(symbol => symbol is :digit)
  for lane, symbol in symbols[start..start + half] {
    match symbol {
      :literal(byte) => {
        @punctuation[offset + lane] = byte
        @is_punctuation[offset + lane] = 0xff
      }
      :digit => {
        @to_digits[offset + digits_before] = u8(lane)
        @from_digits[offset + lane] = u8(digits_before)
        digits_before += 1
      }
    }
  }

  start
}

// Returns the identifier that `line` spells, or none unless the whole line fits the pattern.
pub inline fn Pattern.read(self, line: [u8]) -> Reading? {
  if line.size != @layout.width { return none }

  var digits = [u8(0); lanes], mistakes = [u8(0); lanes]
  @layout.first.read(line, edit digits, edit mistakes)
  @layout.second.read(line, edit digits, edit mistakes)
  for window in @layout.others { window.read(line, edit digits, edit mistakes) }
  if masks.bitmask_x32(k => (mistakes[k] == 0) & is_hex_digit(digits[k])) != 0xffff_ffff {
    return none
  }

  var values = [u8(0); lanes], id = [u8(0); id_size]
  for k in 0..lanes { values[k] = digit_value(digits[k]) }
  for k in 0..id_size {
    both = values.load_le16(2 * k)
    id[k] = u8.wrap((both <<% 4) | (both >> 8))
  }

  Reading { id, digits }
}

inline fn Window.read(self, line: [u8], edit digits: Row, edit mistakes: Row) {
  characters = load_halves(line, @first_start, @second_start)
  found = shuffle(characters, @to_digits)
  for k in 0..lanes {
    mistakes[k] |= (characters[k] ^ @punctuation[k]) & @is_punctuation[k]
    digits[k] |= found[k]
  }
}

// Of the hexadecimal digits, only the capitals lack bit 5.
pub inline fn Reading.capitals(self) -> Capitals {
  masks.bitmask_x32(k => (@digits[k] & 0x20) == 0)
}

// These tables are indexed by half of a character, so a row of lookups is one shuffle. In the first
// two, bit 0 means that the character may be 0 to 9, and bit 1 that it may be A to F or a to f.
const kinds_by_high_half: [u8; 16] = [0, 0, 0, 1, 2, 0, 2, 0, 0, 0, 0, 0, 0, 0, 0, 0]
const kinds_by_low_half: [u8; 16] = [1, 3, 3, 3, 3, 3, 3, 1, 1, 1, 0, 0, 0, 0, 0, 0]
const offsets_by_high_half: [u8; 16] = [0, 0, 0, 0, 9, 0, 9, 0, 0, 0, 0, 0, 0, 0, 0, 0]

inline fn is_hex_digit(character: u8) -> Bool {
  claim result == (character is '0'..='9' | 'a'..='f' | 'A'..='F')

  (kinds_by_high_half[Int(character >> 4)] & kinds_by_low_half[Int(character & 15)]) != 0
}

inline fn digit_value(character: u8) -> u8 {
  claim if character is '0'..='9' { result == character - '0' }
  claim if character is 'a'..='f' { result == character - 'a' + 10 }
  claim if character is 'A'..='F' { result == character - 'A' + 10 }

  (character & 15) +% offsets_by_high_half[Int(character >> 4)]
}
