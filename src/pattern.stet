// Punctuation patterns, and the vector code that reads an identifier by one.
//
// A pattern is compiled to windows of 16 characters. Each window has two shuffles, which drop its
// punctuation and move its digits to the lane of the byte that they belong to: one for each byte's
// high digit, and one for its low digit.
import masks
import ./id { Capitals, Id, id_size }
import ./row { Row, lanes, load, nowhere, shuffle }

const digit_count = 2 * id_size

// What a pattern asks for at one position of a line.
pub type Symbol = digit | literal(u8)

pub data Window {
  start: Size,
  punctuation: Row = [0; lanes],
  is_punctuation: Row = [0; lanes],  // All of a lane's bits are set if it holds punctuation.
  high_digits: Row = [nowhere; lanes],
  low_digits: Row = [nowhere; lanes],

  // These undo the two shuffles above, for printing.
  high_sources: Row = [nowhere; lanes],
  low_sources: Row = [nowhere; lanes],
}

pub type Pattern {
  pub readonly width: Size,  // This is the size in bytes of every line that fits.
  pub readonly symbols: List<Symbol>,
  windows: List<Window>,
}

// `capitals` and `smalls` have a bit for each digit that's a letter of that case.
pub data Reading { id: Id, capitals: Capitals, smalls: Capitals }

pub type PatternError = wrong_digit_count(Int) | unfinished_escape | line_break

PatternError is Shown {
  fn text(self) -> LogLine {
    match self {
      :wrong_digit_count(count) => "needs an x for each of {digit_count} digits, but has {count}"
      :unfinished_escape => "ends with a backslash, which needs a character after it"
      :line_break => "can't have a line break"
    }
  }
}

// Each x or X is a hexadecimal digit. Any other character stands for itself, and so does one that
// follows a backslash.
pub fn Pattern.new(text: Str) -> Pattern {
  symbols = read_symbols(text)
  digits = symbols.count(symbol => symbol is :digit)
  if digits != digit_count { fail PatternError.wrong_digit_count(digits) }

  Pattern { width: symbols.size, windows: windows_of(symbols), symbols }
}

// The last window overlaps the one before it, so that none passes the end of a line.
pub fn windows_of(symbols: [Symbol]) -> List<Window> {
  last_start = symbols.size - lanes
  List.filled_by(symbols.size.ceil_div(lanes), n => window_at(symbols, min(n * lanes, last_start)))
}

fn read_symbols(text: Str) -> List<Symbol> {
  var symbols = List<Symbol>(), is_escaped = false
  for byte in text.bytes {
    match byte {
      '\n' | '\r' => fail PatternError.line_break
      'x' | 'X' if not is_escaped => symbols.push(:digit)
      '\\' if not is_escaped => {}
      else => symbols.push(:literal(byte))
    }

    is_escaped = byte == '\\' and not is_escaped
  }

  if is_escaped { fail PatternError.unfinished_escape }
  symbols
}

fn window_at(symbols: [Symbol], start: Size) -> Window {
  var window = Window { start }
  var digits_before = symbols[..start].count(symbol => symbol is :digit)
  for lane, symbol in symbols[start..start + lanes] {
    match symbol {
      :literal(byte) => {
        window.punctuation[lane] = byte
        window.is_punctuation[lane] = 0xff
      }
      :digit => {
        byte_at = digits_before / 2
        if digits_before % 2 == 0 {
          (window.high_digits[byte_at], window.high_sources[lane]) = (u8(lane), u8(byte_at))
        } else {
          (window.low_digits[byte_at], window.low_sources[lane]) = (u8(lane), u8(byte_at))
        }

        digits_before += 1
      }
    }
  }

  window
}

// Returns the identifier that `line` spells, or none unless the whole line fits the pattern.
pub inline fn Pattern.read(self, line: [u8]) -> Reading? {
  if line.size != @width { return none }

  var high_digits = [u8(0); lanes], low_digits = [u8(0); lanes], mistakes = [u8(0); lanes]
  for window in @windows {
    characters = load(line, window.start)
    high = shuffle(characters, window.high_digits)
    low = shuffle(characters, window.low_digits)
    for k in 0..lanes {
      mistakes[k] |= (characters[k] ^ window.punctuation[k]) & window.is_punctuation[k]
      high_digits[k] |= high[k]
      low_digits[k] |= low[k]
    }
  }

  var id = [u8(0); id_size]
  for k in 0..lanes {
    mistakes[k] |= if is_hex_digit(high_digits[k]) & is_hex_digit(low_digits[k]) { 0 } else { 1 }
    id[k] = (digit_value(high_digits[k]) <<% 4) | digit_value(low_digits[k])
  }

  if masks.bitmask_x16(k => mistakes[k] != 0) != 0 { return none }

  // Of the hexadecimal digits, only letters have bit 6, and only capitals lack bit 5.
  letters = digits_with(0x40, high_digits, low_digits)
  capitals = ~digits_with(0x20, high_digits, low_digits)
  Reading { id, capitals, smalls: letters & ~capitals }
}

inline fn digits_with(bit: u8, high_digits: Row, low_digits: Row) -> u32 {
  u32(masks.bitmask_x16(k => (high_digits[k] & bit) != 0))
    | (u32(masks.bitmask_x16(k => (low_digits[k] & bit) != 0)) << 16)
}

// These tables are indexed by half of a character, so a row of lookups is one shuffle. In the first
// two, bit 0 means that the character may be 0 to 9, and bit 1 that it may be A to F or a to f.
const kinds_by_high_half: Row = [0, 0, 0, 1, 2, 0, 2, 0, 0, 0, 0, 0, 0, 0, 0, 0]
const kinds_by_low_half: Row = [1, 3, 3, 3, 3, 3, 3, 1, 1, 1, 0, 0, 0, 0, 0, 0]
const offsets_by_high_half: Row = [0, 0, 0, 0, 9, 0, 9, 0, 0, 0, 0, 0, 0, 0, 0, 0]

inline fn is_hex_digit(character: u8) -> Bool {
  claim result == (character is '0'..='9' | 'a'..='f' | 'A'..='F')

  (kinds_by_high_half[Int(character >> 4)] & kinds_by_low_half[Int(character & 15)]) != 0
}

inline fn digit_value(character: u8) -> u8 {
  claim if character is '0'..='9' { result == character - '0' }
  claim if character is 'a'..='f' { result == character - 'a' + 10 }
  claim if character is 'A'..='F' { result == character - 'A' + 10 }

  (character & 15) +% offsets_by_high_half[Int(character >> 4)]
}
