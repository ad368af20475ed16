// Punctuation patterns, and the vector code that reads an identifier by one.
//
// A line is taken as two halves of 16 digits each, side by side in one vector. A pattern is
// compiled to windows, which have 16 characters of each half. A window's shuffle drops its
// punctuation and moves its digits to their lanes.
part proofs/pattern

import masks
import ./id { Capitals, Id, id_size }
import ./spelling { digit_at, digit_for, digits_before, fits, is_hexadecimal, spells }
import ./vector { Vector, half, lanes, load_halves, nowhere, shuffle }

const digit_count = 2 * id_size

// What a pattern asks for at one position of a line.
pub type Symbol = digit | literal(u8)

pub data Window {
  first_start: Size = 0,
  second_start: Size = 0,
  punctuation: Vector = [0; lanes],
  is_punctuation: Vector = [0; lanes],  // All of a lane's bits are set if it holds punctuation.
  to_digits: Vector = [nowhere; lanes],
  from_digits: Vector = [nowhere; lanes],
}

// The usual patterns need no more than two windows, which can then stay in registers.
pub data Layout { width: Size, first: Window, second: Window, others: List<Window> }
  where first.first_start + half <= width,
    first.second_start + half <= width,
    second.first_start + half <= width,
    second.second_start + half <= width

pub type Pattern { pub readonly symbols: List<Symbol>, pub readonly layout: Layout }
  claim @layout.is_for(@symbols)

// `digits` are the line's characters without their punctuation.
pub data Reading { id: Id, digits: Vector }

pub type PatternError = wrong_digit_count(Int) | unfinished_escape | line_break

PatternError is Shown {
  fn text(self) -> LogLine {
    match self {
      :wrong_digit_count(count) => "needs an x for each of {digit_count} digits, but has {count}"
      :unfinished_escape => "ends with a backslash, which needs a character after it"
      :line_break => "can't have a line break"
    }
  }
}

// Each x or X is a hexadecimal digit. Any other byte stands for itself, and so does one that
// follows a backslash.
pub fn Pattern.new(text: [u8]) -> Pattern {
  symbols = read_symbols(text)
  digits = symbols.count(symbol => symbol is :digit)
  if digits != digit_count { fail PatternError.wrong_digit_count(digits) }

  Pattern { layout: Layout(symbols), symbols }
}

pub fn Layout.new(symbols: [Symbol]) -> Layout {
  require symbols.count(symbol => symbol is :digit) == digit_count
  claim result.is_for(symbols)

  middle = middle_of(symbols)
  count = max(middle, symbols.size - middle).ceil_div(half)
  windows = List.filled_by(max(count, 2), number => Window(symbols, middle, number))
  layout = Layout {
    width: symbols.size,
    first: windows[0],
    second: windows[1],
    others: windows[2..],
  }

  prove every at in 0..symbols.size { layout.covers(at, layout.others.size) } by {
    number = (if at < middle { at } else { at - middle }) / half
    prove windows[number].covers(at)
  }

  layout
}

// Returns where the first digit of the second half is.
fn middle_of(symbols: [Symbol]) -> Size {
  claim result <= symbols.size and digits_before(symbols, result) == half

  var at: Size = 0, passed = 0
  while passed < half or symbols[at] is not :digit {
    passed += Int(symbols[at] is :digit)
    at += 1
  }

  at
}

fn Window.new(symbols: [Symbol], middle: Size, number: Size) -> Window {
  proved require middle <= symbols.size and digits_before(symbols, middle) == half
  proved require digits_before(symbols, symbols.size) == digit_count
  claim result.is_for(symbols)
  claim result.first_start == min(number * half, middle - half)
  claim result.second_start == min(middle + number * half, symbols.size - half)

  proof halves_have_the_same_digits(symbols, middle)
  var window = Window {}
  first_start = window.fill_half(0, symbols[..middle], number)
  prove every k in 0..half { window.is_set_up(symbols, 0, first_start, k, 0) }
  second_start = middle + window.fill_half(half, symbols[middle..], number)
  Window { ..window, first_start, second_start }
}

fn read_symbols(text: [u8]) -> List<Symbol> {
  var symbols = List<Symbol>(), is_escaped = false
  for byte in text {
    match byte {
      '\n' | '\r' => fail PatternError.line_break
      'x' | 'X' if not is_escaped => symbols.push(:digit)
      '\\' if not is_escaped => {}
      else => symbols.push(:literal(byte))
    }

    is_escaped = byte == '\\' and not is_escaped
  }

  if is_escaped { fail PatternError.unfinished_escape }
  symbols
}

// Sets the lanes from `offset` on for one half of a pattern, and returns where in that half they
// start. The last window overlaps the one before it, so that none passes the end of its half.
fn Window.fill_half(edit self, offset: Size, symbols: [Symbol], number: Size) -> Size {
  proved require offset <= half and digits_before(symbols, symbols.size) == half
  proved require every lane in offset..offset + half { @is_like(Window {}, lane) }
  claim result == min(number * half, symbols.size - half)
  claim every k in 0..half { @is_set_up(symbols, offset, result, k, 0) }
  claim every lane in 0..lanes { offset <= lane < offset + half or @is_like(old self, lane) }

  start = min(number * half, symbols.size - half)
  var digit = symbols[..start].count(symbol => symbol is :digit)
  for lane, symbol in symbols[start..start + half] {
    invariant digit == digits_before(symbols, start + lane)

    invariant every k in 0..lane {
      @sends(symbols[start + k], offset, k, digits_before(symbols, start + k))
    }

    invariant every k in offset + lane..offset + half {
      @punctuation[k] == 0 and @is_punctuation[k] == 0 and @from_digits[k] == nowhere
    }

    invariant every k in 0..half {
      is_source_of_digit(symbols, start, @to_digits[offset + k], k)
    }

    match symbol {
      :literal(byte) => {
        @punctuation[offset + lane] = byte
        @is_punctuation[offset + lane] = 0xff
      }
      :digit => {
        @to_digits[offset + digit] = u8(lane)
        @from_digits[offset + lane] = u8(digit)
        digit += 1
      }
    }
  }

  start
}

// Returns the identifier that `line` spells, or none unless the whole line fits the pattern.
pub inline fn Pattern.read(self, line: [u8]) -> Reading? {
  claim (result is not none) == fits(line, @symbols)
  claim if result is some(reading) { spells(line, @symbols, reading.id, reading.capitals()) }

  if line.size != @layout.width { return none }

  var digits = [u8(0); lanes], mistakes = [u8(0); lanes]
  symbols: ProofOnly<List<Symbol>> = proof_only(@symbols)
  @layout.first.read(line, edit digits, edit mistakes, symbols)
  @layout.second.read(line, edit digits, edit mistakes, symbols)
  for n, window in @layout.others {
    invariant every k in 0..lanes {
      if @layout.covers(digit_place(@symbols, k), n) { digits[k] == digit_in(line, @symbols, k) }
    }

    invariant if is_zero(mistakes) {
      every at in 0..line.size {
        if @layout.covers(at, n) { is_punctuated_at(line, @symbols, at) }
      }
    }

    invariant if fits(line, @symbols) { is_zero(mistakes) }

    window.read(line, edit digits, edit mistakes, symbols)
  }

  proof digits_decide(line, @symbols, digits)
  if not is_faultless(digits, mistakes) { return none }

  Reading.of(digits)
}

inline fn is_faultless(digits: Vector, mistakes: Vector) -> Bool {
  claim result == (is_zero(mistakes) and every k in 0..lanes { is_hexadecimal(digits[k]) })

  masks.bitmask_x32(k => (mistakes[k] == 0) & is_hex_digit(digits[k])) == 0xffff_ffff
}

inline fn Reading.of(digits: Vector) -> Reading {
  proved require every k in 0..lanes { is_hexadecimal(digits[k]) }
  claim result.digits == digits
  claim every k in 0..lanes { digits[k] == digit_at(k, result.id, result.capitals()) }

  var values = [u8(0); lanes], id = [u8(0); id_size]
  for k in 0..lanes { values[k] = digit_value(digits[k]) }
  for k in 0..id_size {
    both = values.load_le16(2 * k)
    id[k] = u8.wrap((both <<% 4) | (both >> 8))
  }

  prove every k in 0..lanes {
    values[k] < 16 and digits[k] == digit_for(values[k], (digits[k] & 0x20) == 0)
  }

  prove every k in 0..id_size { id[k] == 16 * values[2 * k] + values[2 * k + 1] }
  Reading { id, digits }
}

inline fn Window.read(
  self,
  line: [u8],
  edit digits: Vector,
  edit mistakes: Vector,
  symbols: ProofOnly<List<Symbol>>,
) {
  proved require @is_for(symbols) and line.size == symbols.size
  proved require digits_before(symbols, symbols.size) == digit_count
  proved require every k in 0..lanes { digits[k] == 0 or digits[k] == digit_in(line, symbols, k) }
  claim every k in 0..lanes {
    digits[k]
      == if @covers(digit_place(symbols, k)) { digit_in(line, symbols, k) } else { (old digits)[k] }
  }

  claim if is_zero(mistakes) {
    is_zero(old mistakes) and every at in 0..line.size {
      if @covers(at) { is_punctuated_at(line, symbols, at) }
    }
  }

  claim if is_zero(old mistakes) and fits(line, symbols) { is_zero(mistakes) }

  characters = load_halves(line, @first_start, @second_start)
  found = shuffle(characters, @to_digits)
  for k in 0..lanes {
    // Each lane that's done has gained the bits in which its punctuation differs.
    invariant every j in 0..lanes {
      mistakes[j]
        == (old mistakes)[j]
          | (if j < k { (characters[j] ^ @punctuation[j]) & @is_punctuation[j] } else { 0 })
    }

    mistakes[k] |= (characters[k] ^ @punctuation[k]) & @is_punctuation[k]
    digits[k] |= found[k]
  }

  prove every k in 0..lanes {
    found[k] == if @covers(digit_place(symbols, k)) { digit_in(line, symbols, k) } else { 0 }
  } by {
    prove @has_lane_for(symbols, k)
  }

  prove every k in 0..lanes {
    (mistakes[k] == 0) == ((old mistakes)[k] == 0 and is_punctuated_at(line, symbols, @place_of(k)))
  } by {
    mistake_is_noted((old mistakes)[k], characters[k], @punctuation[k], @is_punctuation[k])
  }

  prove every at in 0..line.size {
    if is_zero(mistakes) and @covers(at) { is_punctuated_at(line, symbols, at) }
  }
}

// Of the hexadecimal digits, only the capitals lack bit 5.
pub inline fn Reading.capitals(self) -> Capitals {
  claim every k in 0..lanes { has_bit(result, k) == ((@digits[k] & 0x20) == 0) }

  masks.bitmask_x32(k => (@digits[k] & 0x20) == 0)
}

// These tables are indexed by half of a character, so 32 lookups are one shuffle. In the first
// two, bit 0 means that the character may be 0 to 9, and bit 1 that it may be A to F or a to f.
const kinds_by_high_half: [u8; 16] = [0, 0, 0, 1, 2, 0, 2, 0, 0, 0, 0, 0, 0, 0, 0, 0]
const kinds_by_low_half: [u8; 16] = [1, 3, 3, 3, 3, 3, 3, 1, 1, 1, 0, 0, 0, 0, 0, 0]
const offsets_by_high_half: [u8; 16] = [0, 0, 0, 0, 9, 0, 9, 0, 0, 0, 0, 0, 0, 0, 0, 0]

inline fn is_hex_digit(character: u8) -> Bool {
  claim result == (character is '0'..='9' | 'a'..='f' | 'A'..='F')

  (kinds_by_high_half[Int(character >> 4)] & kinds_by_low_half[Int(character & 15)]) != 0
}

inline fn digit_value(character: u8) -> u8 {
  claim if character is '0'..='9' { result == character - '0' }
  claim if character is 'a'..='f' { result == character - 'a' + 10 }
  claim if character is 'A'..='F' { result == character - 'A' + 10 }

  (character & 15) +% offsets_by_high_half[Int(character >> 4)]
}
