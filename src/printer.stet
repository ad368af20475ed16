// Prints an identifier again exactly as its export had it, so that no export's text has to be kept.
// It's reading in reverse: shuffles spread the digits out among the punctuation.
import ./id { Capitals, Line, all_capitals, no_capitals }
import ./pattern { Pattern, Symbol, Window, windows_of }
import ./row { Row, lanes, shuffle, store }

pub type Printer { width: Size, windows: List<Window> }

pub fn Printer.new(pattern: Pattern) -> Printer {
  var cell = copy pattern.symbols
  if cell.any(symbol => symbol is :literal(',' | '"')) {
    quote: List<Symbol> = [:literal('"')]
    doubled = cell.flat_map(symbol => [symbol].repeat(if symbol is :literal('"') { 2 } else { 1 }))
    cell = quote + doubled + quote
  }

  Printer { width: cell.size, windows: windows_of(cell) }
}

// Returns how many bytes `put` needs for a line whose number is at most `last_number`.
pub fn Printer.room(self, last_number: Size) -> Size { "{last_number}".size + @width + 2 }

// Writes a line's number and its identifier as two CSV cells, and then `end`. Returns where it
// stopped.
pub inline fn Printer.put(self, edit out: [u8], at: Size, line: Line, end: u8) -> Size {
  start = put_number(edit out, at, line.number) + 1
  out[start - 1] = ','

  var high_values = [u8(0); lanes], low_values = [u8(0); lanes]
  for k in 0..lanes {
    (high_values[k], low_values[k]) = (line.id[k] >> 4, line.id[k] & 15)
  }

  alphabet = if line.capitals == all_capitals { capital_digits } else { small_digits }
  var high_digits = shuffle(alphabet, high_values), low_digits = shuffle(alphabet, low_values)
  if is_mixed(line.capitals) {
    high_digits = capitalized(high_digits, u16.wrap(line.capitals))
    low_digits = capitalized(low_digits, u16(line.capitals >> 16))
  }

  for window in @windows {
    high = shuffle(high_digits, window.high_sources)
    low = shuffle(low_digits, window.low_sources)
    var characters = [u8(0); lanes]
    for k in 0..lanes { characters[k] = window.punctuation[k] | high[k] | low[k] }
    store(edit out, start + window.start, characters)
  }

  out[start + @width] = end
  start + @width + 1
}

const small_digits: Row = row.load("0123456789abcdef", 0)
const capital_digits: Row = row.load("0123456789ABCDEF", 0)

inline fn is_mixed(capitals: Capitals) -> Bool {
  capitals != no_capitals and capitals != all_capitals
}

inline fn capitalized(digits: Row, chosen: u16) -> Row {
  var changed = [u8(0); lanes]
  for k in 0..lanes {
    is_capital = ((chosen & (u16(1) << k)) != 0) & (digits[k] >= 'a')
    changed[k] = digits[k] ^ (if is_capital { 'a' - 'A' } else { 0 })
  }

  changed
}

// This writes at least eight bytes, whatever the number's size.
inline fn put_number(edit out: [u8], at: Size, number: Size) -> Size {
  require number > 0

  if number >= 100_000_000 { return put_long_number(edit out, at, number) }

  digits = u64(four_digits[number / 10_000]) | (u64(four_digits[number % 10_000]) << 32)
  zeros = digits.trailing_zeros() / 8
  out.store_le64(at, (digits | 0x3030_3030_3030_3030) >> (8 * zeros))
  at + 8 - zeros
}

// Each byte has the value of a decimal digit, and the lowest byte has the first.
const four_digits: List<u32> = List.filled_by(10_000, n => {
  u32((n / 1000) | ((n / 100 % 10) << 8) | ((n / 10 % 10) << 16) | ((n % 10) << 24))
})

fn put_long_number(edit out: [u8], at: Size, number: Size) -> Size {
  text = "{number}"
  out[at..at + text.size].copy_from(text)
  at + text.size
}
