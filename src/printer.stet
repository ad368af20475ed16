// Prints an identifier again exactly as its export had it, so that no export's text has to be kept.
// It's reading in reverse: shuffles spread the digits out among the punctuation.
import ./id { Capitals, Id, Line, id_size }
import ./numbers { Digits, put_digits, put_number }
import ./pattern { Layout, Pattern, Symbol, Window }
import ./row { Row, lanes, shuffle, store_halves }

pub type Printer { layout: Layout }

pub fn Printer.new(pattern: Pattern) -> Printer {
  var cell = copy pattern.symbols
  if cell.any(symbol => symbol is :literal(',' | '"')) {
    quote: List<Symbol> = [:literal('"')]
    doubled = cell.flat_map(symbol => [symbol].repeat(if symbol is :literal('"') { 2 } else { 1 }))
    cell = quote + doubled + quote
  }

  Printer { layout: Layout(cell) }
}

// Returns how many bytes `put` needs for a line whose number is at most `last_number`.
pub fn Printer.room(self, last_number: Size) -> Size { "{last_number}".size + @layout.width + 2 }

// Writes a line's number and its identifier as two CSV cells, and then `end`. Returns where it
// stopped.
pub inline fn Printer.put(self, edit out: [u8], at: Size, line: Line, end: u8) -> Size {
  comma_at = put_number(edit out, at, line.number)
  @put_id(edit out[comma_at..][..@layout.width + 2], line.id, line.capitals, end)
  comma_at + @layout.width + 2
}

// Does the same at the start of `out`, and more quickly, for a number that's already in decimal.
pub inline fn Printer.put_short(
  self,
  edit out: [u8],
  number: Digits,
  id: Id,
  capitals: Capitals,
  end: u8,
) -> Int {
  require out.size == @short_room()

  comma_at = put_digits(edit out, number)
  @put_id(edit out[comma_at..][..@layout.width + 2], id, capitals, end)
  comma_at + @layout.width + 2
}

pub inline fn Printer.short_room(self) -> Int { 8 + @layout.width + 2 }

inline fn Printer.put_id(self, edit rest: [u8], id: Id, capitals: Capitals, end: u8) {
  rest[0] = ','
  rest[@layout.width + 1] = end

  digits = digits_of(id, capitals)
  edit cell = rest[1..][..@layout.width]
  put_window(edit cell, @layout.first, digits)
  put_window(edit cell, @layout.second, digits)
  for window in @layout.others { put_window(edit cell, window, digits) }
}

const small_digits: [u8; 16] = [
  '0', '1', '2', '3', '4', '5', '6', '7', '8', '9', 'a', 'b', 'c', 'd', 'e', 'f',
]

const bit_of_lane: Row = [
  1, 2, 4, 8, 16, 32, 64, 128, 1, 2, 4, 8, 16, 32, 64, 128,
  1, 2, 4, 8, 16, 32, 64, 128, 1, 2, 4, 8, 16, 32, 64, 128,
]

const case_bits: [u8; 16] = [0, 0, 0, 0, 0, 0, 0, 0, 0, 0, 32, 32, 32, 32, 32, 32]

inline fn digits_of(id: Id, capitals: Capitals) -> Row {
  var values = [u8(0); lanes], digits = [u8(0); lanes], copies = [u8(0); lanes]
  for k in 0..id_size {
    values.store_le16(2 * k, (u16(id[k]) >> 4) | (u16(id[k]) << 8))
  }

  for k in 0..lanes / 4 { copies.store_le32(4 * k, capitals) }
  for k in 0..lanes {
    is_capital = (copies[(k & 16) + k / 8] & bit_of_lane[k]) == bit_of_lane[k]
    value = Int(values[k] & 15)
    digits[k] = small_digits[value] ^ (if is_capital { case_bits[value] } else { 0 })
  }

  digits
}

inline fn put_window(edit cell: [u8], window: Window, digits: Row) {
  var characters = shuffle(digits, window.from_digits)
  for k in 0..lanes { characters[k] |= window.punctuation[k] }
  store_halves(edit cell, window.first_start, window.second_start, characters)
}
