// Prints an identifier again exactly as its export had it, so that no export's text has to be kept.
// It's reading in reverse: shuffles spread the digits out among the punctuation.
import ./id { Capitals, Id, id_size }
import ./numbers { Digits, put_digits, put_number }
import ./pattern { Layout, Pattern, Symbol, Window }
import ./spelling { character_at, digit_at, digit_for, spells }
import ./vector { Vector, lanes, shuffle, store_halves }

// `symbols` are the pattern's, with any quotes that CSV needs.
pub type Printer { layout: Layout, pub readonly symbols: ProofOnly<List<Symbol>> }
  claim @layout.is_for(@symbols)

pub fn Printer.new(pattern: Pattern) -> Printer {
  claim pattern.symbols.any(symbol => symbol is :literal(',' | '"'))
    or result.symbols == pattern.symbols

  var cell = copy pattern.symbols
  if cell.any(symbol => symbol is :literal(',' | '"')) {
    quote: List<Symbol> = [:literal('"')]
    doubled = cell.flat_map(symbol => [symbol].repeat(if symbol is :literal('"') { 2 } else { 1 }))
    cell = quote + doubled + quote
  }

  Printer { layout: Layout(cell), symbols: proof_only(cell) }
}

// Returns how many bytes `put` needs for any file line up to `last_file_line`.
pub fn Printer.room(self, last_file_line: Size) -> Size {
  "{last_file_line}".size + @layout.width + 2
}

// Writes a file line and an identifier as two CSV cells, and then `end`. Returns where it stopped.
pub inline fn Printer.put(
  self,
  edit out: [u8],
  at: Size,
  file_line: Size,
  id: Id,
  capitals: Capitals,
  end: u8,
) -> Size {
  claim @ends_with_cell(out, result, id, capitals)

  comma_at = put_number(edit out, at, file_line)
  @put_id(edit out[comma_at..][..@layout.width + 2], id, capitals, end)
  comma_at + @layout.width + 2
}

// Does the same at the start of `out`, and more quickly, for a file line that's in decimal.
pub inline fn Printer.put_short(
  self,
  edit out: [u8],
  file_line: Digits,
  id: Id,
  capitals: Capitals,
  end: u8,
) -> Int {
  require out.size == @short_room()
  claim @ends_with_cell(out, result, id, capitals)

  comma_at = put_digits(edit out, file_line)
  @put_id(edit out[comma_at..][..@layout.width + 2], id, capitals, end)
  comma_at + @layout.width + 2
}

pub inline fn Printer.short_room(self) -> Int { 8 + @layout.width + 2 }

// Just before `stop`, `out` has a comma, the identifier's cell and one more byte.
pub spec fn Printer.ends_with_cell(self, out: [u8], stop: Int, id: Id, capitals: Capitals) -> Bool {
  start = stop - 1 - @symbols.size
  0 < start
    and stop <= out.size
    and out[start - 1] == ','
    and spells(out[start..stop - 1], @symbols, id, capitals)
}

inline fn Printer.put_id(self, edit rest: [u8], id: Id, capitals: Capitals, end: u8) {
  claim rest.size >= @symbols.size + 2 and @ends_with_cell(rest, @symbols.size + 2, id, capitals)

  rest[0] = ','
  rest[@layout.width + 1] = end

  @put_cell(edit rest[1..][..@layout.width], id, capitals)
}

inline fn Printer.put_cell(self, edit cell: [u8], id: Id, capitals: Capitals) {
  proved require cell.size == @symbols.size
  claim spells(cell, @symbols, id, capitals)

  digits = digits_of(id, capitals)
  spec wanted = range_list(0, cell.size).map(at => character_at(at, @symbols, id, capitals))
  proof window_prints(@layout.first, digits, wanted, @symbols, id, capitals)
  proof window_prints(@layout.second, digits, wanted, @symbols, id, capitals)
  put_window(edit cell, @layout.first, digits)
  put_window(edit cell, @layout.second, digits)
  for n, window in @layout.others {
    invariant every at in 0..cell.size {
      if @layout.covers(at, n) { cell[at] == wanted[at] }
    }

    proof window_prints(window, digits, wanted, @symbols, id, capitals)
    put_window(edit cell, window, digits)
  }
}

const small_digits: [u8; 16] = [
  '0', '1', '2', '3', '4', '5', '6', '7', '8', '9', 'a', 'b', 'c', 'd', 'e', 'f',
]

const bit_of_lane: Vector = [
  1, 2, 4, 8, 16, 32, 64, 128, 1, 2, 4, 8, 16, 32, 64, 128,
  1, 2, 4, 8, 16, 32, 64, 128, 1, 2, 4, 8, 16, 32, 64, 128,
]

const case_bits: [u8; 16] = [0, 0, 0, 0, 0, 0, 0, 0, 0, 0, 32, 32, 32, 32, 32, 32]

inline fn digits_of(id: Id, capitals: Capitals) -> Vector {
  claim every k in 0..lanes { result[k] == digit_at(k, id, capitals) }

  var values = [u8(0); lanes], digits = [u8(0); lanes], copies = [u8(0); lanes]
  for k in 0..id_size {
    values.store_le16(2 * k, (u16(id[k]) >> 4) | (u16(id[k]) << 8))
  }

  for k in 0..lanes / 4 {
    invariant every j in 0..4 * k { copies[j] == capitals.le_bytes()[j % 4] }

    copies.store_le32(4 * k, capitals)
  }

  prove every k in 0..lanes {
    (values[k] & 15) == if k % 2 == 0 { id[k / 2] / 16 } else { id[k / 2] % 16 }
  }

  prove every k in 0..lanes {
    ((copies[(k & 16) + k / 8] & bit_of_lane[k]) == bit_of_lane[k]) == has_bit(capitals, k)
  }

  for k in 0..lanes {
    is_capital = (copies[(k & 16) + k / 8] & bit_of_lane[k]) == bit_of_lane[k]
    digits[k] = digit_of(values[k], is_capital)
  }

  digits
}

inline fn digit_of(byte: u8, is_capital: Bool) -> u8 {
  claim result == digit_for(byte & 15, is_capital)

  value = Int(byte & 15)
  small_digits[value] ^ (if is_capital { case_bits[value] } else { 0 })
}

inline fn put_window(edit cell: [u8], window: Window, digits: Vector) {
  claim every at in 0..cell.size {
    cell[at]
      == if window.covers(at) {
        printed_by(window, digits, window.lane_of(at))
      } else {
        (old cell)[at]
      }
  }

  var characters = shuffle(digits, window.from_digits)
  for k in 0..lanes { characters[k] |= window.punctuation[k] }
  store_halves(edit cell, window.first_start, window.second_start, characters)
}

spec fn printed_by(window: Window, digits: Vector, lane: Int) -> u8 {
  require 0 <= lane < lanes

  shuffle(digits, window.from_digits)[lane] | window.punctuation[lane]
}

proof fn window_prints(
  window: Window,
  digits: Vector,
  line: [u8],
  symbols: [Symbol],
  id: Id,
  capitals: Capitals,
) {
  require window.is_for(symbols), spells(line, symbols, id, capitals)
  require every k in 0..lanes { digits[k] == digit_at(k, id, capitals) }
  claim every at in 0..line.size {
    if window.covers(at) { printed_by(window, digits, window.lane_of(at)) == line[at] }
  }
}
