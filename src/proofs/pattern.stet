// What a layout has to be, and why the windows then read all of a line.
part of pattern

// The place in the line that a lane is loaded from, or stored to.
pub spec fn Window.place_of(self, lane: Int) -> Int {
  if lane < half { @first_start + lane } else { @second_start + lane - half }
}

pub spec fn Window.covers(self, at: Int) -> Bool {
  @first_start <= at < @first_start + half or @second_start <= at < @second_start + half
}

pub spec fn Window.lane_of(self, at: Int) -> Int {
  if @second_start <= at < @second_start + half {
    at - @second_start + half
  } else {
    at - @first_start
  }
}

pub spec fn Window.is_for(self, symbols: [Symbol]) -> Bool {
  every lane in 0..lanes { @has_lane_for(symbols, lane) }
}

pub spec fn Window.has_lane_for(self, symbols: [Symbol], lane: Int) -> Bool {
  0 <= lane < lanes
    and if lane < half {
      @is_set_up(symbols, 0, @first_start, lane, 0)
    } else {
      @is_set_up(symbols, half, @second_start, lane - half, half)
    }
}

// Lane `offset + k` is right for a half that starts at `start`, and whose first digit is `skipped`.
spec fn Window.is_set_up(
  self,
  symbols: [Symbol],
  offset: Int,
  start: Int,
  k: Int,
  skipped: Int,
) -> Bool {
  0 <= offset <= half
    and 0 <= k < half
    and 0 <= start <= symbols.size - half
    and @sends(symbols[start + k], offset, k, digits_before(symbols, start + k) - skipped)
    and is_source_of_digit(symbols, start, @to_digits[offset + k], skipped + k)
}

spec fn Window.sends(self, symbol: Symbol, offset: Int, k: Int, digit: Int) -> Bool {
  require 0 <= offset <= half, 0 <= k < half

  lane = offset + k
  if symbol is :literal(byte) {
    @punctuation[lane] == byte and @is_punctuation[lane] == 0xff and @from_digits[lane] == nowhere
  } else {
    @punctuation[lane] == 0
      and @is_punctuation[lane] == 0
      and 0 <= digit < half
      and @from_digits[lane] == digit
      and @to_digits[offset + digit] == k
  }
}

spec fn Window.is_like(self, other: Window, lane: Int) -> Bool {
  0 <= lane < lanes
    and @punctuation[lane] == other.punctuation[lane]
    and @is_punctuation[lane] == other.is_punctuation[lane]
    and @to_digits[lane] == other.to_digits[lane]
    and @from_digits[lane] == other.from_digits[lane]
}

spec fn is_source_of_digit(symbols: [Symbol], start: Int, source: u8, digit: Int) -> Bool {
  source == nowhere or (source < half and is_digit_number(symbols, start + source, digit))
}

spec fn is_digit_number(symbols: [Symbol], at: Int, digit: Int) -> Bool {
  0 <= at < symbols.size and symbols[at] is :digit and digits_before(symbols, at) == digit
}

pub spec fn Layout.is_for(self, symbols: [Symbol]) -> Bool {
  @width == symbols.size
    and digits_before(symbols, symbols.size) == digit_count
    and @first.is_for(symbols)
    and @second.is_for(symbols)
    and (every window in @others { window.is_for(symbols) })
    and every at in 0..symbols.size { @covers(at, @others.size) }
}

// A place is in one of the first two windows, or one of `count` others.
pub spec fn Layout.covers(self, at: Int, count: Int) -> Bool {
  @first.covers(at)
    or @second.covers(at)
    or any n in 0..min(count, @others.size) { @others[n].covers(at) }
}

// Where a digit is among the first `end` symbols.
spec fn place_of_digit(symbols: [Symbol], digit: Int, end: Int) -> Int {
  require 0 <= end <= symbols.size
  claim if 0 <= digit < digits_before(symbols, end) { is_digit_number(symbols, result, digit) }
  claim every at in 0..end {
    if is_digit_number(symbols, at, digit) { at == result and digit < digits_before(symbols, end) }
  }

  if end == 0 {
    -1
  } else if is_digit_number(symbols, end - 1, digit) {
    end - 1
  } else {
    place_of_digit(symbols, digit, end - 1)
  }
}

spec fn digit_place(symbols: [Symbol], digit: Int) -> Int {
  place_of_digit(symbols, digit, symbols.size)
}

spec fn digit_in(line: [u8], symbols: [Symbol], digit: Int) -> u8 {
  line.get(digit_place(symbols, digit)) else 0
}

spec fn is_punctuated_at(line: [u8], symbols: [Symbol], at: Int) -> Bool {
  if symbols.get(at) is some(:literal(byte)) { line.get(at) == byte } else { true }
}

spec fn is_zero(vector: Vector) -> Bool {
  every k in 0..lanes { vector[k] == 0 }
}

proof fn digits_decide(line: [u8], symbols: [Symbol], digits: Vector) {
  require line.size == symbols.size, digits_before(symbols, symbols.size) == digit_count
  require every k in 0..lanes { digits[k] == digit_in(line, symbols, k) }
  claim every at, symbol in symbols {
    if symbol is :digit {
      digits_before(symbols, at) < lanes and line[at] == digits[digits_before(symbols, at)]
    }
  }

  claim fits(line, symbols)
    == ((every at in 0..symbols.size { is_punctuated_at(line, symbols, at) })
      and every k in 0..lanes { is_hexadecimal(digits[k]) })
}

proof fn halves_have_the_same_digits(symbols: [Symbol], middle: Size) {
  require middle <= symbols.size
  claim every at in 0..middle + 1 {
    digits_before(symbols[..middle], at) == digits_before(symbols, at)
  }

  claim every at in 0..symbols.size - middle + 1 {
    digits_before(symbols[middle..], at)
      == digits_before(symbols, middle + at) - digits_before(symbols, middle)
  }
}

proof fn mistake_is_noted(earlier: u8, found: u8, wanted: u8, mask: u8) {
  require mask == 0 or mask == 0xff
  claim ((earlier | ((found ^ wanted) & mask)) == 0)
    == (earlier == 0 and (mask == 0 or found == wanted))
}
