// Line numbers in decimal.

// A positive number below `short_limit`. Each byte has the value of a digit, and the lowest byte
// has the first of the eight.
pub type Digits = u64
pub const short_limit = 100_000_000

// Returns how many bytes the number took. This writes eight, whatever its size.
pub inline fn put_digits(edit out: [u8], digits: Digits) -> Int {
  require digits != 0

  zeros = digits.trailing_zeros() / 8
  out.store_le64(0, (digits | 0x3030_3030_3030_3030) >> (8 * zeros))
  8 - zeros
}

// `put_number` never writes more bytes than this.
pub const max_number_size = "{Size.largest()}".size

// Returns where the number ends. This writes at least eight bytes.
pub inline fn put_number(edit out: [u8], at: Size, number: Size) -> Size {
  if number >= short_limit { return put_long_number(edit out, at, number) }

  digits = u64(four_digits[number / 10_000]) | (u64(four_digits[number % 10_000]) << 32)
  at + put_digits(edit out[at..], digits)
}

const four_digits: List<u32> = List.filled_by(10_000, n => {
  u32((n / 1000) | ((n / 100 % 10) << 8) | ((n / 10 % 10) << 16) | ((n % 10) << 24))
})

fn put_long_number(edit out: [u8], at: Size, number: Size) -> Size {
  text = "{number}"
  out[at..at + text.size].copy_from(text)
  at + text.size
}

const group_size = 8

// Each number has to be below `short_limit`.
pub simd fn digits_of_each(numbers: [u32]) -> List<Digits> {
  var all = List<Digits>()
  all.reserve_exact(numbers.size + group_size)
  for n in 0..numbers.size / group_size { all.extend(split_group(numbers.chunk(n, group_size))) }

  var last = [u32(0); group_size]
  last[..numbers.size - all.size].copy_from(numbers[all.size..])
  all.extend(split_group(last))
  all.truncate(numbers.size)
  all
}

// Splits each number in two, three times over.
inline fn split_group(numbers: [u32]) -> [Digits; group_size] {
  require numbers.size == group_size

  var fours = [u8(0); 32], twos = [u8(0); 32], ones = [u8(0); 64], digits = [u64(0); group_size]
  for k in 0..group_size {
    fours.store_le32(4 * k, (numbers[k] / 10_000) | ((numbers[k] % 10_000) << 16))
  }

  for k in 0..16 {
    four = fours.load_le16(2 * k)
    twos.store_le16(2 * k, (four / 100) | ((four % 100) << 8))
  }

  for k in 0..32 {
    two = u16(twos[k])
    ones.store_le16(2 * k, (two / 10) | ((two % 10) << 8))
  }

  for k in 0..group_size { digits[k] = ones.load_le64(8 * k) }
  digits
}
