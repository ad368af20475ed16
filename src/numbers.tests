fn printed(numbers: [u32]) -> List<Text> {
  digits_of_each(numbers).map(digits => {
    var out = [u8(0); 8]
    size = put_digits(edit out, digits)
    out[..size].utf8_lossy()
  })
}

test "a batch of numbers is printed as each would be" (drawn: List<u32>) {
  var numbers = drawn.map(number => number % (short_limit - 1) + 1)
  for zeros in 0..8 {
    numbers.extend([u32(10.pow(zeros)), u32(10.pow(zeros + 1) - 1)])
  }

  expect printed(numbers) == numbers.map(number => "{number}")
}
