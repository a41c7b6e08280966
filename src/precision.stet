// How precise a number is. The lanes work in floats, and can trust those more with few digits.

// How many bits a number needs, without the zeros at its end.
pub fn digit_bits(number: Int) -> u8 {
  require number >= 0
  claim never panics
  claim terminates
  claim has_digits(number, result)

  var digits = number
  spec var zeros = 0
  while digits != 0 and digits % 10 == 0 {
    decreases digits

    digits /= 10
    spec zeros += 1
  }

  bits = u8(u64(digits).bit_width())
  prove Digits { value: digits, zeros }.make(number, bits)
  bits
}

// It's 128 for a number that's negative or doesn't fit in an Int.
pub fn wide_digit_bits(number: i128) -> u8 {
  claim never panics
  claim result == 128 or has_digits(number, result)

  if Int.of(number) is some(narrow) and narrow >= 0 { digit_bits(narrow) } else { 128 }
}

pub spec data Digits { value: Int, zeros: Int }

pub spec fn Digits.make(self, number: Int, bits: Int) -> Bool {
  bits >= 0 and @zeros >= 0 and 0 <= @value < 1 << bits and @value * 10.power(@zeros) == number
}

pub spec fn has_digits(number: Int, bits: Int) -> Bool {
  any digits: Digits { digits.make(number, bits) }
}

expect [0, 1, 1000, 25_500, 256].map(digit_bits) == [0, 1, 1, 8, 9]
