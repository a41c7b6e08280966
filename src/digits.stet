// Writes numbers in lanes, as words of 8 characters. A word's first character is its lowest byte.
import ./vectors { Ints, lanes }

pub type Words = [u64; lanes]

pub const zeros: u64 = 0x3030_3030_3030_3030

// Returns the quotients, and leaves the remainders. No number is negative.
pub inline fn divide(edit numbers: Ints, divisor: Int) -> Ints {
  require divisor >= 100_000

  var quotients = [0; lanes]
  for k in 0..lanes {
    estimate = F64(numbers[k]) * (1.0 / F64(divisor))
    quotients[k] = vectors.mul_div(numbers[k], 1, divisor, estimate).0
    numbers[k] = numbers[k] -% quotients[k] *% divisor
  }

  quotients
}

// The digits' values, for a number below 100 million. It's cut into two halves, four pairs and then
// eight digits, with each division done by multiplying.
pub inline fn eight_digits(number: Int) -> u64 {
  whole = u64(u32.wrap(number))
  front = (whole * 109_951_163) >> 40
  halves = front | ((whole -% front * 10_000) <<% 32)
  hundreds = ((halves *% 5243) >> 19) & 0x0000_007f_0000_007f
  pairs = hundreds | ((halves -% hundreds * 100) <<% 16)
  tens = ((pairs *% 103) >> 10) & 0x000f_000f_000f_000f
  tens | ((pairs -% tens * 10) <<% 8)
}

// How many digits a number below 100 million has. 0 has none.
pub inline fn count(number: Int) -> Int {
  Int(number > 0)
    + Int(number > 9)
    + Int(number > 99)
    + Int(number > 999)
    + Int(number > 9999)
    + Int(number > 99_999)
    + Int(number > 999_999)
    + Int(number > 9_999_999)
}

// Up to 8 characters in each lane.
pub data Scraps { words: Words = [0; lanes], sizes: [u8; lanes] = [0; lanes] }

// Keeps the word's last characters.
pub inline fn Scraps.set(edit self, lane: Int, word: u64, size: Int) {
  @words[lane] = word >> ((64 - 8 * size) & 63)
  @sizes[lane] = u8(size)
}

// May spoil the 8 bytes after it.
pub inline fn Scraps.write(self, lane: Int, edit out: [u8], edit at: Int) {
  out.store_le64(at, @words[lane])
  at += @sizes[lane]
}

type Small = Int where 0 <= it < 100_000_000

test "a number's digits are those that it prints with" (number: Small, less: Bool) {
  tried = if less { 99_999_999 - number } else { Int(number) }
  expect (eight_digits(tried) | zeros).le_bytes()[..] == tried.zero_pad(8).bytes
  expect max(count(tried), 1) == "{tried}".size
}
