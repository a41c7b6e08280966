// Lots are handled in batches, with one lot in each lane of a vector.

pub const lanes = 16

pub type Floats = [F64; lanes]
pub type Ints = [Int; lanes]

// How many lanes of a batch are in use. The rest repeat the last of those.
pub type Count = Int where 1 <= it <= lanes

// The numbers from `first` on, stopping at the one before `end`.
pub inline fn counting(first: Size, end: Size) -> Ints {
  var numbers = [0; lanes]
  for k in 0..lanes { numbers[k] = min(first + k, end - 1) }
  numbers
}

// The first items, of which there has to be at least one.
pub inline fn leading(items: [u32]) -> Ints {
  var numbers = [0; lanes]
  if items.size >= lanes {
    for k in 0..lanes { numbers[k] = items[k] }
  } else {
    for k in 0..lanes { numbers[k] = items[min(k, items.size - 1)] }
  }

  numbers
}

pub inline fn looked_up(numbers: Ints, list: [Int]) -> Ints {
  var found = [0; lanes]
  for k in 0..lanes { found[k] = list[numbers[k]] }
  found
}

pub inline fn larger(a: F64, b: F64) -> F64 {
  if a > b { a } else { b }
}

pub inline fn smaller(a: F64, b: F64) -> F64 {
  if a < b { a } else { b }
}

pub inline fn to_floats(numbers: Ints) -> Floats {
  var floats = [0.0; lanes]
  for k in 0..lanes { floats[k] = F64(numbers[k]) }
  floats
}

// Within 2^51 of this, floats are exactly 1 apart. So adding to it rounds to a whole number.
pub const whole_numbers = F64(3 << 51)

// The nearest whole number, if the float is within 2^51 of zero. It's read from the float's own
// bits, since AVX2 has no instruction for the conversion.
pub inline fn nearest_int(number: F64) -> Int {
  Int.wrap((number + whole_numbers).bits() -% whole_numbers.bits())
}

pub const max_quotient = 500_000_000_000_000.0

// Returns `a * b / divisor` rounded down and up. They're exact if it's within `max_quotient` of
// zero. The floats are then out by less than 1, so the remainder fits even if the products wrap.
pub inline fn mul_div(a: Int, b: Int, divisor: Int, estimate: F64) -> (Int, Int) {
  nearest = nearest_int(estimate)
  remainder = a *% b -% nearest *% divisor
  (nearest -% Int(remainder < 0), nearest +% Int(remainder > 0))
}

type Divisor = Int where 1 <= it <= 1 << 50

test "a quotient is rounded exactly" (a: Int, b: Int, divisor: Divisor) {
  estimate = F64(a) * F64(b) / F64(divisor)
  if estimate.abs() <= max_quotient {
    (low, high) = mul_div(a, b, divisor, estimate)
    expect a.mul_div(b, divisor, :floor) == low and a.mul_div(b, divisor, :ceiling) == high
  }
}

expect counting(5, 8)[..4] == [5, 6, 7, 7]
expect leading([9, 4])[..4] == [9, 4, 4, 4]
