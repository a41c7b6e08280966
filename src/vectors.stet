// Lots are handled in batches, with one lot in each lane of a vector.

pub const lanes = 16

pub type Floats = [F64; lanes]
pub type Ints = [Int; lanes]

pub type Lane = Int where 0 <= it < lanes

// How many lanes of a batch are in use. The rest repeat the last of those.
pub type Count = Int where 1 <= it <= lanes

pub spec fn has_lane(lane_bits: u16, k: Lane) -> Bool { ((u64(lane_bits) >> k) & 1) == 1 }

// The numbers from `first` on, stopping at the one before `end`.
pub inline fn counting(first: Size, end: Size) -> Ints {
  var numbers = [0; lanes]
  for k in 0..lanes { numbers[k] = min(first + k, end - 1) }
  numbers
}

// The first items, of which there has to be at least one.
pub inline fn leading(items: [u32]) -> Ints {
  var numbers = [0; lanes]
  if items.size >= lanes {
    for k in 0..lanes { numbers[k] = items[k] }
  } else {
    for k in 0..lanes { numbers[k] = items[min(k, items.size - 1)] }
  }

  numbers
}

pub inline fn looked_up(numbers: Ints, list: [Int]) -> Ints {
  var found = [0; lanes]
  for k in 0..lanes { found[k] = list[numbers[k]] }
  found
}

pub inline fn larger(a: F64, b: F64) -> F64 {
  if a > b { a } else { b }
}

pub inline fn smaller(a: F64, b: F64) -> F64 {
  if a < b { a } else { b }
}

pub inline fn to_floats(numbers: Ints) -> Floats {
  var floats = [0.0; lanes]
  for k in 0..lanes { floats[k] = F64(numbers[k]) }
  floats
}

// Within 2^51 of this, floats are exactly 1 apart. So adding to it rounds to a whole number.
pub const whole_numbers = F64(3 << 51)

// The nearest whole number, if the float is within 2^51 of zero. It's read from the float's own
// bits, since AVX2 has no instruction for the conversion.
pub inline fn nearest_int(number: F64) -> Int {
  Int.wrap((number + whole_numbers).bits() -% whole_numbers.bits())
}

// The prover takes the worst case of each rounding, so it can't tell that adding `whole_numbers`
// rounds to the nearest. The claims about the lanes suppose that it does, and vectors.tests tries
// it.
pub spec fn floats_round_to_nearest() -> Bool {
  opaque
  (every number: F64 { is_read_right(number) }) and every sum: F64 {
    every number: F64 { is_added_right(sum, number) }
  }
}

pub fn is_added_right(sum: F64, number: F64) -> Bool {
  if not (5.6e15 <= sum <= 7.9e15 and -1e15 <= number <= 1e15) { return true }
  if not (4.5e15 <= sum + number <= 9e15) { return false }
  added = Int(sum + number) - Int(sum)
  sum + number == F64(Int(sum + number)) and F64(added - 1) + 0.5 <= number <= F64(added + 1) - 0.5
}

pub fn is_read_right(number: F64) -> Bool {
  if not (-1e15 <= number <= 1e15) { return true }
  nearest = nearest_int(number)
  -(1 << 50) <= nearest <= 1 << 50 and F64(nearest) - 0.5 <= number <= F64(nearest) + 0.5
}

pub proof fn nearest_is_near(number: F64) {
  spec nearest = nearest_int(number)

  require floats_round_to_nearest(), -1e15 <= number <= 1e15

  claim -(1 << 50) <= nearest <= 1 << 50 and F64(nearest) - 0.5 <= number <= F64(nearest) + 0.5
}

pub proof fn sum_is_near(sum: F64, number: F64) {
  require floats_round_to_nearest()
  claim is_added_right(sum, number)
}

pub proof fn whole_is_kept(number: F64, whole: Int) {
  require floats_round_to_nearest(), 0 <= whole <= 1 << 49, number == F64(whole)
  claim nearest_int(number) == whole

  nearest_is_near(number)
}

pub const max_quotient = 500_000_000_000_000.0

// Returns `a * b / divisor` rounded down and up. They're exact if it's within `max_quotient` of
// zero. The floats are then out by less than 1, so the remainder fits even if the products wrap.
pub inline fn mul_div(a: Int, b: Int, divisor: Int, estimate: F64) -> (Int, Int) {
  claim if is_within_one(nearest_int(estimate), a * b, divisor) {
    result.0 * divisor <= a * b < result.0 * divisor + divisor
      and result.1 * divisor - divisor < a * b <= result.1 * divisor
  }

  nearest = nearest_int(estimate)
  remainder = a *% b -% nearest *% divisor

  // The products may wrap, but their difference is less than the divisor.
  prove if is_within_one(nearest, a * b, divisor) { remainder == a * b - nearest * divisor }
  (nearest -% Int(remainder < 0), nearest +% Int(remainder > 0))
}

pub spec fn is_within_one(quotient: Int, dividend: Int, divisor: Int) -> Bool {
  -(1 << 50) <= quotient <= 1 << 50
    and divisor <= 1 << 50
    and -divisor < dividend - quotient * divisor < divisor
}

expect counting(5, 8)[..4] == [5, 6, 7, 7]
expect leading([9, 4])[..4] == [9, 4, 4, 4]
