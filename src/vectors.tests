// Whole numbers on both sides of each power of two, up to the largest that the lanes round.
fn edges() -> List<Int> {
  List.filled_by(50, bits => 1 << bits).flat_map(power => {
    near: List<Int> = [power - 1, power, power + 1, -power, 1 - power]
    near
  }) + [999_999_999_999_999, -999_999_999_999_999]
}

// A whole number, the halves on each side of it, and the floats next to all three.
fn around(whole: Int) -> List<F64> {
  [-0.5, 0.0, 0.5].flat_map(offset => {
    number = F64(whole) + offset
    near: List<F64> = [number.nextafter(-1e18), number, number.nextafter(1e18)]
    near
  })
}

test "the nearest whole number is read right, beside every tie and power of two" {
  for number in edges().flat_map(around) { expect is_read_right(number) }
}

type Large = Int where -1_000_000_000_000_000 <= it <= 1_000_000_000_000_000

test "the nearest whole number is read right, for any float" (number: F64, whole: Large) {
  expect is_read_right(number) and is_read_right(F64(whole) + number % 1.0)
}

test "a sum near `whole_numbers` grows by the nearest whole number, beside every tie" {
  for total in [0, 1, -1, 2, 999_999_999_999_999, -1_000_000_000_000_000] {
    for number in edges().flat_map(around) {
      expect is_added_right(whole_numbers + F64(total), number)
    }
  }
}

test "such a sum does that for any float" (total: Large, number: F64, whole: Large) {
  sum = whole_numbers + F64(total)
  expect is_added_right(sum, number) and is_added_right(sum, F64(whole) + number % 1.0)
}

type Divisor = Int where 1 <= it <= 1 << 50

test "a quotient is rounded exactly" (a: Int, b: Int, divisor: Divisor) {
  estimate = F64(a) * F64(b) / F64(divisor)
  if estimate.abs() <= max_quotient {
    (low, high) = mul_div(a, b, divisor, estimate)
    expect a.mul_div(b, divisor, :floor) == low and a.mul_div(b, divisor, :ceiling) == high
  }
}
