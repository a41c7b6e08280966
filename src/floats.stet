// Facts about floats that hold whole numbers.

pub spec fn is_whole(number: F64, whole: Int) -> Bool {
  -(1 << 52) <= whole <= 1 << 52 and number == F64(whole)
}

pub proof fn add_exactly(x: F64, a: Int, y: F64, b: Int) {
  require is_whole(x, a), is_whole(y, b)
  claim x + y == F64(a + b) and x - y == F64(a - b)

  prove F64(a) + F64(b) == F64(a + b)
  prove F64(a) - F64(b) == F64(a - b)
}
