// Quantities and costs that are finer than a cent. Each is kept as a lower and an upper bound, so
// that it can be rounded against the lot once we know whether it's foreign.
import ./money { Bounds, Share, hundred_percent, max_lot_cents }

pub const trillion = 1_000_000_000_000

// The bounds are in trillionths. They're equal unless a step has needed more than 12 places.
pub data Fine { low: i128, high: i128 } where 0 <= low <= high

pub type SixPlaces = Decimal(6)
pub type EightPlaces = Decimal(8)

// A quantity or a price.
pub type Factor = SixPlaces where it > 0, "must be above 0"

// What one unit of a currency is worth in the home currency.
pub type Rate = EightPlaces where it > 0, "must be above 0"

pub data TooLarge {}

pub fn Fine.one() -> Fine { Fine { low: trillion, high: trillion } }

pub fn Fine.of_hundredths(hundredths: Int) -> Fine {
  require hundredths >= 0
  claim result.low == result.high and result.low * 100 == hundredths * trillion

  trillionths = i128(hundredths) * (trillion / 100)
  Fine { low: trillionths, high: trillionths }
}

pub fn Fine.plus(self, other: Fine) -> Fine {
  claim if succeeds {
    result.low == @low + other.low and result.high == @high + other.high
  }

  high = @high.checked_add(other.high) else fail TooLarge {}
  Fine { low: @low + other.low, high }
}

pub fn Fine.times(self, factor: Factor) -> Fine {
  claim if succeeds { is_floor(result.low, @low * factor.units, 1_000_000) }
  claim if succeeds { is_ceiling(result.high, @high * factor.units, 1_000_000) }

  low = @low.mul_div(factor.units, 1_000_000, :floor) else fail TooLarge {}
  high = @high.mul_div(factor.units, 1_000_000, :ceiling) else fail TooLarge {}
  Fine { low, high }
}

// Trillionths times a price's millionths and a share's basis points make this many to a trillionth.
pub const per_trillionth = 10_000_000_000

// What a share of this quantity costs. It's only rounded once.
pub fn Fine.priced(self, price: Factor, share: Share) -> Fine {
  claim if succeeds {
    is_floor(result.low, @low * (price.units * share), per_trillionth)
  }

  claim if succeeds {
    is_ceiling(result.high, @high * (price.units * share), per_trillionth)
  }

  // This gives the same bounds, and is quicker with its smaller numbers.
  if share == hundred_percent { return @times(price) }

  scale = i128(price.units) * share
  low = @low.mul_div(scale, per_trillionth, :floor) else fail TooLarge {}
  high = @high.mul_div(scale, per_trillionth, :ceiling) else fail TooLarge {}
  Fine { low, high }
}

// Trillionths times a rate's hundred-millionths make this many to a cent.
pub const per_cent = 1_000_000_000_000_000_000

// The cost of `count` of these in the home currency.
pub inline fn Fine.in_cents(self, count: Int, rate: Rate) -> Bounds {
  require count >= 1
  claim if succeeds { is_floor(result.low, @low * (count * rate.units), per_cent) }
  claim if succeeds {
    is_ceiling(result.high, @high * (count * rate.units), per_cent)
  }

  claim fails == (@high * (count * rate.units) > max_lot_cents * per_cent)

  scale = i128(count) * rate.units
  most = @high.checked_mul(scale) else fail TooLarge {}
  if most > i128(max_lot_cents) * per_cent { fail TooLarge {} }

  // The bounds nearly always fall in the same cent, and then one slow division is enough.
  whole = most / per_cent
  least = @low * scale
  low = if least >= whole * per_cent { whole } else { least / per_cent }
  Bounds { low: Int(low), high: Int(whole) + Int(most > whole * per_cent) }
}

// The cents that it comes to at a rate of 0.00000001, as a float for the lanes to work with.
// It converts the two halves, since the prover doesn't know how a whole i128 is rounded.
pub fn cents(trillionths: i128) -> F64 {
  high = Int.of(trillionths >> 62) else return F64(trillionths) / 1e18
  cents_of_halves(high, Int(trillionths & ((1 << 62) - 1)))
}

pub fn cents_of_halves(high: Int, low: Int) -> F64 { (F64(high) * F64(1 << 62) + F64(low)) / 1e18 }

pub spec fn is_floor(rounded: Int, numerator: Int, denominator: Int) -> Bool {
  rounded * denominator <= numerator < (rounded + 1) * denominator
}

spec fn is_ceiling(rounded: Int, numerator: Int, denominator: Int) -> Bool {
  (rounded - 1) * denominator < numerator <= rounded * denominator
}
