// Every currency's rate on each of the lots' dates, for lanes to look up.
import ./factory { Factory }
import ./recipe
import ./vectors { Floats, Ints, lanes }

pub type Market {
  days: List<Int>,
  rates: List<Int>,  // In hundred-millionths, by currency and then date. A missing one is 0.

  // By currency: the most bits that a rate's digits need, and whether any lot's sale value or own
  // cost is in it.
  pub readonly digit_bits: List<Int>,
  pub readonly is_in_lots: List<Bool>,
}

pub fn Market.new(plant: Factory) -> Market {
  days = plant.lots.dates.map(date => Int(date.day_number()))
  var rates = List<Int>(), digit_bits = List<Int>()
  for currency in plant.catalog.currencies {
    quoted = days.map(day => currency.rates.on(day)?.units else 0)
    digit_bits.push(quoted.map(rate => Int(recipe.digit_bits(rate))).max() else 0)
    rates.append(quoted)
  }

  var is_in_lots = List.filled(digit_bits.size, false)
  for block in plant.lots.blocks {
    for currency in block.currencies { is_in_lots[currency] = true }
  }

  Market { days, rates, digit_bits, is_in_lots }
}

pub inline fn Market.rate(self, currency: Int, date: Int) -> Int {
  @rates[currency * @days.size + date]
}

pub inline fn Market.day_numbers(self, dates: Ints) -> Ints { vectors.looked_up(dates, @days) }

// Each lot's units times its rate.
pub inline fn Market.scale(self, currency: Int, dates: Ints, units: Floats) -> Floats {
  rates = vectors.looked_up(dates, @rates.chunk(currency, @days.size))
  var scale = [0.0; lanes]
  for k in 0..lanes { scale[k] = units[k] * float_rate(rates[k]) }
  scale
}

// In cents of the home currency, rounded down and up.
pub inline fn Market.convert(
  self,
  hundredths: Ints,
  currencies: Ints,
  dates: Ints,
) -> (Floats, Floats) {
  var rates = [0; lanes], lows = [0.0; lanes], highs = [0.0; lanes]
  for k in 0..lanes { rates[k] = @rate(currencies[k], dates[k]) }

  for k in 0..lanes {
    estimate = F64(hundredths[k]) * float_rate(rates[k]) * 1e-8
    (low, high) = vectors.mul_div(hundredths[k], rates[k], 100_000_000, estimate)
    lows[k] = if estimate < vectors.max_quotient { F64(low) } else { estimate }
    highs[k] = if estimate < vectors.max_quotient { F64(high) } else { estimate }
  }

  (lows, highs)
}

// A missing rate makes the lot's amounts too large.
inline fn float_rate(rate: Int) -> F64 {
  if rate == 0 { F64.infinity() } else { F64(rate) }
}
