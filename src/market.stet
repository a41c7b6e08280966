// Every currency's rate on each of the lots' dates, for lanes to look up.
import ./catalog { Catalog, Currency }
import ./factory { Factory }
import ./lots
import ./money { max_lot_cents }
import ./precision { has_digits }
import ./vectors { Floats, Ints, Lane, floats_round_to_nearest, lanes }

pub type Market {
  days: List<Int>,
  rates: List<Int>,  // In hundred-millionths, by currency and then date. A missing one is 0.

  // By currency: the most bits that a rate's digits need, and whether any lot's sale value or own
  // cost is in it.
  pub readonly digit_bits: List<Int>,
  pub readonly is_in_lots: List<Bool>,
}

pub spec fn Market.quote(self, currency: Int, date: Int) -> Int {
  @rates.get(currency * @days.size + date) else 0
}

pub spec fn Market.day(self, date: Int) -> Int? { @days.get(date) }

// That date is this day, and has the catalog's rates for it.
pub spec fn Market.quotes(self, catalog: Catalog, date: Int, day: Int) -> Bool {
  @day(date) == day
    and @digit_bits.size == @is_in_lots.size == catalog.currencies.size
    and every number, currency in catalog.currencies {
      @quote(number, date) == rate_of(currency, day)
        and has_digits(rate_of(currency, day), @digit_bits[number])
    }
}

pub fn rate_of(currency: Currency, day: Int) -> Int {
  claim never panics

  currency.rates.on(day)?.units else 0
}

pub fn Market.new(plant: Factory) -> Market {
  claim every number, date in plant.lots.dates {
    result.quotes(plant.catalog, number, date.day_number())
  }

  claim every block in plant.lots.blocks {
    every currency in block.currencies { result.is_in_lots.get(currency) == true }
  }

  days = plant.lots.dates.map(date => Int(date.day_number()))
  var rates = List<Int>(), digit_bits = List<Int>()
  for done, currency in plant.catalog.currencies {
    invariant rates.size == done * days.size and digit_bits.size == done
    invariant every number in 0..done {
      every date, day in days {
        number * days.size + date < rates.size
          and rates[number * days.size + date] == rate_of(plant.catalog.currencies[number], day)
          and has_digits(rate_of(plant.catalog.currencies[number], day), digit_bits[number])
      }
    }

    quoted = days.map(day => rate_of(currency, day))
    digit_bits.push(most_digit_bits(quoted))
    rates.append(quoted)
  }

  var is_in_lots = List.filled(digit_bits.size, false)
  for block in plant.lots.blocks { lots.mark(block.currencies, edit is_in_lots) }

  Market { days, rates, digit_bits, is_in_lots }
}

fn most_digit_bits(rates: [Int]) -> Int {
  claim every rate in rates { has_digits(rate, result) }

  var most = 0
  for rate in rates {
    bits = precision.digit_bits(rate)

    most = max(most, bits)
  }

  most
}

pub inline fn Market.rate(self, currency: Int, date: Int) -> Int {
  claim result == @quote(currency, date)

  @rates[currency * @days.size + date]
}

pub inline fn Market.day_numbers(self, dates: Ints) -> Ints {
  claim every k: Lane { @day(dates[k]) == result[k] }

  vectors.looked_up(dates, @days)
}

// Each lot's units times its rate.
pub inline fn Market.scale(self, currency: Int, dates: Ints, units: Floats) -> Floats {
  claim every k: Lane {
    identical(result[k], units[k] * float_rate(@quote(currency, dates[k])))
  }

  rates = vectors.looked_up(dates, @rates.chunk(currency, @days.size))
  var scale = [0.0; lanes]
  for k in 0..lanes { scale[k] = units[k] * float_rate(rates[k]) }
  scale
}

// In cents of the home currency, rounded down and up.
pub inline fn Market.convert(
  self,
  hundredths: Ints,
  currencies: Ints,
  dates: Ints,
) -> (Floats, Floats) {
  claim every k: Lane {
    is_converted(hundredths[k], @quote(currencies[k], dates[k]), result.0[k], result.1[k])
  }

  var rates = [0; lanes], lows = [0.0; lanes], highs = [0.0; lanes]
  for k in 0..lanes { rates[k] = @rate(currencies[k], dates[k]) }

  for k in 0..lanes { (lows[k], highs[k]) = converted(hundredths[k], rates[k]) }

  (lows, highs)
}

pub spec fn is_converted(hundredths: Int, rate: Int, low: F64, high: F64) -> Bool {
  exact = hundredths * rate
  if floats_round_to_nearest()
      and hundredths >= 0
      and rate > 0
      and 0 <= exact <= max_lot_cents * 100_000_000 {
    low == F64(exact / 100_000_000) and high == F64((exact + 99_999_999) / 100_000_000)
  } else {
    true
  }
}

inline fn converted(hundredths: Int, rate: Int) -> (F64, F64) {
  claim is_converted(hundredths, rate, result.0, result.1)

  estimate = F64(hundredths) * float_rate(rate) * 1e-8
  (low, high) = vectors.mul_div(hundredths, rate, 100_000_000, estimate)
  proof if floats_round_to_nearest()
      and hundredths >= 0
      and rate > 0
      and hundredths * rate <= max_lot_cents * 100_000_000 {
    estimate_is_near(hundredths, rate, hundredths * rate / 100_000_000)
  }

  is_exact = estimate < vectors.max_quotient
  (if is_exact { F64(low) } else { estimate }, if is_exact { F64(high) } else { estimate })
}

proof fn estimate_is_near(hundredths: Int, rate: Int, quotient: Int) {
  spec estimate = F64(hundredths) * F64(rate) * 1e-8

  require floats_round_to_nearest(),
    0 <= hundredths <= Int.max_value(),
    1 <= rate <= Int.max_value()
  require 0 <= quotient <= max_lot_cents,
    quotient * 100_000_000 <= hundredths * rate < (quotient + 1) * 100_000_000

  claim estimate < vectors.max_quotient
    and vectors.is_within_one(vectors.nearest_int(estimate), hundredths * rate, 100_000_000)

  prove 0.0 <= estimate <= F64(quotient) + 2.0
  vectors.nearest_is_near(estimate)
  nearest_is_within_one(hundredths, rate, vectors.nearest_int(estimate))
}

proof fn nearest_is_within_one(hundredths: Int, rate: Int, nearest: Int) {
  require 0 <= hundredths <= Int.max_value(),
    1 <= rate <= Int.max_value(),
    -1 <= nearest <= max_lot_cents + 3
  require F64(nearest) - 0.5 <= F64(hundredths) * F64(rate) * 1e-8 <= F64(nearest) + 0.5
  claim (nearest - 1) * 100_000_000 < hundredths * rate < (nearest + 1) * 100_000_000
}

// A missing rate makes the lot's amounts too large.
pub inline fn float_rate(rate: Int) -> F64 {
  if rate == 0 { F64.infinity() } else { F64(rate) }
}
