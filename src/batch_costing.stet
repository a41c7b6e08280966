// Costs a batch of one product's lots, with a lot in each lane, and gives `costing.cost`'s answers.
//
// The parts are rounded and added up twice in floats, from costs just above and just below the
// exact ones. If the two sums agree, they're right. If not, that lane's sum is worked out exactly.
part proofs/batch_costing

import masks
import ./catalog { Catalog, home_currency }
import ./costing { Costing, part_cents }
import ./fine { EightPlaces, TooLarge }
import ./floats
import ./lots { Batch, Block }
import ./market { Market }
import ./money { Bounds, max_lot_cents }
import ./products { Material, Product, Purchases }
import ./recipe { Recipe, Run }
import ./rules { Sums, Totals }
import ./vectors {
  Floats, Ints, Lane, floats_round_to_nearest, has_lane, lanes, nearest_int, whole_numbers,
}

// A Totals in each lane, in whole cents.
pub data Amounts {
  sale_low: Floats = [0.0; lanes],
  sale_high: Floats = [0.0; lanes],
  foreign: Floats = [0.0; lanes],
  regional: Floats = [0.0; lanes],
  own: Floats = [0.0; lanes],
}

pub spec fn Amounts.sums(self, k: Lane) -> Sums {
  Sums {
    sale_low: whole_cents(@sale_low[k]),
    sale_high: whole_cents(@sale_high[k]),
    foreign: whole_cents(@foreign[k]),
    regional: whole_cents(@regional[k]),
    own: whole_cents(@own[k]),
  }
}

pub spec fn whole_cents(amount: F64) -> Int {
  if 0.0 <= amount <= 1e15 { Int(amount) } else { 0 }
}

pub spec fn is_cents(amount: F64, cents: Int) -> Bool {
  0 <= cents <= max_lot_cents and amount == F64(cents)
}

// The lane has exactly these amounts, which are within the limit.
pub spec fn Amounts.has(self, k: Lane, sums: Sums) -> Bool {
  is_cents(@sale_low[k], sums.sale_low)
    and is_cents(@sale_high[k], sums.sale_high)
    and is_cents(@foreign[k], sums.foreign)
    and is_cents(@regional[k], sums.regional)
    and is_cents(@own[k], sums.own)
    and sums.sale_low <= sums.sale_high
}

pub spec fn Amounts.is_whole(self, k: Lane) -> Bool { @has(k, @sums(k)) }

pub proof fn amounts_are_read(amounts: Amounts, k: Lane) {
  spec sums = amounts.sums(k)

  require floats_round_to_nearest(), amounts.is_whole(k)

  claim nearest_int(amounts.sale_low[k]) == sums.sale_low
    and nearest_int(amounts.sale_high[k]) == sums.sale_high
  claim nearest_int(amounts.foreign[k]) == sums.foreign
    and nearest_int(amounts.regional[k]) == sums.regional
  claim nearest_int(amounts.own[k]) == sums.own

  vectors.whole_is_kept(amounts.sale_low[k], sums.sale_low)
  vectors.whole_is_kept(amounts.sale_high[k], sums.sale_high)
  vectors.whole_is_kept(amounts.foreign[k], sums.foreign)
  vectors.whole_is_kept(amounts.regional[k], sums.regional)
  vectors.whole_is_kept(amounts.own[k], sums.own)
}

pub fn Amounts.lane(self, k: Lane) -> Totals {
  claim if floats_round_to_nearest() and @is_whole(k) { result.sums() == @sums(k) }

  proof if floats_round_to_nearest() and @is_whole(k) { amounts_are_read(self, k) }
  Totals {
    sale: Bounds { low: nearest_int(@sale_low[k]), high: nearest_int(@sale_high[k]) },
    foreign: nearest_int(@foreign[k]),
    regional: nearest_int(@regional[k]),
    own: nearest_int(@own[k]),
  }
}

pub data Exposure { amounts: Amounts, currency: Size }

// The exposures are in order of their currencies, and leave out the home one.
pub data Costs { totals: Amounts = Amounts {}, exposures: List<Exposure> = [] }

// Has a bit for each lane that may lack a rate or be too large, and so has to be costed plainly.
pub inline fn Costs.doubtful(self) -> u16 {
  limit = F64(max_lot_cents)
  masks.bitmask_x16(k => {
    not ((@totals.sale_high[k] < limit)
      & (@totals.foreign[k] < limit)
      & (@totals.regional[k] < limit)
      & (@totals.own[k] < limit))
  })
}

pub simd fn cost(
  market: Market,
  product: Product,
  made_of: Recipe,
  block: Block,
  lots: [u32],
  edit costs: Costs,
) {
  batch = block.batch(vectors.leading(lots))
  days = market.day_numbers(batch.dates)
  var all_units = 0
  for k in 0..lanes { all_units |= batch.units[k] }
  units = vectors.to_floats(batch.units)

  (sale_low, sale_high) = market.convert(batch.sales, batch.sale_currencies, batch.dates)
  (own, _) = market.convert(batch.own_costs, batch.own_currencies, batch.dates)
  var all_foreign = [0.0; lanes], all_regional = [0.0; lanes], number = 0, exposed = 0

  for currency, is_in_lots in market.is_in_lots {
    is_bought = number < made_of.baskets.size and made_of.baskets[number].currency == currency
    if not is_bought and not is_in_lots { continue }

    var regional = Sum {}, foreign = Sum {}
    if is_bought {
      scale = market.scale(currency, batch.dates, units)
      spare_bits = exact_bits - u64(all_units).bit_width() - market.digit_bits[currency]
      basket = made_of.baskets[number]
      regional = add_up(made_of, basket.regional, scale, days, round_down, spare_bits)
      foreign = add_up(made_of, basket.foreign, scale, days, round_up, spare_bits)

      var unsure = u64(regional.unsure | foreign.unsure)

      // A regional part counts at its lower bound, but its upper one has to be within the limit
      // too.
      if basket.spread > 0.0 {
        unsure |= masks.bitmask_x16(
          k => regional.cents[k] + basket.spread * scale[k] > F64(max_lot_cents - 2)
        )
      }

      while unsure != 0 {
        k = masks.first_set_bit(unsure)
        lot = Scaling {
          day: days[k],
          units: batch.units[k],
          rate: market.rate(currency, batch.dates[k]),
        }

        regional.cents[k] = lot.add_up(product.purchases[number], made_of, basket.regional).0
        foreign.cents[k] = lot.add_up(product.purchases[number], made_of, basket.foreign).1
        unsure = masks.clear_first_set_bit(unsure)
      }

      for k in 0..lanes {
        all_foreign[k] += foreign.cents[k]
        all_regional[k] += regional.cents[k]
      }

      number += 1
    }

    if currency == home_currency { continue }
    is_named = masks.bitmask_x16(
      k => (batch.sale_currencies[k] == currency) | (batch.own_currencies[k] == currency)
    )
    if not is_bought and is_named == 0 { continue }

    if exposed == costs.exposures.size {
      costs.exposures.push(Exposure { amounts: Amounts {}, currency })
    }

    costs.exposures[exposed].currency = currency
    edit amounts = costs.exposures[exposed].amounts
    amounts.regional = regional.cents
    amounts.foreign = foreign.cents
    for k in 0..lanes {
      amounts.sale_low[k] = if batch.sale_currencies[k] == currency { sale_low[k] } else { 0.0 }
      amounts.sale_high[k] = if batch.sale_currencies[k] == currency { sale_high[k] } else { 0.0 }
      amounts.own[k] = if batch.own_currencies[k] == currency { own[k] } else { 0.0 }
    }

    exposed += 1
  }

  costs.exposures.truncate(exposed)
  costs.totals.sale_low = sale_low
  costs.totals.sale_high = sale_high
  costs.totals.foreign = all_foreign
  costs.totals.regional = all_regional
  costs.totals.own = own
}

// More than the error of all the float operations in a part's cost, which is below 10 in 2^53.
const nudge = 16.0 / F64(1 << 53)

// If the digits of a part's cost, the units and the rate together have at most this many bits,
// their product is either whole cents or further from that than a nudge. It then needs no second
// opinion.
const exact_bits = 48

// Added before rounding to the nearest cent. Each is just above a half, so that a cost that's next
// to nothing isn't a tie.
const round_down = -0.49999999999999994
const round_up = 0.5000000000000001

data Sum { cents: Floats = [0.0; lanes], unsure: u16 = 0 }

inline fn add_up(
  made_of: Recipe,
  run: Run,
  scale: Floats,
  days: Ints,
  rounding: F64,
  spare_bits: Int,
) -> Sum {
  claim every case: RunCase {
    if case.fits(made_of, run, scale, days, rounding, spare_bits) {
      has_lane(result.unsure, case.lane)
        or result.cents[case.lane] == F64(case.cents_before(made_of, run, run.end))
    }
  }

  // The first scale is nudged so that whole cents round to themselves, and the second the other
  // way.
  lean = if rounding < 0.0 { nudge } else { -nudge }
  scales = [times(scale, 1.0 + lean), times(scale, 1.0 - lean)]

  var sum = [whole_numbers; lanes], check = [whole_numbers; lanes]
  (costs, digit_bits) = (made_of.costs[..run.end], made_of.digit_bits[..run.end])
  for term in run.start..run.dated {
    invariant every case: RunCase {
      if case.fits(made_of, run, scale, days, rounding, spare_bits) {
        case.is_between(made_of, run, term, sum[case.lane], check[case.lane])
      }
    }

    spec (sum_before, check_before) = (sum, check)
    other = Int(digit_bits[term] > spare_bits)
    for k in 0..lanes {
      sum[k] += costs[term].mul_add(scales[0][k], rounding)
      check[k] += costs[term].mul_add(scales[other][k], rounding)
    }

    prove every case: RunCase {
      if case.fits(made_of, run, scale, days, rounding, spare_bits) {
        case.is_between(made_of, run, term + 1, sum[case.lane], check[case.lane])
      }
    } by {
      k = case.lane
      one_more_term(
        case,
        made_of,
        run,
        scale,
        days,
        rounding,
        spare_bits,
        term,
        sum_before[k],
        check_before[k],
        sum[k],
        check[k],
      )
    }
  }

  for term in run.dated..run.end {
    invariant every case: RunCase {
      if case.fits(made_of, run, scale, days, rounding, spare_bits) {
        case.is_between(made_of, run, term, sum[case.lane], check[case.lane])
      }
    }

    spec (sum_before, check_before) = (sum, check)
    other = Int(digit_bits[term] > spare_bits)
    covered = made_of.days[Int(run.first_days) + Int(term) - Int(run.dated)]
    for k in 0..lanes {
      applies = covered.has(days[k])
      sum[k] += if applies { costs[term].mul_add(scales[0][k], rounding) } else { 0.0 }
      check[k] += if applies { costs[term].mul_add(scales[other][k], rounding) } else { 0.0 }
    }

    prove every case: RunCase {
      if case.fits(made_of, run, scale, days, rounding, spare_bits) {
        case.is_between(made_of, run, term + 1, sum[case.lane], check[case.lane])
      }
    } by {
      k = case.lane
      one_more_term(
        case,
        made_of,
        run,
        scale,
        days,
        rounding,
        spare_bits,
        term,
        sum_before[k],
        check_before[k],
        sum[k],
        check[k],
      )
    }
  }

  unsure = masks.bitmask_x16(k => sum[k] != check[k])
  prove every case: RunCase {
    if case.fits(made_of, run, scale, days, rounding, spare_bits)
        and sum[case.lane] == check[case.lane] {
      sum[case.lane] - whole_numbers == F64(case.cents_before(made_of, run, run.end))
    }
  } by {
    sums_that_agree(case, made_of, run, sum[case.lane], check[case.lane])
  }

  for k in 0..lanes { sum[k] -= whole_numbers }
  Sum { cents: sum, unsure }
}

inline fn times(numbers: Floats, factor: F64) -> Floats {
  claim every k: Lane { identical(result[k], numbers[k] * factor) }

  var products = [0.0; lanes]
  for k in 0..lanes { products[k] = numbers[k] * factor }
  products
}

data Scaling { day: Int, units: Int, rate: Int }

// The exact sums with each part rounded down, and up. They're infinite if the lot is a mistake.
fn Scaling.add_up(self, purchases: Purchases, made_of: Recipe, run: Run) -> (F64, F64) {
  mistaken = (F64.infinity(), F64.infinity())
  if @rate == 0 { return mistaken }
  var low = 0.0, high = 0.0
  for term in run.start..run.end {
    if term >= run.dated and not made_of.days[run.first_days + term - run.dated].has(@day) {
      continue
    }

    cents = purchases.materials[made_of.materials[term]].cost.in_cents(
      @units,
      EightPlaces.units(@rate),
    ) catch TooLarge(_) {
      return mistaken
    }

    low += F64(cents.low)
    high += F64(cents.high)
  }

  (low, high)
}
