// Costs a batch of one product's lots, with a lot in each lane, and gives `costing.cost`'s answers.
//
// The parts are rounded and added up twice in floats, from costs just above and just below the
// exact ones. If the two sums agree, they're right. If not, that lane's sum is worked out exactly.
part proofs/batch_costing, proofs/baskets

import masks
import ./calendar { Days }
import ./catalog { Catalog, home_currency }
import ./costing { Costing, part_cents }
import ./fine { EightPlaces, TooLarge }
import ./floats
import ./lots { Batch, Block, Lot }
import ./market { Market, float_rate, is_converted }
import ./money { Bounds, max_lot_cents }
import ./precision
import ./products { Material, Product, Purchases }
import ./recipe { Recipe, Run }
import ./rules { Sums, Totals }
import ./vectors {
  Floats, Ints, Lane, floats_round_to_nearest, has_lane, lanes, nearest_int, whole_numbers,
}

// A Totals in each lane, in whole cents.
pub data Amounts {
  sale_low: Floats = [0.0; lanes],
  sale_high: Floats = [0.0; lanes],
  foreign: Floats = [0.0; lanes],
  regional: Floats = [0.0; lanes],
  own: Floats = [0.0; lanes],
}

pub spec fn Amounts.sums(self, k: Lane) -> Sums {
  Sums {
    sale_low: whole_cents(@sale_low[k]),
    sale_high: whole_cents(@sale_high[k]),
    foreign: whole_cents(@foreign[k]),
    regional: whole_cents(@regional[k]),
    own: whole_cents(@own[k]),
  }
}

pub spec fn whole_cents(amount: F64) -> Int {
  if 0.0 <= amount <= 1e15 { Int(amount) } else { 0 }
}

pub spec fn is_cents(amount: F64, cents: Int) -> Bool {
  0 <= cents <= max_lot_cents and amount == F64(cents)
}

// The lane has exactly these amounts, which are within the limit.
pub spec fn Amounts.has(self, k: Lane, sums: Sums) -> Bool {
  is_cents(@sale_low[k], sums.sale_low)
    and is_cents(@sale_high[k], sums.sale_high)
    and is_cents(@foreign[k], sums.foreign)
    and is_cents(@regional[k], sums.regional)
    and is_cents(@own[k], sums.own)
    and sums.sale_low <= sums.sale_high
}

pub spec fn Amounts.is_whole(self, k: Lane) -> Bool { @has(k, @sums(k)) }

pub proof fn amounts_are_kept(amounts: Amounts, k: Lane, sums: Sums) {
  require amounts.has(k, sums)
  claim amounts.sums(k) == sums and amounts.is_whole(k)
}

pub proof fn amounts_are_read(amounts: Amounts, k: Lane) {
  spec sums = amounts.sums(k)

  require floats_round_to_nearest(), amounts.is_whole(k)

  claim nearest_int(amounts.sale_low[k]) == sums.sale_low
    and nearest_int(amounts.sale_high[k]) == sums.sale_high
  claim nearest_int(amounts.foreign[k]) == sums.foreign
    and nearest_int(amounts.regional[k]) == sums.regional
  claim nearest_int(amounts.own[k]) == sums.own

  vectors.whole_is_kept(amounts.sale_low[k], sums.sale_low)
}

pub fn Amounts.lane(self, k: Lane) -> Totals {
  claim if floats_round_to_nearest() and @is_whole(k) { result.sums() == @sums(k) }

  proof if floats_round_to_nearest() and @is_whole(k) { amounts_are_read(self, k) }
  Totals {
    sale: Bounds { low: nearest_int(@sale_low[k]), high: nearest_int(@sale_high[k]) },
    foreign: nearest_int(@foreign[k]),
    regional: nearest_int(@regional[k]),
    own: nearest_int(@own[k]),
  }
}

pub data Exposure { amounts: Amounts, currency: Size }

// The exposures are in order of their currencies, and leave out the home one. `too_early` has a bit
// for each lot from before its product's start.
pub data Costs { totals: Amounts = Amounts {}, exposures: List<Exposure> = [], too_early: u16 = 0 }

// The lane has the costing's totals, and its exposure to each currency but the home one.
pub spec fn Costs.has(self, k: Lane, plain: Costing) -> Bool {
  @totals.has(k, plain.totals.sums())
    and (every later, each in @exposures {
      each.currency != home_currency
        and each.amounts.has(k, plain.exposure(each.currency))
        and plain.exposure(each.currency).is_within(plain.totals.sums())
        and every earlier in 0..later { @exposures[earlier].currency < each.currency }
    })
    and every currency: Size {
      currency == home_currency
        or plain.exposure(currency) == Totals.zero().sums()
        or any each in @exposures { each.currency == currency }
    }
}

// One lane's costing, without its lines or its exposure to the home currency.
pub fn Costs.lane(self, k: Lane) -> Costing {
  claim every plain: Costing {
    if floats_round_to_nearest() and @has(k, plain) {
      result.lists_currencies_once() and result.totals == plain.totals and every currency: Size {
        currency == home_currency or result.exposure(currency) == plain.exposure(currency)
      }
    }
  }

  var exposures = List<costing.Exposure>()
  for done, each in @exposures {
    invariant exposures.size == done
    invariant every at, made in exposures {
      made.currency == @exposures[at].currency
        and if floats_round_to_nearest() and @exposures[at].amounts.is_whole(k) {
          made.totals.sums() == @exposures[at].amounts.sums(k)
        }
    }

    exposures.push(costing.Exposure { currency: each.currency, totals: each.amounts.lane(k) })
  }

  prove every plain: Costing {
    if floats_round_to_nearest() and @has(k, plain) {
      @totals.is_whole(k)
        and @totals.sums(k) == plain.totals.sums()
        and every made in exposures { made.totals.sums() == plain.exposure(made.currency) }
    }
  }

  Costing { lines: [], exposures, totals: @totals.lane(k) }
}

// Has a bit for each lane that may lack a price or a rate or be too large, and so has to be costed
// plainly.
pub inline fn Costs.undecided(self) -> u16 {
  limit = F64(max_lot_cents)
  @too_early | masks.bitmask_x16(k => {
    not ((@totals.sale_high[k] < limit)
      & (@totals.foreign[k] < limit)
      & (@totals.regional[k] < limit)
      & (@totals.own[k] < limit))
  })
}

// One of a batch's lots, with what the market and the recipe were made from.
pub spec data LotCase { lane: Lane, lot: Lot, catalog: Catalog, all_days: Days }

// The lot is in that lane, and the plain version finds no mistake in it.
pub spec fn LotCase.fits(
  self,
  market: Market,
  purchases: [Purchases],
  made_of: Recipe,
  batch: Batch,
) -> Bool {
  @is_in(market, purchases, made_of, batch) and costing.is_sound(@catalog, purchases, @lot)
}

pub spec fn LotCase.is_in(
  self,
  market: Market,
  purchases: [Purchases],
  made_of: Recipe,
  batch: Batch,
) -> Bool {
  floats_round_to_nearest()
    and batch.has(@lane, @lot)
    and market.quotes(@catalog, batch.dates[@lane], @lot.date.day_number())
    and market.is_in_lots.get(@lot.sale.currency) == true
    and market.is_in_lots.get(@lot.own_cost.currency) == true
    and made_of.is_for(purchases, @catalog.histories, @all_days)
    and @all_days.has(@lot.date.day_number())
    and products.are_in_order(purchases, @catalog.currencies.size)
}

pub spec fn LotCase.sums(self, purchases: [Purchases], only: Int?) -> Sums {
  costing.sums_for(@catalog, purchases, @lot, only)
}

// The exposures are the lot's, for each currency before `end`.
pub spec fn LotCase.has_exposures(
  self,
  purchases: [Purchases],
  exposures: [Exposure],
  end: Int,
) -> Bool {
  (every later, each in exposures {
    home_currency < each.currency < end
      and each.amounts.has(@lane, @sums(purchases, each.currency))
      and every earlier in 0..later { exposures[earlier].currency < each.currency }
  })
    and every currency in 1..end {
      @sums(purchases, currency) == Totals.zero().sums()
        or any each in exposures { each.currency == currency }
    }
}

pub simd fn cost(
  market: Market,
  product: Product,
  made_of: Recipe,
  block: Block,
  lots: [u32],
  edit costs: Costs,
) {
  claim every case: LotCase {
    if block.batch(vectors.leading(lots)) returns batch
        and case.fits(market, product.purchases, made_of, batch) {
      costs.totals.has(case.lane, case.sums(product.purchases, none))
        and case.has_exposures(product.purchases, costs.exposures, case.catalog.currencies.size)
    }
  }

  batch = block.batch(vectors.leading(lots))
  cost_batch(market, product.purchases, product.start.day, made_of, batch, edit costs)
}

inline fn cost_batch(
  market: Market,
  purchases: [Purchases],
  first_day: Int,
  made_of: Recipe,
  batch: Batch,
  edit costs: Costs,
) {
  claim every case: LotCase {
    if case.fits(market, purchases, made_of, batch) {
      costs.totals.has(case.lane, case.sums(purchases, none))
        and case.has_exposures(purchases, costs.exposures, case.catalog.currencies.size)
    }
  }

  sizes = Sizes.of(market, batch)
  costs.too_early = masks.bitmask_x16(k => sizes.days[k] < first_day)
  (sale_low, sale_high) = market.convert(batch.sales, batch.sale_currencies, batch.dates)
  (own, _own_high) = market.convert(batch.own_costs, batch.own_currencies, batch.dates)
  var all_foreign = [0.0; lanes], all_regional = [0.0; lanes], number = 0, exposed = 0
  prove every case: LotCase {
    if case.fits(market, purchases, made_of, batch) { case.has_converted(sale_low, sale_high, own) }
  } by {
    amounts_are_converted(
      case, market, purchases, made_of, batch, sale_low, sale_high, own, _own_high,
    )
  }

  for currency, is_in_lots in market.is_in_lots {
    invariant 0 <= exposed <= costs.exposures.size and number >= 0
    invariant every case: LotCase {
      if case.fits(market, purchases, made_of, batch) {
        is_next(purchases, number, currency)
          and case.has_parts(purchases[..number], all_regional, all_foreign)
      }
    }

    invariant every case: LotCase {
      if case.fits(market, purchases, made_of, batch) {
        case.has_exposures(purchases, costs.exposures[..exposed], currency)
      }
    }

    is_bought = number < made_of.baskets.size and made_of.baskets[number].currency == currency
    prove every case: LotCase {
      if case.fits(market, purchases, made_of, batch) {
        is_bought == (number < purchases.size and purchases[number].currency == currency)
          and if not is_bought {
            case.has_parts_in(purchases, currency, [0.0; lanes], [0.0; lanes])
          }
      }
    } by {
      currency_has_one_basket(case, purchases, number, currency)
    }

    var regional = [0.0; lanes], foreign = [0.0; lanes]
    if is_bought {
      (regional, foreign) = cost_basket(market, purchases, made_of, number, batch, sizes)
      spec (regional_before, foreign_before) = (all_regional, all_foreign)
      for k in 0..lanes {
        all_foreign[k] += foreign[k]
        all_regional[k] += regional[k]
      }

      prove every case: LotCase {
        if case.fits(market, purchases, made_of, batch) {
          case.has_parts(purchases[..number + 1], all_regional, all_foreign)
            and case.has_parts_in(purchases, currency, regional, foreign)
        }
      } by {
        one_more_basket(
          case, purchases, number, regional_before, foreign_before, regional, foreign, all_regional,
          all_foreign,
        )
      }

      number += 1
    }

    is_exposed =
      currency != home_currency and (is_bought or (is_in_lots and is_named(batch, currency)))
    if is_exposed {
      if exposed == costs.exposures.size {
        costs.exposures.push(Exposure { amounts: Amounts {}, currency })
      }

      costs.exposures[exposed].set(currency, batch, sale_low, sale_high, own, regional, foreign)
      exposed += 1
    }
  }

  costs.exposures.truncate(exposed)
  costs.totals.sale_low = sale_low
  costs.totals.sale_high = sale_high
  costs.totals.foreign = all_foreign
  costs.totals.regional = all_regional
  costs.totals.own = own
  prove every case: LotCase {
    if case.fits(market, purchases, made_of, batch) {
      costs.totals.has(case.lane, case.sums(purchases, none))
    }
  } by {
    prove purchases[..number] == purchases and case.has_parts(purchases, all_regional, all_foreign)
  }
}

// Whether any lot's sale value or own cost is in the currency.
inline fn is_named(batch: Batch, currency: Int) -> Bool {
  claim every k: Lane {
    result or (batch.sale_currencies[k] != currency and batch.own_currencies[k] != currency)
  }

  masks.bitmask_x16(
    k => (batch.sale_currencies[k] == currency) | (batch.own_currencies[k] == currency)
  ) != 0
}

inline fn Exposure.set(
  edit self,
  currency: Size,
  batch: Batch,
  sale_low: Floats,
  sale_high: Floats,
  own: Floats,
  regional: Floats,
  foreign: Floats,
) {
  claim @currency == currency and @is_made_of(batch, sale_low, sale_high, own, regional, foreign)

  @currency = currency
  @amounts.regional = regional
  @amounts.foreign = foreign
  for k in 0..lanes {
    @amounts.sale_low[k] = if batch.sale_currencies[k] == currency { sale_low[k] } else { 0.0 }
    @amounts.sale_high[k] = if batch.sale_currencies[k] == currency { sale_high[k] } else { 0.0 }
    @amounts.own[k] = if batch.own_currencies[k] == currency { own[k] } else { 0.0 }
  }
}

// What every basket needs to know of the lots. No lot's units have more bits than `unit_bits`.
data Sizes { days: Ints, units: Floats, unit_bits: Int }

inline fn Sizes.of(market: Market, batch: Batch) -> Sizes {
  claim result.are_of(market, batch)

  var all_units = 0
  for k in 0..lanes {
    invariant all_units < 0 or every done in 0..k { 0 <= batch.units[done] <= all_units }

    all_units |= batch.units[k]
  }

  Sizes {
    days: market.day_numbers(batch.dates),
    units: vectors.to_floats(batch.units),
    unit_bits: u64(all_units).bit_width(),
  }
}

// The regional and foreign cents of the parts that are bought in one currency.
inline fn cost_basket(
  market: Market,
  purchases: [Purchases],
  made_of: Recipe,
  number: Size,
  batch: Batch,
  sizes: Sizes,
) -> (Floats, Floats) {
  proved require sizes.are_of(market, batch)
  claim every case: LotCase {
    if case.fits(market, purchases, made_of, batch) {
      number < purchases.size
        and case.has_basket(purchases[number], result.0[case.lane], result.1[case.lane])
    }
  }

  basket = made_of.baskets[number]
  scale = market.scale(basket.currency, batch.dates, sizes.units)
  spare_bits = exact_bits - sizes.unit_bits - market.digit_bits[basket.currency]
  var regional = add_up(made_of, basket.regional, scale, sizes.days, round_down, spare_bits)
  var foreign = add_up(made_of, basket.foreign, scale, sizes.days, round_up, spare_bits)
  prove every case: LotCase {
    if case.fits(market, purchases, made_of, batch) {
      case.has_runs(purchases[number], made_of, basket)
        and case.run(purchases[number], true)
          .fits(made_of, basket.regional, scale, sizes.days, round_down, spare_bits)
        and case.run(purchases[number], false)
          .fits(made_of, basket.foreign, scale, sizes.days, round_up, spare_bits)
    }
  } by {
    runs_fit(case, market, purchases, made_of, number, batch, sizes, scale, spare_bits)
  }

  var unsure = u64(regional.unsure | foreign.unsure)

  // A regional part counts at its lower bound, but its upper one has to be within the limit too.
  if basket.spread > 0.0 {
    unsure |= masks.bitmask_x16(
      k => regional.cents[k] + basket.spread * scale[k] > F64(max_lot_cents - 2)
    )
  }

  prove every k: Lane {
    has_bit(unsure, k) or not (has_lane(regional.unsure, k) or has_lane(foreign.unsure, k))
  }

  while unsure != 0 {
    invariant every case: LotCase {
      if case.fits(market, purchases, made_of, batch) and not has_bit(unsure, case.lane) {
        case.has_basket(purchases[number], regional.cents[case.lane], foreign.cents[case.lane])
      }
    }

    k = masks.first_set_bit(unsure)
    lot = Scaling {
      day: sizes.days[k],
      units: batch.units[k],
      rate: market.rate(basket.currency, batch.dates[k]),
    }

    regional.cents[k] = lot.add_up(purchases[number], made_of, basket.regional).0
    foreign.cents[k] = lot.add_up(purchases[number], made_of, basket.foreign).1
    prove every case: LotCase {
      if case.fits(market, purchases, made_of, batch) and case.lane == k {
        case.has_basket(purchases[number], regional.cents[k], foreign.cents[k])
      }
    } by {
      prove case.run(purchases[number], true).lot == lot
        and case.run(purchases[number], false).lot == lot
    }

    unsure = masks.clear_first_set_bit(unsure)
  }

  (regional.cents, foreign.cents)
}

// More than the error of all the float operations in a part's cost, which is below 10 in 2^53.
const nudge = 16.0 / F64(1 << 53)

// If the digits of a part's cost, the units and the rate together have at most this many bits,
// their product is either whole cents or further from that than a nudge. It then needs no second
// opinion.
const exact_bits = 48

// Added before rounding to the nearest cent. Each is just above a half, so that a cost that's next
// to nothing isn't a tie.
const round_down = -0.49999999999999994
const round_up = 0.5000000000000001

data Sum { cents: Floats = [0.0; lanes], unsure: u16 = 0 }

inline fn add_up(
  made_of: Recipe,
  run: Run,
  scale: Floats,
  days: Ints,
  rounding: F64,
  spare_bits: Int,
) -> Sum {
  claim every case: RunCase {
    if case.fits(made_of, run, scale, days, rounding, spare_bits) {
      has_lane(result.unsure, case.lane)
        or result.cents[case.lane] == F64(case.cents_before(made_of, run, run.end))
    }
  }

  // The first scale is nudged so that whole cents round to themselves, and the second the other
  // way.
  lean = if rounding < 0.0 { nudge } else { -nudge }
  scales = [times(scale, 1.0 + lean), times(scale, 1.0 - lean)]

  var sum = [whole_numbers; lanes], check = [whole_numbers; lanes]
  (costs, digit_bits) = (made_of.costs[..run.end], made_of.digit_bits[..run.end])
  for term in run.start..run.dated {
    invariant every case: RunCase {
      if case.fits(made_of, run, scale, days, rounding, spare_bits) {
        case.is_between(made_of, run, term, sum[case.lane], check[case.lane])
      }
    }

    spec (sum_before, check_before) = (sum, check)
    other = Int(digit_bits[term] > spare_bits)
    for k in 0..lanes {
      sum[k] += costs[term].mul_add(scales[0][k], rounding)
      check[k] += costs[term].mul_add(scales[other][k], rounding)
    }

    prove every case: RunCase {
      if case.fits(made_of, run, scale, days, rounding, spare_bits) {
        case.is_between(made_of, run, term + 1, sum[case.lane], check[case.lane])
      }
    } by {
      k = case.lane
      one_more_term(
        case,
        made_of,
        run,
        scale,
        days,
        rounding,
        spare_bits,
        term,
        sum_before[k],
        check_before[k],
        sum[k],
        check[k],
      )
    }
  }

  for term in run.dated..run.end {
    invariant every case: RunCase {
      if case.fits(made_of, run, scale, days, rounding, spare_bits) {
        case.is_between(made_of, run, term, sum[case.lane], check[case.lane])
      }
    }

    spec (sum_before, check_before) = (sum, check)
    other = Int(digit_bits[term] > spare_bits)
    covered = made_of.days[Int(run.first_days) + Int(term) - Int(run.dated)]
    for k in 0..lanes {
      applies = covered.has(days[k])
      sum[k] += if applies { costs[term].mul_add(scales[0][k], rounding) } else { 0.0 }
      check[k] += if applies { costs[term].mul_add(scales[other][k], rounding) } else { 0.0 }
    }

    prove every case: RunCase {
      if case.fits(made_of, run, scale, days, rounding, spare_bits) {
        case.is_between(made_of, run, term + 1, sum[case.lane], check[case.lane])
      }
    } by {
      k = case.lane
      one_more_term(
        case,
        made_of,
        run,
        scale,
        days,
        rounding,
        spare_bits,
        term,
        sum_before[k],
        check_before[k],
        sum[k],
        check[k],
      )
    }
  }

  unsure = masks.bitmask_x16(k => sum[k] != check[k])
  prove every case: RunCase {
    if case.fits(made_of, run, scale, days, rounding, spare_bits)
        and sum[case.lane] == check[case.lane] {
      sum[case.lane] - whole_numbers == F64(case.cents_before(made_of, run, run.end))
    }
  } by {
    sums_that_agree(case, made_of, run, sum[case.lane], check[case.lane])
  }

  for k in 0..lanes { sum[k] -= whole_numbers }
  Sum { cents: sum, unsure }
}

inline fn times(numbers: Floats, factor: F64) -> Floats {
  claim every k: Lane { identical(result[k], numbers[k] * factor) }

  var products = [0.0; lanes]
  for k in 0..lanes { products[k] = numbers[k] * factor }
  products
}

data Scaling { day: Int, units: Int, rate: Int }

// The exact sums with each part rounded down, and up. They're infinite if the lot is a mistake.
fn Scaling.add_up(self, purchases: Purchases, made_of: Recipe, run: Run) -> (F64, F64) {
  claim every case: RunCase {
    if case.lot == self and case.materials == purchases.materials and case.is_sound(made_of, run) {
      (if case.regional { result.0 } else { result.1 })
        == F64(case.cents_before(made_of, run, run.end))
    }
  }

  mistaken = (F64.infinity(), F64.infinity())
  var low = 0, high = 0
  for term in run.start..run.end {
    invariant low <= high
    invariant every case: RunCase {
      if case.lot == self
          and case.materials == purchases.materials
          and case.is_sound(made_of, run) {
        (if case.regional { low } else { high }) == case.cents_before(made_of, run, term)
      }
    }

    if term >= run.dated and not made_of.days[run.first_days + term - run.dated].has(@day) {
      continue
    }

    if @rate == 0 { return mistaken }
    cents = purchases.materials[made_of.materials[term]].cost.in_cents(
      @units,
      EightPlaces.units(@rate),
    ) catch TooLarge(_) {
      return mistaken
    }

    low += cents.low
    high += cents.high
    prove every case: RunCase {
      if case.lot == self
          and case.materials == purchases.materials
          and case.is_sound(made_of, run) {
        low <= max_lot_cents
      }
    } by {
      cents_only_grow(case, made_of, run, term + 1, run.end)
    }

    if low > max_lot_cents { return mistaken }
  }

  (F64(low), F64(high))
}
