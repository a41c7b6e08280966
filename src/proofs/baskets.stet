// Why a recipe's runs and baskets add up to a lot's totals and exposures.
part of batch_costing

spec fn LotCase.basket_cents(self, bought: Purchases, regional: Bool) -> Int {
  costing.basket_cents(@catalog, bought.currency, bought.materials, @lot, regional)
}

spec fn LotCase.parts_cents(self, purchases: [Purchases], only: Int?, regional: Bool) -> Int {
  costing.parts_cents(@catalog, purchases, @lot, only, regional)
}

spec fn LotCase.run(self, bought: Purchases, regional: Bool) -> RunCase {
  rate = costing.rate_on(@catalog, bought.currency, @lot)
  RunCase {
    lane: @lane,
    lot: Scaling { day: @lot.date.day_number(), units: @lot.units, rate },
    materials: bought.materials,
    regional,
  }
}

// The cents of the terms that apply on the lot's day, and are of the first `count` materials.
spec fn RunCase.cents_of(self, terms: [recipe.Term], count: Int) -> Int {
  last = terms.last() else return 0
  earlier = @cents_of(terms[..terms.size - 1], count)
  material = @materials.get(last.material) else return earlier
  counts = last.material < count and last.days.first <= @lot.day <= last.days.last
  if counts {
    earlier + part_cents(material, @lot.units * @lot.rate, @regional)
  } else {
    earlier
  }
}

proof fn terms_add_up(case: RunCase, made_of: Recipe, run: Run, all_days: Days, done: Int) {
  require made_of.has_run(run), all_days.has(case.lot.day), 0 <= done <= run.end - run.start
  claim case.cents_before(made_of, run, run.start + done)
    == case.cents_of(made_of.terms(run, all_days)[..done], case.materials.size)

  if done > 0 { terms_add_up(case, made_of, run, all_days, done - 1) }
}

proof fn next_material(case: RunCase, terms: [recipe.Term], number: Int) {
  require 0 <= number < case.materials.size
  claim case.cents_of(terms, number + 1) - case.cents_of(terms, number)
    == recipe.times_counted(terms, number, case.lot.day)
      * part_cents(case.materials[number], case.lot.units * case.lot.rate, case.regional)

  if terms.size > 0 { next_material(case, terms[..terms.size - 1], number) }
}

proof fn materials_add_up(
  case: LotCase,
  bought: Purchases,
  regional: Bool,
  terms: [recipe.Term],
  count: Int,
) {
  require 0 <= count <= bought.materials.size
  require every number, material in bought.materials {
    recipe.times_counted(terms, number, case.lot.date.day_number())
      == Int(costing.counts_as(case.catalog, material, case.lot, regional))
  }

  claim case.run(bought, regional).cents_of(terms, count) == costing.basket_cents(
    case.catalog,
    bought.currency,
    bought.materials[..count],
    case.lot,
    regional,
  )

  if count > 0 {
    materials_add_up(case, bought, regional, terms, count - 1)
    next_material(case.run(bought, regional), terms, count - 1)
  }
}

proof fn run_adds_up(
  case: LotCase,
  bought: Purchases,
  made_of: Recipe,
  basket: recipe.Basket,
  regional: Bool,
) {
  spec run = if regional { basket.regional } else { basket.foreign }

  require made_of.holds(basket, bought, case.catalog.histories, case.all_days),
    case.all_days.has(case.lot.date.day_number())
  require costing.can_buy(case.catalog, case.lot, bought),
    case.basket_cents(bought, regional) <= max_lot_cents

  claim case.run(bought, regional).cents_before(made_of, run, run.end)
    == case.basket_cents(bought, regional)
  claim case.run(bought, regional).is_sound(made_of, run)

  terms = made_of.terms(run, case.all_days)
  prove recipe.are_priced(terms, bought.materials, regional)
  terms_add_up(case.run(bought, regional), made_of, run, case.all_days, run.end - run.start)
  materials_add_up(case, bought, regional, terms, bought.materials.size)
  prove every term in run.start..run.end {
    case.run(bought, regional).has_term(made_of, run, term)
  } by {
    prove terms[term - run.start].material == made_of.materials[term]
  }
}

proof fn baskets_only_add(case: LotCase, purchases: [Purchases], number: Int, regional: Bool) {
  spec (before, after) = (
    case.parts_cents(purchases[..number], none, regional),
    case.parts_cents(purchases[..number + 1], none, regional),
  )

  require 0 <= number < purchases.size

  claim before >= 0 and case.basket_cents(purchases[number], regional) >= 0
  claim before + case.basket_cents(purchases[number], regional)
    == after
    <= case.parts_cents(purchases, none, regional)

  prove every bought in purchases { case.basket_cents(bought, regional) >= 0 }
}

pub proof fn exposure_is_within(case: LotCase, purchases: [Purchases], currency: Size) {
  claim case.sums(purchases, currency).is_within(case.sums(purchases, none))

  prove every bought in purchases {
    case.basket_cents(bought, true) >= 0 and case.basket_cents(bought, false) >= 0
  }

  prove costing.converted(case.catalog, case.lot, case.lot.sale) >= 0
  prove costing.converted(case.catalog, case.lot, case.lot.own_cost) >= 0
}

spec fn Sizes.are_of(self, market: Market, batch: Batch) -> Bool {
  @unit_bits >= 0 and every k: Lane {
    market.day(batch.dates[k]) == @days[k]
      and identical(@units[k], F64(batch.units[k]))
      and 0 <= batch.units[k] < 1 << @unit_bits
  }
}

spec fn LotCase.has_runs(self, bought: Purchases, made_of: Recipe, basket: recipe.Basket) -> Bool {
  @run(bought, true).cents_before(made_of, basket.regional, basket.regional.end)
      == @basket_cents(bought, true)
    and @run(bought, false).cents_before(made_of, basket.foreign, basket.foreign.end)
      == @basket_cents(bought, false)
    and 0 <= @basket_cents(bought, true) <= max_lot_cents
    and 0 <= @basket_cents(bought, false) <= max_lot_cents
}

proof fn runs_fit(
  case: LotCase,
  market: Market,
  purchases: [Purchases],
  made_of: Recipe,
  number: Size,
  batch: Batch,
  sizes: Sizes,
  scale: Floats,
  spare_bits: Int,
) {
  spec (basket, bought) = (made_of.baskets[number], purchases[number])

  require case.fits(market, purchases, made_of, batch),
    sizes.are_of(market, batch),
    number < purchases.size
  require identical(
    scale[case.lane],
    sizes.units[case.lane] * float_rate(market.quote(basket.currency, batch.dates[case.lane])),
  )
  require market.digit_bits.get(basket.currency) == exact_bits - sizes.unit_bits - spare_bits

  claim case.has_runs(bought, made_of, basket)
  claim case.run(bought, true)
    .fits(made_of, basket.regional, scale, sizes.days, round_down, spare_bits)
  claim case.run(bought, false)
    .fits(made_of, basket.foreign, scale, sizes.days, round_up, spare_bits)

  rate = costing.rate_on(case.catalog, bought.currency, case.lot)
  baskets_only_add(case, purchases, number, true)
  baskets_only_add(case, purchases, number, false)
  run_adds_up(case, bought, made_of, basket, true)
  run_adds_up(case, bought, made_of, basket, false)
  prove market.quote(basket.currency, batch.dates[case.lane]) == rate
  prove precision.Digits { value: case.lot.units, zeros: 0 }.make(case.lot.units, sizes.unit_bits)
  digits_multiply(
    case.lot.units,
    sizes.unit_bits,
    rate,
    market.digit_bits[basket.currency],
    exact_bits - spare_bits,
  )
}

spec fn LotCase.has_basket(self, bought: Purchases, regional: F64, foreign: F64) -> Bool {
  is_cents(regional, @basket_cents(bought, true))
    and is_cents(foreign, @basket_cents(bought, false))
}

spec fn LotCase.has_parts(self, purchases: [Purchases], regional: Floats, foreign: Floats) -> Bool {
  is_cents(regional[@lane], @parts_cents(purchases, none, true))
    and is_cents(foreign[@lane], @parts_cents(purchases, none, false))
}

spec fn LotCase.has_parts_in(
  self,
  purchases: [Purchases],
  currency: Size,
  regional: Floats,
  foreign: Floats,
) -> Bool {
  is_cents(regional[@lane], @parts_cents(purchases, currency, true))
    and is_cents(foreign[@lane], @parts_cents(purchases, currency, false))
}

spec fn LotCase.has_converted(self, sale_low: Floats, sale_high: Floats, own: Floats) -> Bool {
  sale = costing.converted(@catalog, @lot, @lot.sale)
  is_cents(sale_low[@lane], sale / 100_000_000)
    and is_cents(sale_high[@lane], (sale + 99_999_999) / 100_000_000)
    and is_cents(own[@lane], costing.converted(@catalog, @lot, @lot.own_cost) / 100_000_000)
}

proof fn amounts_are_converted(
  case: LotCase,
  market: Market,
  purchases: [Purchases],
  made_of: Recipe,
  batch: Batch,
  sale_low: Floats,
  sale_high: Floats,
  own: Floats,
  own_high: Floats,
) {
  spec k = case.lane

  require case.fits(market, purchases, made_of, batch)
  require is_converted(
    batch.sales[k],
    market.quote(batch.sale_currencies[k], batch.dates[k]),
    sale_low[k],
    sale_high[k],
  )
  require is_converted(
    batch.own_costs[k],
    market.quote(batch.own_currencies[k], batch.dates[k]),
    own[k],
    own_high[k],
  )

  claim case.has_converted(sale_low, sale_high, own)
}

// The purchases before `number` are the ones in earlier currencies.
spec fn is_next(purchases: [Purchases], number: Int, currency: Int) -> Bool {
  0 <= number <= purchases.size
    and every at, bought in purchases { (at < number) == (bought.currency < currency) }
}

proof fn currency_has_one_basket(
  case: LotCase,
  purchases: [Purchases],
  number: Int,
  currency: Size,
) {
  spec is_bought = number < purchases.size and purchases[number].currency == currency

  require products.are_in_order(purchases, case.catalog.currencies.size),
    is_next(purchases, number, currency)

  claim case.parts_cents(purchases, currency, true)
    == if is_bought { case.basket_cents(purchases[number], true) } else { 0 }
  claim case.parts_cents(purchases, currency, false)
    == if is_bought { case.basket_cents(purchases[number], false) } else { 0 }

  if purchases.size > 0 {
    currency_has_one_basket(
      case,
      purchases[..purchases.size - 1],
      min(number, purchases.size - 1),
      currency,
    )
  }
}

proof fn one_more_basket(
  case: LotCase,
  purchases: [Purchases],
  number: Int,
  regional_before: Floats,
  foreign_before: Floats,
  regional: Floats,
  foreign: Floats,
  all_regional: Floats,
  all_foreign: Floats,
) {
  spec k = case.lane

  require costing.is_sound(case.catalog, purchases, case.lot), 0 <= number < purchases.size
  require case.has_parts(purchases[..number], regional_before, foreign_before),
    case.has_basket(purchases[number], regional[k], foreign[k])
  require identical(all_regional[k], regional_before[k] + regional[k]),
    identical(all_foreign[k], foreign_before[k] + foreign[k])

  claim case.has_parts(purchases[..number + 1], all_regional, all_foreign)

  baskets_only_add(case, purchases, number, true)
  baskets_only_add(case, purchases, number, false)
  floats.add_exactly(
    regional_before[k],
    case.parts_cents(purchases[..number], none, true),
    regional[k],
    case.basket_cents(purchases[number], true),
  )
  floats.add_exactly(
    foreign_before[k],
    case.parts_cents(purchases[..number], none, false),
    foreign[k],
    case.basket_cents(purchases[number], false),
  )
}

spec fn Exposure.is_made_of(
  self,
  batch: Batch,
  sale_low: Floats,
  sale_high: Floats,
  own: Floats,
  regional: Floats,
  foreign: Floats,
) -> Bool {
  identical(@amounts.regional, regional)
    and identical(@amounts.foreign, foreign)
    and every k: Lane {
      identical(
        @amounts.sale_low[k],
        if batch.sale_currencies[k] == @currency { sale_low[k] } else { 0.0 },
      )
        and identical(
          @amounts.sale_high[k],
          if batch.sale_currencies[k] == @currency { sale_high[k] } else { 0.0 },
        )
        and identical(
          @amounts.own[k],
          if batch.own_currencies[k] == @currency { own[k] } else { 0.0 },
        )
    }
}
