// Works out what a lot sells for and costs, in whole cents of the home currency.
part proofs/costing

import ./catalog { Catalog }
import ./declarations { Standing }
import ./lots { Amount, Lot }
import ./fine { Fine, Rate, TooLarge }
import ./money { Bounds, Cents, max_lot_cents }
import ./products { Material, Product, Purchases }
import ./rules { Sums, Totals }

// All of one bought part that's in the lot, from one supplier.
pub data Line { supply: Size, source: Size, standing: Standing, cost: Bounds }

// The part of the totals that's paid or received in one currency.
pub data Exposure { currency: Size, totals: Totals }

pub data Costing { lines: List<Line>, exposures: List<Exposure>, totals: Totals }

// Takes the lot's own product.
pub fn cost(catalog: Catalog, product: Product, lot: Lot) -> Costing {
  require product.priced_days.has(lot.date.day_number())
  claim if succeeds {
    result.is_of(catalog, product.purchases, lot) and is_sound(catalog, product.purchases, lot)
  }

  claim if succeeds {
    lot.date.day_number() >= product.start.day and product.priced_days.covers(lot.date.day_number())
  }

  if lot.date.day_number() < product.start.day {
    part = catalog.part_name(product.start.source)
    fail lot.place().mistake("{part} has no price on or before {lot.date}")
  }

  cost_unless_too_large(catalog, product, lot) catch TooLarge(_) {
    fail lot.place().mistake("the lot has an amount of over a trillion")
  }
}

// What a lot should come to, as README.md describes it. With a currency, it's just what's paid
// or received in that one.
pub spec fn sums_for(catalog: Catalog, purchases: [Purchases], lot: Lot, only: Int?) -> Sums {
  sale = if is_among(lot.sale.currency, only) { converted(catalog, lot, lot.sale) } else { 0 }
  own = if is_among(lot.own_cost.currency, only) {
    converted(catalog, lot, lot.own_cost)
  } else {
    0
  }

  Sums {
    sale_low: sale / 100_000_000,
    sale_high: (sale + 99_999_999) / 100_000_000,
    foreign: parts_cents(catalog, purchases, lot, only, false),
    regional: parts_cents(catalog, purchases, lot, only, true),
    own: own / 100_000_000,
  }
}

pub spec fn is_among(currency: Int, only: Int?) -> Bool { only is none or only == currency }

// In hundred-millionths of a cent.
pub spec fn converted(catalog: Catalog, lot: Lot, amount: Amount) -> Int {
  amount.value.units * rate_on(catalog, amount.currency, lot)
}

// In hundred-millionths, or 0 if there's none.
pub spec fn rate_on(catalog: Catalog, currency: Int, lot: Lot) -> Int {
  quoted = catalog.currencies.get(currency) else return 0
  quoted.rates.on(lot.date.day_number())?.units else 0
}

pub spec fn is_regional(catalog: Catalog, source: Int, lot: Lot) -> Bool {
  catalog.histories.get(source) is some(history) and history.on(lot.date.day_number()) == :regional
}

pub spec fn is_used(material: Material, lot: Lot) -> Bool {
  material.days.first <= lot.date.day_number() <= material.days.last
}

// The lot uses the material, and it's of that kind.
pub spec fn counts_as(catalog: Catalog, material: Material, lot: Lot, regional: Bool) -> Bool {
  is_used(material, lot) and is_regional(catalog, material.source, lot) == regional
}

pub spec fn parts_cents(
  catalog: Catalog,
  purchases: [Purchases],
  lot: Lot,
  only: Int?,
  regional: Bool,
) -> Int {
  purchases.sum(bought => if is_among(bought.currency, only) {
    basket_cents(catalog, bought.currency, bought.materials, lot, regional)
  } else {
    0
  })
}

pub spec fn basket_cents(
  catalog: Catalog,
  currency: Int,
  materials: [Material],
  lot: Lot,
  regional: Bool,
) -> Int {
  scale = lot.units * rate_on(catalog, currency, lot)
  materials.sum(material => if counts_as(catalog, material, lot, regional) {
    part_cents(material, scale, regional)
  } else {
    0
  })
}

pub spec fn part_cents(material: Material, scale: Int, regional: Bool) -> Int {
  if regional {
    material.cost.low * scale / 1_000_000_000_000_000_000
  } else {
    (material.cost.high * scale + 999_999_999_999_999_999) / 1_000_000_000_000_000_000
  }
}

// The lot has every rate that it needs, and none of its amounts is too large.
pub spec fn is_sound(catalog: Catalog, purchases: [Purchases], lot: Lot) -> Bool {
  can_convert(catalog, lot, lot.sale)
    and can_convert(catalog, lot, lot.own_cost)
    and parts_cents(catalog, purchases, lot, none, false) <= max_lot_cents
    and parts_cents(catalog, purchases, lot, none, true) <= max_lot_cents
    and every bought in purchases { can_buy(catalog, lot, bought) }
}

pub spec fn can_convert(catalog: Catalog, lot: Lot, amount: Amount) -> Bool {
  rate_on(catalog, amount.currency, lot) > 0
    and converted(catalog, lot, amount) <= max_lot_cents * 100_000_000
}

pub spec fn can_buy(catalog: Catalog, lot: Lot, bought: Purchases) -> Bool {
  rate = rate_on(catalog, bought.currency, lot)
  every material in bought.materials {
    if is_used(material, lot) {
      rate > 0
        and material.cost.high * (lot.units * rate) <= max_lot_cents * 1_000_000_000_000_000_000
    }
  }
}

// The totals in one currency.
pub spec fn Costing.exposure(self, currency: Int) -> Sums {
  (@exposures.first_where(each => each.currency == currency)?.totals else Totals.zero()).sums()
}

pub spec fn Costing.lists_currencies_once(self) -> Bool {
  every later in 0..@exposures.size {
    every earlier in 0..later { @exposures[earlier].currency != @exposures[later].currency }
  }
}

pub spec fn Costing.is_of(self, catalog: Catalog, purchases: [Purchases], lot: Lot) -> Bool {
  @totals.sums() == sums_for(catalog, purchases, lot, none)
    and @lists_currencies_once()
    and every currency: Size {
      @exposure(currency) == sums_for(catalog, purchases, lot, currency)
    }
}

fn cost_unless_too_large(catalog: Catalog, product: Product, lot: Lot) -> Costing {
  claim if succeeds {
    result.is_of(catalog, product.purchases, lot) and is_sound(catalog, product.purchases, lot)
  }

  var costing = Costing { lines: [], exposures: [], totals: Totals.zero() }
  costing.lines.reserve(product.purchases.sum(purchases => purchases.materials.size))
  for done, purchases in product.purchases {
    invariant costing.lists_currencies_once()
    invariant every bought in product.purchases[..done] { can_buy(catalog, lot, bought) }
    invariant costing.totals.sums() == parts_for(catalog, product.purchases[..done], lot, none)
    invariant every currency: Size {
      costing.exposure(currency) == parts_for(catalog, product.purchases[..done], lot, currency)
    }

    first = costing.lines.size
    add_lines(catalog, lot, purchases, edit costing.lines)
    totals = add_up(costing.lines[first..])
    costing.add(purchases.currency, totals)
  }

  prove product.purchases[..product.purchases.size] == product.purchases[..]
  costing.add(lot.sale.currency, Totals { ..Totals.zero(), sale: convert(catalog, lot, lot.sale) })
  own = convert(catalog, lot, lot.own_cost).low
  costing.add(lot.own_cost.currency, Totals { ..Totals.zero(), own })
  costing
}

fn add_lines(catalog: Catalog, lot: Lot, purchases: Purchases, edit lines: List<Line>) {
  claim if succeeds {
    lines.size >= (old lines).size
      and are_lines_for(
        lines[(old lines).size..],
        catalog,
        purchases.currency,
        purchases.materials,
        lot,
      )
  }

  claim if succeeds { can_buy(catalog, lot, purchases) }

  day = lot.date.day_number()
  if not purchases.materials.any(material => material.days.has(day)) { return }

  rate = rate_for(catalog, lot, purchases.currency)
  for done, material in purchases.materials {
    invariant every earlier in purchases.materials[..done] {
      if is_used(earlier, lot) {
        earlier.cost.high * (lot.units * rate.units) <= max_lot_cents * 1_000_000_000_000_000_000
      }
    }

    invariant lines.size >= (old lines).size
      and are_lines_for(
        lines[(old lines).size..],
        catalog,
        purchases.currency,
        purchases.materials[..done],
        lot,
      )

    if not material.days.has(day) { continue }
    lines.push(Line {
      supply: material.supply,
      source: material.source,
      standing: catalog.histories[material.source].on(day),
      cost: material.cost.in_cents(lot.units, rate),
    })
  }
}

fn rate_for(catalog: Catalog, lot: Lot, currency: Size) -> Rate {
  claim if succeeds { result.units == rate_on(catalog, currency, lot) }

  quoted = catalog.currencies[currency]
  quoted.rates.on(lot.date.day_number())
    else fail lot.place().mistake("{quoted.name} has no rate on or before {lot.date}")
}

fn convert(catalog: Catalog, lot: Lot, amount: Amount) -> Bounds {
  claim if succeeds { can_convert(catalog, lot, amount) }
  claim if succeeds {
    result.low == converted(catalog, lot, amount) / 100_000_000
      and result.high == (converted(catalog, lot, amount) + 99_999_999) / 100_000_000
  }

  Fine.of_hundredths(amount.value.units).in_cents(1, rate_for(catalog, lot, amount.currency))
}

fn add_up(lines: [Line]) -> Totals {
  claim if succeeds {
    result.foreign == lines.sum(line => if line.standing == :regional { 0 } else { line.cost.high })
  }

  claim if succeeds {
    result.regional == lines.sum(line => if line.standing == :regional { line.cost.low } else { 0 })
  }

  claim if succeeds { result.sale.high == 0 and result.own == 0 }

  var foreign: Cents = 0, regional: Cents = 0
  for line in lines {
    if line.standing == :regional {
      regional = limited_sum(regional, line.cost.low)
    } else {
      foreign = limited_sum(foreign, line.cost.high)
    }
  }

  Totals { ..Totals.zero(), foreign, regional }
}

fn Costing.add(edit self, currency: Size, totals: Totals) {
  proved require @lists_currencies_once()
  claim if succeeds {
    @totals.foreign <= max_lot_cents and @totals.regional <= max_lot_cents
  }

  claim if succeeds {
    @lists_currencies_once()
      and @totals.sums() == (old @totals).sums().plus(totals.sums())
      and every other: Size {
        @exposure(other)
          == if other == currency {
            (old self).exposure(other).plus(totals.sums())
          } else {
            (old self).exposure(other)
          }
      }
  }

  @totals = sum_of(@totals, totals)
  if edit @exposures.first_where(exposure => exposure.currency == currency) is some(exposure) {
    exposure.totals = sum_of(exposure.totals, totals)
  } else {
    @exposures.push(Exposure { currency, totals })
  }
}

fn sum_of(a: Totals, b: Totals) -> Totals {
  Totals {
    sale: Bounds {
      low: limited_sum(a.sale.low, b.sale.low),
      high: limited_sum(a.sale.high, b.sale.high),
    },
    foreign: limited_sum(a.foreign, b.foreign),
    regional: limited_sum(a.regional, b.regional),
    own: limited_sum(a.own, b.own),
  }
}

fn limited_sum(a: Cents, b: Cents) -> Cents {
  if a + b > max_lot_cents { fail TooLarge {} }
  a + b
}
