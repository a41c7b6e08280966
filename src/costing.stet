// Works out what a lot sells for and costs, in whole cents of the home currency.
import ./declarations { Standing }
import ./factory { Factory }
import ./lots { Amount, Lot }
import ./fine { Fine, Rate, TooLarge }
import ./money { Bounds, Cents, max_lot_cents }
import ./rules { Totals }

// All of one bought part that's in the lot.
pub data Line { part: Size, standing: Standing, cost: Bounds }

// The share of the totals that's paid or received in one currency.
pub data Exposure { currency: Size, totals: Totals }

pub data Costing { lines: List<Line>, exposures: List<Exposure>, totals: Totals }

pub fn cost(plant: Factory, lot: Lot) -> Costing {
  cost_unless_too_large(plant, lot) catch TooLarge(_) {
    fail lot.place().mistake("the lot has an amount of over a trillion")
  }
}

fn cost_unless_too_large(plant: Factory, lot: Lot) -> Costing {
  product = plant.products[lot.product]
  day = lot.date.day_number()
  var costing = Costing { lines: [], exposures: [], totals: Totals.zero() }
  costing.lines.reserve(product.purchases.sum(purchases => purchases.materials.size))
  for purchases in product.purchases {
    rate = rate_for(plant, lot, purchases.currency)
    first = costing.lines.size
    for material in purchases.materials {
      costing.lines.push(Line {
        part: material.part,
        standing: plant.catalog.histories[material.part].on(day),
        cost: material.cost.in_cents(lot.units, rate),
      })
    }

    costing.add(purchases.currency, add_up(costing.lines[first..]))
  }

  costing.add(lot.sale.currency, Totals { ..Totals.zero(), sale: convert(plant, lot, lot.sale) })
  own = convert(plant, lot, lot.own_cost).low
  costing.add(lot.own_cost.currency, Totals { ..Totals.zero(), own })
  costing
}

fn rate_for(plant: Factory, lot: Lot, currency: Size) -> Rate {
  quoted = plant.catalog.currencies[currency]
  quoted.rates.on(lot.date.day_number())
    else fail lot.place().mistake("{quoted.name} has no rate on or before {lot.date}")
}

fn convert(plant: Factory, lot: Lot, amount: Amount) -> Bounds {
  Fine.of_hundredths(amount.value.units).in_cents(1, rate_for(plant, lot, amount.currency))
}

fn add_up(lines: [Line]) -> Totals {
  claim if succeeds {
    result.foreign == lines.sum(line => if line.standing == :regional { 0 } else { line.cost.high })
  }

  claim if succeeds {
    result.regional == lines.sum(line => if line.standing == :regional { line.cost.low } else { 0 })
  }

  var foreign: Cents = 0, regional: Cents = 0
  for line in lines {
    if line.standing == :regional {
      regional = limited_sum(regional, line.cost.low)
    } else {
      foreign = limited_sum(foreign, line.cost.high)
    }
  }

  Totals { ..Totals.zero(), foreign, regional }
}

fn Costing.add(edit self, currency: Size, totals: Totals) {
  @totals = sum_of(@totals, totals)
  if edit @exposures.first_where(exposure => exposure.currency == currency) is some(exposure) {
    exposure.totals = sum_of(exposure.totals, totals)
  } else {
    @exposures.push(Exposure { currency, totals })
  }
}

fn sum_of(a: Totals, b: Totals) -> Totals {
  Totals {
    sale: Bounds {
      low: limited_sum(a.sale.low, b.sale.low),
      high: limited_sum(a.sale.high, b.sale.high),
    },
    foreign: limited_sum(a.foreign, b.foreign),
    regional: limited_sum(a.regional, b.regional),
    own: limited_sum(a.own, b.own),
  }
}

fn limited_sum(a: Cents, b: Cents) -> Cents {
  if a + b > max_lot_cents { fail TooLarge {} }
  a + b
}
