// Finds the smallest shift of an exchange rate or a price that changes a lot's verdict.
part proofs/shifts

import ./catalog { home_currency }
import ./costing { Costing, Exposure }
import ./ladder { Direction, Flip, Ladder, Step, shifted }
import ./money { Bounds }
import ./rules { Rule, Sums, Totals }
import ./sweep

// What shifts. When a currency goes up, all that's paid or received in it is worth more.
pub type Driver = currency(Size) | foreign_prices | regional_prices | sale_price | own_costs

// In the order that settles ties.
pub const price_drivers: [Driver; 4] = [:foreign_prices, :regional_prices, :sale_price, :own_costs]

// The prices are numbered first, and then the currencies.
pub fn Driver.number(self) -> Int {
  if self is :currency(currency) { return price_drivers.size + currency }
  price_drivers.find(self) else panic("every other driver is a price")
}

pub fn Driver.numbered(number: Int) -> Driver {
  price_drivers.get(number) else Driver.currency(number - price_drivers.size)
}

// The part of a lot's totals that one kind of price moves.
pub fn Driver.moved_prices(self, totals: Totals) -> Totals {
  nothing = Totals.zero()
  match self {
    :foreign_prices => Totals { ..nothing, foreign: totals.foreign }
    :regional_prices => Totals { ..nothing, regional: totals.regional }
    :sale_price => Totals { ..nothing, sale: totals.sale }
    :own_costs => Totals { ..nothing, own: totals.own }
    :currency(_) => panic("a currency isn't a price")
  }
}

pub data Shift { driver: Driver, ladder: Ladder }

// Every shift that moves any of the lot's amounts, in the order that settles ties.
pub fn all(rule: Rule, costs: Costing) -> List<Shift> {
  claim if costs.lists_currencies_once() { are_all_shifts(result, rule, costs) }

  drivers = drivers_of(costs)
  var found = List<Shift>()
  for done, (driver, moving) in drivers {
    invariant if costs.lists_currencies_once() {
      are_shifts_of(found, rule, costs, drivers[..done])
    }

    if moving != Totals.zero() {
      found.push(Shift { driver, ladder: ladder_of(rule, costs.totals, moving, :up) })
      found.push(Shift { driver, ladder: ladder_of(rule, costs.totals, moving, :down) })
    }
  }

  found
}

// Each driver, with the part of the totals that it moves.
fn drivers_of(costs: Costing) -> List<(Driver, Totals)> {
  claim if costs.lists_currencies_once() { are_drivers_of(result, costs) }

  var drivers = List<(Driver, Totals)>()
  exposures = costs.exposures.sorted_by(exposure => exposure.currency)
  for done, exposure in exposures {
    invariant if costs.lists_currencies_once() {
      are_moved(drivers, costs)
        and (every each in drivers {
          each.0 is :currency(currency)
            and every later in done..exposures.size { currency < exposures[later].currency }
        })
        and every earlier in exposures[..done] {
          earlier.currency == home_currency or has_driver(drivers, :currency(earlier.currency))
        }
    }

    if exposure.currency == home_currency { continue }
    drivers.push((:currency(exposure.currency), exposure.totals))
  }

  spec currencies = drivers
  for driver in price_drivers { drivers.push((driver, driver.moved_prices(costs.totals))) }
  proof if costs.lists_currencies_once() { with_prices(currencies, drivers, costs) }
  drivers
}

pub fn ladder_of(rule: Rule, totals: Totals, moving: Totals, direction: Direction) -> Ladder {
  claim result.rule == rule and result.direction == direction
  claim result.whole() == totals.sums() and result.moving == moving

  Ladder { rule, fixed: without(totals, moving), moving, direction }
}

fn without(whole: Totals, part: Totals) -> Totals {
  Totals {
    sale: Bounds { low: whole.sale.low - part.sale.low, high: whole.sale.high - part.sale.high },
    foreign: whole.foreign - part.foreign,
    regional: whole.regional - part.regional,
    own: whole.own - part.own,
  }
}

pub data TippingPoint { driver: Driver, direction: Direction, flip: Flip }

// The part of a lot's totals that a driver moves.
pub spec fn moved_by(costs: Costing, driver: Driver) -> Sums {
  (whole, nothing) = (costs.totals.sums(), Totals.zero().sums())
  match driver {
    :currency(currency) => if currency == home_currency {
      nothing
    } else {
      costs.exposure(currency)
    }
    :foreign_prices => Sums { ..nothing, foreign: whole.foreign }
    :regional_prices => Sums { ..nothing, regional: whole.regional }
    :sale_price => Sums { ..nothing, sale_low: whole.sale_low, sale_high: whole.sale_high }
    :own_costs => Sums { ..nothing, own: whole.own }
  }
}

pub spec fn sums_after(costs: Costing, driver: Driver, direction: Direction, step: Int) -> Sums {
  shifted(costs.totals.sums(), moved_by(costs, driver), direction.sign * step)
}

pub spec fn is_tipped(
  rule: Rule,
  costs: Costing,
  driver: Driver,
  direction: Direction,
  step: Int,
) -> Bool {
  rule.is_met_by(sums_after(costs, driver, direction, step)) != rule.is_met_by(costs.totals.sums())
}

// Of two shifts that tie, the one with the lower place is reported.
pub spec fn place(driver: Driver, direction: Direction) -> Int {
  after_currencies = 1 << 57
  rank = match driver {
    :currency(currency) => currency
    :foreign_prices => after_currencies
    :regional_prices => after_currencies + 1
    :sale_price => after_currencies + 2
    :own_costs => after_currencies + 3
  }

  2 * rank + Int(direction)
}

// The shift is no larger than another, and wins if they tie.
pub spec fn TippingPoint.comes_by(self, driver: Driver, direction: Direction, step: Int) -> Bool {
  @flip.step < step
    or (@flip.step == step and place(@driver, @direction) <= place(driver, direction))
}

pub spec fn TippingPoint.is_real(self, rule: Rule, costs: Costing, reach: Int) -> Bool {
  1 <= @flip.step <= reach
    and is_tipped(rule, costs, @driver, @direction, @flip.step)
    and rule.is_verdict(@flip.verdict, sums_after(costs, @driver, @direction, @flip.step))
}

// The shift changes the verdict, and no smaller one does, by any driver in either direction.
pub spec fn is_tipping_point(found: TippingPoint?, rule: Rule, costs: Costing, reach: Int) -> Bool {
  (if found is some(point) { point.is_real(rule, costs, reach) }) and every driver: Driver {
    every direction: Direction {
      every step in 0..reach + 1 {
        if is_tipped(rule, costs, driver, direction, step) {
          found is some(point) and point.comes_by(driver, direction, step)
        }
      }
    }
  }
}

// Returns none if no shift within reach makes a qualifying lot fail, or a failing one qualify.
pub fn tipping_point(rule: Rule, costs: Costing, reach: Step) -> TippingPoint? {
  claim if costs.lists_currencies_once() { is_tipping_point(result, rule, costs, reach) }

  var nearest: TippingPoint? = none, limit = reach
  every_shift = all(rule, costs)
  for done, shift in every_shift {
    // A later shift only has to be searched below the nearest so far, since a tie goes to the
    // first.
    invariant limit == (nearest?.flip.step else reach + 1) - 1

    // None of the shifts that have been tried tips the lot sooner.
    invariant if costs.lists_currencies_once() {
      is_nearest_of(nearest, every_shift, done, rule, costs, reach)
    }

    spec before = nearest
    found = sweep.first_flip(shift.ladder, limit)
    if found is some(flip) {
      nearest = TippingPoint { driver: shift.driver, direction: shift.ladder.direction, flip }
      limit = flip.step - 1
    }

    proof if costs.lists_currencies_once() {
      one_more_shift(before, found, nearest, every_shift, done, rule, costs, reach)
    }
  }

  proof if costs.lists_currencies_once() {
    nothing_else_tips(nearest, every_shift, rule, costs, reach)
  }

  nearest
}
