// Finds the smallest shift of an exchange rate or a price that changes a lot's verdict.
import ./catalog { home_currency }
import ./costing { Costing }
import ./ladder { Direction, Flip, Ladder, Step }
import ./money { Bounds }
import ./rules { Rule, Totals }
import ./sweep

// What shifts. When a currency goes up, all that's paid or received in it is worth more.
pub type Driver = currency(Size) | foreign_prices | regional_prices | sale_price | own_costs

// In the order that settles ties.
pub const price_drivers: [Driver; 4] = [:foreign_prices, :regional_prices, :sale_price, :own_costs]

// The prices are numbered first, and then the currencies.
pub fn Driver.number(self) -> Int {
  if self is :currency(currency) { return price_drivers.size + currency }
  price_drivers.find(self) else panic("every other driver is a price")
}

pub fn Driver.numbered(number: Int) -> Driver {
  price_drivers.get(number) else Driver.currency(number - price_drivers.size)
}

// The part of a lot's totals that one kind of price moves.
pub fn Driver.moved_prices(self, totals: Totals) -> Totals {
  nothing = Totals.zero()
  match self {
    :foreign_prices => Totals { ..nothing, foreign: totals.foreign }
    :regional_prices => Totals { ..nothing, regional: totals.regional }
    :sale_price => Totals { ..nothing, sale: totals.sale }
    :own_costs => Totals { ..nothing, own: totals.own }
    :currency(_) => panic("a currency isn't a price")
  }
}

pub data Shift { driver: Driver, ladder: Ladder }

// Every shift that moves any of the lot's amounts, in the order that settles ties.
pub fn all(rule: Rule, costs: Costing) -> List<Shift> {
  totals = costs.totals
  nothing = Totals.zero()
  var drivers = List<(Driver, Totals)>()
  for exposure in costs.exposures.sorted_by(exposure => exposure.currency) {
    if exposure.currency == home_currency { continue }
    drivers.push((:currency(exposure.currency), exposure.totals))
  }

  for driver in price_drivers { drivers.push((driver, driver.moved_prices(totals))) }

  var found = List<Shift>()
  for (driver, moving) in drivers {
    if moving == nothing { continue }
    for direction in Direction.all {
      found.push(Shift { driver, ladder: ladder_of(rule, totals, moving, direction) })
    }
  }

  found
}

pub fn ladder_of(rule: Rule, totals: Totals, moving: Totals, direction: Direction) -> Ladder {
  Ladder { rule, fixed: without(totals, moving), moving, direction }
}

fn without(whole: Totals, part: Totals) -> Totals {
  Totals {
    sale: Bounds { low: whole.sale.low - part.sale.low, high: whole.sale.high - part.sale.high },
    foreign: whole.foreign - part.foreign,
    regional: whole.regional - part.regional,
    own: whole.own - part.own,
  }
}

pub data TippingPoint { driver: Driver, direction: Direction, flip: Flip }

// Returns none if no shift within reach makes a qualifying lot fail, or a failing one qualify.
pub fn tipping_point(rule: Rule, costs: Costing, reach: Step) -> TippingPoint? {
  var nearest: TippingPoint? = none, limit = reach
  for shift in all(rule, costs) {
    flip = sweep.first_flip(shift.ladder, limit) else continue
    nearest = TippingPoint { driver: shift.driver, direction: shift.ladder.direction, flip }
    limit = flip.step - 1
  }

  nearest
}
