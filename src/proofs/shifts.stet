// Why searching each listed shift in turn finds the smallest of all.
part of shifts

spec fn has_driver(drivers: [(Driver, Totals)], driver: Driver) -> Bool {
  any each in drivers { each.0 == driver }
}

// The drivers are in order, and each has what it moves.
spec fn are_moved(drivers: [(Driver, Totals)], costs: Costing) -> Bool {
  every later, each in drivers {
    each.1.sums() == moved_by(costs, each.0)
      and every earlier in 0..later { place(drivers[earlier].0, :down) < place(each.0, :up) }
  }
}

spec fn are_drivers_of(drivers: [(Driver, Totals)], costs: Costing) -> Bool {
  are_moved(drivers, costs) and every driver: Driver {
    moved_by(costs, driver) == Totals.zero().sums() or has_driver(drivers, driver)
  }
}

proof fn with_prices(currencies: [(Driver, Totals)], drivers: [(Driver, Totals)], costs: Costing) {
  require are_moved(currencies, costs), every each in currencies { each.0 is :currency(_) }
  require every each in costs.exposures {
    each.currency == home_currency or has_driver(currencies, :currency(each.currency))
  }

  require drivers.size == currencies.size + 4, drivers[..currencies.size] == currencies
  require every at in 0..4 {
    drivers[currencies.size + at]
      == (price_drivers[at], price_drivers[at].moved_prices(costs.totals))
  }

  claim are_drivers_of(drivers, costs)
}

spec fn Shift.place(self) -> Int { place(@driver, @ladder.direction) }

spec fn are_ladders(found: [Shift], rule: Rule, costs: Costing) -> Bool {
  every later, shift in found {
    shift.ladder.rule == rule
      and shift.ladder.whole() == costs.totals.sums()
      and shift.ladder.moving.sums() == moved_by(costs, shift.driver)
      and every earlier in 0..later { found[earlier].place() < shift.place() }
  }
}

spec fn has_shift(found: [Shift], driver: Driver, direction: Direction) -> Bool {
  any shift in found {
    shift.driver == driver and shift.ladder.direction == direction
  }
}

spec fn covers(found: [Shift], costs: Costing, driver: Driver) -> Bool {
  moved_by(costs, driver) == Totals.zero().sums()
    or (has_shift(found, driver, :up) and has_shift(found, driver, :down))
}

spec fn are_shifts_of(
  found: [Shift],
  rule: Rule,
  costs: Costing,
  drivers: [(Driver, Totals)],
) -> Bool {
  are_ladders(found, rule, costs)
    and (every shift in found {
      drivers.last() is some(last) and shift.place() <= place(last.0, :down)
    })
    and every each in drivers { covers(found, costs, each.0) }
}

spec fn are_all_shifts(found: [Shift], rule: Rule, costs: Costing) -> Bool {
  are_ladders(found, rule, costs) and every driver: Driver { covers(found, costs, driver) }
}

// It's the tipping point of the first `done` shifts.
spec fn is_nearest_of(
  found: TippingPoint?,
  every_shift: [Shift],
  done: Int,
  rule: Rule,
  costs: Costing,
  reach: Int,
) -> Bool {
  0 <= done <= every_shift.size
    and (if found is some(point) {
      point.is_real(rule, costs, reach) and every later in done..every_shift.size {
        place(point.driver, point.direction) < every_shift[later].place()
      }
    })
    and every shift in every_shift[..done] {
      every step in 0..reach + 1 {
        if shift.ladder.flips_at(step) {
          found is some(point) and point.comes_by(shift.driver, shift.ladder.direction, step)
        }
      }
    }
}

proof fn one_more_shift(
  before: TippingPoint?,
  found: Flip?,
  after: TippingPoint?,
  every_shift: [Shift],
  done: Int,
  rule: Rule,
  costs: Costing,
  reach: Int,
) {
  spec shift = every_shift[done]

  require 0 <= done < every_shift.size, are_ladders(every_shift, rule, costs)
  require is_nearest_of(before, every_shift, done, rule, costs, reach)
  require shift.ladder.has_first_flip(found, (before?.flip.step else reach + 1) - 1)
  require after
    == if found is some(flip) {
      some(TippingPoint { driver: shift.driver, direction: shift.ladder.direction, flip })
    } else {
      before
    }

  claim is_nearest_of(after, every_shift, done + 1, rule, costs, reach)
}

proof fn nothing_else_tips(
  found: TippingPoint?,
  every_shift: [Shift],
  rule: Rule,
  costs: Costing,
  reach: Int,
) {
  require are_all_shifts(every_shift, rule, costs),
    is_nearest_of(found, every_shift, every_shift.size, rule, costs, reach)
  claim is_tipping_point(found, rule, costs, reach)

  prove every driver: Driver {
    every direction: Direction {
      every step in 0..reach + 1 {
        if is_tipped(rule, costs, driver, direction, step) {
          found is some(point) and point.comes_by(driver, direction, step)
        }
      }
    }
  } by {
    if every_shift.first_where(each => each.driver == driver and each.ladder.direction == direction)
        is some(shift) {
      prove shift.ladder.flips_at(step)
    }
  }
}

// So two searches that each find a tipping point find the same one.
pub proof fn there_is_one_tipping_point(
  a: TippingPoint?,
  b: TippingPoint?,
  rule: Rule,
  costs: Costing,
  reach: Int,
) {
  require is_tipping_point(a, rule, costs, reach), is_tipping_point(b, rule, costs, reach)
  claim a == b

  if a is some(point) {
    prove b is some(other) and other.comes_by(point.driver, point.direction, point.flip.step)
  }

  if b is some(point) {
    prove a is some(other) and other.comes_by(point.driver, point.direction, point.flip.step)
  }
}
