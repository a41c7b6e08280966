// Why the first shift that might tip a lot is its tipping point, if it does.
part of batch_shifts

spec fn Pull.is_of(
  self,
  footing: Footing,
  weights: [Weights; 3],
  moving: Amounts,
  driver: Int,
) -> Bool {
  @driver == driver and every k: Lane {
    are_rooms_of(@slopes, weights, moving, k)
      and identical(@speeds[0][k], footing.speed(@slopes, :up, k))
      and identical(@speeds[1][k], footing.speed(@slopes, :down, k))
  }
}

spec fn are_pulls_of(pulls: [Pull], footing: Footing, weights: [Weights; 3], costs: Costs) -> Bool {
  (totals, currencies) = (costs.totals, costs.exposures.size)
  pulls.size == currencies + 4
    and (every number, each in costs.exposures {
      pulls[number].is_of(footing, weights, each.amounts, 4 + each.currency)
    })
    and pulls[currencies].is_of(footing, weights, Amounts { foreign: totals.foreign }, 0)
    and pulls[currencies + 1].is_of(footing, weights, Amounts { regional: totals.regional }, 1)
    and pulls[currencies + 2].is_of(
      footing,
      weights,
      Amounts { sale_low: totals.sale_low, sale_high: totals.sale_high },
      2,
    )
    and pulls[currencies + 3].is_of(footing, weights, Amounts { own: totals.own }, 3)
}

// The driver of the pull at this position.
spec fn driver_at(costs: Costs, number: Int) -> Driver {
  if costs.exposures.get(number) is some(each) { return Driver.currency(each.currency) }
  price = number - costs.exposures.size
  if price == 0 {
    :foreign_prices
  } else if price == 1 {
    :regional_prices
  } else if price == 2 {
    :sale_price
  } else {
    :own_costs
  }
}

spec fn TipCase.has_footing(self, footing: Footing, rule: Rule) -> Bool {
  footing.is_right(@lane, rule, @plain.totals.sums())
}

spec fn TipCase.has_speed(
  self,
  speed: F64,
  rule: Rule,
  driver: Driver,
  direction: Direction,
) -> Bool {
  -1e31 <= speed <= 1e31 and every step in 1..10_000 {
    if speed <= speed_limit(step) { not is_tipped(rule, @plain, driver, direction, step) }
  }
}

spec fn TipCase.has_pull(self, pull: Pull, rule: Rule, driver: Driver) -> Bool {
  (whole, moving) = (@plain.totals.sums(), moved_by(@plain, driver))
  pull.driver == driver.number()
    and moving.is_within(whole)
    and are_slopes(pull.slopes, @lane, rule, moving, size_of(whole))
    and @has_speed(pull.speeds[0][@lane], rule, driver, :up)
    and @has_speed(pull.speeds[1][@lane], rule, driver, :down)
}

spec fn TipCase.has_pulls(self, pulls: [Pull], rule: Rule, costs: Costs) -> Bool {
  pulls.size == costs.exposures.size + 4
    and every number, pull in pulls { @has_pull(pull, rule, driver_at(costs, number)) }
}

proof fn pull_is_right(
  case: TipCase,
  rule: Rule,
  footing: Footing,
  pull: Pull,
  amounts: Amounts,
  driver: Driver,
) {
  spec (whole, moving) = (case.plain.totals.sums(), moved_by(case.plain, driver))

  require case.has_footing(footing, rule),
    pull.is_of(footing, weights_of(rule), amounts, driver.number())
  require amounts.has(case.lane, moving), moving.is_within(whole)

  claim case.has_pull(pull, rule, driver)

  slopes_are_near(pull.slopes, rule, amounts, case.lane, moving, size_of(whole))
  speed_is_right(case, rule, footing, pull.slopes, driver, :up)
  speed_is_right(case, rule, footing, pull.slopes, driver, :down)
}

proof fn speed_is_right(
  case: TipCase,
  rule: Rule,
  footing: Footing,
  slopes: Rooms,
  driver: Driver,
  direction: Direction,
) {
  spec (whole, moving) = (case.plain.totals.sums(), moved_by(case.plain, driver))
  spec speed = footing.speed(slopes, direction, case.lane)

  require case.has_footing(footing, rule),
    moving.is_within(whole),
    are_slopes(slopes, case.lane, rule, moving, size_of(whole))

  claim case.has_speed(speed, rule, driver, direction)

  speed_is_safe(footing, case.lane, rule, whole, moving, slopes, direction, 1)
  prove every step in 1..10_000 {
    if speed <= speed_limit(step) { not is_tipped(rule, case.plain, driver, direction, step) }
  } by {
    speed_is_safe(footing, case.lane, rule, whole, moving, slopes, direction, step)
  }
}

proof fn pulls_are_right(
  case: TipCase,
  rule: Rule,
  costs: Costs,
  margins: Ints,
  footing: Footing,
  pulls: [Pull],
) {
  require costs.has(case.lane, case.plain),
    (margins[case.lane] >= 0) == rule.is_met_by(case.plain.totals.sums())
  require footing.margins == margins,
    footing.is_of(weights_of(rule), costs.totals, case.lane),
    are_pulls_of(pulls, footing, weights_of(rule), costs)
  claim case.has_footing(footing, rule) and case.has_pulls(pulls, rule, costs)

  (totals, currencies) = (costs.totals, costs.exposures.size)
  footing_is_right(footing, rule, totals, case.lane, case.plain.totals.sums())
  prove every number in 0..currencies {
    case.has_pull(pulls[number], rule, driver_at(costs, number))
  } by {
    pull_is_right(
      case,
      rule,
      footing,
      pulls[number],
      costs.exposures[number].amounts,
      driver_at(costs, number),
    )
  }

  pull_is_right(
    case,
    rule,
    footing,
    pulls[currencies],
    Amounts { foreign: totals.foreign },
    :foreign_prices,
  )
  pull_is_right(
    case,
    rule,
    footing,
    pulls[currencies + 1],
    Amounts { regional: totals.regional },
    :regional_prices,
  )
  pull_is_right(
    case,
    rule,
    footing,
    pulls[currencies + 2],
    Amounts { sale_low: totals.sale_low, sale_high: totals.sale_high },
    :sale_price,
  )
  pull_is_right(case, rule, footing, pulls[currencies + 3], Amounts { own: totals.own }, :own_costs)
}

// No shift tips the lot before this step.
spec fn TipCase.holds_before(self, step: Int) -> Bool {
  step >= 1 and if @point is some(point) { point.flip.step >= step }
}

// Shifts are numbered by their pulls, with up before down.
spec fn direction_at(shift: Int) -> Direction {
  if shift % 2 == 0 { :up } else { :down }
}

// None of the first shifts tips the lot at this step.
spec fn TipCase.holds_at(self, rule: Rule, costs: Costs, step: Int, count: Int) -> Bool {
  every shift in 0..count {
    not is_tipped(rule, @plain, driver_at(costs, shift / 2), direction_at(shift), step)
  }
}

spec fn TipCase.can_settle(
  self,
  lane: Lane,
  pulls: [Pull],
  rule: Rule,
  costs: Costs,
  reach: Int,
) -> Bool {
  floats_round_to_nearest()
    and @lane == lane
    and costs.has(@lane, @plain)
    and is_tipping_point(@point, rule, @plain, reach)
    and @has_pulls(pulls, rule, costs)
}

// The number of the shift that's the lot's tipping point.
spec fn shift_of(point: TippingPoint, costs: Costs) -> Int {
  currencies = costs.exposures.size
  number = match point.driver {
    :currency(currency) => costs.exposures.find_where(each => each.currency == currency) else -1
    :foreign_prices => currencies
    :regional_prices => currencies + 1
    :sale_price => currencies + 2
    :own_costs => currencies + 3
  }

  2 * number + Int(point.direction)
}

proof fn point_has_a_pull(case: TipCase, rule: Rule, costs: Costs, point: TippingPoint) {
  spec shift = shift_of(point, costs)

  require costs.has(case.lane, case.plain),
    is_tipped(rule, case.plain, point.driver, point.direction, point.flip.step)

  claim 0 <= shift < 2 * costs.exposures.size + 8
    and driver_at(costs, shift / 2) == point.driver
    and direction_at(shift) == point.direction

  prove moved_by(case.plain, point.driver) != Totals.zero().sums()
}

proof fn none_tips_at(case: TipCase, rule: Rule, costs: Costs, step: Int, reach: Int) {
  require costs.has(case.lane, case.plain), is_tipping_point(case.point, rule, case.plain, reach)
  require case.holds_before(step), case.holds_at(rule, costs, step, 2 * costs.exposures.size + 8)
  claim case.holds_before(step + 1)

  if case.point is some(point) { point_has_a_pull(case, rule, costs, point) }
}

proof fn first_to_tip(
  case: TipCase,
  rule: Rule,
  costs: Costs,
  reach: Int,
  found: TippingPoint,
  shift: Int,
) {
  require costs.has(case.lane, case.plain), is_tipping_point(case.point, rule, case.plain, reach)
  require 0 <= shift < 2 * costs.exposures.size + 8,
    found.driver == driver_at(costs, shift / 2),
    found.direction == direction_at(shift)
  require case.holds_before(found.flip.step),
    case.holds_at(rule, costs, found.flip.step, shift),
    found.is_real(rule, case.plain, reach)
  claim case.point == found

  prove case.point is some(point) and point.comes_by(found.driver, found.direction, found.flip.step)

  if case.point is some(point) { point_has_a_pull(case, rule, costs, point) }
}

proof fn nothing_tips(case: TipCase, rule: Rule, costs: Costs, reach: Step) {
  require costs.has(case.lane, case.plain), is_tipping_point(case.point, rule, case.plain, reach)
  require ladder.cannot_fail(rule, case.plain.totals)
  claim case.point is none

  // The lot qualifies both before the shift and after it.
  point = case.point else return
  (whole, moving) = (case.plain.totals.sums(), moved_by(case.plain, point.driver))
  prove rule.is_met_by(whole)
}

proof fn same_tipping_point(
  case: TipCase,
  own: Costing,
  found: TippingPoint?,
  rule: Rule,
  reach: Int,
) {
  require own.totals == case.plain.totals,
    every currency: Size {
      currency == home_currency or own.exposure(currency) == case.plain.exposure(currency)
    }

  require is_tipping_point(case.point, rule, case.plain, reach),
    is_tipping_point(found, rule, own, reach)
  claim found == case.point

  prove every driver: Driver { moved_by(own, driver) == moved_by(case.plain, driver) }

  shifts.there_is_one_tipping_point(found, case.point, rule, case.plain, reach)
}

spec fn speed_at(pulls: [Pull], shift: Int, k: Lane) -> F64 {
  pull = pulls.get(shift / 2) else return 0.0
  if shift % 2 == 0 { pull.speeds[0][k] } else { pull.speeds[1][k] }
}

spec fn fastest_of(pulls: [Pull], count: Int, k: Lane) -> F64 {
  if count <= 0 { return idle_speed }
  larger(
    larger(speed_at(pulls, 2 * count - 2, k), speed_at(pulls, 2 * count - 1, k)),
    fastest_of(pulls, count - 1, k),
  )
}

// The first shift from this pull on that has enough speed, or else the end.
spec fn first_with(pulls: [Pull], from: Int, k: Lane, enough: F64) -> Int {
  decreases max(pulls.size - from, 0)

  if from >= pulls.size { return 2 * pulls.size }
  if speed_at(pulls, 2 * from, k) >= enough { return 2 * from }
  if speed_at(pulls, 2 * from + 1, k) >= enough {
    2 * from + 1
  } else {
    first_with(pulls, from + 1, k, enough)
  }
}

spec fn is_chosen(
  pulls: [Pull],
  from: Int,
  k: Lane,
  enough: F64,
  chosen: Int,
  down: F64,
  up: F64,
  net: F64,
) -> Bool {
  shift = first_with(pulls, from, k, enough)
  pull = pulls.get(shift / 2) else return true
  chosen == 2 * pull.driver + shift % 2
    and identical(down, pull.slopes[0][k])
    and identical(up, pull.slopes[1][k])
    and identical(net, pull.slopes[2][k])
}

spec fn Candidates.are_first_of(self, pulls: [Pull], k: Lane) -> Bool {
  fastest = fastest_of(pulls, pulls.size, k)
  identical(@steps[k], step_for(fastest))
    and is_chosen(
      pulls,
      0,
      k,
      enough_for(fastest),
      @shifts[k],
      @slopes[0][k],
      @slopes[1][k],
      @slopes[2][k],
    )
}

proof fn fastest_is_right(pulls: [Pull], count: Int, k: Lane) {
  spec fastest = fastest_of(pulls, count, k)

  require count >= 0, every shift in 0..2 * count { -1e31 <= speed_at(pulls, shift, k) <= 1e31 }

  claim idle_speed <= fastest <= 1e31
    and every shift in 0..2 * count { speed_at(pulls, shift, k) <= fastest }
  claim fastest == idle_speed or any shift in 0..2 * count { speed_at(pulls, shift, k) == fastest }

  if count > 0 { fastest_is_right(pulls, count - 1, k) }
}

proof fn first_is_right(pulls: [Pull], from: Int, k: Lane, enough: F64) {
  spec first = first_with(pulls, from, k, enough)

  require 0 <= from <= pulls.size
  decreases pulls.size - from

  claim 2 * from <= first <= 2 * pulls.size
    and every shift in 2 * from..first { not (speed_at(pulls, shift, k) >= enough) }

  if from < pulls.size { first_is_right(pulls, from + 1, k, enough) }
}

proof fn step_is_whole(fastest: F64) {
  require idle_speed <= fastest <= 1e31
  claim 1.0 <= step_for(fastest) <= 30_000.0
  claim step_for(fastest) == F64(Int(step_for(fastest)))
  claim if step_for(fastest) < 10_000.0 { fastest > idle_speed }
}

proof fn earlier_steps_are_slow(fastest: F64, step: Step) {
  require idle_speed <= fastest <= 1e31, step >= 1, F64(step) < step_for(fastest)
  claim fastest <= speed_limit(step)

  below_ceiling(10_000.0 / fastest, step)
}

proof fn below_ceiling(number: F64, step: Step) {
  require 0.0 <= number <= 30_000.0, F64(step) < number.ceil()
  claim F64(step) <= number

  prove number.ceil() == F64(Int(number.ceil()))
}

proof fn enough_is_slow(fastest: F64, step: Step) {
  require idle_speed <= fastest <= 1e31, step >= 1, F64(step) == step_for(fastest)
  claim 0.0 <= enough_for(fastest) <= speed_limit(step) and enough_for(fastest) <= fastest
}

spec fn Tips.are_from(
  self,
  first: Candidates,
  verdicts: Floats,
  margins: Ints,
  reach: Step,
  k: Lane,
) -> Bool {
  if not (first.steps[k] <= F64(reach)) { return @has(k, none) }
  @steps[k] == nearest_int(first.steps[k])
    and @shifts[k] == first.shifts[k]
    and @verdicts[k] == if margins[k] < 0 { nearest_int(verdicts[k]) } else { 0 }
}

// The lane has its answer, or if it's unsure, a step before which the lot doesn't tip.
spec fn TipCase.is_on_track(self, tips: Tips, is_unsure: Bool) -> Bool {
  if is_unsure { @holds_before(tips.steps[@lane]) } else { tips.has(@lane, @point) }
}

proof fn speeds_are_right(case: TipCase, rule: Rule, costs: Costs, pulls: [Pull]) {
  require case.has_pulls(pulls, rule, costs)
  claim every shift in 0..2 * pulls.size {
    case.has_speed(
      speed_at(pulls, shift, case.lane),
      rule,
      driver_at(costs, shift / 2),
      direction_at(shift),
    )
  }
}

proof fn nothing_tips_sooner(case: TipCase, rule: Rule, costs: Costs, reach: Step, pulls: [Pull]) {
  spec fastest = fastest_of(pulls, pulls.size, case.lane)

  require case.can_settle(case.lane, pulls, rule, costs, reach)

  claim idle_speed <= fastest <= 1e31
  claim if case.point is some(point) { F64(point.flip.step) >= step_for(fastest) }

  speeds_are_right(case, rule, costs, pulls)
  fastest_is_right(pulls, pulls.size, case.lane)
  if case.point is some(point) {
    point_has_a_pull(case, rule, costs, point)
    if F64(point.flip.step) < step_for(fastest) { earlier_steps_are_slow(fastest, point.flip.step) }
  }
}

proof fn nothing_ties_sooner(case: TipCase, rule: Rule, costs: Costs, pulls: [Pull], step: Step) {
  spec fastest = fastest_of(pulls, pulls.size, case.lane)
  spec first = first_with(pulls, 0, case.lane, enough_for(fastest))

  require case.has_pulls(pulls, rule, costs), step >= 1, F64(step) == step_for(fastest)

  claim 0 <= first < 2 * pulls.size and case.holds_at(rule, costs, step, first)

  speeds_are_right(case, rule, costs, pulls)
  fastest_is_right(pulls, pulls.size, case.lane)
  first_is_right(pulls, 0, case.lane, enough_for(fastest))
  step_is_whole(fastest)
  enough_is_slow(fastest, step)
}

proof fn candidate_tips(
  case: TipCase,
  rule: Rule,
  footing: Footing,
  first: Candidates,
  driver: Driver,
  direction: Direction,
  step: Step,
) {
  spec (k, whole, moving) = (case.lane, case.plain.totals.sums(), moved_by(case.plain, driver))
  spec judged = first.test_lane(footing, k)

  require case.has_footing(footing, rule),
    moving.is_within(whole),
    are_slopes(first.slopes, k, rule, moving, size_of(whole))
  require step >= 1,
    first.steps[k] == F64(step),
    ((first.shifts[k] & 1) == 0) == (direction == :up),
    judged.1 > 0.0

  claim rule.is_verdict(
    verdict_for(judged.0, footing.margins[k] < 0),
    shifts.sums_after(case.plain, driver, direction, step),
  )

  forecast_is_right(
    footing.rooms[0][k],
    first.slopes[0][k],
    rule,
    :build_down,
    whole,
    moving,
    first.steps[k],
    step,
    direction,
  )
  forecast_is_right(
    footing.rooms[1][k],
    first.slopes[1][k],
    rule,
    :build_up,
    whole,
    moving,
    first.steps[k],
    step,
    direction,
  )
  forecast_is_right(
    footing.rooms[2][k],
    first.slopes[2][k],
    rule,
    :net_cost,
    whole,
    moving,
    first.steps[k],
    step,
    direction,
  )
  judgment_is_right(
    forecast(footing.rooms[0][k], first.slopes[0][k], first.steps[k], direction),
    forecast(footing.rooms[1][k], first.slopes[1][k], first.steps[k], direction),
    forecast(footing.rooms[2][k], first.slopes[2][k], first.steps[k], direction),
    footing.error[k],
    footing.margins[k] < 0,
    rule,
    shifts.sums_after(case.plain, driver, direction, step),
    size_of(whole),
  )
}

proof fn code_is_read(code: F64, is_failing: Bool) {
  require floats_round_to_nearest(), code == 1.0 or code == 2.0 or code == 3.0
  claim if verdict_for(code, is_failing) is some(method) { nearest_int(code) == Int(method) + 1 }

  vectors.whole_is_kept(code, if code == 1.0 { 1 } else if code == 2.0 { 2 } else { 3 })
}

proof fn first_try_is_right(
  case: TipCase,
  rule: Rule,
  costs: Costs,
  reach: Step,
  footing: Footing,
  pulls: [Pull],
  first: Candidates,
  verdicts: Floats,
  clearance: Floats,
  tips: Tips,
) {
  spec k = case.lane

  require case.can_settle(k, pulls, rule, costs, reach),
    case.has_footing(footing, rule),
    first.are_first_of(pulls, k)
  require identical((verdicts[k], clearance[k]), first.test_lane(footing, k)),
    tips.are_from(first, verdicts, footing.margins, reach, k)

  claim case.is_on_track(tips, first.steps[k] <= F64(reach) and not (clearance[k] > 0.0))

  fastest = fastest_of(pulls, pulls.size, k)
  nothing_tips_sooner(case, rule, costs, reach, pulls)
  step_is_whole(fastest)
  if first.steps[k] <= F64(reach) {
    step = Int(first.steps[k])
    vectors.whole_is_kept(first.steps[k], step)
    if clearance[k] > 0.0 {
      nothing_ties_sooner(case, rule, costs, pulls, step)
      shift = first_with(pulls, 0, k, enough_for(fastest))
      (driver, direction) = (driver_at(costs, shift / 2), direction_at(shift))
      prove case.has_pull(pulls[shift / 2], rule, driver)
      candidate_tips(case, rule, footing, first, driver, direction, step)
      verdict = verdict_for(verdicts[k], footing.margins[k] < 0)
      first_to_tip(
        case,
        rule,
        costs,
        reach,
        TippingPoint { driver, direction, flip: Flip { step, verdict } },
        shift,
      )
      code_is_read(verdicts[k], footing.margins[k] < 0)
    }
  }
}
