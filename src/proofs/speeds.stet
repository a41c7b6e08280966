// How far out a lane's rooms can be, and why no shift tips a lot sooner than its speed says.
part of batch_shifts

// Two cents, in the units of a line.
const rounding = 200_000_000

spec fn size_of(sums: Sums) -> Int { sums.sale_high + sums.foreign + sums.regional + sums.own }

// A lot's errors are reckoned from this, which is a little over its size.
spec fn scale_of(size: Int) -> F64 { F64(size + 100_000_000_000) }

spec fn tolerance(size: Int, roundings: F64) -> F64 { scale_of(size) * (roundings / F64(1 << 53)) }

spec fn is_in_scale(found: F64, size: Int, times: F64) -> Bool {
  0 <= size <= 4 * max_lot_cents
    and -2e15 <= found <= 2e15
    and -(scale_of(size) * times) <= found <= scale_of(size) * times
}

// The float is the slack in cents, but for this many roundings.
spec fn is_within(found: F64, slack: Int, size: Int, roundings: F64) -> Bool {
  is_in_scale(found, size, 1.1)
    and -10_000 * size <= slack <= 10_000 * size
    and -5e14 <= found <= 5e14
    and -tolerance(size, roundings) <= found - F64(slack) * 0.0001 <= tolerance(size, roundings)
}

spec fn is_near(found: F64, slack: Int, size: Int) -> Bool { is_within(found, slack, size, 50.0) }

spec fn is_error(error: F64, size: Int) -> Bool {
  0 <= size <= 4 * max_lot_cents
    and 0.0 <= error <= 30.0
    and tolerance(size, 511.0) <= error <= tolerance(size, 513.0)
}

spec fn is_slope(found: F64, rule: Rule, method: Method, moving: Sums, size: Int) -> Bool {
  if rule.permits(method) {
    is_near(found, rule.slack(method, moving), size)
  } else {
    -5e14 <= found <= 5e14
  }
}

spec fn is_room(found: F64, rule: Rule, method: Method, whole: Sums) -> Bool {
  if rule.permits(method) {
    is_near(found, rule.slack(method, whole), size_of(whole))
  } else {
    -2e30 <= found <= -9e29
  }
}

spec fn are_rooms_of(rooms: Rooms, weights: [Weights; 3], amounts: Amounts, k: Lane) -> Bool {
  identical(rooms[0][k], weights[0].help * amounts.sale_low[k] - amounts.foreign[k])
    and identical(rooms[1][k], amounts.regional[k] - weights[1].hurt * amounts.sale_high[k])
    and identical(
      rooms[2][k],
      weights[2].help * (amounts.regional[k] + amounts.own[k])
        - weights[2].hurt * amounts.foreign[k],
    )
}

spec fn is_part(amount: F64, cents: Int, size: Int) -> Bool {
  0 <= cents <= size <= 4 * max_lot_cents and amount == F64(cents)
}

proof fn weighted_is_near(amount: F64, cents: Int, weight: Int, product: Int, size: Int) {
  require is_part(amount, cents, size),
    0 <= weight <= 10_000,
    product == weight * cents,
    0 <= product <= 10_000 * cents
  claim is_within(F64(weight) * 0.0001 * amount, product, size, 10.0)
}

proof fn whole_is_near(amount: F64, cents: Int, product: Int, size: Int) {
  require is_part(amount, cents, size), product == 10_000 * cents
  claim is_within(amount, product, size, 10.0)
}

proof fn difference_is_near(help: F64, a: Int, hurt: F64, b: Int, slack: Int, size: Int) {
  require is_within(help, a, size, 10.0),
    is_within(hurt, b, size, 10.0),
    a >= 0,
    b >= 0,
    help >= 0.0,
    hurt >= 0.0,
    slack == a - b
  claim is_near(help - hurt, slack, size)
}

proof fn build_down_is_near(
  sale: F64,
  sold: Int,
  foreign: F64,
  bought: Int,
  rest: Int,
  slack: Int,
  size: Int,
) {
  require is_part(sale, sold, size), is_part(foreign, bought, size)
  require 0 <= rest <= 10_000, slack == rest * sold - 10_000 * bought
  claim is_near(F64(rest) * 0.0001 * sale - foreign, slack, size)

  weighted_is_near(sale, sold, rest, rest * sold, size)
  whole_is_near(foreign, bought, 10_000 * bought, size)
  difference_is_near(F64(rest) * 0.0001 * sale, rest * sold, foreign, 10_000 * bought, slack, size)
}

proof fn build_up_is_near(
  sale: F64,
  sold: Int,
  regional: F64,
  bought: Int,
  needed: Int,
  slack: Int,
  size: Int,
) {
  require is_part(sale, sold, size), is_part(regional, bought, size)
  require 0 <= needed <= 10_000, slack == 10_000 * bought - needed * sold
  claim is_near(regional - F64(needed) * 0.0001 * sale, slack, size)

  weighted_is_near(sale, sold, needed, needed * sold, size)
  difference_is_near(
    regional,
    10_000 * bought,
    F64(needed) * 0.0001 * sale,
    needed * sold,
    slack,
    size,
  )
}

proof fn net_cost_is_near(
  local: F64,
  made: Int,
  foreign: F64,
  bought: Int,
  rest: Int,
  needed: Int,
  slack: Int,
  size: Int,
) {
  require is_part(local, made, size), is_part(foreign, bought, size)
  require 0 <= needed <= 10_000, 0 <= rest <= 10_000, slack == rest * made - needed * bought
  claim is_near(F64(rest) * 0.0001 * local - F64(needed) * 0.0001 * foreign, slack, size)

  weighted_is_near(local, made, rest, rest * made, size)
  difference_is_near(
    F64(rest) * 0.0001 * local,
    rest * made,
    F64(needed) * 0.0001 * foreign,
    needed * bought,
    slack,
    size,
  )
}

spec fn are_slopes(slopes: Rooms, k: Lane, rule: Rule, moving: Sums, size: Int) -> Bool {
  is_slope(slopes[0][k], rule, :build_down, moving, size)
    and is_slope(slopes[1][k], rule, :build_up, moving, size)
    and is_slope(slopes[2][k], rule, :net_cost, moving, size)
}

proof fn slopes_are_near(
  slopes: Rooms,
  rule: Rule,
  amounts: Amounts,
  k: Lane,
  sums: Sums,
  size: Int,
) {
  require are_rooms_of(slopes, weights_of(rule), amounts, k),
    amounts.has(k, sums),
    size_of(sums) <= size <= 4 * max_lot_cents
  claim are_slopes(slopes, k, rule, sums, size)

  floats.add_exactly(amounts.regional[k], sums.regional, amounts.own[k], sums.own)
  prove is_slope(slopes[0][k], rule, :build_down, sums, size) by {
    if rule.build_down is some(needed) {
      build_down_is_near(
        amounts.sale_low[k],
        sums.sale_low,
        amounts.foreign[k],
        sums.foreign,
        10_000 - needed,
        rule.slack(:build_down, sums),
        size,
      )
    }
  }

  prove is_slope(slopes[1][k], rule, :build_up, sums, size) by {
    if rule.build_up is some(needed) {
      build_up_is_near(
        amounts.sale_high[k],
        sums.sale_high,
        amounts.regional[k],
        sums.regional,
        needed,
        rule.slack(:build_up, sums),
        size,
      )
    }
  }

  prove is_slope(slopes[2][k], rule, :net_cost, sums, size) by {
    if rule.net_cost is some(needed) {
      net_cost_is_near(
        amounts.regional[k] + amounts.own[k],
        sums.regional + sums.own,
        amounts.foreign[k],
        sums.foreign,
        10_000 - needed,
        needed,
        rule.slack(:net_cost, sums),
        size,
      )
    }
  }
}

// One method's part of a Footing, in one lane.
spec fn is_placed(
  expected: F64,
  error: F64,
  margin: Int,
  room: F64,
  is_above: Int,
  inverse: F64,
  least: F64,
) -> Bool {
  distance = distance_for(room, error, margin < 0)
  identical(room, expected)
    and is_above == Int(distance < 0.0)
    and identical(inverse, 1.0 / distance)
    and (least == top_speed or margin >= 0 or not (distance <= least_distance))
}

spec fn Footing.places(self, method: Int, k: Lane, room: F64) -> Bool {
  0 <= method < 3
    and is_placed(
      room,
      @error[k],
      @margins[k],
      @rooms[method][k],
      @is_above[method][k],
      @inverse_distances[method][k],
      @least_speed[k],
    )
}

spec fn Footing.is_of(self, weights: [Weights; 3], totals: Amounts, k: Lane) -> Bool {
  rooms = rooms_of(weights, totals)
  identical(
    @error[k],
    error_for(totals.sale_high[k] + totals.foreign[k] + totals.regional[k] + totals.own[k]),
  )
    and @places(0, k, rooms[0][k] - weights[0].handicap)
    and @places(1, k, rooms[1][k] - weights[1].handicap)
    and @places(2, k, rooms[2][k] - weights[2].handicap)
    and (@least_speed[k] == 0.0 or (@margins[k] < 0 and @least_speed[k] == top_speed))
}

spec fn Footing.has_method(self, method: Method, k: Lane, rule: Rule, whole: Sums) -> Bool {
  is_room(@rooms[Int(method)][k], rule, method, whole)
    and @places(Int(method), k, @rooms[Int(method)][k])
}

spec fn Footing.is_right(self, k: Lane, rule: Rule, whole: Sums) -> Bool {
  is_error(@error[k], size_of(whole))
    and (@margins[k] >= 0) == rule.is_met_by(whole)
    and @has_method(:build_down, k, rule, whole)
    and @has_method(:build_up, k, rule, whole)
    and @has_method(:net_cost, k, rule, whole)
    and (@least_speed[k] == 0.0 or (@margins[k] < 0 and @least_speed[k] == top_speed))
}

proof fn error_is_right(totals: Amounts, k: Lane, whole: Sums) {
  require totals.has(k, whole)
  claim is_error(
    error_for(totals.sale_high[k] + totals.foreign[k] + totals.regional[k] + totals.own[k]),
    size_of(whole),
  )
}

proof fn handicap_is_right(room: F64, rule: Rule, method: Method, whole: Sums) {
  require is_slope(room, rule, method, whole, size_of(whole))
  claim is_room(room - Weights.of(rule.threshold(method)).handicap, rule, method, whole)

  prove room - 0.0 == room
}

proof fn footing_is_right(footing: Footing, rule: Rule, totals: Amounts, k: Lane, whole: Sums) {
  require footing.is_of(weights_of(rule), totals, k),
    totals.has(k, whole),
    (footing.margins[k] >= 0) == rule.is_met_by(whole)
  claim footing.is_right(k, rule, whole)

  rooms = rooms_of(weights_of(rule), totals)
  error_is_right(totals, k, whole)
  slopes_are_near(rooms, rule, totals, k, whole, size_of(whole))
  handicap_is_right(rooms[0][k], rule, :build_down, whole)
}

spec fn speed_of(slope: F64, inverse: F64, direction: Direction) -> F64 {
  signed(slope, direction) * inverse
}

// The fastest of the first methods that are below the line, and the slowest of those above it.
spec fn Footing.rise(self, slopes: Rooms, direction: Direction, k: Lane, methods: Int) -> F64 {
  if not (1 <= methods <= 3) { return @least_speed[k] }
  earlier = @rise(slopes, direction, k, methods - 1)
  speed = speed_of(slopes[methods - 1][k], @inverse_distances[methods - 1][k], direction)
  if @is_above[methods - 1][k] == 0 and speed > earlier { speed } else { earlier }
}

spec fn Footing.fall(self, slopes: Rooms, direction: Direction, k: Lane, methods: Int) -> F64 {
  if not (1 <= methods <= 3) { return top_speed }
  earlier = @fall(slopes, direction, k, methods - 1)
  speed = speed_of(slopes[methods - 1][k], @inverse_distances[methods - 1][k], direction)
  if @is_above[methods - 1][k] != 0 and speed < earlier { speed } else { earlier }
}

spec fn Footing.speed(self, slopes: Rooms, direction: Direction, k: Lane) -> F64 {
  (rise, fall) = (@rise(slopes, direction, k, 3), @fall(slopes, direction, k, 3))
  if @margins[k] < 0 { rise } else if rise > fall { 0.0 } else { fall }
}

// A shift that's no faster than this hasn't tipped the lot at that step. It leaves a little room,
// since the code rounds in several ways when it compares.
spec fn speed_limit(step: Step) -> F64 { 10_000.000_000_000_007 / F64(step) }

proof fn product_is_slow(speed: F64, step: Step) {
  require step >= 1, -1e31 <= speed <= 1e31, speed * F64(step) < 10_000.0
  claim speed <= speed_limit(step)
}

// The next two lemmas are where `error_for` has to be large enough.
proof fn stays_below(room: F64, added: F64, error: F64, after: Int, size: Int) {
  spec distance = -error - room

  require is_in_scale(room, size, 1.1),
    is_in_scale(added, size, 1.2),
    is_error(error, size),
    is_line_for(room + added, after, size)
  require distance > 0.0, added <= distance * (1.0 + 18.0 / F64(1 << 53))

  claim after < 0

  prove room + added <= -tolerance(size, 400.0)
}

proof fn stays_above(room: F64, added: F64, error: F64, after: Int, size: Int) {
  spec distance = 2.0 + error - room

  require is_in_scale(room, size, 1.1),
    is_in_scale(added, size, 1.2),
    is_error(error, size),
    is_line_for(room + added, after, size)
  require added >= distance - tolerance(size, 40.0)

  claim after >= 0

  prove room + added >= 2.0 + tolerance(size, 400.0)
}

proof fn nearly_covers(room: F64, error: F64, added: F64, size: Int) {
  spec distance = distance_for(room, error, false)

  require is_in_scale(room, size, 1.1), is_error(error, size), -2e15 <= added <= 2e15
  require added
    >= distance * if distance < 0.0 { 1.0 + 18.0 / F64(1 << 53) } else { 1.0 - 8.0 / F64(1 << 53) }

  claim added >= 2.0 + error - room - tolerance(size, 40.0)
}

spec fn moved(slope: F64, steps: F64, direction: Direction) -> F64 {
  signed(slope, direction) * (steps * 0.0001)
}

proof fn move_is_in_scale(slope: F64, direction: Direction, steps: F64, size: Int) {
  require is_in_scale(slope, size, 1.1), 0.0 <= steps <= 10_000.0
  claim is_in_scale(moved(slope, steps, direction), size, 1.2)
}

proof fn failing_method_stays(
  room: F64,
  slope: F64,
  error: F64,
  direction: Direction,
  step: Step,
  after: Int,
  size: Int,
) {
  spec distance = distance_for(room, error, true)

  require is_in_scale(room, size, 1.1),
    is_in_scale(slope, size, 1.1),
    -5e14 <= room <= 5e14,
    -5e14 <= slope <= 5e14,
    is_error(error, size),
    step >= 1
  require is_line_for(forecast(room, slope, F64(step), direction), after, size)
  require not (distance <= least_distance),
    speed_of(slope, 1.0 / distance, direction) <= speed_limit(step)

  claim after < 0

  move_is_in_scale(slope, direction, F64(step), size)
  stays_below(room, moved(slope, F64(step), direction), error, after, size)
}

proof fn passing_method_stays(
  room: F64,
  slope: F64,
  error: F64,
  direction: Direction,
  step: Step,
  after: Int,
  size: Int,
) {
  spec distance = distance_for(room, error, false)

  require is_in_scale(room, size, 1.1),
    is_in_scale(slope, size, 1.1),
    -5e14 <= room <= 5e14,
    -5e14 <= slope <= 5e14,
    is_error(error, size),
    step >= 1
  require is_line_for(forecast(room, slope, F64(step), direction), after, size)
  require if distance < 0.0 {
    speed_of(slope, 1.0 / distance, direction) <= speed_limit(step)
  } else {
    speed_of(slope, 1.0 / distance, direction) > speed_limit(step)
  }

  claim after >= 0

  move_is_in_scale(slope, direction, F64(step), size)

  nearly_covers(room, error, moved(slope, F64(step), direction), size)
  stays_above(room, moved(slope, F64(step), direction), error, after, size)
}

spec fn passes(rule: Rule, method: Method, sums: Sums) -> Bool {
  rule.permits(method) and rule.slack(method, sums) >= 0
}

proof fn speed_is_finite(slope: F64, room: F64, error: F64, is_failing: Bool) {
  spec distance = distance_for(room, error, is_failing)

  require -5e14 <= slope <= 5e14, -2e30 <= room <= 5e14, 0.0 <= error <= 30.0

  claim -9e29 <= slope * (1.0 / distance) <= 9e29
  claim if room <= -9e29 { distance > 0.0 and slope * (1.0 / distance) <= 0.5 }
}

proof fn method_keeps_its_side(
  footing: Footing,
  k: Lane,
  rule: Rule,
  method: Method,
  whole: Sums,
  moving: Sums,
  slope: F64,
  direction: Direction,
  step: Step,
) {
  spec speed = speed_of(slope, footing.inverse_distances[Int(method)][k], direction)
  spec is_above = footing.is_above[Int(method)][k] != 0
  spec does_pass = passes(rule, method, shifted(whole, moving, direction.sign * step))

  require is_error(footing.error[k], size_of(whole)),
    footing.has_method(method, k, rule, whole),
    step >= 1
  require moving.is_within(whole), is_slope(slope, rule, method, moving, size_of(whole))

  claim -9e29 <= speed <= 9e29
  claim if footing.margins[k] < 0 and footing.least_speed[k] == 0.0 {
    not is_above and (speed > speed_limit(step) or not does_pass)
  }

  claim if footing.margins[k] >= 0 and (speed <= speed_limit(step)) == is_above { does_pass }

  (room, error, size) = (footing.rooms[Int(method)][k], footing.error[k], size_of(whole))
  after = rule.slack(method, shifted(whole, moving, direction.sign * step))
  speed_is_finite(signed(slope, direction), room, error, footing.margins[k] < 0)
  prove 1.0 <= speed_limit(step) <= 20_000.0
  if rule.permits(method) {
    forecast_is_right(room, slope, rule, method, whole, moving, F64(step), step, direction)
    if footing.margins[k] < 0 and footing.least_speed[k] == 0.0 and speed <= speed_limit(step) {
      failing_method_stays(room, slope, error, direction, step, after, size)
    }

    if footing.margins[k] >= 0 and (speed <= speed_limit(step)) == is_above {
      passing_method_stays(room, slope, error, direction, step, after, size)
    }
  }
}

proof fn speed_is_safe(
  footing: Footing,
  k: Lane,
  rule: Rule,
  whole: Sums,
  moving: Sums,
  slopes: Rooms,
  direction: Direction,
  step: Step,
) {
  spec speed = footing.speed(slopes, direction, k)

  require footing.is_right(k, rule, whole),
    moving.is_within(whole),
    are_slopes(slopes, k, rule, moving, size_of(whole)),
    step >= 1

  claim -1e31 <= speed <= 1e31
  claim if speed <= speed_limit(step) {
    rule.is_met_by(shifted(whole, moving, direction.sign * step)) == rule.is_met_by(whole)
  }

  method_keeps_its_side(footing, k, rule, :build_down, whole, moving, slopes[0][k], direction, step)
  method_keeps_its_side(footing, k, rule, :build_up, whole, moving, slopes[1][k], direction, step)
  method_keeps_its_side(footing, k, rule, :net_cost, whole, moving, slopes[2][k], direction, step)
  one_method_decides(footing, k, slopes, direction, speed_limit(step))
}

spec fn Footing.speed_by(
  self,
  slopes: Rooms,
  direction: Direction,
  k: Lane,
  method: Method,
) -> F64 {
  speed_of(slopes[Int(method)][k], @inverse_distances[Int(method)][k], direction)
}

proof fn one_method_decides(
  footing: Footing,
  k: Lane,
  slopes: Rooms,
  direction: Direction,
  limit: F64,
) {
  spec speed = footing.speed(slopes, direction, k)
  spec (down, up, net) = (
    footing.speed_by(slopes, direction, k, :build_down),
    footing.speed_by(slopes, direction, k, :build_up),
    footing.speed_by(slopes, direction, k, :net_cost),
  )
  spec (down_above, up_above, net_above) =
    (footing.is_above[0][k] != 0, footing.is_above[1][k] != 0, footing.is_above[2][k] != 0)

  require 1.0 <= limit <= 20_000.0, -9e29 <= down <= 9e29, -9e29 <= up <= 9e29, -9e29 <= net <= 9e29
  require footing.least_speed[k] == 0.0
    or (footing.margins[k] < 0 and footing.least_speed[k] == top_speed)

  claim -1e31 <= speed <= 1e31
  claim if speed <= limit and footing.margins[k] < 0 {
    footing.least_speed[k] == 0.0
      and (down_above or down <= limit)
      and (up_above or up <= limit)
      and (net_above or net <= limit)
  }

  claim if speed <= limit and footing.margins[k] >= 0 {
    (down <= limit) == down_above or (up <= limit) == up_above or (net <= limit) == net_above
  }

  unfold footing.rise(slopes, direction, k, 3) 4
  unfold footing.fall(slopes, direction, k, 3) 4
}

// The float is on the line above this slack, which rounding has lowered by up to two cents.
spec fn is_line_for(found: F64, slack: Int, size: Int) -> Bool {
  is_in_scale(found, size, 2.4)
    and -20_000 * size - 20_000 <= slack <= 20_000 * size
    and -tolerance(size, 300.0) <= found - F64(slack) * 0.0001 <= 2.0 + tolerance(size, 300.0)
}

spec fn is_forecast(found: F64, rule: Rule, method: Method, after: Sums, size: Int) -> Bool {
  if rule.permits(method) {
    is_line_for(found, rule.slack(method, after), size)
  } else {
    -3e30 <= found <= -8e29
  }
}

spec fn exact_move(gain: Int, step: Step) -> F64 { F64(gain) * F64(step) * 1e-8 }

proof fn rise_is_near(gain: Int, step: Step, change: Int, size: Int) {
  require 0 <= size <= 4 * max_lot_cents, 0 <= gain <= 10_000 * size, 0 <= change <= 10_000 * size
  require change * 10_000 <= step * gain < change * 10_000 + 10_000
  claim -tolerance(size, 25.0)
    <= exact_move(gain, step) - F64(change) * 0.0001
    <= tolerance(size, 25.0)
}

proof fn fall_is_near(gain: Int, step: Step, change: Int, size: Int) {
  require 0 <= size <= 4 * max_lot_cents, -10_000 * size <= gain <= 0, -10_000 * size <= change <= 0
  require change * 10_000 <= step * gain < change * 10_000 + 10_000
  claim -tolerance(size, 25.0)
    <= exact_move(gain, step) - F64(change) * 0.0001
    <= tolerance(size, 25.0)
}

proof fn exact_move_is_in_scale(gain: Int, step: Step, size: Int) {
  require 0 <= size <= 4 * max_lot_cents, -10_000 * size <= gain <= 10_000 * size
  claim is_in_scale(exact_move(gain, step), size, 1.1)
}

proof fn sign_is_kept(slope: F64, gain: Int, direction: Direction, signed_gain: Int, size: Int) {
  require is_near(slope, gain, size), signed_gain == if direction == :up { gain } else { -gain }
  claim is_within(signed(slope, direction), signed_gain, size, 62.0)

  prove 0.0 <= tolerance(size, 50.0) <= tolerance(size, 62.0)

  cases direction
}

proof fn product_is_near(slope: F64, gain: Int, size: Int, step: Step) {
  require is_within(slope, gain, size, 62.0)
  claim -tolerance(size, 100.0)
    <= slope * (F64(step) * 0.0001) - exact_move(gain, step)
    <= tolerance(size, 100.0)
}

proof fn move_is_change(found: F64, exact: F64, change: Int, size: Int) {
  require is_in_scale(found, size, 1.2),
    is_in_scale(exact, size, 1.1),
    -10_000 * size <= change <= 10_000 * size
  require -tolerance(size, 100.0) <= found - exact <= tolerance(size, 100.0),
    -tolerance(size, 25.0) <= exact - F64(change) * 0.0001 <= tolerance(size, 25.0)
  claim -tolerance(size, 150.0) <= found - F64(change) * 0.0001 <= tolerance(size, 150.0)
}

proof fn sum_is_near(room: F64, slack: Int, added: F64, change: Int, after: Int, size: Int) {
  require is_near(room, slack, size),
    is_in_scale(added, size, 1.2),
    -10_000 * size <= change <= 10_000 * size
  require -tolerance(size, 150.0) <= added - F64(change) * 0.0001 <= tolerance(size, 150.0)
  require slack + change - 20_000 <= after <= slack + change
  claim is_in_scale(room + added, size, 2.4)
  claim -tolerance(size, 300.0) <= room + added - F64(after) * 0.0001
  claim room + added - F64(after) * 0.0001 <= 2.0 + tolerance(size, 300.0)

  (total, slack_cents, change_cents) = (slack + change, in_cents(slack), in_cents(change))
  cents_add_up(slack, change, total, size)
  errors_add_up(room, added, slack_cents, change_cents, in_cents(total), size)
  rounding_is_small(total, after, size)
  rounding_adds_on(room + added, in_cents(total), in_cents(after), size)
}

spec fn in_cents(slack: Int) -> F64 { F64(slack) * 0.0001 }

spec fn are_close(a: F64, b: F64, size: Int, roundings: F64) -> Bool {
  -tolerance(size, roundings) <= a - b <= tolerance(size, roundings)
}

proof fn cents_add_up(a: Int, b: Int, total: Int, size: Int) {
  require 0 <= size <= 4 * max_lot_cents,
    -10_000 * size <= a <= 10_000 * size,
    -10_000 * size <= b <= 10_000 * size,
    total == a + b
  claim are_close(F64(a) * 0.0001 + F64(b) * 0.0001, F64(total) * 0.0001, size, 30.0)

  // The prover bounds a rounding best when it knows every sign.
  cases a >= 0, b >= 0, total >= 0, F64(a) * 0.0001 + F64(b) * 0.0001 >= 0.0
}

proof fn errors_add_up(x: F64, y: F64, a: F64, b: F64, total: F64, size: Int) {
  require is_in_scale(x, size, 1.1),
    is_in_scale(y, size, 1.2),
    is_in_scale(a, size, 2.1),
    is_in_scale(b, size, 2.1),
    is_in_scale(total, size, 2.1)
  require are_close(x, a, size, 50.0),
    are_close(y, b, size, 150.0),
    are_close(a + b, total, size, 30.0)
  claim are_close(x + y, total, size, 260.0)

  cases x + y >= 0.0, a + b >= 0.0
}

proof fn rounding_is_small(total: Int, after: Int, size: Int) {
  require 0 <= size <= 4 * max_lot_cents,
    -20_000 * size <= total <= 20_000 * size,
    total - 20_000 <= after <= total
  claim -tolerance(size, 20.0) <= in_cents(total) - in_cents(after) <= 2.0 + tolerance(size, 20.0)
}

proof fn rounding_adds_on(found: F64, total: F64, after: F64, size: Int) {
  require is_in_scale(found, size, 2.4),
    is_in_scale(total, size, 2.1),
    is_in_scale(after, size, 2.1),
    are_close(found, total, size, 260.0)
  require -tolerance(size, 20.0) <= total - after <= 2.0 + tolerance(size, 20.0)
  claim -tolerance(size, 300.0) <= found - after <= 2.0 + tolerance(size, 300.0)
}

proof fn line_is_near(
  room: F64,
  slack: Int,
  slope: F64,
  gain: Int,
  size: Int,
  steps: F64,
  step: Step,
  direction: Direction,
  after: Int,
) {
  require is_near(room, slack, size), is_near(slope, gain, size), identical(steps, F64(step))
  require 0 <= 10_000 * slack + direction.sign * step * gain - 10_000 * after < rounding
  claim is_line_for(forecast(room, slope, steps, direction), after, size)

  signed_gain = if direction == :up { gain } else { -gain }
  change = if signed_gain >= 0 {
    step * signed_gain / 10_000
  } else {
    -((9999 - step * signed_gain) / 10_000)
  }

  if signed_gain >= 0 {
    rise_is_near(signed_gain, step, change, size)
  } else {
    fall_is_near(signed_gain, step, change, size)
  }

  exact_move_is_in_scale(signed_gain, step, size)
  move_is_in_scale(slope, direction, steps, size)
  sign_is_kept(slope, gain, direction, signed_gain, size)
  product_is_near(signed(slope, direction), signed_gain, size, step)
  move_is_change(moved(slope, steps, direction), exact_move(signed_gain, step), change, size)
  sum_is_near(room, slack, moved(slope, steps, direction), change, after, size)
}

proof fn forecast_is_right(
  room: F64,
  slope: F64,
  rule: Rule,
  method: Method,
  whole: Sums,
  moving: Sums,
  steps: F64,
  step: Step,
  direction: Direction,
) {
  spec after = shifted(whole, moving, direction.sign * step)

  require is_room(room, rule, method, whole),
    is_slope(slope, rule, method, moving, size_of(whole)),
    moving.is_within(whole),
    identical(steps, F64(step))

  claim is_forecast(forecast(room, slope, steps, direction), rule, method, after, size_of(whole))

  if rule.permits(method) {
    unrounded_slack.slack_follows_line(rule, method, whole, moving, direction.sign * step)
    line_is_near(
      room,
      rule.slack(method, whole),
      slope,
      rule.slack(method, moving),
      size_of(whole),
      steps,
      step,
      direction,
      rule.slack(method, after),
    )
  }
}

proof fn lead_is_real(
  best: F64,
  slack: Int,
  other: F64,
  other_slack: Int,
  second: F64,
  error: F64,
  size: Int,
) {
  require is_line_for(best, slack, size),
    is_line_for(other, other_slack, size),
    is_error(error, size)
  require other <= second <= 2e15, best - second - 2.0 - 2.0 * error > 0.0
  claim slack > other_slack
}

proof fn side_is_real(found: F64, slack: Int, bound: F64, error: F64, size: Int) {
  require is_line_for(found, slack, size), is_error(error, size), -2e15 <= bound <= 2e15
  claim if bound >= 0.0 and found - bound - 2.0 - 2.0 * error > 0.0 { slack >= 0 }
  claim if found <= bound and -bound - 2.0 * error > 0.0 { slack < 0 }
}

spec fn verdict_for(code: F64, is_failing: Bool) -> Verdict {
  if not is_failing { return none }
  if code == 1.0 {
    Method.build_down
  } else if code == 2.0 {
    Method.build_up
  } else {
    Method.net_cost
  }
}

proof fn winner_is_best(
  best: F64,
  method: Method,
  other: F64,
  other_method: Method,
  second: F64,
  error: F64,
  rule: Rule,
  after: Sums,
  size: Int,
) {
  require is_forecast(best, rule, method, after, size),
    is_forecast(other, rule, other_method, after, size),
    is_error(error, size)
  require 0.0 <= second <= 2e15, other <= second, best - second - 2.0 - 2.0 * error > 0.0
  claim passes(rule, method, after) and not rule.beats(other_method, method, after)

  side_is_real(best, rule.slack(method, after), second, error, size)
  if rule.permits(other_method) {
    lead_is_real(
      best,
      rule.slack(method, after),
      other,
      rule.slack(other_method, after),
      second,
      error,
      size,
    )
  }
}

proof fn loser_fails(
  found: F64,
  method: Method,
  best: F64,
  error: F64,
  rule: Rule,
  after: Sums,
  size: Int,
) {
  require is_forecast(found, rule, method, after, size),
    is_error(error, size),
    found <= best <= 2e15,
    -best - 2.0 * error > 0.0
  claim not passes(rule, method, after)
}

proof fn judgment_is_right(
  down: F64,
  up: F64,
  net: F64,
  error: F64,
  is_failing: Bool,
  rule: Rule,
  after: Sums,
  size: Int,
) {
  spec judged = judge(down, up, net, error, is_failing)

  require is_forecast(down, rule, :build_down, after, size),
    is_forecast(up, rule, :build_up, after, size),
    is_forecast(net, rule, :net_cost, after, size)
  require is_error(error, size), judged.1 > 0.0

  claim rule.is_verdict(verdict_for(judged.0, is_failing), after)

  best = larger(larger(down, up), net)
  second = larger(larger(smaller(down, up), smaller(larger(down, up), net)), 0.0)
  if not is_failing {
    loser_fails(down, :build_down, best, error, rule, after, size)
    loser_fails(up, :build_up, best, error, rule, after, size)
    loser_fails(net, :net_cost, best, error, rule, after, size)
  } else if down == best {
    winner_is_best(best, :build_down, up, :build_up, second, error, rule, after, size)
    winner_is_best(best, :build_down, net, :net_cost, second, error, rule, after, size)
  } else if up == best {
    winner_is_best(best, :build_up, down, :build_down, second, error, rule, after, size)
    winner_is_best(best, :build_up, net, :net_cost, second, error, rule, after, size)
  } else {
    winner_is_best(best, :net_cost, down, :build_down, second, error, rule, after, size)
    winner_is_best(best, :net_cost, up, :build_up, second, error, rule, after, size)
  }
}
