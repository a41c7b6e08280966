// Tests a batch of one product's lots by every permitted method under every shift, with a lot in
// each lane, and gives `shifts.tipping_point`'s answers.
//
// But for rounding, a method's room would be a straight line over a shift's steps, and rounding
// lowers it by less than two cents. So the lines give the first step at which any shift could tip a
// lot. The lot is tested there, and nearly always it has tipped by more than rounding could undo.
part proofs/batch_shifts, proofs/speeds

import masks
import ./batch_costing { Amounts, Costs }
import ./catalog { home_currency }
import ./costing { Costing }
import ./ladder { Direction, Flip, Step, shifted }
import ./floats
import ./unrounded_slack
import ./money { max_lot_cents }
import ./rules { Method, Rule, Sums, Totals, Verdict }
import ./shifts { Driver, TippingPoint, is_tipped, is_tipping_point, moved_by }
import ./vectors {
  Floats, Ints, Lane, floats_round_to_nearest, has_lane, lanes, larger, nearest_int, smaller,
}

// A TippingPoint in each lane, or all zeros for none.
pub data Tips {
  steps: Ints = [0; lanes],
  shifts: Ints = [0; lanes],    // Twice the driver's number, plus 1 if it goes down.
  verdicts: Ints = [0; lanes],  // 1 more than the method's position, or 0 if the lot fails there.
}

pub spec fn Tips.has(self, lane: Lane, found: TippingPoint?) -> Bool {
  point = found else return @steps[lane] == 0 and @shifts[lane] == 0 and @verdicts[lane] == 0
  @steps[lane] == point.flip.step
    and @shifts[lane] == 2 * point.driver.number() + Int(point.direction)
    and @verdicts[lane] == if point.flip.verdict is some(method) { Int(method) + 1 } else { 0 }
}

pub spec fn Tips.agrees(self, other: Tips, k: Lane) -> Bool {
  @steps[k] == other.steps[k]
    and @shifts[k] == other.shifts[k]
    and @verdicts[k] == other.verdicts[k]
}

pub fn Tips.set(edit self, lane: Lane, found: TippingPoint?) {
  claim @has(lane, found)
  claim every k: Lane { k == lane or @agrees(old self, k) }

  (@steps[lane], @shifts[lane], @verdicts[lane]) = (0, 0, 0)
  point = found else return
  @steps[lane] = point.flip.step
  @shifts[lane] = 2 * point.driver.number() + Int(point.direction)
  if point.flip.verdict is some(method) { @verdicts[lane] = Int(method) + 1 }
}

// The cents by which each method passes.
type Rooms = [Floats; 3]

// A method weighs what helps a lot against what hurts it.
data Weights { help: F64, hurt: F64, handicap: F64 }

// Each of these stands for infinity, which the prover can't reckon with.
const handicap = 1e30
const top_speed = 1e30

inline fn Weights.of(threshold: Int?) -> Weights {
  needed = threshold else return Weights { help: 0.0, hurt: 0.0, handicap }
  Weights { help: F64(10_000 - needed) * 0.0001, hurt: F64(needed) * 0.0001, handicap: 0.0 }
}

inline fn weights_of(rule: Rule) -> [Weights; 3] {
  [Weights.of(rule.build_down), Weights.of(rule.build_up), Weights.of(rule.net_cost)]
}

inline fn rooms_of(weights: [Weights; 3], amounts: Amounts) -> Rooms {
  claim every k: Lane { are_rooms_of(result, weights, amounts, k) }

  [down, up, net] = weights
  var rooms = [[0.0; lanes]; 3]
  for k in 0..lanes {
    rooms[0][k] = down.help * amounts.sale_low[k] - amounts.foreign[k]
    rooms[1][k] = amounts.regional[k] - up.hurt * amounts.sale_high[k]
    rooms[2][k] = net.help * (amounts.regional[k] + amounts.own[k]) - net.hurt * amounts.foreign[k]
  }

  rooms
}

// What one driver does to the lots. `slopes` is the room that a rise of 100% would add. A speed is
// 1 over the smallest shift that might tip the lot, or isn't above 0 if none can.
data Pull {
  slopes: Rooms = [[0.0; lanes]; 3],
  speeds: [Floats; 2] = [[0.0; lanes]; 2],
  driver: Int = 0,
}

// Room to work in, which is kept from one batch to the next.
pub type Search { pulls: List<Pull> = [] }

pub fn Search.new() -> Search { Search {} }

// One lane's lot, as the plain version has costed it, and its tipping point.
pub spec data TipCase { lane: Lane, plain: Costing, point: TippingPoint? }

pub spec fn TipCase.fits(self, rule: Rule, costs: Costs, margins: Ints, reach: Int) -> Bool {
  floats_round_to_nearest()
    and costs.has(@lane, @plain)
    and (margins[@lane] >= 0) == rule.is_met_by(@plain.totals.sums())
    and is_tipping_point(@point, rule, @plain, reach)
}

// `margins` are the lots' own. Only the lanes that have a bit in `wanted` get an answer.
pub simd fn Search.find(
  edit self,
  rule: Rule,
  costs: Costs,
  margins: Ints,
  wanted: u16,
  reach: Step,
  edit tips: Tips,
) {
  claim every case: TipCase {
    if case.fits(rule, costs, margins, reach) and has_lane(wanted, case.lane) {
      tips.has(case.lane, case.point)
    }
  }

  weights = weights_of(rule)
  footing = Footing.of(weights, costs.totals, margins)
  @measure(weights, footing, costs)
  prove every case: TipCase {
    if case.fits(rule, costs, margins, reach) {
      case.has_footing(footing, rule) and case.has_pulls(@pulls, rule, costs)
    }
  } by {
    pulls_are_right(case, rule, costs, margins, footing, @pulls)
  }

  first = Candidates.first_of(@pulls)
  (verdicts, clearance) = first.test(footing)

  // These lanes are all ones if the step is within reach.
  var reached = [0; lanes]
  last_step = F64(reach)
  for k in 0..lanes { reached[k] = -Int(first.steps[k] <= last_step) }

  tips.fill(first, verdicts, margins, reached)
  prove every k: Lane { tips.are_from(first, verdicts, margins, reach, k) }
  prove every case: TipCase {
    if case.fits(rule, costs, margins, reach) {
      case.is_on_track(
        tips,
        first.steps[case.lane] <= last_step and not (clearance[case.lane] > 0.0),
      )
    }
  } by {
    first_try_is_right(case, rule, costs, reach, footing, @pulls, first, verdicts, clearance, tips)
  }

  var unsure = u64(wanted & masks.bitmask_x16(k => (reached[k] != 0) & (not (clearance[k] > 0.0))))
  prove every k: Lane {
    has_bit(unsure, k)
      == (has_lane(wanted, k) and first.steps[k] <= last_step and not (clearance[k] > 0.0))
  }

  while unsure != 0 {
    invariant every case: TipCase {
      if case.fits(rule, costs, margins, reach) and has_lane(wanted, case.lane) {
        case.is_on_track(tips, has_bit(unsure, case.lane))
      }
    }

    k = masks.first_set_bit(unsure)
    tips.set(k, @settle(rule, costs, k, tips.steps[k], reach))
    unsure = masks.clear_first_set_bit(unsure)
  }
}

// A lane of `reached` is all ones or all zeros.
inline fn Tips.fill(edit self, first: Candidates, verdicts: Floats, margins: Ints, reached: Ints) {
  claim every k: Lane {
    if reached[k] == 0 { @has(k, none) }
  }

  claim every k: Lane {
    if reached[k] == -1 {
      @steps[k] == nearest_int(first.steps[k])
        and @shifts[k] == first.shifts[k]
        and @verdicts[k] == if margins[k] < 0 { nearest_int(verdicts[k]) } else { 0 }
    }
  }

  for k in 0..lanes { @steps[k] = masked(nearest_int(first.steps[k]), reached[k]) }
  for k in 0..lanes { @shifts[k] = masked(first.shifts[k], reached[k]) }
  for k in 0..lanes {
    @verdicts[k] = masked(masked(nearest_int(verdicts[k]), reached[k]), margins[k] >> 63)
  }
}

inline fn masked(number: Int, mask: Int) -> Int {
  claim (mask != 0 or result == 0) and (mask != -1 or result == number)

  number & mask
}

// How far each method is from where rounding could start to matter.
data Footing {
  rooms: Rooms,
  error: Floats,
  is_above: [Ints; 3],
  inverse_distances: Rooms,
  least_speed: Floats,
  margins: Ints,
}

// More than all the float operations here can be out by. In a small lot it's 0.006 cents.
inline fn error_for(size: F64) -> F64 { (size + 1e11) * (1.0 / F64(1 << 44)) }

// A distance is kept this far from zero, so that it has an inverse.
const least_distance = 1e-15

inline fn distance_for(room: F64, error: F64, is_failing: Bool) -> F64 {
  distance = (if is_failing { -error } else { 2.0 + error }) - room
  if distance < -least_distance { distance } else { larger(distance, least_distance) }
}

inline fn Footing.of(weights: [Weights; 3], totals: Amounts, margins: Ints) -> Footing {
  claim result.margins == margins
  claim every k: Lane { result.is_of(weights, totals, k) }

  var error = [0.0; lanes]
  for k in 0..lanes {
    error[k] =
      error_for(totals.sale_high[k] + totals.foreign[k] + totals.regional[k] + totals.own[k])
  }

  var rooms = rooms_of(weights, totals), least_speed = [0.0; lanes]
  var is_above = [[0; lanes]; 3], inverse_distances = [[0.0; lanes]; 3]
  spec plain_rooms = rooms
  for method in 0..3 {
    invariant every k: Lane {
      (every done in 0..method {
        is_placed(
          plain_rooms[done][k] - weights[done].handicap,
          error[k],
          margins[k],
          rooms[done][k],
          is_above[done][k],
          inverse_distances[done][k],
          least_speed[k],
        )
      })
        and (every left in method..3 { identical(rooms[left][k], plain_rooms[left][k]) })
        and (least_speed[k] == 0.0 or (margins[k] < 0 and least_speed[k] == top_speed))
    }

    var room = copy rooms[method], above = [0; lanes], inverse = [0.0; lanes]
    spec least_before = least_speed
    for k in 0..lanes {
      invariant every done in 0..k {
        is_placed(
          rooms[method][done] - weights[method].handicap,
          error[done],
          margins[done],
          room[done],
          above[done],
          inverse[done],
          least_speed[done],
        )
          and (identical(least_speed[done], least_before[done])
            or (margins[done] < 0 and least_speed[done] == top_speed))
      }

      room[k] -= weights[method].handicap
      is_failing = margins[k] < 0
      distance = distance_for(room[k], error[k], is_failing)
      above[k] = Int(distance < 0.0)
      inverse[k] = 1.0 / distance
      least_speed[k] = if is_failing & (distance <= least_distance) {
        top_speed
      } else {
        least_speed[k]
      }
    }

    rooms[method] = room
    is_above[method] = above
    inverse_distances[method] = inverse
  }

  Footing { rooms, error, is_above, inverse_distances, least_speed, margins }
}

// A failing lot may tip when its first method rises to the line. A passing one may tip when its
// last method falls to it, unless another has risen past it by then.
inline fn Footing.speeds(self, slopes: Rooms, direction: Direction) -> Floats {
  claim every k: Lane { identical(result[k], @speed(slopes, direction, k)) }

  var rise = copy @least_speed, fall = [top_speed; lanes]
  for method in 0..3 {
    invariant every k: Lane {
      identical(rise[k], @rise(slopes, direction, k, method))
        and identical(fall[k], @fall(slopes, direction, k, method))
    }

    for k in 0..lanes {
      speed = signed(slopes[method][k], direction) * @inverse_distances[method][k]
      is_above = @is_above[method][k] != 0
      rise[k] = if (not is_above) & (speed > rise[k]) { speed } else { rise[k] }
      fall[k] = if is_above & (speed < fall[k]) { speed } else { fall[k] }
    }
  }

  var speeds = [0.0; lanes]
  for k in 0..lanes {
    to_fail = if rise[k] > fall[k] { 0.0 } else { fall[k] }
    speeds[k] = if @margins[k] < 0 { rise[k] } else { to_fail }
  }

  speeds
}

inline fn signed(slope: F64, direction: Direction) -> F64 {
  if direction == :up { slope } else { -slope }
}

inline fn Footing.measure(
  self,
  weights: [Weights; 3],
  moving: Amounts,
  driver: Int,
  edit pull: Pull,
) {
  claim pull.is_of(self, weights, moving, driver)

  slopes = rooms_of(weights, moving)
  pull.driver = driver
  for method in 0..3 { pull.slopes[method] = slopes[method] }
  pull.speeds[0] = @speeds(slopes, :up)
  pull.speeds[1] = @speeds(slopes, :down)
}

// Leaves a pull for each driver, in the order that settles ties.
inline fn Search.measure(edit self, weights: [Weights; 3], footing: Footing, costs: Costs) {
  claim are_pulls_of(@pulls, footing, weights, costs)

  (totals, currencies) = (costs.totals, costs.exposures.size)
  while @pulls.size < currencies + shifts.price_drivers.size { @pulls.push(Pull {}) }
  @pulls.truncate(currencies + shifts.price_drivers.size)
  for number, exposure in costs.exposures {
    driver = Driver.currency(exposure.currency)
    footing.measure(weights, exposure.amounts, driver.number(), edit @pulls[number])
  }

  // A price's number is its position in `price_drivers`.
  sale = Amounts { sale_low: totals.sale_low, sale_high: totals.sale_high }
  footing.measure(weights, Amounts { foreign: totals.foreign }, 0, edit @pulls[currencies])
  footing.measure(weights, Amounts { regional: totals.regional }, 1, edit @pulls[currencies + 1])
  footing.measure(weights, sale, 2, edit @pulls[currencies + 2])
  footing.measure(weights, Amounts { own: totals.own }, 3, edit @pulls[currencies + 3])
}

// The first step at which each lot might tip, and the first shift that might tip it there.
data Candidates { steps: Floats, shifts: Ints, slopes: Rooms }

// This speed would take twice the longest reach.
const idle_speed = 0.5

inline fn step_for(speed: F64) -> F64 { larger((10_000.0 / speed).ceil(), 1.0) }

// The speed that it takes to tip a lot at the same step as the fastest shift.
inline fn enough_for(fastest: F64) -> F64 { smaller(10_000.0 / step_for(fastest), fastest) }

inline fn Candidates.first_of(pulls: [Pull]) -> Candidates {
  claim every k: Lane { result.are_first_of(pulls, k) }

  var fastest = [idle_speed; lanes], steps = [0.0; lanes], enough = [0.0; lanes]
  for done, pull in pulls {
    invariant every k: Lane { identical(fastest[k], fastest_of(pulls, done, k)) }

    for k in 0..lanes {
      fastest[k] = larger(larger(pull.speeds[0][k], pull.speeds[1][k]), fastest[k])
    }
  }

  for k in 0..lanes {
    steps[k] = step_for(fastest[k])
    enough[k] = enough_for(fastest[k])
  }

  var chosen = [0; lanes], slopes = [[0.0; lanes]; 3]
  for position, pull in reverse pulls {
    (up, down) = (2 * pull.driver, 2 * pull.driver + 1)
    for k in 0..lanes {
      invariant every lane: Lane {
        is_chosen(
          pulls,
          position + Int(lane >= k),
          lane,
          enough[lane],
          chosen[lane],
          slopes[0][lane],
          slopes[1][lane],
          slopes[2][lane],
        )
      }

      goes_up = pull.speeds[0][k] >= enough[k]
      might_tip = goes_up | (pull.speeds[1][k] >= enough[k])
      chosen[k] = if goes_up { up } else if might_tip { down } else { chosen[k] }
      slopes[0][k] = if might_tip { pull.slopes[0][k] } else { slopes[0][k] }
      slopes[1][k] = if might_tip { pull.slopes[1][k] } else { slopes[1][k] }
      slopes[2][k] = if might_tip { pull.slopes[2][k] } else { slopes[2][k] }
    }
  }

  Candidates { steps, shifts: chosen, slopes }
}

// Returns each lot's best method at its candidate, counting from 1, and by how much it has surely
// tipped.
inline fn Candidates.test(self, footing: Footing) -> (Floats, Floats) {
  claim every k: Lane {
    identical((result.0[k], result.1[k]), @test_lane(footing, k))
  }

  var verdicts = [0.0; lanes], clearance = [0.0; lanes]
  for k in 0..lanes { (verdicts[k], clearance[k]) = @test_lane(footing, k) }

  (verdicts, clearance)
}

inline fn Candidates.test_lane(self, footing: Footing, k: Lane) -> (F64, F64) {
  direction = if (@shifts[k] & 1) == 0 { Direction.up } else { Direction.down }
  judge(
    forecast(footing.rooms[0][k], @slopes[0][k], @steps[k], direction),
    forecast(footing.rooms[1][k], @slopes[1][k], @steps[k], direction),
    forecast(footing.rooms[2][k], @slopes[2][k], @steps[k], direction),
    footing.error[k],
    footing.margins[k] < 0,
  )
}

// A method's room after a shift, but for rounding.
inline fn forecast(room: F64, slope: F64, steps: F64, direction: Direction) -> F64 {
  room + signed(slope, direction) * (steps * 0.0001)
}

inline fn judge(down: F64, up: F64, net: F64, error: F64, is_failing: Bool) -> (F64, F64) {
  best = larger(larger(down, up), net)
  second = larger(smaller(down, up), smaller(larger(down, up), net))
  tipped_by = if is_failing { best - larger(second, 0.0) - 2.0 } else { -best }
  (if down == best { 1.0 } else if up == best { 2.0 } else { 3.0 }, tipped_by - 2.0 * error)
}

// If a lot hasn't tipped after this many steps, each of its shifts is searched.
const max_steps_walked = 12

// Tests one lot exactly, from the first step at which it might tip.
fn Search.settle(
  self,
  rule: Rule,
  costs: Costs,
  lane: Lane,
  first: Int,
  reach: Step,
) -> TippingPoint? {
  claim every case: TipCase {
    if case.can_settle(lane, @pulls, rule, costs, reach) and case.holds_before(first) {
      result == case.point
    }
  }

  // Such a lot may be on its line at every step, and then a search would have to try them all.
  totals = costs.totals.lane(lane)
  if ladder.cannot_fail(rule, totals) {
    prove every case: TipCase {
      if case.can_settle(lane, @pulls, rule, costs, reach) { case.point is none }
    } by {
      nothing_tips(case, rule, costs, reach)
    }

    return none
  }

  for step in first..first + max_steps_walked {
    if step > reach { return none }
    if @tip_at(rule, costs, totals, lane, step, proof_only(reach)) is some(point) { return point }
  }

  own = costs.lane(lane)
  found = shifts.tipping_point(rule, own, reach)
  prove every case: TipCase {
    if case.can_settle(lane, @pulls, rule, costs, reach) { found == case.point }
  } by {
    same_tipping_point(case, own, found, rule, reach)
  }

  found
}

// The first shift that tips the lot at this step.
inline fn Search.tip_at(
  self,
  rule: Rule,
  costs: Costs,
  totals: Totals,
  lane: Lane,
  step: Step,
  reach: ProofOnly<Step>,
) -> TippingPoint? {
  proved require step <= reach
  claim every case: TipCase {
    if case.can_settle(lane, @pulls, rule, costs, reach)
        and totals == case.plain.totals
        and case.holds_before(step) {
      if result is none { case.holds_before(step + 1) } else { result == case.point }
    }
  }

  qualifies = rule.verdict(totals) is not none
  for shift in 0..2 * @pulls.size {
    invariant every case: TipCase {
      if case.can_settle(lane, @pulls, rule, costs, reach)
          and totals == case.plain.totals
          and case.holds_before(step) {
        case.holds_at(rule, costs, step, shift)
      }
    }

    (number, direction) = (shift / 2, Direction.all[shift % 2])
    pull = @pulls[number]
    if pull.speeds[shift % 2][lane] * F64(step) < 10_000.0 {
      prove every case: TipCase {
        if case.can_settle(lane, @pulls, rule, costs, reach) and step >= 1 {
          not is_tipped(rule, case.plain, driver_at(costs, number), direction, step)
        }
      } by {
        product_is_slow(pull.speeds[shift % 2][case.lane], step)
      }

      continue
    }

    driver = Driver.numbered(pull.driver)
    moving = if costs.exposures.get(number) is some(exposure) {
      exposure.amounts.lane(lane)
    } else {
      driver.moved_prices(totals)
    }

    prove every case: TipCase {
      if case.can_settle(lane, @pulls, rule, costs, reach) and totals == case.plain.totals {
        driver == driver_at(costs, number) and moving.sums() == moved_by(case.plain, driver)
      }
    } by {
      prove case.has_pull(pull, rule, driver_at(costs, number))
      if number < costs.exposures.size {
        batch_costing.amounts_are_kept(
          costs.exposures[number].amounts,
          lane,
          case.plain.exposure(costs.exposures[number].currency),
        )
      }
    }

    verdict = shifts.ladder_of(rule, totals, moving, direction).verdict_at(step)
    if (verdict is not none) != qualifies {
      point = TippingPoint { driver, direction, flip: Flip { step, verdict } }
      prove every case: TipCase {
        if case.can_settle(lane, @pulls, rule, costs, reach)
            and totals == case.plain.totals
            and case.holds_before(step) {
          case.point == point
        }
      } by {
        first_to_tip(case, rule, costs, reach, point, shift)
      }

      return point
    }
  }

  prove every case: TipCase {
    if case.can_settle(lane, @pulls, rule, costs, reach)
        and totals == case.plain.totals
        and case.holds_before(step) {
      case.holds_before(step + 1)
    }
  } by {
    none_tips_at(case, rule, costs, step, reach)
  }

  none
}
