// Tests a batch of one product's lots by every permitted method under every shift, with a lot in
// each lane, and gives `shifts.tipping_point`'s answers.
//
// But for rounding, a method's room would be a straight line over a shift's steps, and rounding
// lowers it by less than two cents. So the lines give the first step at which any shift could tip a
// lot. The lot is tested there, and nearly always it has tipped by more than rounding could undo.
import masks
import ./batch_costing { Amounts, Costs }
import ./costing { Costing, Exposure }
import ./ladder { Direction, Flip, Step }
import ./rules { Method, Rule }
import ./shifts { Driver, TippingPoint }
import ./vectors { Floats, Ints, lanes, larger, nearest_int, smaller }

// A TippingPoint in each lane, or all zeros for none.
pub data Tips {
  steps: Ints = [0; lanes],
  shifts: Ints = [0; lanes],    // Twice the driver's number, plus 1 if it goes down.
  verdicts: Ints = [0; lanes],  // 1 more than the method's position, or 0 if the lot fails there.
}

pub fn Tips.set(edit self, lane: Int, found: TippingPoint?) {
  (@steps[lane], @shifts[lane], @verdicts[lane]) = (0, 0, 0)
  point = found else return
  @steps[lane] = point.flip.step
  @shifts[lane] = 2 * point.driver.number() + Int(point.direction)
  if point.flip.verdict is some(method) { @verdicts[lane] = Int(method) + 1 }
}

// The cents by which each method passes.
type Rooms = [Floats; 3]

// A method weighs what helps a lot against what hurts it.
data Weights { help: F64, hurt: F64, handicap: F64 }

inline fn Weights.of(threshold: Int?) -> Weights {
  needed = threshold else return Weights { help: 0.0, hurt: 0.0, handicap: F64.infinity() }
  Weights { help: F64(10_000 - needed) * 0.0001, hurt: F64(needed) * 0.0001, handicap: 0.0 }
}

inline fn rooms_of(weights: [Weights; 3], amounts: Amounts) -> Rooms {
  [down, up, net] = weights
  var rooms = [[0.0; lanes]; 3]
  for k in 0..lanes {
    rooms[0][k] = down.help * amounts.sale_low[k] - amounts.foreign[k]
    rooms[1][k] = amounts.regional[k] - up.hurt * amounts.sale_high[k]
    rooms[2][k] = net.help * (amounts.regional[k] + amounts.own[k]) - net.hurt * amounts.foreign[k]
  }

  rooms
}

// What one driver does to the lots. `slopes` is the room that a rise of 100% would add. A speed is
// 1 over the smallest shift that might tip the lot, or isn't above 0 if none can.
data Pull {
  slopes: Rooms = [[0.0; lanes]; 3],
  speeds: [Floats; 2] = [[0.0; lanes]; 2],
  driver: Int = 0,
}

// Room to work in, which is kept from one batch to the next.
pub type Search { pulls: List<Pull> = [] }

pub fn Search.new() -> Search { Search {} }

// How far each method is from where rounding could start to matter.
data Footing { is_above: [Ints; 3], inverse_distances: Rooms, least_speed: Floats, margins: Ints }

// A failing lot may tip when its first method rises to the line. A passing one may tip when its
// last method falls to it, unless another has risen past it by then.
inline fn Footing.measure(self, slopes: Rooms, driver: Int, edit pull: Pull) {
  pull.driver = driver
  for method in 0..3 { pull.slopes[method] = slopes[method] }
  for direction in 0..2 {
    var rise = copy @least_speed, fall = [F64.infinity(); lanes]
    for method in 0..3 {
      for k in 0..lanes {
        upward = slopes[method][k] * @inverse_distances[method][k]
        speed = if direction == 0 { upward } else { -upward }
        is_above = @is_above[method][k] != 0
        rise[k] = if (not is_above) & (speed > rise[k]) { speed } else { rise[k] }
        fall[k] = if is_above & (speed < fall[k]) { speed } else { fall[k] }
      }
    }

    for k in 0..lanes {
      to_fail = if rise[k] > fall[k] { 0.0 } else { fall[k] }
      pull.speeds[direction][k] = if @margins[k] < 0 { rise[k] } else { to_fail }
    }
  }
}

// `margins` are the lots' own. Only the lanes that have a bit in `wanted` get an answer.
pub simd fn Search.find(
  edit self,
  rule: Rule,
  costs: Costs,
  margins: Ints,
  wanted: u16,
  reach: Step,
  edit tips: Tips,
) {
  weights = [Weights.of(rule.build_down), Weights.of(rule.build_up), Weights.of(rule.net_cost)]
  totals = costs.totals

  // This is several times what all the float operations here can be out by.
  var error = [0.0; lanes]
  for k in 0..lanes {
    size = totals.sale_high[k] + totals.foreign[k] + totals.regional[k] + totals.own[k]
    error[k] = (size + 4.0) * (1.0 / F64(1 << 47))
  }

  var rooms = rooms_of(weights, totals)
  var footing = Footing {
    is_above: [[0; lanes]; 3],
    inverse_distances: [[0.0; lanes]; 3],
    least_speed: [0.0; lanes],
    margins,
  }

  for method in 0..3 {
    for k in 0..lanes {
      rooms[method][k] -= weights[method].handicap
      is_failing = margins[k] < 0
      distance = (if is_failing { -error[k] } else { 2.0 + error[k] }) - rooms[method][k]
      footing.is_above[method][k] = Int(distance < 0.0)
      footing.inverse_distances[method][k] = 1.0 / distance
      footing.least_speed[k] = if is_failing & (distance <= 0.0) {
        F64.infinity()
      } else {
        footing.least_speed[k]
      }
    }
  }

  // In the order that settles ties.
  currencies = costs.exposures.size
  while @pulls.size < currencies + shifts.price_drivers.size { @pulls.push(Pull {}) }
  @pulls.truncate(currencies + shifts.price_drivers.size)
  for number, exposure in costs.exposures {
    driver = Driver.currency(exposure.currency)
    footing.measure(rooms_of(weights, exposure.amounts), driver.number(), edit @pulls[number])
  }

  // A price's number is its position in `price_drivers`.
  edit prices = @pulls[currencies..]
  sale = Amounts { sale_low: totals.sale_low, sale_high: totals.sale_high }
  footing.measure(rooms_of(weights, Amounts { foreign: totals.foreign }), 0, edit prices[0])
  footing.measure(rooms_of(weights, Amounts { regional: totals.regional }), 1, edit prices[1])
  footing.measure(rooms_of(weights, sale), 2, edit prices[2])
  footing.measure(rooms_of(weights, Amounts { own: totals.own }), 3, edit prices[3])

  var fastest = [0.0; lanes], steps = [0.0; lanes], enough = [0.0; lanes]
  for pull in @pulls {
    for k in 0..lanes {
      fastest[k] = larger(larger(pull.speeds[0][k], pull.speeds[1][k]), fastest[k])
    }
  }

  for k in 0..lanes {
    steps[k] = larger((10_000.0 / fastest[k]).ceil(), 1.0)
    enough[k] = smaller(10_000.0 / steps[k], fastest[k])
  }

  // The first shift that might tip the lot at that step.
  var chosen = [0; lanes], slopes = [[0.0; lanes]; 3]
  for pull in reverse @pulls {
    (up, down) = (2 * pull.driver, 2 * pull.driver + 1)
    for k in 0..lanes {
      goes_up = pull.speeds[0][k] >= enough[k]
      might_tip = goes_up | (pull.speeds[1][k] >= enough[k])
      chosen[k] = if goes_up { up } else if might_tip { down } else { chosen[k] }
      slopes[0][k] = if might_tip { pull.slopes[0][k] } else { slopes[0][k] }
      slopes[1][k] = if might_tip { pull.slopes[1][k] } else { slopes[1][k] }
      slopes[2][k] = if might_tip { pull.slopes[2][k] } else { slopes[2][k] }
    }
  }

  var verdicts = [0.0; lanes], clearance = [0.0; lanes]
  for k in 0..lanes {
    shift = steps[k] * if (chosen[k] & 1) == 0 { 0.0001 } else { -0.0001 }
    down = rooms[0][k] + slopes[0][k] * shift
    up = rooms[1][k] + slopes[1][k] * shift
    net = rooms[2][k] + slopes[2][k] * shift
    best = larger(larger(down, up), net)
    second = larger(smaller(down, up), smaller(larger(down, up), net))
    verdicts[k] = if down == best { 1.0 } else if up == best { 2.0 } else { 3.0 }
    tipped_by = if margins[k] < 0 { best - larger(second, 0.0) - 2.0 } else { -best }
    clearance[k] = tipped_by - 2.0 * error[k]
  }

  // These lanes are all ones if the step is within reach.
  var reached = [0; lanes]
  last_step = F64(reach)
  for k in 0..lanes { reached[k] = -Int(steps[k] <= last_step) }
  for k in 0..lanes { tips.steps[k] = nearest_int(steps[k]) & reached[k] }
  for k in 0..lanes { tips.shifts[k] = chosen[k] & reached[k] }
  for k in 0..lanes {
    tips.verdicts[k] = nearest_int(verdicts[k]) & reached[k] & (margins[k] >> 63)
  }

  var unsure = u64(wanted & masks.bitmask_x16(k => (reached[k] != 0) & (not (clearance[k] > 0.0))))
  while unsure != 0 {
    k = masks.first_set_bit(unsure)
    tips.set(k, @settle(rule, costs, k, tips.steps[k], reach))
    unsure = masks.clear_first_set_bit(unsure)
  }
}

// If a lot hasn't tipped after this many steps, each of its shifts is searched.
const max_steps_walked = 12

// Tests one lot exactly, from the first step at which it might tip.
fn Search.settle(
  self,
  rule: Rule,
  costs: Costs,
  lane: Int,
  first: Int,
  reach: Step,
) -> TippingPoint? {
  totals = costs.totals.lane(lane)
  qualifies = rule.verdict(totals) is not none
  for step in first..first + max_steps_walked {
    if step > reach { return none }
    for number, pull in @pulls {
      for direction in [Direction.up, :down] {
        if pull.speeds[Int(direction)][lane] * F64(step) < 10_000.0 { continue }
        driver = Driver.numbered(pull.driver)
        moving = if costs.exposures.get(number) is some(exposure) {
          exposure.amounts.lane(lane)
        } else {
          driver.moved_prices(totals)
        }

        verdict = shifts.ladder_of(rule, totals, moving, direction).verdict_at(step)
        if (verdict is not none) != qualifies {
          return TippingPoint { driver, direction, flip: Flip { step, verdict } }
        }
      }
    }
  }

  exposures = costs.exposures.map(each => Exposure {
    currency: each.currency,
    totals: each.amounts.lane(lane),
  })

  shifts.tipping_point(rule, Costing { lines: [], exposures, totals }, reach)
}
