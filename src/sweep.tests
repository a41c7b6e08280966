import sim
import ./ladder { Direction }
import ./money { Bounds }
import ./rules { Rule }

// Amounts of a few cents are ruled by rounding, and the largest try the floats' precision.
fn any_totals(size: Int) -> Totals {
  low = any_cents(size)
  Totals {
    sale: Bounds { low, high: min(low + Sim.below(2), size) },
    foreign: any_cents(size),
    regional: any_cents(size),
    own: any_cents(size),
  }
}

fn any_cents(size: Int) -> Int {
  sim.one_of([0, size, Sim.below(size + 1), Sim.below(size + 1)])
}

// Usually puts the threshold beside the lot's percentage at some step, so that the verdict changes
// there.
fn any_threshold(method: Method, totals: Totals) -> Int? {
  test =
    Rule { build_down: 0, build_up: 0, net_cost: 0 }.test(method, totals) else panic("permitted")
  near = (test.percentage() else 0) + Sim.below(2)
  match Sim.below(6) {
    0 => none
    1 => sim.one_of([0, 5000, 10_000])
    else => if 0 <= near <= 10_000 { near } else { Sim.below(10_001) }
  }
}

fn any_ladder(reach: Step) -> Ladder {
  size =
    sim.one_of([3, 40, 1000, 10_000_000, max_lane_cents, 50_000_000_000, money.max_lot_cents / 2])
  unruled = Ladder {
    rule: Rule { net_cost: 0 },
    fixed: any_totals(size),
    moving: any_totals(size),
    direction: sim.one_of(Direction.all),
  }

  build_down = any_threshold(:build_down, unruled.totals_at(Sim.below(reach + 1)))
  build_up = any_threshold(:build_up, unruled.totals_at(Sim.below(reach + 1)))
  net_cost = any_threshold(:net_cost, unruled.totals_at(Sim.below(reach + 1)))
  if build_down is none and build_up is none and net_cost is none { return unruled }
  Ladder { ..unruled, rule: Rule { build_down, build_up, net_cost } }
}

test "every verdict and chosen method is the plain version's" (reach: Step) {
  ladder = any_ladder(reach)
  expect verdicts(ladder, reach) == plain_verdicts(ladder, reach)
}

test "the floats round exactly, up to the largest amount that they're given" {
  for cents in [1, 9999, max_lane_cents - 10_001, max_lane_cents - 1, max_lane_cents] {
    for scale in 1..20_000 {
      expect amount(0, cents).rounded_down(F64(scale)) == F64(cents * scale / 10_000)
      expect amount(0, cents).rounded_up(F64(scale)) == F64((cents * scale).ceil_div(10_000))
    }
  }
}

test "the largest lot in lanes is judged to the cent" {
  big = max_lane_cents
  half = Totals { sale: Bounds { low: big, high: big }, foreign: big, regional: big, own: big }
  rule = Rule { build_down: 0, build_up: 10_000, net_cost: 6666 }
  short = Totals { ..half, foreign: big - each(0, 1), regional: big - each(0, 1) }
  ladder = Ladder { rule, fixed: half, moving: short, direction: each(Direction.all) }
  expect verdicts(ladder, 9999) == plain_verdicts(ladder, 9999)
}

test "the first flip is the plain version's" (reach: Step) {
  for _ in 0..20 {
    ladder = any_ladder(reach)
    expect first_flip(ladder, reach) == plain_first_flip(ladder, reach)
  }
}

test "a flip is found on either side of a stretch's end, and only within reach" {
  fixed = Totals { ..Totals.zero(), sale: Bounds { low: 10_000_000, high: 10_000_000 } }
  moving = Totals { ..Totals.zero(), foreign: 5_000_000 }
  early = List.filled_by(460, number => number + 1)
  for step in early + [3374, 3375, 3376, 3600, 3601, 6750, 6751, 9998, 9999] {
    // Each step costs the lot 5.00, and it has that much to spare for each step but the last.
    spare = 500 * (step - 1)
    ladder = Ladder {
      rule: Rule { build_down: 0 },
      fixed: Totals { ..fixed, foreign: 5_000_000 - spare },
      moving,
      direction: :up,
    }

    expect first_flip(ladder, 9999) == Flip { step, verdict: none }
    expect first_flip(ladder, step) == Flip { step, verdict: none }
    expect first_flip(ladder, step - 1) is none
  }
}

test "a flip that only rounding causes isn't passed over" {
  // Everything is in one currency, so the exact percentage is always 60%. The ends of every wide
  // stretch come to whole cents and pass.
  moving = Totals { ..Totals.zero(), sale: Bounds { low: 10_000, high: 10_000 }, foreign: 4000 }
  ladder = Ladder { rule: Rule { build_down: 6000 }, fixed: Totals.zero(), moving, direction: :up }
  expect first_flip(ladder, 5000) == Flip { step: 1, verdict: none }
}
