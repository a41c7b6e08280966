// Tests 16 steps of a ladder at once, by all three methods, and gives the plain version's answers.
//
// The lanes are floats, since vectors can't divide 64-bit integers and are slow to multiply them.
// In most lots every amount and every slack is a whole number below 2^53, which a float holds
// exactly.
import ./ladder { Flip, Ladder, Step, plain_first_flip, plain_verdicts }
import ./money { hundred_percent }
import ./rules { Method, Totals, Verdict }

const lanes = 16

type Row = [F64; lanes]

// Up to this, an amount times a scale is below 2^50. In a larger lot a shifted amount may be a cent
// out, so the lanes only rule steps out, and the plain version gives the verdicts.
const max_lane_cents = 50_000_000_000

fn fits_in_lanes(ladder: Ladder) -> Bool {
  largest(ladder.fixed) <= max_lane_cents and largest(ladder.moving) <= max_lane_cents
}

fn largest(totals: Totals) -> Int {
  max(max(totals.sale.high, totals.foreign), max(totals.regional, totals.own))
}

data Amount { fixed: F64, moving: F64 }

// Multiplying by 0.0001 is off by less than 2^-52 of the answer. Adding a half first puts the true
// quotient further than that from any whole number, so the floor is the exact one.
inline fn Amount.rounded_down(self, scale: F64) -> F64 {
  @fixed + ((@moving * scale + 0.5) * 0.0001).floor()
}

inline fn Amount.rounded_up(self, scale: F64) -> F64 {
  @fixed + ((@moving * scale + 9999.5) * 0.0001).floor()
}

// A method that isn't permitted has an infinite handicap, so that it loses without a branch.
data Bar { threshold: F64, handicap: F64 }

inline fn Bar.slack(self, content: F64, base: F64) -> F64 {
  content * 10_000.0 - @threshold * base - @handicap
}

// A Ladder in floats.
data Terms {
  sign: F64,
  sale_low: Amount,
  sale_high: Amount,
  foreign: Amount,
  regional: Amount,
  own: Amount,
  build_down: Bar,
  build_up: Bar,
  net_cost: Bar,
}

fn Terms.of(ladder: Ladder) -> Terms {
  Ladder { rule, fixed, moving, direction } = ladder
  Terms {
    sign: F64(direction.sign),
    sale_low: amount(fixed.sale.low, moving.sale.low),
    sale_high: amount(fixed.sale.high, moving.sale.high),
    foreign: amount(fixed.foreign, moving.foreign),
    regional: amount(fixed.regional, moving.regional),
    own: amount(fixed.own, moving.own),
    build_down: bar(rule.build_down),
    build_up: bar(rule.build_up),
    net_cost: bar(rule.net_cost),
  }
}

fn amount(fixed: Int, moving: Int) -> Amount { Amount { fixed: F64(fixed), moving: F64(moving) } }

fn bar(threshold: Int?) -> Bar {
  permitted = threshold else return Bar { threshold: 0.0, handicap: F64.infinity() }
  Bar { threshold: F64(permitted), handicap: 0.0 }
}

data Slacks { build_down: Row, build_up: Row, net_cost: Row }

const lane_numbers: Row = [0, 1, 2, 3, 4, 5, 6, 7, 8, 9, 10, 11, 12, 13, 14, 15]

// Lane k has the step `first + k * stride`. The lanes that would pass `reach` repeat it.
inline fn Terms.slacks(self, first: Int, stride: Int, reach: Int) -> Slacks {
  var build_down = [0.0; lanes], build_up = [0.0; lanes], net_cost = [0.0; lanes]
  for k in 0..lanes {
    step = F64(first) + lane_numbers[k] * F64(stride)
    scale = F64(hundred_percent) + @sign * if step < F64(reach) { step } else { F64(reach) }
    sale_low = @sale_low.rounded_down(scale)
    foreign = @foreign.rounded_up(scale)
    regional = @regional.rounded_down(scale)
    local = regional + @own.rounded_down(scale)
    build_down[k] = @build_down.slack(sale_low - foreign, sale_low)
    build_up[k] = @build_up.slack(regional, @sale_high.rounded_up(scale))
    net_cost[k] = @net_cost.slack(local, local + foreign)
  }

  Slacks { build_down, build_up, net_cost }
}

// Has a bit for each lane where `a` is at least `b`.
inline fn at_least(a: Row, b: Row) -> u32 {
  var found: u32 = 0
  for k in 0..lanes {
    found |= if a[k] >= b[k] { u32(1) << k } else { 0 }
  }

  found
}

inline fn larger(a: Row, b: Row) -> Row {
  var row = [0.0; lanes]
  for k in 0..lanes {
    row[k] = if a[k] > b[k] { a[k] } else { b[k] }
  }

  row
}

inline fn Slacks.best(self) -> Row { larger(larger(@build_down, @build_up), @net_cost) }

// The verdicts of all the lanes, with a bit for each.
data Choices { qualifies: u32, build_down_is_best: u32, build_up_is_best: u32 }

inline fn Slacks.choices(self) -> Choices {
  best = @best()
  Choices {
    qualifies: at_least(best, [0.0; lanes]),
    build_down_is_best: at_least(@build_down, best),
    build_up_is_best: at_least(@build_up, best),
  }
}

fn Choices.verdict(self, lane: Int) -> Verdict {
  bit = u32(1) << lane
  if (@qualifies & bit) == 0 { return none }
  if (@build_down_is_best & bit) != 0 { return Method.build_down }
  if (@build_up_is_best & bit) != 0 { Method.build_up } else { Method.net_cost }
}

// The verdict at each step from 0 to `reach`.
pub simd fn verdicts(ladder: Ladder, reach: Step) -> List<Verdict> {
  tested claim same as plain_verdicts

  if not fits_in_lanes(ladder) { return plain_verdicts(ladder, reach) }
  terms = Terms.of(ladder)
  var found = List<Verdict>()
  for first in 0..=reach by lanes {
    choices = terms.slacks(first, 1, reach).choices()
    for lane in 0..min(lanes, reach + 1 - first) { found.push(choices.verdict(lane)) }
  }

  found
}

// Neighboring lanes are the two ends of a stretch of steps.
const stretches = lanes - 1

// But for rounding, a method's slack would be a straight line over the steps. Rounding only lowers
// it, and by less than two cents. So if it's this far from zero at both ends of a stretch, and on
// the same side, it stays on that side in between.
const rounding_allowance = 20_000.0

// A lot that doesn't fit in the lanes may be out by two more cents at each end, and by a fraction
// of one in the slack itself.
const large_allowance = 60_000.0

// Has a bit for each stretch over which one method is sure to pass.
inline fn Slacks.sure_passes(self, allowance: F64) -> u32 {
  safe = [allowance; lanes]
  at_both_ends(at_least(@build_down, safe))
    | at_both_ends(at_least(@build_up, safe))
    | at_both_ends(at_least(@net_cost, safe))
}

// Has a bit for each stretch over which every method is sure to fail.
inline fn Slacks.sure_failures(self, allowance: F64) -> u32 {
  at_both_ends(at_least([-allowance; lanes], @best()))
}

fn at_both_ends(lane_bits: u32) -> u32 { lane_bits & (lane_bits >> 1) }

// Finds the first step at which the lot changes sides. It spreads the lanes wide to pass over the
// stretches where that can't happen, and narrows them to single steps wherever it might.
pub simd fn first_flip(ladder: Ladder, reach: Step) -> Flip? {
  tested claim same as plain_first_flip

  is_exact = fits_in_lanes(ladder)
  allowance = if is_exact { rounding_allowance } else { large_allowance }
  terms = Terms.of(ladder)
  qualifies = ladder.qualifies_at(0)

  // No step up to `at` is a flip.
  var at = 0, stride = 1
  while stride * stretches < reach { stride *= stretches }
  while at < reach {
    slacks = terms.slacks(at, stride, reach)
    if stride == 1 {
      if is_exact {
        choices = slacks.choices()
        lane = (if qualifies { ~choices.qualifies } else { choices.qualifies }).trailing_zeros()
        if lane < lanes {
          return Flip { step: at + lane, verdict: choices.verdict(lane) }
        }
      } else {
        for step in at + 1..=min(at + stretches, reach) {
          verdict = ladder.verdict_at(step)
          if (verdict is not none) != qualifies { return Flip { step, verdict } }
        }
      }

      at += stretches
      stride = stretches
    } else {
      settled = if qualifies {
        slacks.sure_passes(allowance)
      } else {
        slacks.sure_failures(allowance)
      }

      passed = (~settled).trailing_zeros()
      at += passed * stride
      stride = if passed == stretches { stride * stretches } else { stride / stretches }
    }
  }

  none
}
