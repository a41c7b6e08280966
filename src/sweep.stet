// Tests 16 steps of a ladder at once, by all three methods, and gives the plain version's answers.
//
// The lanes are floats, since vectors can't divide 64-bit integers and are slow to multiply them.
// In most lots each amount is exact, and each slack is near enough to say which whole number it is.
part proofs/sweep

import masks
import ./ladder { Flip, Ladder, Step, plain_first_flip, plain_verdicts }
import ./money { hundred_percent }
import ./floats
import ./unrounded_slack
import ./rules { Method, Rule, Sums, Totals, Verdict }
import ./vectors { Floats, lanes }

// Up to this, a slack is out by less than a tenth. In a larger lot a shifted amount may be a cent
// out, so the lanes only rule steps out, and the plain version gives the verdicts.
const max_lane_cents = 1_000_000_000

fn fits_in_lanes(ladder: Ladder) -> Bool {
  largest(ladder.fixed) <= max_lane_cents and largest(ladder.moving) <= max_lane_cents
}

fn largest(totals: Totals) -> Int {
  max(max(totals.sale.high, totals.foreign), max(totals.regional, totals.own))
}

data Amount { fixed: F64, moving: F64 }

// Multiplying by 0.0001 is off by less than 2^-52 of the answer. Adding a half first puts the true
// quotient further than that from any whole number, so the floor is the exact one.
inline fn Amount.rounded_down(self, scale: F64) -> F64 {
  @fixed + ((@moving * scale + 0.5) * 0.0001).floor()
}

inline fn Amount.rounded_up(self, scale: F64) -> F64 {
  @fixed + ((@moving * scale + 9999.5) * 0.0001).floor()
}

// A method that isn't permitted has a huge handicap, so that it loses without a branch.
data Bar { threshold: F64, handicap: F64 }

inline fn Bar.slack(self, content: F64, base: F64) -> F64 {
  content * 10_000.0 - @threshold * base - @handicap
}

// A Ladder in floats.
data Terms {
  sign: i32,
  sale_low: Amount,
  sale_high: Amount,
  foreign: Amount,
  regional: Amount,
  own: Amount,
  build_down: Bar,
  build_up: Bar,
  net_cost: Bar,
}

fn Terms.of(ladder: Ladder) -> Terms {
  claim result.are_of(ladder)

  Ladder { rule, fixed, moving, direction } = ladder
  Terms {
    sign: i32(direction.sign),
    sale_low: amount(fixed.sale.low, moving.sale.low),
    sale_high: amount(fixed.sale.high, moving.sale.high),
    foreign: amount(fixed.foreign, moving.foreign),
    regional: amount(fixed.regional, moving.regional),
    own: amount(fixed.own, moving.own),
    build_down: bar(rule.build_down),
    build_up: bar(rule.build_up),
    net_cost: bar(rule.net_cost),
  }
}

fn amount(fixed: Int, moving: Int) -> Amount { Amount { fixed: F64(fixed), moving: F64(moving) } }

fn bar(threshold: Int?) -> Bar {
  permitted = threshold else return Bar { threshold: 0.0, handicap: 1e30 }
  Bar { threshold: F64(permitted), handicap: 0.0 }
}

data Slacks { build_down: Floats, build_up: Floats, net_cost: Floats }

// The slacks by build-down, build-up and net cost.
inline fn Terms.slacks_at(self, scale: F64) -> (F64, F64, F64) {
  sale_low = @sale_low.rounded_down(scale)
  foreign = @foreign.rounded_up(scale)
  regional = @regional.rounded_down(scale)
  local = regional + @own.rounded_down(scale)
  (
    @build_down.slack(sale_low - foreign, sale_low),
    @build_up.slack(regional, @sale_high.rounded_up(scale)),
    @net_cost.slack(local, local + foreign),
  )
}

type Stride = Int where 1 <= it < hundred_percent

// Lane k has the step `first + k * stride`. The lanes that would pass `reach` repeat it.
inline fn Terms.slacks(
  self,
  first: Step,
  stride: Stride,
  reach: Step,
  ladder: ProofOnly<Ladder>,
) -> Slacks {
  proved require @are_of(ladder)
  claim every k in 0..lanes { result.are_near(k, ladder, min(first + k * stride, reach)) }

  var build_down = [0.0; lanes], build_up = [0.0; lanes], net_cost = [0.0; lanes]
  for k in 0..lanes {
    step = min(i32(first) +% i32(k) *% i32(stride), i32(reach))
    scale = hundred_percent +% @sign *% step
    proof slacks_are_near(self, ladder, step, scale)
    (build_down[k], build_up[k], net_cost[k]) = @slacks_at(F64(scale))
  }

  Slacks { build_down, build_up, net_cost }
}

// Has a bit for each lane where `a` is at least `b`, if each stands for the nearest whole number.
inline fn at_least(a: Floats, b: Floats) -> u32 {
  claim result < 1 << lanes
  claim every k in 0..lanes { has_lane(result, k) == (a[k] + 0.5 >= b[k]) }

  u32(masks.bitmask_x16(k => a[k] + 0.5 >= b[k]))
}

inline fn larger(a: Floats, b: Floats) -> Floats {
  claim every k in 0..lanes {
    identical(result[k], if a[k] > b[k] { a[k] } else { b[k] })
  }

  var row = [0.0; lanes]
  for k in 0..lanes {
    row[k] = if a[k] > b[k] { a[k] } else { b[k] }
  }

  row
}

inline fn Slacks.best(self) -> Floats { larger(larger(@build_down, @build_up), @net_cost) }

// The verdicts of all the lanes, with a bit for each.
data Choices { qualifies: u32, build_down_is_best: u32, build_up_is_best: u32 }

inline fn Slacks.choices(self) -> Choices {
  claim result.qualifies < 1 << lanes
  claim every k in 0..lanes {
    result.verdict(k) == choice(@build_down[k], @build_up[k], @net_cost[k])
  }

  best = @best()
  Choices {
    qualifies: at_least(best, [0.0; lanes]),
    build_down_is_best: at_least(@build_down, best),
    build_up_is_best: at_least(@build_up, best),
  }
}

fn has_lane(lane_bits: u32, lane: Int) -> Bool { ((lane_bits >> lane) & 1) == 1 }

fn Choices.verdict(self, lane: Int) -> Verdict {
  if not has_lane(@qualifies, lane) { return none }
  if has_lane(@build_down_is_best, lane) { return Method.build_down }
  if has_lane(@build_up_is_best, lane) { Method.build_up } else { Method.net_cost }
}

// The verdicts at 16 steps in a row.
inline fn Terms.choices(self, first: Step, reach: Step, ladder: ProofOnly<Ladder>) -> Choices {
  proved require @are_of(ladder) and fits_in_lanes(ladder)
  claim result.qualifies < 1 << lanes
  claim every k in 0..lanes {
    ladder.rule.is_verdict(result.verdict(k), ladder.sums_at(min(first + k, reach)))
  }

  slacks = @slacks(first, 1, reach, ladder)
  choices = slacks.choices()
  prove every k in 0..lanes {
    ladder.rule.is_verdict(choices.verdict(k), ladder.sums_at(min(first + k, reach)))
  } by {
    choice_is_right(
      slacks.build_down[k],
      slacks.build_up[k],
      slacks.net_cost[k],
      ladder,
      min(first + k, reach),
    )
  }

  choices
}

// The verdict at each step from 0 to `reach`.
pub simd fn verdicts(ladder: Ladder, reach: Step) -> List<Verdict> {
  claim same as plain_verdicts

  if not fits_in_lanes(ladder) { return plain_verdicts(ladder, reach) }
  terms = Terms.of(ladder)
  var found = List<Verdict>()
  for first in 0..=reach by lanes {
    invariant found.size == min(first, reach + 1)
    invariant every step, verdict in found { verdict == ladder.verdict_at(step) }

    choices = terms.choices(first, reach, proof_only(ladder))
    for lane in 0..min(lanes, reach + 1 - first) {
      invariant found.size == first + lane
      invariant every step, verdict in found { verdict == ladder.verdict_at(step) }

      prove choices.verdict(lane) == ladder.verdict_at(first + lane)
      found.push(choices.verdict(lane))
    }
  }

  found
}

// Neighboring lanes are the two ends of a stretch of steps.
const stretches = lanes - 1

// But for rounding, a method's slack would be a straight line over the steps. Rounding only lowers
// it, and by less than two cents. So if it's this far from zero at both ends of a stretch, and on
// the same side, it stays on that side in between.
const rounding_allowance = 20_000.0

// A lot that doesn't fit in the lanes may be out by two more cents at each end, and by a fraction
// of one in the slack itself.
const large_allowance = 60_000.0

fn allowance_for(ladder: Ladder) -> F64 {
  if fits_in_lanes(ladder) { rounding_allowance } else { large_allowance }
}

// Has a bit for each stretch over which one method is sure to pass.
inline fn Slacks.sure_passes(self, allowance: F64) -> u32 {
  claim result < 1 << stretches
  claim every k in 0..stretches {
    if has_lane(result, k) { @pass_at_both_ends(k, allowance) }
  }

  safe = [allowance; lanes]
  at_both_ends(at_least(@build_down, safe))
    | at_both_ends(at_least(@build_up, safe))
    | at_both_ends(at_least(@net_cost, safe))
}

// Has a bit for each stretch over which every method is sure to fail.
inline fn Slacks.sure_failures(self, allowance: F64) -> u32 {
  claim result < 1 << stretches
  claim every k in 0..stretches {
    if has_lane(result, k) { @fail_at(k, allowance) and @fail_at(k + 1, allowance) }
  }

  at_both_ends(at_least([-allowance; lanes], @best()))
}

fn at_both_ends(lane_bits: u32) -> u32 {
  claim result <= lane_bits >> 1
  claim every k in 0..stretches {
    has_lane(result, k) == (has_lane(lane_bits, k) and has_lane(lane_bits, k + 1))
  }

  lane_bits & (lane_bits >> 1)
}

// How many stretches from `at` on are sure to have no flip.
inline fn Terms.stretches_passed(
  self,
  ladder: Ladder,
  qualifies: Bool,
  at: Step,
  stride: Stride,
  reach: Step,
) -> Int {
  proved require @are_of(ladder) and qualifies == ladder.rule.is_met_by(ladder.whole())
  proved require at < reach and not ladder.flips_at(at)
  claim 0 <= result <= stretches
  claim every step in at..min(at + result * stride, reach) + 1 { not ladder.flips_at(step) }

  slacks = @slacks(at, stride, reach, proof_only(ladder))
  allowance = allowance_for(ladder)
  settled = if qualifies { slacks.sure_passes(allowance) } else { slacks.sure_failures(allowance) }
  passed = (~settled).trailing_zeros()
  proof stretches_have_no_flip(slacks, ladder, at, stride, reach, passed)
  passed
}

// Tries each step of one stretch.
inline fn Terms.flip_after(self, ladder: Ladder, qualifies: Bool, at: Step, reach: Step) -> Flip? {
  proved require @are_of(ladder) and qualifies == ladder.rule.is_met_by(ladder.whole())
  proved require at < reach and every step in 0..at + 1 { not ladder.flips_at(step) }
  claim ladder.has_first_flip(result, min(at + stretches, reach))

  if not fits_in_lanes(ladder) {
    for step in at + 1..min(at + stretches, reach) + 1 {
      verdict = ladder.verdict_at(step)
      if (verdict is not none) != qualifies { return Flip { step, verdict } }
    }

    return none
  }

  choices = @choices(at, reach, proof_only(ladder))
  lane = (if qualifies { ~choices.qualifies } else { choices.qualifies }).trailing_zeros()
  prove every step in at..min(at + min(lane, lanes), reach + 1) { not ladder.flips_at(step) } by {
    prove ladder.rule.is_verdict(choices.verdict(step - at), ladder.sums_at(step))
  }

  if lane >= lanes { return none }
  Flip { step: at + lane, verdict: choices.verdict(lane) }
}

// Finds the first step at which the lot changes sides. It spreads the lanes wide to pass over the
// stretches where that can't happen, and narrows them to single steps wherever it might.
pub simd fn first_flip(ladder: Ladder, reach: Step) -> Flip? {
  claim ladder.has_first_flip(result, reach)
  claim same as plain_first_flip

  terms = Terms.of(ladder)
  prove ladder.sums_at(0) == ladder.whole()
  qualifies = ladder.qualifies_at(0)

  var at = 0, stride = 1
  while stride * stretches < reach {
    invariant is_stride(stride)
    decreases hundred_percent - stride

    stride *= stretches
  }

  while at < reach {
    invariant at >= 0 and (at >= reach or is_stride(stride))
    invariant every step in 0..min(at, reach) + 1 { not ladder.flips_at(step) }
    decreases (max(reach - at, 0), stride)

    if stride == 1 {
      if terms.flip_after(ladder, qualifies, at, reach) is some(flip) { return flip }
      at += stretches
      stride = stretches
    } else {
      passed = terms.stretches_passed(ladder, qualifies, at, stride, reach)
      at += passed * stride
      stride = if passed == stretches { stride * stretches } else { stride / stretches }
    }
  }

  none
}
