// How far out the lanes' floats can be, and why that never changes a verdict.
part of sweep

spec fn is_stride(stride: Int) -> Bool {
  stride == 1 or stride == 15 or stride == 225 or stride == 3375
}

spec fn Amount.is_of(self, fixed: Int, moving: Int) -> Bool {
  0 <= fixed <= money.max_lot_cents
    and 0 <= moving <= money.max_lot_cents
    and @fixed == F64(fixed)
    and @moving == F64(moving)
}

spec fn Bar.is_of(self, rule: Rule, method: Method) -> Bool {
  @threshold == F64(rule.threshold(method) else 0)
    and @handicap == if rule.permits(method) { 0.0 } else { 1e30 }
}

spec fn Terms.are_of(self, ladder: Ladder) -> Bool {
  Ladder { rule, fixed, moving, direction } = ladder
  @sign == direction.sign
    and @sale_low.is_of(fixed.sale.low, moving.sale.low)
    and @sale_high.is_of(fixed.sale.high, moving.sale.high)
    and @foreign.is_of(fixed.foreign, moving.foreign)
    and @regional.is_of(fixed.regional, moving.regional)
    and @own.is_of(fixed.own, moving.own)
    and @build_down.is_of(rule, :build_down)
    and @build_up.is_of(rule, :build_up)
    and @net_cost.is_of(rule, :net_cost)
}

// The float is a whole number of cents. In a small lot it's the exact one, and else within a cent.
spec fn is_amount(found: F64, exact: Int, is_small: Bool) -> Bool {
  0 <= exact <= 3 * if is_small { max_lane_cents } else { money.max_lot_cents }
    and (found == F64(exact)
      or (not is_small and (found == F64(exact - 1) or found == F64(exact + 1))))
}

proof fn amounts_are_near(amount: Amount, fixed: Int, moving: Int, scale: Int, is_small: Bool) {
  require amount.is_of(fixed, moving), 0 < scale < 20_000
  require not is_small or (fixed <= max_lane_cents and moving <= max_lane_cents)
  claim is_amount(amount.rounded_down(F64(scale)), fixed + moving * scale / 10_000, is_small)
  claim is_amount(amount.rounded_up(F64(scale)), fixed + (moving * scale + 9999) / 10_000, is_small)

  amount_is_near(amount, fixed, moving, scale, 0, 0.5, moving * scale / 10_000, is_small)
  amount_is_near(
    amount,
    fixed,
    moving,
    scale,
    9999,
    9999.5,
    (moving * scale + 9999) / 10_000,
    is_small,
  )
}

proof fn amount_is_near(
  amount: Amount,
  fixed: Int,
  moving: Int,
  scale: Int,
  extra: Int,
  added: F64,
  quotient: Int,
  is_small: Bool,
) {
  spec number = (amount.moving * F64(scale) + added) * 0.0001

  require amount.is_of(fixed, moving), 0 < scale < 20_000
  require not is_small or (fixed <= max_lane_cents and moving <= max_lane_cents)
  require (extra == 0 and added == 0.5) or (extra == 9999 and added == 9999.5)
  require quotient * 10_000 <= moving * scale + extra < quotient * 10_000 + 10_000
  require 0 <= quotient <= 2 * moving

  claim is_amount(amount.fixed + number.floor(), fixed + quotient, is_small)

  prove 0.0 <= number <= 1e15
  prove number.floor() == F64(Int(number))
  if is_small {
    prove F64(quotient) <= number < F64(quotient + 1)
    prove Int(number) == quotient
  } else {
    prove F64(quotient - 1) <= number < F64(quotient + 2)
    prove quotient - 1 <= Int(number) <= quotient + 1
  }

  floats.add_exactly(amount.fixed, fixed, number.floor(), Int(number))
}

spec fn is_near(found: F64, rule: Rule, method: Method, sums: Sums, is_small: Bool) -> Bool {
  if rule.permits(method) {
    is_within(found, rule.slack(method, sums), is_small)
  } else {
    -1e31 <= found <= -1e29
  }
}

spec fn is_within(found: F64, slack: Int, is_small: Bool) -> Bool {
  if is_small {
    -100_000_000_000_000 <= slack <= 100_000_000_000_000
      and -1e14 <= found <= 1e14
      and -0.1 <= found - F64(slack) <= 0.1
  } else {
    -9_100_000_000_000_000_000 <= slack <= 9_100_000_000_000_000_000
      and -1e19 <= found <= 1e19
      and -30_000.0 <= found - F64(slack) <= 30_000.0
  }
}

spec fn are_near(build_down: F64, build_up: F64, net_cost: F64, ladder: Ladder, step: Int) -> Bool {
  (sums, is_small) = (ladder.sums_at(step), fits_in_lanes(ladder))
  is_near(build_down, ladder.rule, :build_down, sums, is_small)
    and is_near(build_up, ladder.rule, :build_up, sums, is_small)
    and is_near(net_cost, ladder.rule, :net_cost, sums, is_small)
}

spec fn Slacks.are_near(self, lane: Int, ladder: Ladder, step: Int) -> Bool {
  0 <= lane < lanes and are_near(@build_down[lane], @build_up[lane], @net_cost[lane], ladder, step)
}

spec fn are_close(found: Int, exact: Int, is_small: Bool) -> Bool {
  0 <= exact <= 3 * (if is_small { max_lane_cents } else { money.max_lot_cents })
    and exact - Int(not is_small) <= found <= exact + Int(not is_small)
}

spec fn are_all_close(found: Sums, exact: Sums, is_small: Bool) -> Bool {
  are_close(found.sale_low, exact.sale_low, is_small)
    and are_close(found.sale_high, exact.sale_high, is_small)
    and are_close(found.foreign, exact.foreign, is_small)
    and are_close(found.regional, exact.regional, is_small)
    and are_close(found.own, exact.own, is_small)
}

proof fn small_slack_is_near(content: Int, base: Int, needed: Int, product: Int, slack: Int) {
  require -3 * max_lane_cents <= content <= 6 * max_lane_cents,
    0 <= base <= 9 * max_lane_cents,
    0 <= needed <= 10_000
  require product == needed * base,
    0 <= product <= 90_000 * max_lane_cents,
    slack == content * 10_000 - product
  require -90_000 * max_lane_cents <= slack <= 60_000 * max_lane_cents
  claim is_within(F64(content) * 10_000.0 - F64(needed) * F64(base) - 0.0, slack, true)
}

proof fn large_slack_is_near(content: Int, base: Int, needed: Int, product: Int, slack: Int) {
  require -3 * money.max_lot_cents - 2 <= content <= 6 * money.max_lot_cents + 2,
    -3 <= base <= 9 * money.max_lot_cents + 3,
    0 <= needed <= 10_000
  require product == needed * base, -30_000 <= product <= 90_001 * money.max_lot_cents
  require -20_000 <= content * 10_000 - product - slack <= 20_000
  require -90_000 * money.max_lot_cents <= slack <= 60_000 * money.max_lot_cents
  claim is_within(F64(content) * 10_000.0 - F64(needed) * F64(base) - 0.0, slack, false)
}

proof fn slack_is_near(
  bar: Bar,
  rule: Rule,
  method: Method,
  found: Sums,
  exact: Sums,
  is_small: Bool,
  float_content: F64,
  float_base: F64,
) {
  spec (content, base) = (found.content(method), found.base(method))

  require bar.is_of(rule, method), are_all_close(found, exact, is_small)
  require float_content == F64(content), float_base == F64(base)

  claim is_near(bar.slack(float_content, float_base), rule, method, exact, is_small)

  (needed, slack) = (rule.threshold(method) else 0, rule.slack(method, exact))
  most = if is_small { max_lane_cents } else { money.max_lot_cents }
  prove rule.slack(method, found) == content * 10_000 - needed * base by { cases method }
  prove -90_000 * most <= slack <= 60_000 * most by { cases method, is_small }
  if not rule.permits(method) { return }
  if is_small {
    prove found == exact
    small_slack_is_near(content, base, needed, needed * base, slack)
  } else {
    prove -20_000 <= rule.slack(method, found) - slack <= 20_000 by { cases method }
    large_slack_is_near(content, base, needed, needed * base, slack)
  }
}

proof fn slacks_are_near(terms: Terms, ladder: Ladder, step: Step, scale: Int) {
  spec found = terms.slacks_at(F64(scale))

  require terms.are_of(ladder), scale == 10_000 + ladder.direction.sign * step

  claim are_near(found.0, found.1, found.2, ladder, step)

  Ladder { rule, fixed, moving, .. } = ladder
  (is_small, exact) = (fits_in_lanes(ladder), ladder.sums_at(step))
  amounts_are_near(terms.sale_low, fixed.sale.low, moving.sale.low, scale, is_small)
  amounts_are_near(terms.sale_high, fixed.sale.high, moving.sale.high, scale, is_small)
  amounts_are_near(terms.foreign, fixed.foreign, moving.foreign, scale, is_small)
  amounts_are_near(terms.regional, fixed.regional, moving.regional, scale, is_small)
  amounts_are_near(terms.own, fixed.own, moving.own, scale, is_small)
  all_are_near(
    terms,
    rule,
    terms.sale_low.rounded_down(F64(scale)),
    terms.sale_high.rounded_up(F64(scale)),
    terms.foreign.rounded_up(F64(scale)),
    terms.regional.rounded_down(F64(scale)),
    terms.own.rounded_down(F64(scale)),
    exact,
    is_small,
  )
}

proof fn all_are_near(
  terms: Terms,
  rule: Rule,
  sale_low: F64,
  sale_high: F64,
  foreign: F64,
  regional: F64,
  own: F64,
  exact: Sums,
  is_small: Bool,
) {
  require terms.build_down.is_of(rule, :build_down),
    terms.build_up.is_of(rule, :build_up),
    terms.net_cost.is_of(rule, :net_cost)
  require is_amount(sale_low, exact.sale_low, is_small),
    is_amount(sale_high, exact.sale_high, is_small)
  require is_amount(foreign, exact.foreign, is_small),
    is_amount(regional, exact.regional, is_small),
    is_amount(own, exact.own, is_small)
  claim is_near(
    terms.build_down.slack(sale_low - foreign, sale_low),
    rule,
    :build_down,
    exact,
    is_small,
  )
  claim is_near(terms.build_up.slack(regional, sale_high), rule, :build_up, exact, is_small)
  claim is_near(
    terms.net_cost.slack(regional + own, regional + own + foreign),
    rule,
    :net_cost,
    exact,
    is_small,
  )

  found = Sums {
    sale_low: Int(sale_low),
    sale_high: Int(sale_high),
    foreign: Int(foreign),
    regional: Int(regional),
    own: Int(own),
  }

  floats.add_exactly(sale_low, found.sale_low, foreign, found.foreign)
  floats.add_exactly(regional, found.regional, own, found.own)
  floats.add_exactly(regional + own, found.regional + found.own, foreign, found.foreign)
  slack_is_near(
    terms.build_down,
    rule,
    :build_down,
    found,
    exact,
    is_small,
    sale_low - foreign,
    sale_low,
  )
  slack_is_near(terms.build_up, rule, :build_up, found, exact, is_small, regional, sale_high)
  slack_is_near(
    terms.net_cost,
    rule,
    :net_cost,
    found,
    exact,
    is_small,
    regional + own,
    regional + own + foreign,
  )
}

spec fn best_of(build_down: F64, build_up: F64, net_cost: F64) -> F64 {
  first = if build_down > build_up { build_down } else { build_up }
  if first > net_cost { first } else { net_cost }
}

spec fn choice(build_down: F64, build_up: F64, net_cost: F64) -> Verdict {
  best = best_of(build_down, build_up, net_cost)
  if not (best + 0.5 >= 0.0) { return none }
  if build_down + 0.5 >= best { return Method.build_down }
  if build_up + 0.5 >= best { Method.build_up } else { Method.net_cost }
}

proof fn choice_is_right(build_down: F64, build_up: F64, net_cost: F64, ladder: Ladder, step: Int) {
  require fits_in_lanes(ladder), are_near(build_down, build_up, net_cost, ladder, step)
  claim ladder.rule.is_verdict(choice(build_down, build_up, net_cost), ladder.sums_at(step))

  choice_by_sums(build_down, build_up, net_cost, ladder.rule, ladder.sums_at(step))
}

proof fn choice_by_sums(build_down: F64, build_up: F64, net_cost: F64, rule: Rule, sums: Sums) {
  require is_near(build_down, rule, :build_down, sums, true),
    is_near(build_up, rule, :build_up, sums, true),
    is_near(net_cost, rule, :net_cost, sums, true)
  claim rule.is_verdict(choice(build_down, build_up, net_cost), sums)

  compare_alike(build_down, build_up, rule, :build_down, :build_up, sums)
  compare_alike(build_down, net_cost, rule, :build_down, :net_cost, sums)
  compare_alike(build_up, net_cost, rule, :build_up, :net_cost, sums)
}

proof fn compare_alike(a: F64, b: F64, rule: Rule, first: Method, second: Method, sums: Sums) {
  require is_near(a, rule, first, sums, true), is_near(b, rule, second, sums, true)
  claim (a + 0.5 >= 0.0) == (rule.permits(first) and rule.slack(first, sums) >= 0)
  claim (b + 0.5 >= 0.0) == (rule.permits(second) and rule.slack(second, sums) >= 0)
  claim if rule.permits(second) {
    (a + 0.5 >= b) == (rule.permits(first) and rule.slack(first, sums) >= rule.slack(second, sums))
  }

  claim if rule.permits(first) {
    (b + 0.5 >= a) == (rule.permits(second) and rule.slack(second, sums) >= rule.slack(first, sums))
  }

  claim if rule.permits(first) { a + 0.5 >= a }
  claim if rule.permits(second) { b + 0.5 >= b }

  if rule.permits(first) and rule.permits(second) {
    order_is_kept(a, rule.slack(first, sums), b, rule.slack(second, sums))
  }
}

proof fn order_is_kept(x: F64, a: Int, y: F64, b: Int) {
  require is_within(x, a, true), is_within(y, b, true)
  claim (x + 0.5 >= y) == (a >= b)
}

spec fn Slacks.pass_at_both_ends(self, lane: Int, allowance: F64) -> Bool {
  0 <= lane < stretches
    and ((@build_down[lane] + 0.5 >= allowance and @build_down[lane + 1] + 0.5 >= allowance)
      or (@build_up[lane] + 0.5 >= allowance and @build_up[lane + 1] + 0.5 >= allowance)
      or (@net_cost[lane] + 0.5 >= allowance and @net_cost[lane + 1] + 0.5 >= allowance))
}

spec fn Slacks.fail_at(self, lane: Int, allowance: F64) -> Bool {
  0 <= lane < lanes
    and -allowance + 0.5 >= best_of(@build_down[lane], @build_up[lane], @net_cost[lane])
}

// A method that's clear of the line at both ends of a stretch stays on that side in between.
proof fn method_keeps_its_side(
  ladder: Ladder,
  method: Method,
  first: Step,
  step: Step,
  last: Step,
  at_first: F64,
  at_last: F64,
) {
  spec (rule, allowance) = (ladder.rule, allowance_for(ladder))
  spec passes = rule.permits(method) and rule.slack(method, ladder.sums_at(step)) >= 0

  require first <= step <= last
  require is_near(at_first, rule, method, ladder.sums_at(first), fits_in_lanes(ladder))
  require is_near(at_last, rule, method, ladder.sums_at(last), fits_in_lanes(ladder))

  claim if at_first + 0.5 >= allowance and at_last + 0.5 >= allowance { passes }
  claim if -allowance + 0.5 >= at_first and -allowance + 0.5 >= at_last { not passes }

  (whole, moving, sign) = (ladder.whole(), ladder.moving.sums(), ladder.direction.sign)
  clears_allowance(at_first, rule, method, ladder.sums_at(first), fits_in_lanes(ladder))
  clears_allowance(at_last, rule, method, ladder.sums_at(last), fits_in_lanes(ladder))
  unrounded_slack.slack_follows_line(rule, method, whole, moving, sign * first)
  unrounded_slack.slack_follows_line(rule, method, whole, moving, sign * step)
  unrounded_slack.slack_follows_line(rule, method, whole, moving, sign * last)
  unrounded_slack.line_is_straight(
    rule,
    method,
    whole,
    moving,
    sign * first,
    sign * step,
    sign * last,
  )
}

proof fn clears_allowance(found: F64, rule: Rule, method: Method, sums: Sums, is_small: Bool) {
  spec allowance = if is_small { rounding_allowance } else { large_allowance }

  require is_near(found, rule, method, sums, is_small)

  claim if found + 0.5 >= allowance { rule.permits(method) and rule.slack(method, sums) >= 20_000 }
  claim if -allowance + 0.5 >= found and rule.permits(method) {
    rule.slack(method, sums) <= -20_000
  }
}

spec fn Slacks.settle(self, lane: Int, ladder: Ladder) -> Bool {
  allowance = allowance_for(ladder)
  if ladder.rule.is_met_by(ladder.whole()) {
    @pass_at_both_ends(lane, allowance)
  } else {
    @fail_at(lane, allowance) and @fail_at(lane + 1, allowance)
  }
}

proof fn stretch_has_no_flip(
  slacks: Slacks,
  lane: Int,
  ladder: Ladder,
  first: Step,
  step: Step,
  last: Step,
) {
  require first <= step <= last,
    slacks.are_near(lane, ladder, first),
    slacks.are_near(lane + 1, ladder, last)
  require slacks.settle(lane, ladder)
  claim not ladder.flips_at(step)

  method_keeps_its_side(
    ladder,
    :build_down,
    first,
    step,
    last,
    slacks.build_down[lane],
    slacks.build_down[lane + 1],
  )
  method_keeps_its_side(
    ladder,
    :build_up,
    first,
    step,
    last,
    slacks.build_up[lane],
    slacks.build_up[lane + 1],
  )
  method_keeps_its_side(
    ladder,
    :net_cost,
    first,
    step,
    last,
    slacks.net_cost[lane],
    slacks.net_cost[lane + 1],
  )
}

proof fn stretches_have_no_flip(
  slacks: Slacks,
  ladder: Ladder,
  at: Step,
  stride: Stride,
  reach: Step,
  passed: Int,
) {
  require at < reach, not ladder.flips_at(at), 0 <= passed <= stretches
  require every k in 0..lanes { slacks.are_near(k, ladder, min(at + k * stride, reach)) }
  require every k in 0..passed { slacks.settle(k, ladder) }
  claim every step in at..min(at + passed * stride, reach) + 1 { not ladder.flips_at(step) }

  if passed > 0 {
    stretches_have_no_flip(slacks, ladder, at, stride, reach, passed - 1)
    (first, last) = (min(at + (passed - 1) * stride, reach), min(at + passed * stride, reach))
    prove every step in first..last + 1 { not ladder.flips_at(step) } by {
      stretch_has_no_flip(slacks, passed - 1, ladder, first, step, last)
    }
  }
}
