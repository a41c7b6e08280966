// Why nothing wraps in a lot that's within the limit, and why each estimate is near enough.
part of batch_rules

spec fn are_terms(
  sums: Sums,
  kept: Int,
  sale_low: Int,
  regional: Int,
  sale_high: Int,
  local: Int,
  net_cost: Int,
) -> Bool {
  kept == sums.content(:build_down)
    and sale_low == sums.base(:build_down)
    and regional == sums.content(:build_up)
    and sale_high == sums.base(:build_up)
    and local == sums.content(:net_cost)
    and net_cost == sums.base(:net_cost)
}

// One lane of a Best.
spec data Leader { method: Int, slack: Int, content: Int, base: Int }

spec fn Best.lane(self, k: Lane) -> Leader {
  Leader { method: @methods[k], slack: @slacks[k], content: @contents[k], base: @bases[k] }
}

spec fn fit(content: Int, base: Int) -> Bool {
  -money.max_lot_cents <= content <= 2 * money.max_lot_cents
    and 0 <= base <= 3 * money.max_lot_cents
}

spec fn Leader.follows(
  self,
  earlier: Leader,
  method: Method,
  threshold: Int?,
  content: Int,
  base: Int,
) -> Bool {
  needed = threshold else return self == earlier
  slack = content * 10_000 - needed * base
  if not (0 <= needed <= 10_000 and fit(content, base)) { return true }
  self
    == if slack > earlier.slack {
      Leader { method: Int(method), slack, content, base }
    } else {
      earlier
    }
}

spec fn Leader.is_best(self, rule: Rule, sums: Sums) -> Bool {
  Method.all.get(@method) is some(method)
    and rule.is_best(method, sums)
    and @slack == rule.slack(method, sums)
    and @content == sums.content(method)
    and @base == sums.base(method)
    and fit(@content, @base)
    and -30_000 * money.max_lot_cents <= @slack <= 20_000 * money.max_lot_cents
}

spec fn are_within_limit(sums: Sums) -> Bool {
  0 <= sums.sale_low <= sums.sale_high <= money.max_lot_cents
    and 0 <= sums.foreign <= money.max_lot_cents
    and 0 <= sums.regional <= money.max_lot_cents
    and 0 <= sums.own <= money.max_lot_cents
}

proof fn best_is_kept(
  at_first: Leader,
  after_one: Leader,
  after_two: Leader,
  best: Leader,
  rule: Rule,
  sums: Sums,
) {
  require are_within_limit(sums), at_first.slack == Int.min_value()
  require after_one.follows(
    at_first,
    :build_down,
    rule.build_down,
    sums.content(:build_down),
    sums.base(:build_down),
  )
  require after_two.follows(
    after_one,
    :build_up,
    rule.build_up,
    sums.content(:build_up),
    sums.base(:build_up),
  )
  require best.follows(
    after_two,
    :net_cost,
    rule.net_cost,
    sums.content(:net_cost),
    sums.base(:net_cost),
  )
  claim best.is_best(rule, sums)
}

proof fn margin_is_near(slack: Int) {
  require floats_round_to_nearest(),
    -30_000 * money.max_lot_cents <= slack <= 20_000 * money.max_lot_cents
  claim vectors.is_within_one(nearest_int(F64(slack) * 0.0001), slack, 10_000)

  vectors.nearest_is_near(F64(slack) * 0.0001)
}

proof fn percentage_and_duty_are_near(
  content: Int,
  base: Int,
  sale: F64,
  sale_cents: Int,
  duty_rate: products.DutyRate,
) {
  spec (percentage, duty) = (F64(content) * 10_000.0 / F64(base), sale * (F64(duty_rate) * 0.0001))

  require floats_round_to_nearest(),
    fit(content, base),
    base > 0,
    batch_costing.is_cents(sale, sale_cents)
  require percentage.abs() + duty < max_quotient

  claim vectors.is_within_one(nearest_int(percentage), content * 10_000, base)
  claim vectors.is_within_one(nearest_int(duty), sale_cents * duty_rate, 10_000)

  prove 0.0 <= duty <= max_quotient + 1.0
    and -max_quotient - 1.0 <= percentage <= max_quotient + 1.0
  vectors.nearest_is_near(percentage)
  vectors.nearest_is_near(duty)
  percentage_is_near(content, base, nearest_int(percentage))
  duty_is_near(sale, sale_cents, duty_rate, nearest_int(duty))
}

proof fn percentage_is_near(content: Int, base: Int, nearest: Int) {
  spec percentage = F64(content) * 10_000.0 / F64(base)

  require fit(content, base), base > 0, -(1 << 50) <= nearest <= 1 << 50
  require -max_quotient - 1.0 <= percentage <= max_quotient + 1.0,
    F64(nearest) - 0.5 <= percentage <= F64(nearest) + 0.5

  claim -base < content * 10_000 - nearest * base < base
}

proof fn duty_is_near(sale: F64, sale_cents: Int, duty_rate: products.DutyRate, nearest: Int) {
  spec duty = sale * (F64(duty_rate) * 0.0001)

  require batch_costing.is_cents(sale, sale_cents), -(1 << 50) <= nearest <= 1 << 50
  require 0.0 <= duty <= max_quotient + 1.0, F64(nearest) - 0.5 <= duty <= F64(nearest) + 0.5

  claim -10_000 < sale_cents * duty_rate - nearest * 10_000 < 10_000
}
