// Decides whether a lot's totals meet its qualifying rule.
import ./money { BasisPoints, Bounds, Cents, hundred_percent }

pub table Method | label: Str {
  build_down     | "build-down"
  build_up       | "build-up"
  net_cost       | "net cost"
}

// The threshold of each method that's permitted.
pub data Rule {
  build_down: BasisPoints? = none,
  build_up: BasisPoints? = none,
  net_cost: BasisPoints? = none,
} where build_down is not none or build_up is not none or net_cost is not none

pub fn Rule.threshold(self, method: Method) -> BasisPoints? {
  match method {
    :build_down => @build_down
    :build_up => @build_up
    :net_cost => @net_cost
  }
}

// What a lot sells for and costs. Foreign parts are rounded up, and the other costs down.
pub data Totals {
  sale: Bounds,
  foreign: Cents,
  regional: Cents,
  own: Cents,  // The factory's labor and overhead.
}

pub fn Totals.zero() -> Totals {
  Totals { sale: Bounds { low: 0, high: 0 }, foreign: 0, regional: 0, own: 0 }
}

// Totals for claims to work out, with no limits.
pub spec data Sums { sale_low: Int, sale_high: Int, foreign: Int, regional: Int, own: Int }

pub spec fn Sums.plus(self, other: Sums) -> Sums {
  Sums {
    sale_low: @sale_low + other.sale_low,
    sale_high: @sale_high + other.sale_high,
    foreign: @foreign + other.foreign,
    regional: @regional + other.regional,
    own: @own + other.own,
  }
}

pub spec fn Sums.is_within(self, whole: Sums) -> Bool {
  0 <= @sale_low <= @sale_high <= whole.sale_high
    and 0 <= @foreign <= whole.foreign
    and 0 <= @regional <= whole.regional
    and 0 <= @own <= whole.own
}

// A method's regional content is `content` over `base`.
pub spec fn Sums.content(self, method: Method) -> Int {
  match method {
    :build_down => @sale_low - @foreign
    :build_up => @regional
    :net_cost => @regional + @own
  }
}

pub spec fn Sums.base(self, method: Method) -> Int {
  match method {
    :build_down => @sale_low
    :build_up => @sale_high
    :net_cost => @regional + @own + @foreign
  }
}

pub spec fn Totals.sums(self) -> Sums {
  Sums {
    sale_low: @sale.low,
    sale_high: @sale.high,
    foreign: @foreign,
    regional: @regional,
    own: @own,
  }
}

// One method's test of a lot: `content` has to be at least `threshold` of `base`.
pub data Test { method: Method, threshold: BasisPoints, content: Content, base: Base }

type Content = Int where -2 * money.max_lot_cents <= it <= 4 * money.max_lot_cents
type Base = Int where 0 <= it <= 6 * money.max_lot_cents

// How far the content is above the threshold, in ten-thousandths of a cent. Nothing is divided.
pub fn Test.slack(self) -> Int { @content * hundred_percent - @threshold * @base }

pub fn Test.passes(self) -> Bool { @slack() >= 0 }

// The cents of content that could be lost with the test still passed. If it's negative, that many
// are lacking.
pub fn Test.margin(self) -> Int {
  claim (@content - result) * 10_000 >= @threshold * @base
  claim (@content - result - 1) * 10_000 < @threshold * @base

  @slack().floor_div(hundred_percent)
}

// The content in basis points of the base, rounded down so that a lot that fails never seems to
// pass.
pub fn Test.percentage(self) -> Int? {
  claim if result is some(percentage) { (percentage >= @threshold) == @passes() }

  if @base == 0 { none } else { (@content * hundred_percent).floor_div(@base) }
}

// Returns none if the rule doesn't permit the method.
pub fn Rule.test(self, method: Method, totals: Totals) -> Test? {
  threshold = try @threshold(method)
  Totals { sale, foreign, regional, own } = totals

  // A higher sale value helps build-down and hurts build-up, so they round it opposite ways.
  match method {
    :build_down => Test { method, threshold, content: sale.low - foreign, base: sale.low }
    :build_up => Test { method, threshold, content: regional, base: sale.high }
    :net_cost => Test { method, threshold, content: regional + own, base: regional + own + foreign }
  }
}

// The permitted method that leaves the most slack, or the first of those that tie.
pub fn Rule.best_test(self, totals: Totals) -> Test {
  claim result.passes()
    == is_met(self, totals.sale.low, totals.sale.high, totals.foreign, totals.regional, totals.own)
  claim @test(result.method, totals) == result
  claim every method: Method {
    if @test(method, totals) is some(other) { other.slack() <= result.slack() }
  }

  claim @is_best(result.method, totals.sums())
    and result.slack() == @slack(result.method, totals.sums())

  first_two = better(@test(:build_down, totals), @test(:build_up, totals))
  better(first_two, @test(:net_cost, totals)) else panic("a rule permits at least one method")
}

fn better(first: Test?, second: Test?) -> Test? {
  a = first else return second
  b = second else return first
  if b.slack() > a.slack() { b } else { a }
}

// The method by which a lot qualifies, or none if it fails.
pub type Verdict = Method?

pub fn Rule.verdict(self, totals: Totals) -> Verdict {
  claim (result is not none)
    == is_met(self, totals.sale.low, totals.sale.high, totals.foreign, totals.regional, totals.own)

  claim @is_verdict(result, totals.sums())

  best = @best_test(totals)
  if best.passes() { best.method } else { none }
}

// The three formulas, as an agreement states them.
pub spec fn is_met(
  rule: Rule,
  sale_down: Int,
  sale_up: Int,
  foreign: Int,
  regional: Int,
  own: Int,
) -> Bool {
  net_cost = foreign + regional + own
  (rule.build_down is some(down) and (sale_down - foreign) * 10_000 >= down * sale_down)
    or (rule.build_up is some(up) and regional * 10_000 >= up * sale_up)
    or (rule.net_cost is some(net) and (net_cost - foreign) * 10_000 >= net * net_cost)
}

// How far a method's content is above its threshold, in ten-thousandths of a cent.
pub spec fn Rule.slack(self, method: Method, sums: Sums) -> Int {
  needed = @threshold(method) else 0
  match method {
    :build_down => (10_000 - needed) * sums.sale_low - 10_000 * sums.foreign
    :build_up => 10_000 * sums.regional - needed * sums.sale_high
    :net_cost => (10_000 - needed) * (sums.regional + sums.own) - needed * sums.foreign
  }
}

pub spec fn Rule.permits(self, method: Method) -> Bool { @threshold(method) is not none }

pub spec fn Rule.is_met_by(self, sums: Sums) -> Bool {
  (@permits(:build_down) and @slack(:build_down, sums) >= 0)
    or (@permits(:build_up) and @slack(:build_up, sums) >= 0)
    or (@permits(:net_cost) and @slack(:net_cost, sums) >= 0)
}

// No permitted method has more slack, and none that comes before it has as much.
pub spec fn Rule.is_best(self, method: Method, sums: Sums) -> Bool {
  @permits(method)
    and not @beats(:build_down, method, sums)
    and not @beats(:build_up, method, sums)
    and not @beats(:net_cost, method, sums)
}

pub spec fn Rule.beats(self, other: Method, method: Method, sums: Sums) -> Bool {
  @permits(other) and @slack(other, sums) + Int(Int(other) < Int(method)) > @slack(method, sums)
}

pub spec fn Rule.is_verdict(self, verdict: Verdict, sums: Sums) -> Bool {
  if verdict is some(method) {
    @is_met_by(sums) and @is_best(method, sums)
  } else {
    not @is_met_by(sums)
  }
}

// A lot's amounts before any rounding, in parts of a cent that are as fine as need be.
pub spec data ExactAmounts { parts_per_cent: Int, sale: Int, foreign: Int, regional: Int, own: Int }

pub proof fn rounding_never_lifts_a_lot(rule: Rule, totals: Totals, exact: ExactAmounts) {
  require exact.parts_per_cent > 0
  require totals.sale.low * exact.parts_per_cent <= exact.sale
  require totals.sale.high * exact.parts_per_cent >= exact.sale
  require totals.foreign * exact.parts_per_cent >= exact.foreign
  require totals.regional * exact.parts_per_cent <= exact.regional
  require totals.own * exact.parts_per_cent <= exact.own
  claim if rule.verdict(totals) is not none {
    is_met(rule, exact.sale, exact.sale, exact.foreign, exact.regional, exact.own)
  }

  Totals { sale, foreign, regional, own } = totals
  scale = exact.parts_per_cent
  if rule.build_down is some(down) {
    still_outweighs(scale, sale.low, exact.sale, 10_000 - down, foreign, exact.foreign, 10_000)
  }

  if rule.build_up is some(up) {
    still_outweighs(scale, regional, exact.regional, 10_000, sale.high, exact.sale, up)
  }

  if rule.net_cost is some(net) {
    exact_local = exact.regional + exact.own
    still_outweighs(scale, regional + own, exact_local, 10_000 - net, foreign, exact.foreign, net)
  }
}

// Each formula weighs an amount that helps the lot against one that hurts it.
proof fn still_outweighs(
  scale: Int,
  help: Int,
  exact_help: Int,
  help_weight: Int,
  hurt: Int,
  exact_hurt: Int,
  hurt_weight: Int,
) {
  require scale > 0, help_weight >= 0, hurt_weight >= 0
  require help * scale <= exact_help, hurt * scale >= exact_hurt
  claim if help * help_weight >= hurt * hurt_weight {
    exact_help * help_weight >= exact_hurt * hurt_weight
  }
}
