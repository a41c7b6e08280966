// Finds the missing declarations that would rescue one lot. This is the plain version, which the
// tests compare the lanes with.
import ./costing { Costing, Line }
import ./money { Bounds }
import ./rules { Rule, Sums, Totals }

// A part from one supplier that counts as foreign only for want of a declaration.
pub data Gap { source: Size, cost: Bounds }

// A failing lot that its missing declarations could rescue. Its gaps come dearest first.
pub type Case {
  rule: Rule,
  totals: Totals,
  pub readonly duty: Int,
  pub readonly gaps: List<Gap>,
  pub readonly requested: List<Size> = [],
}

// The totals once these gaps' parts are regional.
spec fn with_declared(totals: Totals, gaps: [Gap]) -> Sums {
  Sums {
    ..totals.sums(),
    foreign: totals.foreign - gaps.sum(gap => gap.cost.high),
    regional: totals.regional + gaps.sum(gap => gap.cost.low),
  }
}

spec fn gaps_in(lines: [Line]) -> [Gap] {
  lines
    .filter(line => line.standing.is_missing)
    .map(line => Gap { source: line.source, cost: line.cost })
}

// Returns none if the lot qualifies already, can't be rescued, or has no duty to rescue.
pub fn case_for(rule: Rule, costs: Costing, duty: Int) -> Case? {
  claim (result is not none)
    == (duty != 0
      and not rule.is_met_by(costs.totals.sums())
      and rule.is_met_by(with_declared(costs.totals, gaps_in(costs.lines))))
  claim if result is some(case) {
    case.rule == rule
      and case.totals == costs.totals
      and case.duty == duty
      and is_permutation(case.gaps, gaps_in(costs.lines))
  }

  if duty == 0 or rule.verdict(costs.totals) is not none { return none }

  var gaps = List<Gap>(), at_best = costs.totals
  for done, line in costs.lines {
    invariant gaps == gaps_in(costs.lines[..done])
      and at_best.sums() == with_declared(costs.totals, gaps)

    if not line.standing.is_missing { continue }
    gap = Gap { source: line.source, cost: line.cost }
    gaps.push(gap)
    at_best = declared(at_best, gap.cost)
  }

  if rule.verdict(at_best) is none { return none }
  gaps.sort_by(gap => (-gap.cost.high, -gap.cost.low, gap.source))
  Case { rule, totals: costs.totals, duty, gaps }
}

// The part was rounded up as foreign, and is now rounded down as regional.
pub fn declared(totals: Totals, cost: Bounds) -> Totals {
  Totals { ..totals, foreign: totals.foreign - cost.high, regional: totals.regional + cost.low }
}

// Source numbers, in rising order.
pub type Sources = List<Size>

// Returns each declaration that would rescue the lot alone. If there's none, it returns one set: as
// many of the dearest as it takes.
pub fn Case.remedies(self) -> List<Sources> {
  claim result.size > 0 and every sources in result { @is_rescued_by(sources) }

  shortfall = -@rule.best_test(@totals).margin()
  var singles = List<Sources>()
  for position, gap in @gaps {
    if gap.cost.high < shortfall { break }
    if @rule.verdict(declared(@totals, gap.cost)) is not none {
      proof more_never_hurt(self, position, position + 1, [gap.source])
      singles.push([gap.source])
    }
  }

  if not singles.is_empty() { return singles }

  var totals = @totals, sources = List<Size>()
  for done, gap in @gaps {
    invariant totals.sums() == with_declared(@totals, @gaps[..done])
    invariant sources == @gaps[..done].map(each => each.source)

    totals = declared(totals, gap.cost)
    sources.push(gap.source)
    if @rule.verdict(totals) is not none {
      together = sources.sorted()
      proof more_never_hurt(self, 0, done + 1, together)
      return [together]
    }
  }

  panic("a case qualifies with all of its gaps declared")
}

spec fn Case.is_rescued_by(self, sources: [Size]) -> Bool {
  @rule.is_met_by(with_declared(@totals, @gaps.filter(gap => sources.has(gap.source))))
}

// If a run of the gaps would rescue the lot, so would any sources that include theirs.
proof fn more_never_hurt(case: Case, first: Int, end: Int, sources: [Size]) {
  require 0 <= first <= end <= case.gaps.size,
    every at in first..end { sources.has(case.gaps[at].source) }
  require case.rule.is_met_by(with_declared(case.totals, case.gaps[first..end]))
  claim case.is_rescued_by(sources)

  (run, asked) = (case.gaps[first..end], case.gaps.filter(gap => sources.has(gap.source)))
  run_is_among(case.gaps, first, end, sources)
  content_only_helps(case.rule, with_declared(case.totals, run), with_declared(case.totals, asked))
}

proof fn run_is_among(gaps: [Gap], first: Int, end: Int, sources: [Size]) {
  spec asked = gaps.filter(gap => sources.has(gap.source))

  require 0 <= first <= end <= gaps.size, every at in first..end { sources.has(gaps[at].source) }

  claim gaps[first..end].sum(gap => gap.cost.low) <= asked.sum(gap => gap.cost.low)
  claim gaps[first..end].sum(gap => gap.cost.high) <= asked.sum(gap => gap.cost.high)

  last = gaps.size - 1
  if last >= 0 {
    run_is_among(gaps[..last], min(first, last), min(end, last), sources)
  }
}

proof fn content_only_helps(rule: Rule, before: Sums, after: Sums) {
  require after == Sums { ..before, foreign: after.foreign, regional: after.regional }
  require after.foreign <= before.foreign, after.regional >= before.regional, rule.is_met_by(before)
  claim rule.is_met_by(after)
}

pub fn Case.is_rescued(self) -> Bool { @rule.verdict(@totals) is not none }

pub fn Case.declare(edit self, sources: Set<Size>) {
  // Each source counts once, since it's then no longer a gap.
  claim @totals.sums()
    == with_declared(old @totals, (old @gaps).filter(gap => sources.has(gap.source)))
  claim @gaps == (old @gaps).filter(gap => not sources.has(gap.source))

  for gap in @gaps {
    if not sources.has(gap.source) { continue }
    @totals = declared(@totals, gap.cost)
    @requested.push(gap.source)
  }

  @gaps.retain(gap => not sources.has(gap.source))
}
