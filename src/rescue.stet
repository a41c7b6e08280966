// Finds the missing declarations that would rescue one lot. This is the plain version, which also
// takes the lots that the lanes can't.
import ./costing { Costing }
import ./money { Bounds }
import ./rules { Rule, Totals }

// A part that counts as foreign only for want of a declaration.
pub data Gap { part: Size, cost: Bounds }

// A failing lot that its missing declarations could rescue. Its gaps come dearest first.
pub type Case {
  rule: Rule,
  totals: Totals,
  pub readonly duty: Int,
  pub readonly gaps: List<Gap>,
  pub readonly requested: List<Size> = [],
}

// Returns none if the lot qualifies already, can't be rescued, or has no duty to rescue.
pub fn case_for(rule: Rule, costs: Costing, duty: Int) -> Case? {
  if duty == 0 or rule.verdict(costs.totals) is not none { return none }

  var gaps = List<Gap>(), at_best = costs.totals
  for line in costs.lines {
    if not line.standing.is_missing { continue }
    gap = Gap { part: line.part, cost: line.cost }
    gaps.push(gap)
    at_best = declared(at_best, gap)
  }

  if rule.verdict(at_best) is none { return none }
  gaps.sort_by(gap => (-gap.cost.high, -gap.cost.low, gap.part))
  Case { rule, totals: costs.totals, duty, gaps }
}

// The part was rounded up as foreign, and is now rounded down as regional.
fn declared(totals: Totals, gap: Gap) -> Totals {
  Totals {
    ..totals,
    foreign: totals.foreign - gap.cost.high,
    regional: totals.regional + gap.cost.low,
  }
}

// Part numbers, in rising order.
pub type Parts = List<Size>

// Returns each declaration that would rescue the lot alone. If there's none, it returns one set: as
// many of the dearest as it takes.
pub fn Case.remedies(self) -> List<Parts> {
  shortfall = -@rule.best_test(@totals).margin()
  var singles = List<Parts>()
  for gap in @gaps {
    if gap.cost.high < shortfall { break }
    if @rule.verdict(declared(@totals, gap)) is not none { singles.push([gap.part]) }
  }

  if not singles.is_empty() { return singles }

  var totals = @totals, parts = List<Size>()
  for gap in @gaps {
    totals = declared(totals, gap)
    parts.push(gap.part)
    if @rule.verdict(totals) is not none { return [parts.sorted()] }
  }

  panic("a case qualifies with all of its gaps declared")
}

pub fn Case.is_rescued(self) -> Bool { @rule.verdict(@totals) is not none }

pub fn Case.declare(edit self, parts: Set<Size>) {
  for gap in @gaps {
    if not parts.has(gap.part) { continue }
    @totals = declared(@totals, gap)
    @requested.push(gap.part)
  }

  @gaps.retain(gap => not parts.has(gap.part))
}
