// Chooses which missing declarations to ask for, so as to rescue the most duty.
//
// A lot may need several, so finding the best few is as hard as set cover. The plan is greedy: each
// request is the one that rescues the most duty per declaration, once the earlier ones are met.
import ./costing { Costing }
import ./money { Bounds }
import ./rules { Rule, Totals }

// A part that counts as foreign only for want of a declaration.
pub data Gap { part: Size, cost: Bounds }

// A failing lot that its missing declarations could rescue. Its gaps come dearest first.
pub type Case {
  rule: Rule,
  totals: Totals,
  duty: Int,
  gaps: List<Gap>,
  pub readonly requested: List<Size> = [],
}

// Returns none if the lot qualifies already, can't be rescued, or has no duty to rescue.
pub fn case_for(rule: Rule, costs: Costing, duty: Int) -> Case? {
  if duty == 0 or rule.verdict(costs.totals) is not none { return none }

  var gaps = List<Gap>(), at_best = costs.totals
  for line in costs.lines {
    if not line.standing.is_missing { continue }
    gap = Gap { part: line.part, cost: line.cost }
    gaps.push(gap)
    at_best = declared(at_best, gap)
  }

  if rule.verdict(at_best) is none { return none }
  gaps.sort_by(gap => (-gap.cost.high, -gap.cost.low, gap.part))
  Case { rule, totals: costs.totals, duty, gaps }
}

// The part was rounded up as foreign, and is now rounded down as regional.
fn declared(totals: Totals, gap: Gap) -> Totals {
  Totals {
    ..totals,
    foreign: totals.foreign - gap.cost.high,
    regional: totals.regional + gap.cost.low,
  }
}

// Part numbers, in rising order.
pub type Parts = List<Size>

// Returns each declaration that would rescue the lot alone. If there's none, it returns one set: as
// many of the dearest as it takes.
pub fn Case.remedies(self) -> List<Parts> {
  shortfall = -@rule.best_test(@totals).margin()
  var singles = List<Parts>()
  for gap in @gaps {
    if gap.cost.high < shortfall { break }
    if @rule.verdict(declared(@totals, gap)) is not none { singles.push([gap.part]) }
  }

  if not singles.is_empty() { return singles }

  var totals = @totals, parts = List<Size>()
  for gap in @gaps {
    totals = declared(totals, gap)
    parts.push(gap.part)
    if @rule.verdict(totals) is not none { return [parts.sorted()] }
  }

  panic("a case qualifies with all of its gaps declared")
}

pub fn Case.is_rescued(self) -> Bool { @rule.verdict(@totals) is not none }

pub fn Case.declare(edit self, parts: Set<Size>) {
  for gap in @gaps {
    if not parts.has(gap.part) { continue }
    @totals = declared(@totals, gap)
    @requested.push(gap.part)
  }

  @gaps.retain(gap => not parts.has(gap.part))
}

// For each remedy, the duty of the failing lots that name it.
type Tally { duties: Map<Parts, i128> = Map() }

fn Tally.add(edit self, case: Case) {
  for remedy in case.remedies() { @duties.get_or_insert(remedy, 0) += case.duty }
}

fn Tally.remove(edit self, case: Case) {
  for remedy in case.remedies() {
    edit duty = @duties.get(remedy) else panic("the case was added, and hasn't changed since")
    duty -= case.duty
    if duty == 0 { _ = @duties.swap_remove(remedy) }
  }
}

// A tie goes to the remedy with fewer parts, and then to the parts that are listed first.
fn Tally.best(self) -> Parts? {
  var best = List<Size>(), best_duty: i128 = 0
  for parts, duty in @duties {
    lead = duty * best.size - best_duty * parts.size
    if best.is_empty() or lead > 0 or (lead == 0 and (parts.size, parts) < (best.size, best)) {
      (best, best_duty) = (parts, duty)
    }
  }

  if best.is_empty() { none } else { best }
}

// Declarations to ask for together, with the lots that they rescue and no earlier request does.
pub data Request { parts: Parts, rescued: List<Rescued> }

// `relies_on` has the parts of this request and earlier ones that the lot lacked.
pub data Rescued { lot: Size, relies_on: List<Size> }

// `cases` has an item for each lot.
pub fn plan(take cases: List<Case?>, max_requests: Size) -> List<Request> {
  var tally = Tally {}, lots_lacking = Map<Size, List<Size>>()
  for lot, each in cases {
    case = each else continue
    tally.add(case)
    for gap in case.gaps { lots_lacking.get_or_insert(gap.part, []).push(lot) }
  }

  var requests = List<Request>()
  while requests.size < max_requests {
    parts = tally.best() else break
    wanted = Set.of(parts)
    var affected = List<Size>()
    for part in parts {
      affected.extend(lots_lacking.get(part) else panic("a remedy is made of gaps"))
    }

    affected.sort()
    affected.dedup()

    var rescued = List<Rescued>()
    for lot in affected {
      edit case = cases[lot] else continue  // An earlier request rescued it.
      tally.remove(case)
      case.declare(wanted)
      if case.rule.verdict(case.totals) is none {
        tally.add(case)
      } else {
        rescued.push(Rescued { lot, relies_on: case.requested })
        cases[lot] = none
      }
    }

    requests.push(Request { parts, rescued })
  }

  requests
}
