// Shortfalls that are within cents of a remedy, and the plain version's answers for them.
import sim
import ./answers { Prospect }
import ./costing { Costing }
import ./gap_sets { GapSet, GapSets }
import ./gaps { Gaps }
import ./money { Bounds }
import ./rescue
import ./rules { Rule, Totals }

pub fn plain_remedy(rule: Rule, costs: Costing, requested: Set<Size>) -> (Prospect, List<Size>) {
  var case = rescue.case_for(rule, costs, 1) else return (:hopeless, [])
  case.declare(requested)
  if case.is_rescued() { return (:rescued, case.requested.sorted()) }
  remedies = case.remedies()
  (if remedies[0].size == 1 { :any_one } else { :together }, remedies.flatten().sorted())
}

// Within a few cents of what the requests would win, with one other gap or some of the dearest.
pub fn close_shortfall(costs: Costing, requested: Set<Size>, is_build_up: Bool) -> Int {
  var won = 0, others = List<Int>()
  for line in costs.lines.filter(each => each.standing.is_missing) {
    cents = sim.one_of([if is_build_up { line.cost.low } else { line.cost.high }, line.cost.high])
    if requested.has(line.source) { won += cents } else { others.push(cents) }
  }

  others.sort_by(cents => -cents)
  end = Sim.below(others.size + 1)
  won += others[sim.one_of([0, max(end - 1, 0)])..end].sum()
  max(min(won + Sim.below(9) - 4, costs.totals.foreign), 1)
}

// A foreign part wins back its upper bound by build-down, and its lower bound by build-up.
pub fn short_by(costs: Costing, shortfall: Int, is_build_up: Bool) -> (Rule, Costing) {
  totals = costs.totals
  sale = if is_build_up { totals.regional + shortfall } else { totals.foreign - shortfall }
  rule = if is_build_up { Rule { build_up: 10_000 } } else { Rule { build_down: 0 } }
  (rule, Costing { ..costs, totals: Totals { ..totals, sale: Bounds { low: sale, high: sale } } })
}

// The sources of a set of gaps, in rising order.
pub fn sources_in(set: GapSet, gaps: Gaps) -> List<Size> {
  var sources = List<Size>()
  set.each(gap => sources.push(gaps.sources[gap]))
  sources.sorted()
}

// One set with every gap, which a search has to write over.
pub fn full_set(gaps: Gaps) -> GapSets {
  var sets = GapSets.new(gaps.count(), 1)
  for gap in 0..gaps.count() { sets.add(0, u32(gap)) }
  sets
}
