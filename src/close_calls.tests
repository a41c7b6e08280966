// Shortfalls that are within cents of a remedy, and the plain version's answers for them.
import sim
import ./batch_remedies { Prospect }
import ./costing { Costing }
import ./rescue
import ./rules { Rule }

pub fn plain_remedy(rule: Rule, costs: Costing, requested: Set<Size>) -> (Prospect, List<Size>) {
  var case = rescue.case_for(rule, costs, 1) else return (:hopeless, [])
  case.declare(requested)
  if case.is_rescued() { return (:rescued, case.requested.sorted()) }
  remedies = case.remedies()
  (if remedies[0].size == 1 { :any_one } else { :together }, remedies.flatten().sorted())
}

// Within a few cents of what the requests would win, with one other gap or some of the dearest.
pub fn close_shortfall(costs: Costing, requested: Set<Size>, is_build_up: Bool) -> Int {
  var won = 0, others = List<Int>()
  for line in costs.lines.filter(each => each.standing.is_missing) {
    cents = sim.one_of([if is_build_up { line.cost.low } else { line.cost.high }, line.cost.high])
    if requested.has(line.source) { won += cents } else { others.push(cents) }
  }

  others.sort_by(cents => -cents)
  end = Sim.below(others.size + 1)
  won += others[sim.one_of([0, max(end - 1, 0)])..end].sum()
  max(min(won + Sim.below(9) - 4, costs.totals.foreign), 1)
}
