// Judges each lot, and plans the rescue of those that fail.
import parallel
import ./costing
import ./factory { Factory }
import ./lots { Lot }
import ./ladder { Step }
import ./money { hundred_percent }
import ./rescue { Case, Request }
import ./rules { Test }
import ./shifts { TippingPoint }

pub data Assessment {
  best: Test,  // By the chosen method, or the one that comes closest if the lot fails.
  duty: Int,   // The cents that the preference is worth on this lot.
  tipping_point: TippingPoint?,
  can_be_rescued: Bool,
}

// The assessments are in the order of the lots.
pub data Findings { reach: Step, assessments: List<Assessment>, requests: List<Request> }

pub fn examine(plant: Factory, reach: Step, max_requests: Size) -> Findings {
  all = plant.lots.list()

  // Lots of the same product are assessed together, while its parts are in the processor's cache.
  var order = List.filled_by(all.size, lot => lot)
  order.sort_by_int(lot => all[lot].product)
  var results = parallel.map(order, lot => assess(plant, all[lot], reach))

  var positions = List.filled(order.size, 0)
  for position, lot in order { positions[lot] = position }
  assessments = positions.map(position => results[position].0)
  var cases = List<Case?>()
  for position in positions { cases.push(results[position].1.take()) }

  Findings { reach, assessments, requests: rescue.plan(cases, max_requests) }
}

pub fn assess(plant: Factory, lot: Lot, reach: Step) -> (Assessment, Case?) {
  product = plant.products[lot.product]
  costs = costing.cost(plant, lot)
  duty = Int(i128(costs.totals.sale.low) * product.duty_rate / hundred_percent)
  case = rescue.case_for(product.rule, costs, duty)
  assessed = Assessment {
    best: product.rule.best_test(costs.totals),
    duty,
    tipping_point: shifts.tipping_point(product.rule, costs, reach),
    can_be_rescued: case is not none,
  }

  (assessed, case)
}

pub fn Findings.duty_of(self, lots: [Size]) -> i128 {
  var total: i128 = 0
  for lot in lots { total += @assessments[lot].duty }
  total
}
