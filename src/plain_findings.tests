// Judges each lot and plans the requests, with just the plain versions.
import ./assessment { Assessment }
import ./costing { Costing }
import ./factory { Factory }
import ./ladder { Step }
import ./plain_plan { Request }
import ./rescue
import ./samples

// The first two lists are in the order of the lots.
pub data Findings {
  reach: Step,
  assessments: List<Assessment>,
  can_be_rescued: List<Bool>,
  requests: List<Request>,
}

pub fn examine(
  plant: Factory,
  reach: Step,
  max_requests: Size,
  skipped: Set<Text> = Set(),
) -> Findings {
  lots = samples.all_lots(plant.lots)
  assessments = lots.map(lot => assessment.assess(plant, lot, reach))
  var cases = List<rescue.Case?>(), can_be_rescued = List<Bool>()
  for number, lot in lots {
    rule = plant.products[lot.product].rule
    (costs, duty) = (samples.cost(plant, lot), assessments[number].duty)
    can_be_rescued.push(rescue.case_for(rule, costs, duty) is not none)

    // A skipped supplier's parts stay in the totals, but can't be asked for.
    lines = costs.lines.filter(line => not skipped.has(plant.catalog.supplier_of(line.source)))
    cases.push(rescue.case_for(rule, Costing { ..costs, lines }, duty))
  }

  requests = plain_plan.plan(cases, lots.map(lot => lot.product), max_requests)
  Findings { reach, assessments, can_be_rescued, requests }
}

pub fn Findings.duty_of(self, lots: [Size]) -> i128 {
  var total: i128 = 0
  for lot in lots { total += @assessments[lot].duty }
  total
}
