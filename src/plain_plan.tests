// The plain version of planning.stet.
import ./rescue { Case, Parts }

// For each remedy, the duty of the failing lots that name it.
type Tally { duties: Map<Parts, i128> = Map() }

fn Tally.add(edit self, case: Case) {
  for remedy in case.remedies() { @duties.get_or_insert(remedy, 0) += case.duty }
}

fn Tally.remove(edit self, case: Case) {
  for remedy in case.remedies() {
    edit duty = @duties.get(remedy) else panic("the case was added, and hasn't changed since")
    duty -= case.duty
    if duty == 0 { _ = @duties.swap_remove(remedy) }
  }
}

// A tie goes to the remedy with fewer parts, and then to the parts that are listed first.
fn Tally.best(self) -> Parts? {
  var best = List<Size>(), best_duty: i128 = 0
  for parts, duty in @duties {
    lead = duty * best.size - best_duty * parts.size
    if best.is_empty() or lead > 0 or (lead == 0 and (parts.size, parts) < (best.size, best)) {
      (best, best_duty) = (parts, duty)
    }
  }

  if best.is_empty() { none } else { best }
}

// Declarations to ask for together, with the lots that they rescue and no earlier request does.
pub data Request { parts: Parts, rescued: List<Rescued> }

// `relies_on` has the parts of this request and earlier ones that the lot lacked.
pub data Rescued { lot: Size, relies_on: List<Size> }

// `cases` has an item for each lot.
pub fn plan(take cases: List<Case?>, max_requests: Size) -> List<Request> {
  var tally = Tally {}, lots_lacking = Map<Size, List<Size>>()
  for lot, each in cases {
    case = each else continue
    tally.add(case)
    for gap in case.gaps { lots_lacking.get_or_insert(gap.part, []).push(lot) }
  }

  var requests = List<Request>()
  while requests.size < max_requests {
    parts = tally.best() else break
    wanted = Set.of(parts)
    var affected = List<Size>()
    for part in parts {
      affected.extend(lots_lacking.get(part) else panic("a remedy is made of gaps"))
    }

    affected.sort()
    affected.dedup()

    var rescued = List<Rescued>()
    for lot in affected {
      edit case = cases[lot] else continue  // An earlier request rescued it.
      tally.remove(case)
      case.declare(wanted)
      if not case.is_rescued() {
        tally.add(case)
      } else {
        rescued.push(Rescued { lot, relies_on: case.requested })
        cases[lot] = none
      }
    }

    requests.push(Request { parts, rescued })
  }

  requests
}
