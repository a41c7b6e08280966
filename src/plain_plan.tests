// The plain version of planning.stet.
import ./rescue { Case, Sources }

// For each remedy, the duty of the failing lots that name it.
type Tally { duties: Map<Sources, i128> = Map() }

fn Tally.add(edit self, case: Case) {
  for remedy in case.remedies() { @duties.get_or_insert(remedy, 0) += case.duty }
}

fn Tally.remove(edit self, case: Case) {
  for remedy in case.remedies() {
    edit duty = @duties.get(remedy) else panic("the case was added, and hasn't changed since")
    duty -= case.duty
    if duty == 0 { _ = @duties.swap_remove(remedy) }
  }
}

// A tie goes to the remedy with fewer sources, and then to the sources that are listed first.
fn Tally.best(self) -> Sources? {
  var best = List<Size>(), best_duty: i128 = 0
  for sources, duty in @duties {
    lead = duty * best.size - best_duty * sources.size
    if best.is_empty() or lead > 0 or (lead == 0 and (sources.size, sources) < (best.size, best)) {
      (best, best_duty) = (sources, duty)
    }
  }

  if best.is_empty() { none } else { best }
}

// Declarations to ask for together, with the lots that they rescue and no earlier request does.
pub data Request { sources: Sources, rescued: List<Rescued> }

// `relies_on` has the sources of this request and earlier ones that the lot lacked.
pub data Rescued { lot: Size, relies_on: List<Size> }

// `cases` has an item for each lot.
pub fn plan(take cases: List<Case?>, max_requests: Size) -> List<Request> {
  var tally = Tally {}, lots_lacking = Map<Size, List<Size>>()
  for lot, each in cases {
    case = each else continue
    tally.add(case)
    for gap in case.gaps { lots_lacking.get_or_insert(gap.source, []).push(lot) }
  }

  var requests = List<Request>()
  while requests.size < max_requests {
    sources = tally.best() else break
    wanted = Set.of(sources)
    var affected = List<Size>()
    for source in sources {
      affected.extend(lots_lacking.get(source) else panic("a remedy is made of gaps"))
    }

    affected.sort()
    affected.dedup()

    var rescued = List<Rescued>()
    for lot in affected {
      edit case = cases[lot] else continue  // An earlier request rescued it.
      tally.remove(case)
      case.declare(wanted)
      if not case.is_rescued() {
        tally.add(case)
      } else {
        rescued.push(Rescued { lot, relies_on: case.requested })
        cases[lot] = none
      }
    }

    requests.push(Request { sources, rescued })
  }

  requests
}
