// The plain version of planning.stet.
import ./rescue { Case, Sources }

// A tie goes to the remedy with fewer sources, and then to the sources that are listed first.
fn best_of(duties: Map<Sources, i128>) -> Sources? {
  var best = List<Size>(), best_duty: i128 = 0
  for sources, duty in duties {
    lead = duty * best.size - best_duty * sources.size
    if best.is_empty() or lead > 0 or (lead == 0 and (sources.size, sources) < (best.size, best)) {
      (best, best_duty) = (sources, duty)
    }
  }

  if best.is_empty() { none } else { best }
}

// Credits each remedy with the duty of the failing lots that name it.
fn best_remedy(cases: [Case]) -> Sources? {
  var duties = Map<Sources, i128>()
  for case in cases {
    for remedy in case.remedies() { duties.get_or_insert(remedy, 0) += case.duty }
  }

  best_of(duties)
}

fn duty_rescued(cases: [Case], sources: Sources) -> i128 {
  var total: i128 = 0
  for case in cases {
    var declared = copy case
    declared.declare(Set.of(sources))
    if declared.is_rescued() { total += case.duty }
  }

  total
}

fn next_request(cases: [Case?], products: [Size]) -> Sources? {
  var by_product = List.filled((products.max() else 0) + 1, List<Case>())
  for lot, each in cases { by_product[products[lot]].push(each else continue) }

  failing = by_product.flatten()
  largest = try by_product.min_by(own => -own.sum(case => i128(case.duty)))
  shortlist = [try best_remedy(failing), try best_remedy(largest)]
  best_of(Map.of(shortlist, sources => (sources, duty_rescued(failing, sources))))
}

// Declarations to ask for together, with the lots that they rescue and no earlier request does.
pub data Request { sources: Sources, rescued: List<Rescued> }

// `relies_on` has the sources of this request and earlier ones that the lot lacked.
pub data Rescued { lot: Size, relies_on: List<Size> }

// `cases` and `products` have an item for each lot.
pub fn plan(take cases: List<Case?>, products: [Size], max_requests: Size) -> List<Request> {
  var requests = List<Request>()
  while requests.size < max_requests {
    sources = next_request(cases, products) else break
    var rescued = List<Rescued>()
    for lot in 0..cases.size {
      edit case = cases[lot] else continue
      case.declare(Set.of(sources))
      if case.is_rescued() {
        rescued.push(Rescued { lot, relies_on: case.requested })
        cases[lot] = none
      }
    }

    requests.push(Request { sources, rescued })
  }

  requests
}
