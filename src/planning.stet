// Chooses which missing declarations to ask for, so as to rescue the most duty.
//
// A lot may need several, so finding the best few is as hard as set cover. The plan is greedy: each
// request is the one on a shortlist that rescues the most duty per declaration, once the earlier
// ones are met.
import parallel
import ./calendar { Days }
import ./cohort { Cohort, Outline, Rows }
import ./gaps { Gaps }
import ./remedy_search { Evidence, RemedySearch, Strategy }
import ./rescue { Sources }

// Declarations to ask for together, with the lots that they rescue and no earlier request does.
pub data Request { sources: Sources, lots: Size = 0, duty: i128 = 0 }

pub data Plan {
  rescuable_duty: i128,  // What all the missing declarations would rescue.
  requests: List<Request> = [],

  // A source's declaration has to cover every lot that relies on it, even in a later request.
  periods: Map<Size, Days> = Map(),
}

// A product with more failing lots than this is shared among several cores.
const usual_cohort_size = 4096

// `skipped` has the names of the suppliers who aren't to be asked.
pub fn plan(
  evidence: Evidence,
  max_requests: Size,
  skipped: Set<Text>,
  cohort_size: Size = usual_cohort_size,
  forced: Strategy? = none,
) -> Plan {
  // No request names a supplier who's skipped.
  claim every request in result.requests {
    every source in request.sources { not skipped.has(evidence.plant.catalog.supplier_of(source)) }
  }

  if skipped.is_empty() { return choose(evidence, max_requests, cohort_size, forced) }

  // Their declarations are still missing, so they count in what could be rescued.
  rescuable_duty = choose(evidence, 0, cohort_size, forced).rescuable_duty
  kept = parallel.map(evidence.gaps, gaps => {
    gaps.keeping(source => not skipped.has(evidence.plant.catalog.supplier_of(source)))
  })

  Plan {
    ..choose(Evidence { ..evidence, gaps: kept }, max_requests, cohort_size, forced),
    rescuable_duty,
  }
}

spec fn is_gap(source: Int, by_product: [Gaps]) -> Bool {
  any gaps in by_product { gaps.sources.has(source) }
}

spec fn are_gaps(sources: [Size], by_product: [Gaps]) -> Bool {
  every source in sources { is_gap(source, by_product) }
}

fn choose(evidence: Evidence, max_requests: Size, cohort_size: Size, forced: Strategy?) -> Plan {
  claim every request in result.requests { are_gaps(request.sources, evidence.gaps) }

  var search = RemedySearch { evidence, forced }, cohorts = cohorts_of(evidence, cohort_size)
  cohorts.parallel_each((_, edit each) => each.count(search))

  var made = Plan { rescuable_duty: cohorts.sum(each => each.tally.open_duty) }
  var scores = Scores.new(evidence, cohorts)
  while made.requests.size < max_requests {
    sources = next_request(search, cohorts, scores) else break
    var request = Request { sources }
    search.requested.extend(request.sources)
    affected = scores.cohorts_lacking(request.sources)
    recounted = parallel.map(affected, number => {
      var each = cohorts[number]
      each.count(search)
      each
    })

    for position, each in take recounted {
      number = affected[position]
      scores.add(number, cohorts[number], -1)
      scores.add(number, each, 1)
      request.lots += each.tally.rescued_lots
      request.duty += each.tally.rescued_duty
      for gap, source in evidence.gaps[each.product].sources {
        days = each.tally.relied_on[gap] else continue
        made.periods[source] = days.joined(made.periods.get(source))
      }

      cohorts[number] = each
    }

    made.requests.push(request)
  }

  made
}

// Weighs the shortlist by the duty of every lot that each would rescue.
fn next_request(search: RemedySearch, cohorts: [Cohort], scores: Scores) -> Sources? {
  proved require scores.are_of(search.evidence.gaps)
  claim if result is some(sources) { are_gaps(sources, search.evidence.gaps) }

  shortlist = scores.shortlist(search.evidence, cohorts)
  if shortlist.size < 2 { return shortlist.first() }

  var best = Offer { sources: [], duty: 0 }
  for sources in shortlist {
    lacking = scores.cohorts_lacking(sources)
    duties = parallel.map(lacking, number => cohorts[number].duty_rescued(search, sources))
    best.consider(sources, duties.sum())
  }

  best.sources
}

// A product's cohorts are next to each other.
fn cohorts_of(evidence: Evidence, usual_size: Size) -> List<Cohort> {
  // In a larger cohort, more lots share each date's list. The cores still have several each.
  large_size = max(usual_size, evidence.losses.sum(lost => lost.size()) / 32)
  var cohorts = List<Cohort>()
  for product, gaps in evidence.gaps {
    if gaps.sources.is_empty() { continue }
    strategy = evidence.quickest_strategy(product, large_size)
    cohort_size = match strategy {
      :by_date => large_size
      :by_batch => usual_size
      :by_lot => usual_size / 2  // These lots take longest, so they're shared out most evenly.
    }

    var rows = List<Rows>(), size = 0
    for block, lost in evidence.losses {
      (first, end) = lost.rows_of(product)
      if first == end { continue }
      rows.push(Rows { block, first, end })
      size += end - first
      if size >= cohort_size {
        cohorts.push(Cohort.new(product, rows.take()))
        size = 0
      }
    }

    if size > 0 { cohorts.push(Cohort.new(product, rows)) }
  }

  cohorts
}

// One cohort, and a source's position among its product's gaps.
data CohortGap { cohort: u32, gap: u32 }

// One source's totals over all the cohorts. Every product has its gaps in the same order, so a set
// starts with the same source in each, and rescues at most that source's `bound` per declaration.
data Score { source: Size, single: i128 = 0, bound: i128 = 0, lacked_in: List<CohortGap> = [] }

// There's a score for each source that any lot lacks.
type Scores {
  list: List<Score> = [],
  by_source: List<u32?>,
  by_gap: List<List<u32>> = [],  // For each cohort.
}

spec fn Scores.are_of(self, by_product: [Gaps]) -> Bool {
  every score in @list { is_gap(score.source, by_product) }
}

fn Scores.new(evidence: Evidence, cohorts: [Cohort]) -> Scores {
  claim result.are_of(evidence.gaps)

  var scores = Scores { by_source: List.filled(evidence.plant.catalog.sources.size, none) }
  for number, each in cohorts {
    var positions = List<u32>()
    for gap, source in evidence.gaps[each.product].sources {
      position = scores.by_source[source] else u32(scores.list.size)
      if position == scores.list.size { scores.list.push(Score { source }) }
      scores.by_source[source] = position
      scores.list[position].lacked_in.push(CohortGap { cohort: u32(number), gap: u32(gap) })
      positions.push(position)
    }

    scores.by_gap.push(positions)
    scores.add(number, each, 1)
  }

  scores
}

fn Scores.add(edit self, number: Int, counted: Cohort, sign: Int) {
  claim @list.size == (old @list).size
    and every at, score in @list { score.source == (old @list)[at].source }

  for gap, position in @by_gap[number] {
    @list[position].single += sign * counted.tally.singles[gap]
    @list[position].bound += sign * counted.tally.bounds[gap]
  }
}

fn Scores.cohorts_lacking(self, sources: Sources) -> List<Int> {
  var numbers = sources.flat_map(source => {
    @list[@by_source[source] else panic("a remedy is made of gaps")].lacked_in.map(
      lacked => Int(lacked.cohort)
    )
  })

  numbers.sort()
  numbers.dedup()
  numbers
}

data Offer { sources: Sources, duty: i128 }

// A tie goes to the remedy with fewer sources, and then to the sources that are listed first.
fn Offer.consider(edit self, sources: Sources, duty: i128) {
  lead = duty * @sources.size - @duty * sources.size
  if @duty == 0 or lead > 0 or (lead == 0 and (sources.size, sources) < (@sources.size, @sources)) {
    self = Offer { sources, duty }
  }
}

// The sets that have one outline, by cohort and number, and their duty in all.
data Lookalikes { size: Size, duty: i128 = 0, sets: List<(u32, u32)> = [] }

// Considers the sets that start with these gaps. Each lot may have its own set of thousands of
// sources, so it only lists the sources of those whose outlines have enough duty to win.
fn Offer.consider_sets(edit self, evidence: Evidence, cohorts: [Cohort], lacked_in: [CohortGap]) {
  proved require are_gaps(@sources, evidence.gaps)
  claim are_gaps(@sources, evidence.gaps)

  var by_outline = Map<Outline, Lookalikes>()
  for lacked in lacked_in {
    tally = cohorts[lacked.cohort].tally
    for set, first in tally.first_gaps {
      if first != lacked.gap { continue }
      outline = tally.outlines[set]
      edit alike = by_outline.get_or_insert(outline, Lookalikes { size: outline.size })
      alike.duty += tally.set_duties[set]
      alike.sets.push((lacked.cohort, u32(set)))
    }
  }

  var groups = by_outline.values()
  groups.sort_by(alike => -alike.duty / alike.size)
  for alike in groups {
    invariant are_gaps(@sources, evidence.gaps)

    if alike.duty * @sources.size < @duty * alike.size { continue }
    var duties = Map<Sources, i128>()
    for (number, set) in alike.sets {
      invariant every sources, _ in duties { are_gaps(sources, evidence.gaps) }

      each = cohorts[number]
      sources = each.sources_of(evidence.gaps[each.product], set)
      duties.get_or_insert(sources, 0) += each.tally.set_duties[set]
    }

    for sources, duty in duties {
      invariant are_gaps(@sources, evidence.gaps)

      @consider(sources, duty)
    }
  }
}

// The best remedy of all the lots, and that of the product with the most duty left to rescue.
fn Scores.shortlist(self, evidence: Evidence, cohorts: [Cohort]) -> List<Sources> {
  proved require @are_of(evidence.gaps)
  claim every sources in result { are_gaps(sources, evidence.gaps) }

  overall = @best(evidence, cohorts) else return []
  by_product = cohorts.chunks_by(each => each.product)
  largest = by_product.min_by(own => -own.sum(each => each.tally.open_duty))
    else panic("some lot has a remedy")
  other = Scores.new(evidence, largest).best(evidence, largest) else panic("its lots have one")

  // A single source is a remedy of every lot that it rescues, so it has had its chance.
  if other.size == 1 or other == overall { [overall] } else { [overall, other] }
}

// The remedy with the most duty per declaration, counting just the lots that it's a remedy of. A
// set may rescue others too.
fn Scores.best(self, evidence: Evidence, cohorts: [Cohort]) -> Sources? {
  proved require @are_of(evidence.gaps)
  claim if result is some(sources) { are_gaps(sources, evidence.gaps) }

  var best = Offer { sources: [], duty: 0 }
  for score in @list {
    if score.single >= max(best.duty, 1) { best.consider([score.source], score.single) }
  }

  var contenders = List<Int>()
  for position, score in @list {
    if score.bound > best.duty { contenders.push(position) }
  }

  contenders.sort_by(position => -@list[position].bound)
  for position in contenders {
    score = @list[position]
    if score.bound * best.sources.size < best.duty { break }
    best.consider_sets(evidence, cohorts, score.lacked_in)
  }

  if best.duty == 0 { none } else { best.sources }
}
