// Some of one product's failing lots, and the duty that each remedy would rescue among them.
import ./answers { Answers }
import ./calendar { Days }
import ./gap_sets { GapSet, GapSets }
import ./search_by_batch { SearchByBatch }
import ./search_by_date { SearchByDate, Shortfall }
import ./factory { Factory }
import ./grouping { Grouping }
import ./losses { Losses, Stakes }
import ./market { Market }
import ./recipe { Recipe }
import ./rescue { Sources }
import ./search_by_lot { SearchByLot }
import ./seasons { Seasons }
import ./spans { mixed }
import ./vectors { lanes }
import ./vocabulary { Vocabulary }

pub data Evidence { plant: read Factory, market: read Market, recipes: [Recipe], losses: [Losses] }

// Some rows of one block's losses.
pub data Rows { block: Size, first: Size, end: Size }

// How remedies are looked for. Lots that the first two leave unsure go to the third.
pub type Search = by_date | by_batch | by_lot

pub type Cohort {
  pub readonly product: Size,
  rows: List<Rows>,
  is_open: List<Bool>,  // A lot is closed once it's rescued, or known to be hopeless.
  pub readonly tally: Tally = Tally {},
}

pub fn Cohort.new(product: Size, take rows: List<Rows>) -> Cohort {
  Cohort { product, is_open: List.filled(rows.sum(each => each.end - each.first), true), rows }
}

// The lists that aren't of sets have an item for each of the recipe's gaps.
pub data Tally {
  open_duty: i128 = 0,
  singles: List<i128> = [],

  sets: GapSets = GapSets.new(0),
  set_duties: List<i128> = [],
  first_gaps: List<u32> = [],
  outlines: List<Outline> = [],
  // At least the duty per declaration of any set that starts with this gap.
  bounds: List<i128> = [],

  // The lots that the latest request rescued, and the days for which they rely on each gap.
  rescued_lots: Size = 0,
  rescued_duty: i128 = 0,
  relied_on: List<Days?> = [],
}

// Sets of the same sources have the same outline, in any product. Other sets almost never do.
pub data Outline { size: Size, hash: u64 }

fn Outline.of(set: GapSet, made_of: Recipe) -> Outline {
  var size = 0, hash = u64(0)
  set.each(gap => {
    size += 1
    hash = hash +% mixed(mixed(u64(made_of.gap_sources[gap])))
  })

  Outline { size, hash }
}

// `position` is in the cohort, and `row` in the block's losses.
data Member {
  date: Int,
  units: Int,
  shortfall: Int,
  duty: Int,
  position: Int,
  block: u32,
  row: u32,
}

fn Member.day(self, plant: Factory) -> Int { plant.lots.dates[@date].day_number() }

// With more gaps than this, it's quicker to take each lot by itself than to sort their costs.
const max_sorted_gaps = 512

// A batch looks at every lapse for each lot, and a list sorts the gaps for all the lots of its
// dates. In lapses, it takes about 32 to find a lot in a list, 8 to sort a gap and 16 for a date.
pub fn quickest_search(plant: Factory, made_of: Recipe, lots: Size) -> Search {
  (gaps, dates) = (made_of.gap_sources.size, plant.lots.dates.size)
  if gaps > max_sorted_gaps { return :by_lot }
  saved = lots * (made_of.lapses.size - 32) - 16 * dates
  if saved <= 0 { return :by_batch }

  // A list holds until a rate or a lapse changes.
  changes = Set.of(made_of.lapses.map(lapse => lapse.days)).size
    + made_of.baskets.sum(basket => plant.catalog.currencies[basket.currency].rates.changes.size)
  if saved >= 8 * gaps * min(dates, changes) { :by_date } else { :by_batch }
}

// Counts the open lots afresh, given the sources that have been requested so far. Every search
// gives the same answers.
pub fn Cohort.count(
  edit self,
  evidence: Evidence,
  by_season: Seasons,
  requested: Set<Size>,
  chosen: Search?,
) {
  // No duty is promised twice: it's that of lots that were open, and that are now closed for good.
  claim none_reopens(old @is_open, @is_open)
  claim if (old self).open_members(evidence.losses) returns members {
    @tally.is_covered_by(members, @is_open)
  }

  made_of = evidence.recipes[@product]
  gap_count = made_of.gap_sources.size
  members = @open_members(evidence.losses)
  var found = Answers.unsure(members.size, gap_count)
  match chosen else quickest_search(evidence.plant, made_of, members.size) {
    :by_date => find_by_date(edit found, evidence, @product, by_season, members, requested)
    :by_batch => find_by_batch(edit found, evidence.market, made_of, members, requested)
    :by_lot => {}
  }

  find_by_lot(edit found, evidence, @product, by_season, members, requested)
  var tally = Tally {
    singles: List.filled(gap_count, 0),
    sets: GapSets.new(gap_count),
    bounds: List.filled(gap_count, 0),
    relied_on: List.filled(gap_count, none),
  }

  var sets = Vocabulary.new()
  for at, member in members {
    // Only the members that have been counted so far have promised anything.
    invariant tally.is_covered_by(members[..at], @is_open)
    invariant none_reopens(old @is_open, @is_open)

    spec was_open = copy @is_open
    gaps = found.gaps.at(at)
    match found.prospects[at] {
      :unsure => panic("the search by lot is always sure")
      :hopeless => @is_open[member.position] = false
      :rescued => {
        @is_open[member.position] = false
        tally.add_rescued(member.duty, member.day(evidence.plant), gaps)
      }
      :any_one => {
        tally.open_duty += member.duty
        gaps.each(gap => { tally.singles[gap] += member.duty })
      }
      :together => {
        tally.open_duty += member.duty
        set = sets.number(gaps.bytes)
        if set == tally.set_duties.size {
          tally.sets.push(gaps)
          tally.set_duties.push(0)
        }

        tally.set_duties[set] += member.duty
      }
    }

    proof closing_only_adds(members[..at], was_open, @is_open)
  }

  for number, duty in tally.set_duties {
    set = tally.sets.at(number)
    (first, outline) = (set.first(), Outline.of(set, made_of))
    tally.first_gaps.push(u32(first))
    tally.outlines.push(outline)
    tally.bounds[first] = max(tally.bounds[first], duty / outline.size + 1)
  }

  @tally = tally
}

// What these sources would rescue if they were requested next. That doesn't depend on the other
// gaps, so it's much quicker to count without them.
pub fn Cohort.duty_rescued(
  self,
  evidence: Evidence,
  by_season: Seasons,
  earlier: Set<Size>,
  sources: Sources,
  chosen: Search?,
) -> i128 {
  gap_sources = evidence.recipes[@product].gap_sources
  requested = Set.of(gap_sources.filter(source => earlier.has(source)) + sources)
  is_requested = gap_sources.map(source => requested.has(source))
  var trial = Cohort { product: @product, rows: @rows, is_open: @is_open }
  trial.count(evidence, by_season.keeping(is_requested), requested, chosen)
  trial.tally.rescued_duty
}

fn find_by_date(
  edit found: Answers,
  evidence: Evidence,
  product: Size,
  by_season: Seasons,
  members: [Member],
  requested: Set<Size>,
) {
  made_of = evidence.recipes[product]
  var search = SearchByDate.new(made_of, source => requested.has(source))
  by_date = Grouping.of(members.map(member => u32(member.date)), evidence.plant.lots.dates.size)
  for date in evidence.plant.lots.dates.sorted_indexes((a, b) => a < b) {
    if by_date.members(date).is_empty() { continue }
    search.set_date(evidence.market, evidence.plant.products[product], made_of, by_season, date)
    for at in by_date.members(date) {
      shortfall = Shortfall { units: members[at].units, cents: members[at].shortfall }
      found.prospects[at] = search.find(shortfall, edit found.gaps, at)
    }
  }
}

simd fn find_by_batch(
  edit found: Answers,
  market: Market,
  made_of: Recipe,
  members: [Member],
  requested: Set<Size>,
) {
  var search = SearchByBatch.new(made_of, source => requested.has(source))
  for first in 0..members.size by lanes {
    batch = members[first..min(first + lanes, members.size)]
    var dates = [0; lanes], units = [0.0; lanes], shortfalls = [0.0; lanes]
    for k in 0..lanes {
      member = batch[min(k, batch.size - 1)]
      (dates[k], units[k], shortfalls[k]) = (member.date, F64(member.units), F64(member.shortfall))
    }

    search.find(market, made_of, dates, units, shortfalls, edit found, first)
  }
}

// Takes just the members that are still unsure.
fn find_by_lot(
  edit found: Answers,
  evidence: Evidence,
  product: Size,
  by_season: Seasons,
  members: [Member],
  requested: Set<Size>,
) {
  var unsure = List<Int>()
  for at, prospect in found.prospects {
    if prospect == :unsure { unsure.push(at) }
  }

  unsure.sort_by_int(at => members[at].day(evidence.plant))
  is_requested = evidence.recipes[product].gap_sources.map(source => requested.has(source))
  for run in unsure.chunks_by(at => by_season.on(members[at].day(evidence.plant)).days) {
    season = by_season.on(members[run[0]].day(evidence.plant))
    var search = SearchByLot.new(evidence.plant.products[product], season.lapses, is_requested)
    for at in run {
      Member { date, units, block, row, .. } = members[at]
      totals = evidence.losses[block].totals_of(row)
      found.prospects[at] = search.find(evidence.market, date, units, totals, edit found.gaps, at)
    }
  }
}

spec fn none_reopens(before: [Bool], after: [Bool]) -> Bool {
  after.size == before.size
    and every position in 0..before.size { before[position] or not after[position] }
}

spec fn Member.is_closed(self, is_open: [Bool]) -> Bool {
  0 <= @position < is_open.size and not is_open[@position]
}

spec fn Tally.is_covered_by(self, members: [Member], is_open: [Bool]) -> Bool {
  @rescued_lots <= members.count(member => member.is_closed(is_open))
    and @rescued_duty
      <= members.sum(member => if member.is_closed(is_open) { max(member.duty, 0) } else { 0 })
}

proof fn closing_only_adds(members: [Member], before: [Bool], after: [Bool]) {
  require none_reopens(before, after)
  claim members.count(member => member.is_closed(before))
    <= members.count(member => member.is_closed(after))
  claim members.sum(member => if member.is_closed(before) { max(member.duty, 0) } else { 0 })
    <= members.sum(member => if member.is_closed(after) { max(member.duty, 0) } else { 0 })

  if members.size > 0 {
    closing_only_adds(members[..members.size - 1], before, after)
  }
}

fn Tally.add_rescued(edit self, duty: Int, day: Int, gaps: GapSet) {
  claim @rescued_lots == old @rescued_lots + 1 and @rescued_duty == old @rescued_duty + duty

  @rescued_lots += 1
  @rescued_duty += duty
  gaps.each(gap => { @relied_on[gap] = Days.only(day).joined(@relied_on[gap]) })
}

spec fn are_open_once(members: [Member], is_open: [Bool], end: Int) -> Bool {
  every at, member in members {
    0 <= member.position < min(end, is_open.size)
      and is_open[member.position]
      and (at == 0 or members[at - 1].position < member.position)
  }
}

simd fn Cohort.open_members(self, losses: [Losses]) -> List<Member> {
  claim are_open_once(result, @is_open, @is_open.size)

  var members = List<Member>(), position = 0
  members.reserve(@is_open.size)
  for number, rows in @rows {
    invariant position >= 0 and are_open_once(members, @is_open, position)

    if @rows.get(number + 2) is some(later) {
      losses[later.block].prefetch_stakes(later.first, later.end)
    }

    lost = losses[rows.block]
    for first in rows.first..rows.end by lanes {
      Stakes { dates, units, shortfalls, duties } =
        lost.stakes_of(vectors.counting(first, rows.end))
      for k in 0..min(lanes, rows.end - first) {
        if @is_open[position] {
          members.push(Member {
            date: dates[k],
            units: units[k],
            shortfall: shortfalls[k],
            duty: duties[k],
            position,
            block: u32(rows.block),
            row: u32(first + k),
          })
        }

        position += 1
      }
    }
  }

  members
}

pub fn Cohort.sources_of(self, made_of: Recipe, set: Int) -> Sources {
  claim every source in result { made_of.gap_sources.has(source) }

  var sources = List<Size>()
  @tally.sets.at(set).each(gap => { sources.push(made_of.gap_sources[gap]) })

  sources.sorted()
}
