// Finds the remedies of some of one product's failing lots, by the quickest of three searches.
// They all give the same answers.
import ./answers { Answers }
import ./factory { Factory }
import ./gaps { Gaps }
import ./grouping { Grouping }
import ./losses { Losses }
import ./market { Market }
import ./rescue { Sources }
import ./search_by_batch { SearchByBatch }
import ./search_by_date { SearchByDate, Shortfall }
import ./search_by_lot { SearchByLot }
import ./vectors { lanes }

// `gaps` has an item for each product, and `losses` one for each block.
pub data Evidence { plant: read Factory, market: read Market, gaps: [Gaps], losses: [Losses] }

// Each has a module of its own. Lots that the first two leave unsure go to the third.
pub type Strategy = by_date | by_batch | by_lot

// With more gaps than this, it's quicker to take each lot by itself than to sort their costs.
const max_sorted_gaps = 512

// A batch looks at every lapse for each lot, and a list sorts the gaps for all the lots of its
// dates. In lapses, it takes about 32 to find a lot in a list, 8 to sort a gap and 16 for a date.
pub fn Evidence.quickest_strategy(self, product: Size, lots: Size) -> Strategy {
  (gap_count, dates) = (@gaps[product].count(), @plant.lots.dates.size)
  if gap_count > max_sorted_gaps { return :by_lot }
  lapses = @gaps[product].lapses()
  saved = lots * (lapses.size - 32) - 16 * dates
  if saved <= 0 { return :by_batch }

  // A list holds until a rate or a lapse changes.
  currencies = @plant.catalog.currencies
  changes = Set.of(lapses.map(lapse => lapse.days)).size
    + @plant.products[product].purchases.sum(each => currencies[each.currency].rates.changes.size)
  if saved >= 8 * gap_count * min(dates, changes) { :by_date } else { :by_batch }
}

// A failing lot. `position` is in its cohort, and `row` in the block's losses.
pub data Member {
  date: Int,
  units: Int,
  shortfall: Int,
  duty: Int,
  position: Int,
  block: u32,
  row: u32,
}

pub fn Member.day(self, plant: Factory) -> Int { plant.lots.dates[@date].day_number() }

// A requested source counts as declared. Tests use `forced` to try each strategy.
pub data RemedySearch { evidence: Evidence, forced: Strategy?, requested: Set<Size> = Set() }

pub fn RemedySearch.answer(self, product: Size, members: [Member]) -> Answers {
  gaps = @evidence.gaps[product]
  is_requested = gaps.sources.map(source => @requested.has(source))
  question = Question { evidence: @evidence, product, gaps, is_requested, members }
  question.answer(@strategy(product, members))
}

// What these sources would rescue if they were requested next. That doesn't depend on the other
// gaps, so it's much quicker to search without them.
pub fn RemedySearch.duty_rescued(self, product: Size, members: [Member], sources: Sources) -> i128 {
  next = Set.of(sources)
  gaps = @evidence.gaps[product].keeping(source => @requested.has(source) or next.has(source))
  is_requested = List.filled(gaps.count(), true)
  question = Question { evidence: @evidence, product, gaps, is_requested, members }
  found = question.answer(@strategy(product, members))

  var duty: i128 = 0
  for at, member in members {
    if found.prospects[at] == :rescued { duty += member.duty }
  }

  duty
}

fn RemedySearch.strategy(self, product: Size, members: [Member]) -> Strategy {
  @forced else @evidence.quickest_strategy(product, members.size)
}

// Some of one product's lots, and all that a search needs to know to answer for them.
data Question {
  evidence: Evidence,
  product: Size,
  gaps: read Gaps,
  is_requested: List<Bool>,  // By gap.
  members: [Member],
}

fn Question.answer(self, strategy: Strategy) -> Answers {
  var found = Answers.unsure(@members.size, @gaps.count())
  match strategy {
    :by_date => @answer_by_date(edit found)
    :by_batch => @answer_by_batch(edit found)
    :by_lot => {}
  }

  @answer_by_lot(edit found)
  found
}

fn Question.answer_by_date(self, edit found: Answers) {
  (product, dates) = (@evidence.plant.products[@product], @evidence.plant.lots.dates)
  var search = SearchByDate.new(product, @gaps, @is_requested)
  by_date = Grouping.of(@members.map(member => u32(member.date)), dates.size)
  for date in dates.sorted_indexes((a, b) => a < b) {
    if by_date.members(date).is_empty() { continue }
    search.set_date(@evidence.market, product, @gaps, date)
    for at in by_date.members(date) {
      shortfall = Shortfall { units: @members[at].units, cents: @members[at].shortfall }
      found.prospects[at] = search.find(shortfall, edit found.gaps, at)
    }
  }
}

simd fn Question.answer_by_batch(self, edit found: Answers) {
  var search = SearchByBatch.new(@evidence.plant.products[@product], @gaps, @is_requested)
  for first in 0..@members.size by lanes {
    batch = @members[first..min(first + lanes, @members.size)]
    var dates = [0; lanes], units = [0.0; lanes], shortfalls = [0.0; lanes]
    for k in 0..lanes {
      member = batch[min(k, batch.size - 1)]
      (dates[k], units[k], shortfalls[k]) = (member.date, F64(member.units), F64(member.shortfall))
    }

    search.find(@evidence.market, dates, units, shortfalls, edit found, first)
  }
}

// Takes just the members that are still unsure.
fn Question.answer_by_lot(self, edit found: Answers) {
  var unsure = List<Int>()
  for at, prospect in found.prospects {
    if prospect == :unsure { unsure.push(at) }
  }

  plant = @evidence.plant
  unsure.sort_by_int(at => @members[at].day(plant))
  for run in unsure.chunks_by(at => @gaps.season_on(@members[at].day(plant)).days) {
    season = @gaps.season_on(@members[run[0]].day(plant))
    var search = SearchByLot.new(plant.products[@product], season.lapses, @is_requested)
    for at in run {
      Member { date, units, block, row, .. } = @members[at]
      totals = @evidence.losses[block].totals_of(row)
      found.prospects[at] = search.find(@evidence.market, date, units, totals, edit found.gaps, at)
    }
  }
}
