// Finds the remedies of some of one product's failing lots, by the quickest of three searches.
// They all give the same answers.
import parallel
import ./answers { Answers }
import ./factory { Factory }
import ./grouping { Grouping }
import ./losses { Losses }
import ./market { Market }
import ./products { Product }
import ./recipe { Recipe }
import ./rescue { Sources }
import ./search_by_batch { SearchByBatch }
import ./search_by_date { SearchByDate, Shortfall }
import ./search_by_lot { SearchByLot }
import ./seasons { Seasons }
import ./vectors { lanes }

pub data Evidence { plant: read Factory, market: read Market, recipes: [Recipe], losses: [Losses] }

// Each has a module of its own. Lots that the first two leave unsure go to the third.
pub type Strategy = by_date | by_batch | by_lot

// With more gaps than this, it's quicker to take each lot by itself than to sort their costs.
const max_sorted_gaps = 512

// A batch looks at every lapse for each lot, and a list sorts the gaps for all the lots of its
// dates. In lapses, it takes about 32 to find a lot in a list, 8 to sort a gap and 16 for a date.
pub fn quickest_strategy(plant: Factory, made_of: Recipe, lots: Size) -> Strategy {
  (gaps, dates) = (made_of.gap_sources.size, plant.lots.dates.size)
  if gaps > max_sorted_gaps { return :by_lot }
  saved = lots * (made_of.lapses.size - 32) - 16 * dates
  if saved <= 0 { return :by_batch }

  // A list holds until a rate or a lapse changes.
  changes = Set.of(made_of.lapses.map(lapse => lapse.days)).size
    + made_of.baskets.sum(basket => plant.catalog.currencies[basket.currency].rates.changes.size)
  if saved >= 8 * gaps * min(dates, changes) { :by_date } else { :by_batch }
}

// A failing lot. `position` is in its cohort, and `row` in the block's losses.
pub data Member {
  date: Int,
  units: Int,
  shortfall: Int,
  duty: Int,
  position: Int,
  block: u32,
  row: u32,
}

pub fn Member.day(self, plant: Factory) -> Int { plant.lots.dates[@date].day_number() }

pub type RemedySearch {
  pub readonly evidence: Evidence,
  by_season: List<Seasons>,
  forced: Strategy?,  // Tests use this to try each strategy.
  requested: Set<Size> = Set(),
}

pub fn RemedySearch.new(evidence: Evidence, forced: Strategy?) -> RemedySearch {
  by_season = parallel.map(evidence.recipes, made_of => Seasons.of(made_of))
  RemedySearch { evidence, by_season, forced }
}

// From now on, these sources count as declared.
pub fn RemedySearch.request(edit self, sources: Sources) { @requested.extend(sources) }

pub fn RemedySearch.answer(self, product: Size, members: [Member]) -> Answers {
  made_of = @evidence.recipes[product]
  Question {
    evidence: @evidence,
    product: @evidence.plant.products[product],
    made_of,
    by_season: @by_season[product],
    is_requested: made_of.gap_sources.map(source => @requested.has(source)),
    members,
  }.answer(@strategy(product, members))
}

// What these sources would rescue if they were requested next. That doesn't depend on the other
// gaps, so it's much quicker to search without them.
pub fn RemedySearch.duty_rescued(self, product: Size, members: [Member], sources: Sources) -> i128 {
  made_of = @evidence.recipes[product]
  next = Set.of(sources)
  is_requested = made_of.gap_sources.map(source => @requested.has(source) or next.has(source))
  by_season = @by_season[product].keeping(is_requested)
  found = Question {
    evidence: @evidence,
    product: @evidence.plant.products[product],
    made_of,
    by_season,
    is_requested,
    members,
  }.answer(@strategy(product, members))

  var duty: i128 = 0
  for at, member in members {
    if found.prospects[at] == :rescued { duty += member.duty }
  }

  duty
}

fn RemedySearch.strategy(self, product: Size, members: [Member]) -> Strategy {
  @forced else quickest_strategy(@evidence.plant, @evidence.recipes[product], members.size)
}

// Some of one product's lots, and all that a search needs to know to answer for them.
data Question {
  evidence: Evidence,
  product: read Product,
  made_of: read Recipe,
  by_season: read Seasons,
  is_requested: List<Bool>,  // By gap.
  members: [Member],
}

fn Question.answer(self, strategy: Strategy) -> Answers {
  var found = Answers.unsure(@members.size, @made_of.gap_sources.size)
  match strategy {
    :by_date => @answer_by_date(edit found)
    :by_batch => @answer_by_batch(edit found)
    :by_lot => {}
  }

  @answer_by_lot(edit found)
  found
}

fn Question.answer_by_date(self, edit found: Answers) {
  dates = @evidence.plant.lots.dates
  var search = SearchByDate.new(@made_of, @is_requested)
  by_date = Grouping.of(@members.map(member => u32(member.date)), dates.size)
  for date in dates.sorted_indexes((a, b) => a < b) {
    if by_date.members(date).is_empty() { continue }
    search.set_date(@evidence.market, @product, @made_of, @by_season, date)
    for at in by_date.members(date) {
      shortfall = Shortfall { units: @members[at].units, cents: @members[at].shortfall }
      found.prospects[at] = search.find(shortfall, edit found.gaps, at)
    }
  }
}

simd fn Question.answer_by_batch(self, edit found: Answers) {
  var search = SearchByBatch.new(@made_of, @is_requested)
  for first in 0..@members.size by lanes {
    batch = @members[first..min(first + lanes, @members.size)]
    var dates = [0; lanes], units = [0.0; lanes], shortfalls = [0.0; lanes]
    for k in 0..lanes {
      member = batch[min(k, batch.size - 1)]
      (dates[k], units[k], shortfalls[k]) = (member.date, F64(member.units), F64(member.shortfall))
    }

    search.find(@evidence.market, @made_of, dates, units, shortfalls, edit found, first)
  }
}

// Takes just the members that are still unsure.
fn Question.answer_by_lot(self, edit found: Answers) {
  var unsure = List<Int>()
  for at, prospect in found.prospects {
    if prospect == :unsure { unsure.push(at) }
  }

  plant = @evidence.plant
  unsure.sort_by_int(at => @members[at].day(plant))
  for run in unsure.chunks_by(at => @by_season.on(@members[at].day(plant)).days) {
    season = @by_season.on(@members[run[0]].day(plant))
    var search = SearchByLot.new(@product, season.lapses, @is_requested)
    for at in run {
      Member { date, units, block, row, .. } = @members[at]
      totals = @evidence.losses[block].totals_of(row)
      found.prospects[at] = search.find(@evidence.market, date, units, totals, edit found.gaps, at)
    }
  }
}
