// Finds the remedies of one product's failing lots of one date, as `Case.remedies` does.
//
// They all have their gaps in the same order of price, so those are sorted and added up just once.
// Nothing is rounded, and a lot is left to search_by_lot.stet if rounding could change its answer.
import ./answers { Prospect }
import ./calendar { Days }
import ./fine { per_cent }
import ./gap_sets { GapSets }
import ./gaps { Gaps, Lapse, Season }
import ./market { Market }
import ./products { Product }
import ./search_by_batch
import ./vectors { lanes, nearest_int }

// A gap's bounds for one unit, of which there are `per_cent` to a cent. `lapse` is in its season.
data Price { high: i128 = 0, low: i128 = 0, is_whole: Bool = true, gap: u32, lapse: u32 }

// The upper bound of some gaps for one unit, and how many of them aren't whole cents.
data Total { high: i128 = 0, fractions: Int = 0 }

fn Total.plus(self, price: Price) -> Total {
  Total { high: @high + price.high, fractions: @fractions + Int(not price.is_whole) }
}

pub type SearchByDate {
  is_requested: List<Bool>,  // By gap.

  // The days that have the same lapses as the list's date, and each basket's rate on that date.
  days: Days? = none,
  rates: List<Int>,

  // The gaps that the date lacks. Those that aren't requested are dearest first.
  requested: List<Price> = [],
  prices: List<Price> = [],

  spread: i128 = 0,            // How far the lower bounds are below the upper ones, in all.
  distances: List<i128> = [],  // How far each price is from the nearest that isn't the same.
  requested_set: GapSets,

  // For each number of the dearest from 0 on: their set, and their total with the requested gaps.
  sets: GapSets,
  totals: List<Total> = [],
}

pub fn SearchByDate.new(product: Product, gaps: Gaps, is_requested: [Bool]) -> SearchByDate {
  SearchByDate {
    is_requested,
    rates: List.filled(product.purchases.size, 0),
    requested_set: GapSets.new(gaps.count(), 1),
    sets: GapSets.new(gaps.count()),
  }
}

// Takes the date of a lot of this product in which the plain version finds no mistake. It's
// quickest with the dates in order, since little changes from one to the next.
pub fn SearchByDate.set_date(edit self, market: Market, product: Product, gaps: Gaps, date: Int) {
  day = market.day_numbers([date; lanes])[0]
  rates = product.purchases.map(bought => market.rate(bought.currency, date))
  has_same_lapses = @days is some(days) and days.has(day)
  if has_same_lapses and rates == @rates { return }
  season = gaps.season_on(day)
  if not has_same_lapses { @list_gaps(season, day) }
  @rates = rates

  for edit price in @requested { price.convert(product, season.lapses, @rates) }
  for edit price in @prices { price.convert(product, season.lapses, @rates) }
  @prices.sort_with((a, b) => a.high > b.high or (a.high == b.high and a.gap < b.gap))
  @add_up()
  @measure_distances()
}

fn SearchByDate.list_gaps(edit self, season: Season, day: Int) {
  @requested.clear()
  @prices.clear()
  var days = copy season.days
  for number, lapse in season.lapses {
    if lapse.days.last < day {
      days.first = max(days.first, lapse.days.last + 1)
    } else if lapse.days.first > day {
      days.last = min(days.last, lapse.days.first - 1)
    } else {
      days = days.overlap(lapse.days) else panic("both have the day")
      edit list = if @is_requested[lapse.gap] { @requested } else { @prices }
      list.push(Price { gap: lapse.gap, lapse: u32(number) })
    }
  }

  @days = days
}

// No lot's parts are over the limit, so neither these products nor a Shortfall's can wrap.
inline fn Price.convert(edit self, product: Product, lapses: [Lapse], rates: [Int]) {
  lapse = lapses[@lapse]
  cost = product.purchases[lapse.basket].materials[lapse.material].cost
  rate = rates[lapse.basket]
  (@high, @low) = (cost.high *% i128(rate), cost.low *% i128(rate))
  @is_whole = @high == @low and @high == i128(nearest_int(lapse.cost * F64(rate))) * per_cent
}

fn SearchByDate.add_up(edit self) {
  @spread =
    @requested.sum(price => price.high - price.low) + @prices.sum(price => price.high - price.low)

  var requested = Total {}
  @requested_set.empty(0)
  for price in @requested {
    requested = requested.plus(price)
    @requested_set.add(0, price.gap)
  }

  @totals.clear()
  @totals.push(requested)
  @sets.reset(@prices.size + 1)
  for count, price in @prices {
    @totals.push(@totals[count].plus(price))
    @sets.repeat_previous(count + 1)
    @sets.add(count + 1, price.gap)
  }
}

// A distance of over a cent is no better than a cent.
fn SearchByDate.measure_distances(edit self) {
  @distances.clear()
  var above: i128 = per_cent
  for at, price in @prices {
    var below: i128 = per_cent
    if @prices.get(at + 1) is some(next) {
      if next.high == price.high and next.low == price.low { continue }
      below = min(below, price.high - next.high)
    }

    @distances.grow_to(at + 1, min(above, below))
    above = below
  }
}

// A lot's units, and the cents that it's short by.
pub data Shortfall { units: Int, cents: Int }

// By any method, declaring a gap wins something between its rounded bounds. Rounding moves each
// fraction by less than a cent, and leaves a whole number of cents in all.
fn Shortfall.is_surely_met(self, total: Total, spread: i128) -> Bool {
  (total.high - spread) *% i128(@units) >= i128(@cents + max(total.fractions - 1, 0)) * per_cent
}

fn Shortfall.is_surely_unmet(self, total: Total) -> Bool {
  total.high *% i128(@units) <= i128(@cents - max(total.fractions, 1)) * per_cent
}

// Puts the lot's gaps in set number `at`.
pub fn SearchByDate.find(self, shortfall: Shortfall, edit found: GapSets, at: Size) -> Prospect {
  taken = @totals.partition_point(total => shortfall.is_surely_unmet(total))
  if taken == @totals.size { return :hopeless }
  if not shortfall.is_surely_met(@totals[taken], @spread) { return :unsure }
  if taken == 0 {
    found.put(at, @requested_set.at(0))
    return :rescued
  }

  if taken == 1 {
    singles = @prices.partition_point(price => not shortfall.is_surely_unmet(@with_one(price)))
    if not shortfall.is_surely_met(@with_one(@prices[singles - 1]), @spread) { return :unsure }
    found.put(at, @sets.at(singles))
    return :any_one
  }

  // Equal prices go by their sources in every lot, but close ones may tie once they're rounded.
  if @distances[taken - 1] *% i128(shortfall.units) < per_cent { return :unsure }
  found.put(at, @sets.at(taken))
  :together
}

// It counts as a fraction either way, so that the answer for one price holds for those beyond it.
fn SearchByDate.with_one(self, price: Price) -> Total {
  @totals[0].plus(Price { ..price, is_whole: false })
}
