// Finds the remedies of one product's failing lots of one date, as `Case.remedies` does.
//
// They all have their gaps in the same order of price, so those are sorted and added up just once.
// Nothing is rounded, and a lot is left to exact_remedies.stet if rounding could change its answer.
import ./batch_remedies { Prospect }
import ./fine { per_cent }
import ./market { Market }
import ./products { Product }
import ./recipe { Recipe }
import ./vectors { lanes, nearest_int }

// A gap's bounds for one unit, of which there are `per_cent` to a cent.
data Price { high: i128, low: i128, gap: u32, is_whole: Bool }

// The upper bound of some gaps for one unit, and how many of them aren't whole cents.
data Total { high: i128 = 0, fractions: Int = 0 }

fn Total.plus(self, price: Price) -> Total {
  Total { high: @high + price.high, fractions: @fractions + Int(not price.is_whole) }
}

pub type PriceList {
  is_requested: List<Bool>,  // By gap.
  spread: i128 = 0,          // How far the lower bounds are below the upper ones, in all.
  requested: List<u8>,       // The set of requested gaps that the date lacks.

  // The other gaps, dearest first, and how far each is from the nearest price that isn't the same.
  prices: List<Price> = [],
  distances: List<i128> = [],

  // For each number of the dearest from 0 on: their set, and their total with the requested gaps.
  sets: List<u8> = [],
  totals: List<Total> = [],
}

pub fn PriceList.new(made_of: Recipe, is_requested: fn(Size) -> Bool) -> PriceList {
  PriceList {
    is_requested: made_of.gap_sources.map(source => is_requested(source)),
    requested: List.filled(8 * batch_remedies.words_for(made_of), 0),
  }
}

// Takes the date of a lot of this product in which the plain version finds no mistake.
pub fn PriceList.set_date(edit self, market: Market, product: Product, made_of: Recipe, date: Int) {
  day = market.day_numbers([date; lanes])[0]
  var total = Total {}
  @spread = 0
  @requested.fill(0)
  @prices.clear()
  for lapse in made_of.lapses {
    if not lapse.days.has(day) { continue }
    bought = product.purchases[lapse.basket]
    (cost, rate) = (bought.materials[lapse.material].cost, market.rate(bought.currency, date))
    (high, low) = (cost.high * rate, cost.low * rate)
    is_whole = high == low and high == i128(nearest_int(lapse.cost * F64(rate))) * per_cent
    price = Price { high, low, gap: lapse.gap, is_whole }
    @spread += high - low
    if @is_requested[lapse.gap] {
      total = total.plus(price)
      include(edit @requested, lapse.gap)
    } else {
      @prices.push(price)
    }
  }

  @prices.sort_by(price => (-price.high, price.gap))
  @add_up(total)
  @measure_distances()
}

fn include(edit set: [u8], gap: u32) { set[gap / 8] |= u8(1) << (gap % 8) }

fn PriceList.add_up(edit self, requested: Total) {
  size = @requested.size
  @totals.clear()
  @totals.push(requested)
  @sets.clear()
  @sets.grow_by((@prices.size + 1) * size, 0)
  for count, price in @prices {
    @totals.push(@totals[count].plus(price))
    next = (count + 1) * size
    for at in next..next + size by 8 { @sets.store_le64(at, @sets.load_le64(at - size)) }
    include(edit @sets[next..], price.gap)
  }
}

// A distance of over a cent is no better than a cent.
fn PriceList.measure_distances(edit self) {
  @distances.clear()
  var above: i128 = per_cent
  for at, price in @prices {
    var below: i128 = per_cent
    if @prices.get(at + 1) is some(next) {
      if next.high == price.high and next.low == price.low { continue }
      below = min(below, price.high - next.high)
    }

    @distances.grow_to(at + 1, min(above, below))
    above = below
  }
}

// A lot's units, and the cents that it's short by.
pub data Need { units: Int, shortfall: Int }

// By any method, declaring a gap wins something between its rounded bounds. Rounding moves each
// fraction by less than a cent, and leaves a whole number of cents in all.
fn Need.is_surely_met(self, total: Total, spread: i128) -> Bool {
  (total.high - spread) * @units >= i128(@shortfall + max(total.fractions - 1, 0)) * per_cent
}

fn Need.is_surely_unmet(self, total: Total) -> Bool {
  total.high * @units <= i128(@shortfall - max(total.fractions, 1)) * per_cent
}

// Sets a bit in `found` for each gap of the lot's remedies or, if it's rescued, for each requested
// one that it lacked.
pub fn PriceList.find(self, need: Need, edit found: [u8]) -> Prospect {
  taken = @totals.partition_point(total => need.is_surely_unmet(total))
  if taken == @totals.size { return :hopeless }
  if not need.is_surely_met(@totals[taken], @spread) { return :unsure }
  if taken == 0 {
    found.copy_from(@requested)
    return :rescued
  }

  if taken == 1 {
    singles = @prices.partition_point(price => not need.is_surely_unmet(@with_one(price)))
    if not need.is_surely_met(@with_one(@prices[singles - 1]), @spread) { return :unsure }
    found.copy_from(@sets.chunk(singles, found.size))
    return :any_one
  }

  // Equal prices go by their sources in every lot, but close ones may tie once they're rounded.
  if @distances[taken - 1] * need.units < per_cent { return :unsure }
  found.copy_from(@sets.chunk(taken, found.size))
  :together
}

// It counts as a fraction either way, so that the answer for one price holds for those beyond it.
fn PriceList.with_one(self, price: Price) -> Total {
  @totals[0].plus(Price { ..price, is_whole: false })
}
