// The declarations that each product lacks. A gap is one part from one supplier, and a lapse is a
// stretch of days in which it has no declaration.
import parallel
import ./calendar { Days, always }
import ./declarations { History, Stretch }
import ./factory { Factory }
import ./fine { cents }
import ./grouping
import ./products { Purchases }

// `basket` is a position in the product's purchases, and `material` one in that basket. The cost is
// the cents for one unit at a rate of 0.00000001.
pub data Lapse { cost: F64, days: Days, basket: u32, material: u32, gap: u32 }

// The lapses that have any of the days, by basket and then cost.
pub data Season { days: Days, lapses: List<Lapse> = [] }

// One product's. Its lapses are cut into seasons, so that searching a lot takes as long as its own
// gaps do, however long the history of prices and declarations is.
pub type Gaps {
  pub readonly sources: List<Size>,  // By gap, and in rising order.
  pub readonly spreads: List<F64>,   // By basket, as `Purchases.spread` gives them.
  seasons: List<Season>,             // They're in order, and each day is in one.
}

// Each product's gaps, for the days from the first lot to the last.
pub fn Gaps.by_product(plant: Factory) -> List<Gaps> {
  (histories, all_days) = (plant.catalog.histories, Days.spanning(plant.lots.dates))

  // Most sources never lapse, and this is far smaller than their histories.
  can_lapse = parallel.map(histories, history => history.throughout(all_days)?.is_missing else true)
  parallel.map(plant.products, product => {
    var lapses = lapses_in(product.purchases, histories, can_lapse, all_days)
    sources = number_gaps(edit lapses, product.purchases)
    spreads = product.purchases.map(bought => bought.spread())
    Gaps { seasons: seasons_of(lapses, sources.size), sources, spreads }
  })
}

// Their gaps aren't numbered yet.
fn lapses_in(
  purchases: [Purchases],
  histories: [History],
  can_lapse: [Bool],
  all_days: Days,
) -> List<Lapse> {
  var lapses = List<Lapse>(), stretches = List<Stretch>()
  for basket, bought in purchases {
    for number, material in bought.materials {
      if not can_lapse[material.source] { continue }
      used = material.days.overlap(all_days) else continue
      histories[material.source].divide(used, edit stretches)
      for Stretch { days, standing } in stretches {
        if not standing.is_missing { continue }
        cost = cents(material.cost.high)
        lapses.push(Lapse { cost, days, basket: u32(basket), material: u32(number), gap: 0 })
      }
    }
  }

  lapses
}

// Gives each lapse its gap, and returns each gap's source.
fn number_gaps(edit lapses: [Lapse], purchases: [Purchases]) -> List<Size> {
  sources = lapses.map(lapse => Int(purchases[lapse.basket].materials[lapse.material].source))
  var gap_sources = List<Size>()
  for position in grouping.sorted_positions(sources) {
    if gap_sources.last() != sources[position] { gap_sources.push(sources[position]) }
    lapses[position].gap = u32(gap_sources.size - 1)
  }

  gap_sources
}

// A gap has at most one lapse on a season's first day, and fewer lapses than half the gaps begin
// after it.
fn seasons_of(lapses: [Lapse], gap_count: Size) -> List<Season> {
  var beginning = Map<i32, Int>()
  for lapse in lapses { beginning.increment(lapse.days.first) }

  var list: List<Season> = [Season { days: always }], begun = 0
  for at, day in beginning.keys().sorted() {
    if at > 0 { begun += beginning[day] }
    if 2 * begun < gap_count { continue }
    list[list.size - 1].days.last = day - 1
    list.push(Season { days: Days { ..always, first: day } })
    begun = 0
  }

  for lapse in lapses {
    for edit season in list[list.partition_point(each => each.days.last < lapse.days.first)..] {
      if season.days.first > lapse.days.last { break }
      season.lapses.push(lapse)
    }
  }

  for edit season in list { season.lapses.sort_by(lapse => (lapse.basket, lapse.cost)) }
  list
}

pub fn Gaps.count(self) -> Size { @sources.size }

pub fn Gaps.season_on(self, day: Int) -> read Season {
  @seasons[@seasons.partition_point(season => season.days.last < day)]
}

// Lists each lapse once, although it may be in several seasons.
pub fn Gaps.lapses(self) -> List<Lapse> {
  var found = List<Lapse>()
  for season in @seasons {
    for lapse in season.lapses {
      if lapse.days.first >= season.days.first { found.push(lapse) }
    }
  }

  found
}

// Takes a test of a gap's source. The other gaps' parts are still foreign, but no remedy will have
// them.
pub fn Gaps.keeping(self, is_kept: fn(Size) -> Bool) -> Gaps {
  claim every source in result.sources { is_kept(source) }

  sources = @sources.filter(source => is_kept(source))
  var new_numbers = List<u32?>.filled(@sources.size, none), kept = 0
  for gap, source in @sources {
    if sources.get(kept) != source { continue }
    new_numbers[gap] = u32(kept)
    kept += 1
  }

  seasons = @seasons.map(season => Season {
    days: season.days,
    lapses: season.lapses.filter_map(lapse => some(Lapse {
      ..lapse,
      gap: try new_numbers[lapse.gap],
    })),
  })

  Gaps { sources, spreads: @spreads, seasons }
}
