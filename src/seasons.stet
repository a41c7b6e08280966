// Cuts a recipe's lapses into seasons, so that searching a lot takes as long as its own gaps do,
// however long the history of prices and declarations is.
import ./calendar { Days, always }
import ./recipe { Lapse, Recipe }

// The lapses that have any of the days, by basket and then cost.
pub data Season { days: Days, lapses: List<Lapse> = [] }

// They're in order, and each day is in one.
pub type Seasons { list: List<Season> }

// A gap has at most one lapse on a season's first day, and fewer lapses than half the gaps begin
// after it.
pub fn Seasons.of(made_of: Recipe) -> Seasons {
  var beginning = Map<i32, Int>()
  for lapse in made_of.lapses { beginning.increment(lapse.days.first) }

  var list: List<Season> = [Season { days: always }], begun = 0
  for at, day in beginning.keys().sorted() {
    if at > 0 { begun += beginning[day] }
    if 2 * begun < made_of.gap_sources.size { continue }
    list[list.size - 1].days.last = day - 1
    list.push(Season { days: Days { ..always, first: day } })
    begun = 0
  }

  for lapse in made_of.lapses {
    for edit season in list[list.partition_point(each => each.days.last < lapse.days.first)..] {
      if season.days.first > lapse.days.last { break }
      season.lapses.push(lapse)
    }
  }

  for edit season in list { season.lapses.sort_by(lapse => (lapse.basket, lapse.cost)) }
  Seasons { list }
}

pub fn Seasons.on(self, day: Int) -> read Season {
  @list[@list.partition_point(season => season.days.last < day)]
}

// `is_kept` has an item for each gap.
pub fn Seasons.keeping(self, is_kept: [Bool]) -> Seasons {
  list = @list.map(season => Season {
    days: season.days,
    lapses: season.lapses.filter(lapse => is_kept[lapse.gap]),
  })

  Seasons { list }
}
