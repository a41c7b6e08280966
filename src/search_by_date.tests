import sim
import ./close_calls { close_shortfall, plain_remedy, short_by }
import ./factories
import ./factory { Factory }
import ./samples

// Returns how many of its tries were left unsure.
fn compare_with_plain(plant: Factory) -> Int {
  market = Market.new(plant)
  lots = samples.all_lots(plant.lots)
  (product, gaps) = (plant.products[lots[0].product], Gaps.by_product(plant)[lots[0].product])
  rarity = sim.one_of([2, 5, 999])
  requested = Set.of(gaps.sources.filter(_ => Sim.below(rarity) == 0))
  is_requested = gaps.sources.map(source => requested.has(source))
  var search = SearchByDate.new(product, gaps, is_requested), unsure = 0
  var found = close_calls.full_set(gaps)

  for lot in lots.filter(each => each.product == lots[0].product) {
    costs = samples.cost(plant, lot)
    if costs.totals.foreign == 0 { continue }
    date = plant.lots.dates.find(lot.date) else panic("each lot's date is listed")
    search.set_date(market, product, gaps, date)
    for attempt in 0..16 {
      is_build_up = attempt % 2 == 0
      shortfall = close_shortfall(costs, requested, is_build_up)
      answer = search.find(Shortfall { units: lot.units, cents: shortfall }, edit found, 0)
      if answer == :unsure {
        unsure += 1
        continue
      }

      (rule, short) = short_by(costs, shortfall, is_build_up)
      (prospect, sources) = plain_remedy(rule, short, requested)
      expect answer == prospect
      if prospect != :hopeless { expect close_calls.sources_in(found.at(0), gaps) == sources }
    }
  }

  unsure
}

test "a shortfall that's within cents of a remedy gets the plain version's answer, or none" (
  _run: u32,
) {
  _ = compare_with_plain(factories.any_factory(3, sim.one_of([3, 12, 12, 80])))
}

test "billions of units, whose parts' costs were rounded, get the plain answer, or none" (
  _run: u32,
) {
  _ = compare_with_plain(factories.bulk_factory())
}

test "a lot whose part costs a hair more than whole cents gets the plain answer, or none" (
  _run: u32,
) {
  _ = compare_with_plain(factories.hair_factory())
}

test "a lot whose parts tie once they're rounded gets the plain answer, or none" (_run: u32) {
  _ = compare_with_plain(factories.tied_factory())
}

test "prices of whole cents leave no lot unsure, even if they tie" (_run: u32) {
  expect compare_with_plain(factories.tied_factory(10_000)) == 0
}
