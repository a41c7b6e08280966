import sim
import ./factories
import ./samples

fn lapses_on(day: Int, lapses: [Lapse]) -> List<Lapse> {
  lapses.filter(lapse => lapse.days.has(day)).sorted_by(lapse => lapse.gap)
}

test "a day's season has all of its lapses, and at most half as many again as there are gaps" (
  _run: u32,
) {
  plant = factories.any_factory(30)
  histories = plant.catalog.histories
  for product, gaps in Gaps.by_product(plant) {
    purchases = plant.products[product].purchases
    var all =
      lapses_in(purchases, histories, histories.map(_ => true), Days.spanning(plant.lots.dates))
    _ = number_gaps(edit all, purchases)
    for date in plant.lots.dates {
      day = date.day_number()
      season = gaps.season_on(day)
      expect season.days.has(day) and 2 * season.lapses.size <= 3 * gaps.count()
      expect lapses_on(day, season.lapses) == lapses_on(day, all)
      expect lapses_on(day, gaps.lapses()) == lapses_on(day, all)
    }
  }
}

test "the gaps that are kept have just the declarations that a lot lacks from their sources" (
  _run: u32,
) {
  plant = factories.any_factory(10)
  dropped = Set.of(List.filled_by(Sim.below(9), _ => Size(Sim.below(plant.catalog.sources.size))))
  kept = Gaps.by_product(plant).map(gaps => gaps.keeping(source => not dropped.has(source)))
  for lot in samples.all_lots(plant.lots) {
    (gaps, day) = (kept[lot.product], lot.date.day_number())
    lacked = samples.cost(plant, lot).lines.filter(line => line.standing.is_missing)
    expect lapses_on(day, gaps.season_on(day).lapses).map(lapse => gaps.sources[lapse.gap])
      == lacked.map(line => line.source).filter(source => not dropped.has(source)).sorted()
  }
}
