import ./factories

test "a day's season has all of its lapses, and at most half as many again as there are gaps" (
  _run: u32,
) {
  plant = factories.any_factory(30)
  for made_of in recipe.all(plant) {
    seasons = Seasons.of(made_of)
    for date in plant.lots.dates {
      day = date.day_number()
      season = seasons.on(day)
      expect season.days.has(day) and 2 * season.lapses.size <= 3 * made_of.gap_sources.size
      expect season.lapses.filter(lapse => lapse.days.has(day)).sorted_by(lapse => lapse.gap)
        == made_of.lapses.filter(lapse => lapse.days.has(day)).sorted_by(lapse => lapse.gap)
    }
  }
}
