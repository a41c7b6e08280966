import sim
import ./close_calls { close_shortfall, plain_remedy }
import ./costing { Costing }
import ./factories
import ./factory { Factory }
import ./gaps { Gaps }
import ./samples

// Each method wins back a different amount of a part's cost. All three are about equally short
// here.
fn close_totals(costs: Costing, requested: Set<Size>) -> Totals {
  down = close_shortfall(costs, requested, false)
  up = sim.one_of([close_shortfall(costs, requested, true), max(down - Sim.below(3), 1)])
  foreign = max(costs.totals.foreign, down + up)
  Totals {
    sale: Bounds { low: 2 * (foreign - down), high: 2 * (foreign - down) },
    foreign,
    regional: foreign - down - up,
    own: max(down - up - Sim.below(3), 0),
  }
}

fn any_rule() -> Rule {
  sim.one_of([
    Rule { build_down: 5000 },
    Rule { build_up: 5000 },
    Rule { net_cost: 5000 },
    Rule { build_down: 5000, build_up: 5000, net_cost: 5000 },
  ])
}

fn compare_with_plain(plant: Factory) {
  market = Market.new(plant)
  lots = samples.all_lots(plant.lots)
  (product, gaps) = (plant.products[lots[0].product], Gaps.by_product(plant)[lots[0].product])
  rule = any_rule()
  rarity = sim.one_of([2, 5, 999])
  requested = Set.of(gaps.sources.filter(_ => Sim.below(rarity) == 0))
  is_requested = gaps.sources.map(source => requested.has(source))
  var found = close_calls.full_set(gaps)

  for lot in lots.filter(each => each.product == lots[0].product) {
    costs = samples.cost(plant, lot)
    if costs.totals.foreign == 0 { continue }
    date = plant.lots.dates.find(lot.date) else panic("each lot's date is listed")
    season = gaps.season_on(lot.date.day_number())
    var search = SearchByLot.new(Product { ..product, rule }, season.lapses, is_requested)
    for _ in 0..4 {
      totals = close_totals(costs, requested)
      (prospect, sources) = plain_remedy(rule, Costing { ..costs, totals }, requested)
      expect search.find(market, date, lot.units, totals, edit found, 0) == prospect
      if prospect != :hopeless { expect close_calls.sources_in(found.at(0), gaps) == sources }
    }
  }
}

test "a shortfall that's within cents of a remedy gets the plain version's answer" (_run: u32) {
  compare_with_plain(factories.any_factory(4, sim.one_of([3, 12, 40, 150])))
}

test "billions of units, whose parts' costs were rounded, get the plain answer" (_run: u32) {
  compare_with_plain(factories.bulk_factory())
}

test "a lot whose part costs a hair more than whole cents gets the plain answer" (_run: u32) {
  compare_with_plain(factories.hair_factory())
}

test "a lot whose parts tie once they're rounded gets the plain answer" (_run: u32) {
  compare_with_plain(factories.tied_factory())
}

test "a part's cost is rounded as the plain version rounds it, up to the limit" (_run: u32) {
  (units, rate) = (1 + Sim.below(10.pow(Sim.below(16))), 1 + Sim.below(10.pow(Sim.below(16))))
  cents = sim.one_of([money.max_lot_cents, 1 + Sim.below(10.pow(Sim.below(15)))])
  trillionths = i128(cents) * per_cent / (i128(units) * rate) - Sim.below(2)
  if trillionths < 1 { return }

  var prices = Prices {}
  prices.set(0, trillionths)
  (low, high) = prices.in_cents(units *% rate, F64(units) * F64(rate))
  plain = fine.Fine { low: trillionths, high: trillionths }
  expect Bounds { low: low[0], high: high[0] }
    == plain.in_cents(units, fine.EightPlaces.units(rate))
}
