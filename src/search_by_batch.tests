import sim
import ./close_calls { close_shortfall, plain_remedy, short_by }
import ./factories
import ./factory { Factory }
import ./samples

fn compare_with_plain(plant: Factory) {
  market = Market.new(plant)
  by_product = Gaps.by_product(plant)
  block = plant.lots.blocks[0]
  lot = plant.lots.lot(block, 0)
  (gaps, costs) = (by_product[lot.product], samples.cost(plant, lot))
  if costs.totals.foreign == 0 { return }

  dates = block.batch([0; lanes]).dates
  requested = Set.of(gaps.sources.filter(_ => Sim.below(3) == 0))
  is_requested = gaps.sources.map(source => requested.has(source))
  var search = SearchByBatch.new(plant.products[lot.product], gaps, is_requested)
  var found = Answers.unsure(lanes, gaps.count())
  for is_build_up in [false, true] {
    var shortfalls = [0.0; lanes]
    for k in 0..lanes {
      shortfalls[k] = F64(close_shortfall(costs, requested, is_build_up))
    }

    search.find(market, dates, [F64(lot.units); lanes], shortfalls, edit found, 0)

    for k in 0..lanes {
      if found.prospects[k] == :unsure { continue }
      (rule, short) = short_by(costs, Int(shortfalls[k]), is_build_up)
      (prospect, sources) = plain_remedy(rule, short, requested)
      expect found.prospects[k] == prospect
      if prospect != :hopeless {
        expect close_calls.sources_in(found.gaps.at(k), gaps) == sources
      }
    }
  }
}

test "a shortfall that's within cents of a remedy gets the plain version's answer, or none" (
  _run: u32,
) {
  compare_with_plain(factories.any_factory(1, sim.one_of([3, 12, 12, 80])))
}

test "billions of units, whose parts' costs were rounded, get the plain answer, or none" (
  _run: u32,
) {
  compare_with_plain(factories.bulk_factory())
}

test "a lot whose part costs a hair more than whole cents gets the plain answer, or none" (
  _run: u32,
) {
  compare_with_plain(factories.hair_factory())
}
