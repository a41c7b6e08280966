import ./factories
import ./factory { Factory }
import ./folders { Folder }
import ./samples

// Returns how many lots were left to the plain version.
fn compare_with_plain(plant: Factory) -> Int {
  var costs = Costs {}, undecided = 0
  market = Market.new(plant)
  recipes = recipe.all(plant)
  for block in plant.lots.blocks {
    for product, numbers in List
        .filled_by(block.rows.size, n => u32(n))
        .group_by(n => plant.lots.lot(block, n).product) {
      for batch in numbers.chunks(lanes) {
        cost(market, plant.products[product], recipes[product], block, batch, edit costs)
        for k, number in batch {
          if ((costs.undecided() >> k) & 1) == 1 {
            undecided += 1
          } else {
            expect_same(costs, k, samples.cost(plant, plant.lots.lot(block, number)))
          }
        }
      }
    }
  }

  undecided
}

fn expect_same(costs: Costs, lane: Int, plain: Costing) {
  expect costs.totals.lane(lane) == plain.totals
  found = costs.exposures.map(each => (each.currency, each.amounts.lane(lane)))
  expect found.filter(each => each.1 != Totals.zero())
    == plain.exposures
      .filter(each => each.currency != home_currency and each.totals != Totals.zero())
      .sorted_by(each => each.currency)
      .map(each => (each.currency, each.totals))
}

test "every lot's totals and exposures are the plain version's" (_run: u32) {
  expect compare_with_plain(factories.any_factory(40)) == 0
}

test "a lot with no rate, or at the limit, is left to the plain version" {
  row = each(
    "A,fan,2025-12-31,1,36,USD,0,USD",
    "A,fan,2026-03-02,1,1000000000000,USD,0,USD",
    "A,fan,2026-03-02,1,1,USD,92233720368547758.07,EUR",
    "A,fan,2026-03-02,100000000000,1,USD,0,USD",
    "A,fan,2026-03-02,9223372036854775807,1,USD,0,USD",
  )
  expect compare_with_plain(samples.example_with_lots("{row}\nB,fan,2026-03-02,2000,36,MXN,0,USD"))
    == 1
}

test "a cost that's a hair from a whole cent is rounded exactly" {
  // The cost is 10^18 plus or minus 1, in 10^-18 of a cent.
  (quantity, price, rate) =
    each(("0.000001", "1000.000001", "9.99999999"), ("0.000001", "999999.000001", "0.01000001"))
  origin = each("regional", "foreign")
  plant = Folder {
    rules: "fan,50,,,5",
    parts: "nut,Acme,{price},MXN",
    lists: "fan,nut,{quantity}",
    declared: "nut,Acme,{origin},2026-01-01,2026-12-31",
    rates: "MXN,2026-01-01,{rate}",
    lots: "A,fan,2026-03-02,1,1,USD,0,USD\nB,fan,2026-03-02,70000,1,USD,0,USD",
  }.factory()

  expect compare_with_plain(plant) == 0
}

test "a regional part that's only too large by its upper bound is left to the plain version" {
  plant = Folder {
    rules: "fan,50,,,5",
    parts: "nut,Acme,1000000000000,USD",
    lists: "fan,a,0.000001\na,b,0.000001\nb,nut,0.5",
    declared: "nut,Acme,regional,2026-01-01,2026-12-31",
    lots: "A,fan,2026-03-02,1000000000001,1,USD,0,USD",
  }.factory()

  expect compare_with_plain(plant) == 1
}
