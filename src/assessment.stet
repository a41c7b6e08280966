// Judges one lot. This is the plain version, which also takes the lots that the lanes can't.
import ./costing { Costing }
import ./factory { Factory }
import ./fine { is_floor }
import ./lots { Lot }
import ./ladder { Step }
import ./money { hundred_percent }
import ./products { Product }
import ./rules { Test }
import ./shifts { TippingPoint }

pub data Assessment {
  best: Test,  // By the chosen method, or the one that comes closest if the lot fails.
  duty: Int,   // The cents that the preference is worth on this lot.
  tipping_point: TippingPoint?,
}

pub spec fn Assessment.is_of(self, product: Product, costs: Costing, reach: Step) -> Bool {
  (sums, method) = (costs.totals.sums(), @best.method)
  product.rule.is_best(method, sums)
    and product.rule.test(method, costs.totals) == @best
    and is_floor(@duty, sums.sale_low * product.duty_rate, 10_000)
    and shifts.is_tipping_point(@tipping_point, product.rule, costs, reach)
}

pub fn assess(plant: Factory, lot: Lot, reach: Step) -> Assessment {
  claim if succeeds {
    result.is_of(
      plant.products[lot.product],
      costing.cost(plant.catalog, plant.products[lot.product], lot),
      reach,
    )
  }

  product = plant.products[lot.product]
  costs = costing.cost(plant.catalog, product, lot)
  duty = Int(i128(costs.totals.sale.low) * product.duty_rate / hundred_percent)
  Assessment {
    best: product.rule.best_test(costs.totals),
    duty,
    tipping_point: shifts.tipping_point(product.rule, costs, reach),
  }
}
