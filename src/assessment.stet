// Judges one lot. This is the plain version, which also takes the lots that the lanes can't.
import ./costing
import ./factory { Factory }
import ./lots { Lot }
import ./ladder { Step }
import ./money { hundred_percent }
import ./rules { Test }
import ./shifts { TippingPoint }

pub data Assessment {
  best: Test,  // By the chosen method, or the one that comes closest if the lot fails.
  duty: Int,   // The cents that the preference is worth on this lot.
  tipping_point: TippingPoint?,
}

pub fn assess(plant: Factory, lot: Lot, reach: Step) -> Assessment {
  product = plant.products[lot.product]
  costs = costing.cost(plant, lot)
  duty = Int(i128(costs.totals.sale.low) * product.duty_rate / hundred_percent)
  Assessment {
    best: product.rule.best_test(costs.totals),
    duty,
    tipping_point: shifts.tipping_point(product.rule, costs, reach),
  }
}
