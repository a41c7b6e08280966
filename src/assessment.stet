// Judges each lot.
import parallel
import ./costing
import ./factory { Factory, Lot }
import ./money { hundred_percent }
import ./rules { Test }

pub data Assessment {
  best: Test,  // By the chosen method, or the one that comes closest if the lot fails.
  duty: Int,   // The cents that the preference is worth on this lot.
}

// The assessments are in the order of the lots.
pub fn assess_all(plant: Factory) -> List<Assessment> {
  parallel.map(plant.lots, lot => assess(plant, lot))
}

pub fn assess(plant: Factory, lot: Lot) -> Assessment {
  product = plant.products[lot.product]
  costs = costing.cost(plant, lot)
  duty = Int(i128(costs.totals.sale.low) * product.duty_rate / hundred_percent)
  Assessment { best: product.rule.best_test(costs.totals), duty }
}
