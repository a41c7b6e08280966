// Prices the products for the days of their lots, which is the step between reading and judging.
import parallel
import ./calendar { Days, always }
import ./catalog { Catalog }
import ./cover { Cover }
import ./inputs { Inputs }
import ./lots { Block, Lot, Lots }
import ./products { Product }
import ./vectors { lanes }

// Each product is priced for the days of its own lots.
pub data Factory { catalog: Catalog, products: List<Product>, lots: Lots }

pub fn Factory.priced(take entered: Inputs) -> Factory {
  ranges = days_by_product(entered)
  made = parallel.filled_by(ranges.size, number => {
    product = entered.products[number]
    if ranges[number].is_empty() { return product.priced_for_no_days() }
    product.priced(Cover.of(ranges[number]), entered.lists, entered.catalog)
  })

  Factory { catalog: take entered.catalog, products: made, lots: take entered.lots }
}

// One lot's product, priced for just its day.
pub fn product_for(entered: Inputs, lot: Lot) -> Product {
  day = Cover.of([Days.only(lot.date.day_number())])
  entered.products[lot.product].priced(day, entered.lists, entered.catalog)
}

// The periods in which each product has lots.
fn days_by_product(entered: Inputs) -> List<List<Days>> {
  // No set begins in the middle of a period, so all its lots use the same supplies.
  var starts = Set.of([always.first, always.last + 1])
  for supply in entered.catalog.supplies { starts.add(supply.days.first) }
  bounds = starts.keys().sorted()
  periods =
    entered.lots.dates.map(date => bounds.partition_point(day => day <= date.day_number()) - 1)

  var ranges = List.filled(entered.products.size, List<Days>()), seen = Set<(Int, Int)>()
  for used in parallel.map(entered.lots.blocks, block => periods_used(block, periods)) {
    for (product, period) in used {
      if seen.has((product, period)) { continue }
      seen.add((product, period))
      ranges[product].push(Days { first: bounds[period], last: bounds[period + 1] - 1 })
    }
  }

  ranges
}

// Each lot's product and period. `periods` has the period of each date.
simd fn periods_used(block: Block, periods: [Int]) -> Set<(Int, Int)> {
  if Set.of(block.dates.map(date => periods[date])).keys() is [only] {
    return Set.of(block.products.map(product => (product, only)))
  }

  var used = Set<(Int, Int)>()
  for first in 0..block.rows.size by lanes {
    batch = block.batch(vectors.counting(first, block.rows.size))
    for k in 0..lanes { used.add((batch.products[k], periods[batch.dates[k]])) }
  }

  used
}
