// Joins up the steps of rounding, from the parts' prices and quantities to a lot's verdict.
import ./catalog { Catalog }
import ./costing {
  basket_cents, converted, counts_as, is_regional, part_cents, parts_cents, rate_on,
}
import ./cover { Cover }
import ./fine { per_cent }
import ./lots { Lot }
import ./parts_lists { PartsLists, Values }
import ./products { Material, Purchases, Valuation, least_cost, most_cost }
import ./rules { ExactAmounts, Rule, Totals }

// What each supply, part and assembly would add to a lot's regional or foreign total, with no
// rounding at all. There are `fineness` times 10^16 of its units to a cent.
pub spec fn is_exact(
  exact: Valuation,
  fineness: Int,
  regional: Bool,
  catalog: Catalog,
  lists: PartsLists,
  lot: Lot,
) -> Bool {
  exact.is_of(lists, catalog) and are_weights(exact.weights, fineness, regional, catalog, lot)
}

pub spec fn are_weights(
  weights: Values,
  fineness: Int,
  regional: Bool,
  catalog: Catalog,
  lot: Lot,
) -> Bool {
  every number in 0..catalog.supplies.size {
    weights.part(number) == weight(catalog, number, lot, regional) * fineness
  }
}

// The lot's units times the supply's rate, if the lot uses it and it's of that kind.
pub spec fn weight(catalog: Catalog, number: Int, lot: Lot, regional: Bool) -> Int {
  claim result >= 0

  supply = catalog.supplies.get(number) else return 0
  if supply.days.has(lot.date.day_number())
      and is_regional(catalog, supply.source, lot) == regional {
    lot.units * rate_on(catalog, supply.currency, lot)
  } else {
    0
  }
}

// `UnpricedProduct.priced` claims the first condition, and `costing.cost` the next two.
pub proof fn a_lot_that_qualifies_would_with_no_rounding(
  catalog: Catalog,
  lists: PartsLists,
  product: Size,
  days: Cover,
  purchases: [Purchases],
  lot: Lot,
  rule: Rule,
  totals: Totals,
  fineness: Int,
  foreign: Valuation,
  regional: Valuation,
) {
  spec sale = converted(catalog, lot, lot.sale) * 100_000_000 * fineness
  spec own = converted(catalog, lot, lot.own_cost) * 100_000_000 * fineness

  require products.are_rolled_up(purchases, product, days, lists, catalog)
  require days.covers(lot.date.day_number())
  require totals.sums() == costing.sums_for(catalog, purchases, lot, none)
  require fineness > 0
  require is_exact(foreign, fineness, false, catalog, lists, lot)
  require is_exact(regional, fineness, true, catalog, lists, lot)

  claim if rule.verdict(totals) is not none {
    rules.is_met(
      rule,
      sale,
      sale,
      foreign.values.assembly(product),
      regional.values.assembly(product),
      own,
    )
  }

  purchases_are_bounded(catalog, purchases, lot, fineness, regional.weights, foreign.weights)

  // Every step rounded the foreign parts up, and the regional ones down.
  prove foreign.values.assembly(product) <= totals.foreign * fineness * 10_000_000_000_000_000
  prove regional.values.assembly(product) >= totals.regional * fineness * 10_000_000_000_000_000
  rules.rounding_never_lifts_a_lot(rule, totals, ExactAmounts {
    parts_per_cent: fineness * 10_000_000_000_000_000,
    sale,
    foreign: foreign.values.assembly(product),
    regional: regional.values.assembly(product),
    own,
  })
}

proof fn part_is_bounded(material: Material, scale: Int, fineness: Int) {
  require scale >= 0, fineness > 0
  claim part_cents(material, scale, true) * fineness * per_cent
    <= material.cost.low * (scale * fineness)
  claim part_cents(material, scale, false) * fineness * per_cent
    >= material.cost.high * (scale * fineness)
}

proof fn materials_are_bounded(
  catalog: Catalog,
  currency: Size,
  materials: [Material],
  lot: Lot,
  fineness: Int,
  regional: Values,
  foreign: Values,
) {
  require fineness > 0
  require are_weights(regional, fineness, true, catalog, lot)
  require are_weights(foreign, fineness, false, catalog, lot)
  require every each in materials { each.is_bought_in(currency, catalog) }

  claim basket_cents(catalog, currency, materials, lot, true) * fineness * per_cent
    <= least_cost(materials, regional)
  claim basket_cents(catalog, currency, materials, lot, false) * fineness * per_cent
    >= most_cost(materials, foreign)

  if materials.last() is some(last) {
    earlier = materials[..materials.size - 1]
    scale = lot.units * rate_on(catalog, currency, lot)
    materials_are_bounded(catalog, currency, earlier, lot, fineness, regional, foreign)
    part_is_bounded(last, scale, fineness)
    prove basket_cents(catalog, currency, materials, lot, true)
      == basket_cents(catalog, currency, earlier, lot, true)
        + if counts_as(catalog, last, lot, true) { part_cents(last, scale, true) } else { 0 }
    prove basket_cents(catalog, currency, materials, lot, false)
      == basket_cents(catalog, currency, earlier, lot, false)
        + if counts_as(catalog, last, lot, false) { part_cents(last, scale, false) } else { 0 }
  }
}

proof fn purchases_are_bounded(
  catalog: Catalog,
  purchases: [Purchases],
  lot: Lot,
  fineness: Int,
  regional: Values,
  foreign: Values,
) {
  require fineness > 0, every bought in purchases { bought.is_in_one_currency(catalog) }
  require are_weights(regional, fineness, true, catalog, lot)
  require are_weights(foreign, fineness, false, catalog, lot)
  claim parts_cents(catalog, purchases, lot, none, true) * fineness * per_cent
    <= purchases.sum(bought => least_cost(bought.materials, regional))
  claim parts_cents(catalog, purchases, lot, none, false) * fineness * per_cent
    >= purchases.sum(bought => most_cost(bought.materials, foreign))

  if purchases.last() is some(last) {
    earlier = purchases[..purchases.size - 1]
    purchases_are_bounded(catalog, earlier, lot, fineness, regional, foreign)
    materials_are_bounded(catalog, last.currency, last.materials, lot, fineness, regional, foreign)
  }
}
