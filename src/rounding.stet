// Joins up the steps of rounding, from the parts' prices and quantities to a lot's verdict.
import ./catalog { Catalog }
import ./costing { basket_cents, converted, is_regional, part_cents, parts_cents, rate_on }
import ./lots { Lot }
import ./parts_lists { PartsLists, Values }
import ./products { Material, Purchases, least_cost, most_cost }
import ./rules { ExactAmounts, Rule, Totals }

// What each part and assembly would add to a lot's regional or foreign total, with no rounding at
// all. There are `fineness` trillion of its units to a cent.
pub spec fn is_exact(
  values: Values,
  fineness: Int,
  regional: Bool,
  catalog: Catalog,
  lists: PartsLists,
  lot: Lot,
) -> Bool {
  lists.agrees_with(values) and every number, part in catalog.parts {
    values.part(number) == part.price.units * (weight(catalog, number, lot, regional) * fineness)
  }
}

// The lot's units times the part's rate, if it's of that kind.
pub spec fn weight(catalog: Catalog, number: Int, lot: Lot, regional: Bool) -> Int {
  claim result >= 0

  part = catalog.parts.get(number) else return 0
  if is_regional(catalog, part.source, lot) == regional {
    lot.units * rate_on(catalog, part.currency, lot)
  } else {
    0
  }
}

// `products.purchases_for` claims the first condition, and `costing.cost` the second.
pub proof fn a_lot_that_qualifies_would_with_no_rounding(
  catalog: Catalog,
  lists: PartsLists,
  product: Size,
  purchases: [Purchases],
  lot: Lot,
  rule: Rule,
  totals: Totals,
  fineness: Int,
  foreign: Values,
  regional: Values,
) {
  spec sale = converted(catalog, lot, lot.sale) * 10_000 * fineness
  spec own = converted(catalog, lot, lot.own_cost) * 10_000 * fineness

  require products.are_rolled_up(purchases, product, lists, catalog)
  require totals.sums() == costing.sums_for(catalog, purchases, lot, none)
  require fineness > 0
  require is_exact(foreign, fineness, false, catalog, lists, lot)
  require is_exact(regional, fineness, true, catalog, lists, lot)

  claim if rule.verdict(totals) is not none {
    rules.is_met(rule, sale, sale, foreign.assembly(product), regional.assembly(product), own)
  }

  prove products.is_priced(foreign, weights(catalog, lot, false, fineness), catalog)
  prove products.is_priced(regional, weights(catalog, lot, true, fineness), catalog)
  purchases_are_bounded(catalog, purchases, lot, fineness)

  // Every step rounded the foreign parts up, and the regional ones down.
  prove foreign.assembly(product) <= totals.foreign * fineness * 1_000_000_000_000
  prove regional.assembly(product) >= totals.regional * fineness * 1_000_000_000_000
  rules.rounding_never_lifts_a_lot(rule, totals, ExactAmounts {
    parts_per_cent: fineness * 1_000_000_000_000,
    sale,
    foreign: foreign.assembly(product),
    regional: regional.assembly(product),
    own,
  })
}

spec fn weights(catalog: Catalog, lot: Lot, regional: Bool, fineness: Int) -> Values {
  require fineness > 0
  claim every number in 0..catalog.parts.size {
    result.part(number) == weight(catalog, number, lot, regional) * fineness
  }

  Values {
    parts: range_list(0, catalog.parts.size)
      .map(number => weight(catalog, number, lot, regional) * fineness),
    assemblies: [],
  }
}

const per_cent = 1_000_000_000_000_000_000

proof fn part_is_bounded(material: Material, scale: Int, fineness: Int) {
  require scale >= 0, fineness > 0
  claim part_cents(material, scale, true) * fineness * per_cent
    <= material.cost.low * (scale * fineness)
  claim part_cents(material, scale, false) * fineness * per_cent
    >= material.cost.high * (scale * fineness)
}

proof fn materials_are_bounded(
  catalog: Catalog,
  currency: Size,
  materials: [Material],
  lot: Lot,
  fineness: Int,
) {
  require fineness > 0
  require every each in materials {
    catalog.parts.get(each.part) is some(part)
      and part.currency == currency
      and part.source == each.source
  }

  claim basket_cents(catalog, currency, materials, lot, true) * fineness * per_cent
    <= least_cost(materials, weights(catalog, lot, true, fineness))
  claim basket_cents(catalog, currency, materials, lot, false) * fineness * per_cent
    >= most_cost(materials, weights(catalog, lot, false, fineness))

  if materials.last() is some(last) {
    earlier = materials[..materials.size - 1]
    scale = lot.units * rate_on(catalog, currency, lot)
    materials_are_bounded(catalog, currency, earlier, lot, fineness)
    part_is_bounded(last, scale, fineness)
    prove basket_cents(catalog, currency, materials, lot, true)
      == basket_cents(catalog, currency, earlier, lot, true)
        + if is_regional(catalog, last.source, lot) { part_cents(last, scale, true) } else { 0 }
    prove basket_cents(catalog, currency, materials, lot, false)
      == basket_cents(catalog, currency, earlier, lot, false)
        + if is_regional(catalog, last.source, lot) { 0 } else { part_cents(last, scale, false) }
  }
}

proof fn purchases_are_bounded(catalog: Catalog, purchases: [Purchases], lot: Lot, fineness: Int) {
  require fineness > 0, every bought in purchases { bought.is_in_one_currency(catalog) }
  claim parts_cents(catalog, purchases, lot, none, true) * fineness * per_cent
    <= purchases.sum(bought => least_cost(bought.materials, weights(catalog, lot, true, fineness)))
  claim parts_cents(catalog, purchases, lot, none, false) * fineness * per_cent
    >= purchases.sum(bought => most_cost(bought.materials, weights(catalog, lot, false, fineness)))

  if purchases.last() is some(last) {
    earlier = purchases[..purchases.size - 1]
    purchases_are_bounded(catalog, earlier, lot, fineness)
    materials_are_bounded(catalog, last.currency, last.materials, lot, fineness)
  }
}
