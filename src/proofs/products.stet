// Why a product's purchases have all of its needs, each at its price.
part of products

// What the needs are worth by their lower bounds, and by their upper ones, in trillionths.
spec fn least_worth(needs: [SupplyNeed], by_supply: Values) -> Int {
  needs.sum(need => need.quantity.low * by_supply.part(need.supply))
}

spec fn most_worth(needs: [SupplyNeed], by_supply: Values) -> Int {
  needs.sum(need => need.quantity.high * by_supply.part(need.supply))
}

spec fn need_at(needs: [SupplyNeed], position: Int) -> SupplyNeed {
  needs.get(position) else SupplyNeed { supply: 0, quantity: Fine { low: 0, high: 0 } }
}

spec fn picked(needs: [SupplyNeed], order: [u32]) -> [SupplyNeed] {
  order.map(position => need_at(needs, position))
}

spec fn is_cost_of(material: Material, need: SupplyNeed, catalog: Catalog) -> Bool {
  material.supply == need.supply
    and catalog.supplies.get(need.supply) is some(supply)
    and material.source == supply.source
    and material.days == supply.days
    and material.cost.low * per_trillionth
      <= need.quantity.low * (supply.price.units * supply.share)
    and material.cost.high * per_trillionth
      >= need.quantity.high * (supply.price.units * supply.share)
}

proof fn one_cost(
  material: Material,
  need: SupplyNeed,
  catalog: Catalog,
  values: Values,
  weights: Values,
) {
  require is_cost_of(material, need, catalog), is_priced(values, weights, catalog)
  claim material.cost.low * weights.part(material.supply) * per_trillionth
    <= need.quantity.low * values.part(need.supply)
  claim material.cost.high * weights.part(material.supply) * per_trillionth
    >= need.quantity.high * values.part(need.supply)
}

proof fn costs_add_up(
  materials: [Material],
  needs: [SupplyNeed],
  catalog: Catalog,
  values: Values,
  weights: Values,
) {
  require materials.size == needs.size, is_priced(values, weights, catalog)
  require every at, need in needs { is_cost_of(materials[at], need, catalog) }
  claim least_cost(materials, weights) * per_trillionth <= least_worth(needs, values)
  claim most_cost(materials, weights) * per_trillionth >= most_worth(needs, values)

  if needs.size > 0 {
    last = needs.size - 1
    costs_add_up(materials[..last], needs[..last], catalog, values, weights)
    one_cost(materials[last], needs[last], catalog, values, weights)
  }
}

spec fn cover(
  purchases: [Purchases],
  needs: [SupplyNeed],
  values: Values,
  weights: Values,
) -> Bool {
  purchases.sum(bought => least_cost(bought.materials, weights)) * per_trillionth
      <= least_worth(needs, values)
    and purchases.sum(bought => most_cost(bought.materials, weights)) * per_trillionth
      >= most_worth(needs, values)
}

// The needs whose currencies come before this one.
spec fn below(needs: [SupplyNeed], currencies: [u32], currency: Int) -> [SupplyNeed] {
  claim if currency <= 0 { result.size == 0 }

  last = currencies.last() else return []
  earlier = below(needs, currencies[..currencies.size - 1], currency)
  if last < currency { earlier + [need_at(needs, currencies.size - 1)] } else { earlier }
}

proof fn next_currency(needs: [SupplyNeed], currencies: [u32], currency: Int, values: Values) {
  spec added = grouping.positions_of(currencies, currency).map(at => need_at(needs, at))
  claim least_worth(below(needs, currencies, currency + 1), values)
    == least_worth(below(needs, currencies, currency), values) + least_worth(added, values)
  claim most_worth(below(needs, currencies, currency + 1), values)
    == most_worth(below(needs, currencies, currency), values) + most_worth(added, values)

  if currencies.size > 0 {
    next_currency(needs, currencies[..currencies.size - 1], currency, values)
  }
}

proof fn all_are_below(needs: [SupplyNeed], currencies: [u32], count: Int) {
  require currencies.size <= needs.size, every currency in currencies { currency < count }
  claim below(needs, currencies, count) == needs[..currencies.size]

  if currencies.size > 0 {
    all_are_below(needs, currencies[..currencies.size - 1], count)
  }
}
