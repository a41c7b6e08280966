// Why a product's purchases have all of its needs, each at its price.
part of products

spec fn is_cost_of(material: Material, need: Need, catalog: Catalog) -> Bool {
  material.supply == need.part
    and catalog.supplies.get(need.part) is some(supply)
    and material.source == supply.source
    and material.days == supply.days
    and material.cost.low * per_trillionth
      <= need.quantity.low * (supply.price.units * supply.share)
    and material.cost.high * per_trillionth
      >= need.quantity.high * (supply.price.units * supply.share)
}

proof fn one_cost(
  material: Material,
  need: Need,
  catalog: Catalog,
  values: Values,
  weights: Values,
) {
  require is_cost_of(material, need, catalog), is_priced(values, weights, catalog)
  claim material.cost.low * weights.part(material.supply) * per_trillionth
    <= need.quantity.low * values.part(need.part)
  claim material.cost.high * weights.part(material.supply) * per_trillionth
    >= need.quantity.high * values.part(need.part)
}

proof fn costs_add_up(
  materials: [Material],
  needs: [Need],
  catalog: Catalog,
  values: Values,
  weights: Values,
) {
  require materials.size == needs.size, is_priced(values, weights, catalog)
  require every at, need in needs { is_cost_of(materials[at], need, catalog) }
  claim least_cost(materials, weights) * per_trillionth <= values.least(needs)
  claim most_cost(materials, weights) * per_trillionth >= values.most(needs)

  if needs.size > 0 {
    last = needs.size - 1
    costs_add_up(materials[..last], needs[..last], catalog, values, weights)
    one_cost(materials[last], needs[last], catalog, values, weights)
  }
}

spec fn cover(purchases: [Purchases], needs: [Need], values: Values, weights: Values) -> Bool {
  purchases.sum(bought => least_cost(bought.materials, weights)) * per_trillionth
      <= values.least(needs)
    and purchases.sum(bought => most_cost(bought.materials, weights)) * per_trillionth
      >= values.most(needs)
}

// The needs whose currencies come before this one.
spec fn below(needs: [Need], currencies: [u32], currency: Int) -> [Need] {
  claim if currency <= 0 { result.size == 0 }

  last = currencies.last() else return []
  earlier = below(needs, currencies[..currencies.size - 1], currency)
  if last < currency {
    earlier + [parts_lists.need_at(needs, currencies.size - 1)]
  } else {
    earlier
  }
}

proof fn next_currency(needs: [Need], currencies: [u32], currency: Int, values: Values) {
  spec added = grouping.positions_of(currencies, currency).map(at => parts_lists.need_at(needs, at))
  claim values.least(below(needs, currencies, currency + 1))
    == values.least(below(needs, currencies, currency)) + values.least(added)
  claim values.most(below(needs, currencies, currency + 1))
    == values.most(below(needs, currencies, currency)) + values.most(added)

  if currencies.size > 0 {
    next_currency(needs, currencies[..currencies.size - 1], currency, values)
  }
}

proof fn all_are_below(needs: [Need], currencies: [u32], count: Int) {
  require currencies.size <= needs.size, every currency in currencies { currency < count }
  claim below(needs, currencies, count) == needs[..currencies.size]

  if currencies.size > 0 {
    all_are_below(needs, currencies[..currencies.size - 1], count)
  }
}
