// What the factory makes: each product's rule, and what its parts cost once they're rolled up.
part proofs/products

import ./calendar { Days, always }
import ./catalog { Catalog, Part }
import ./cover { Cover }
import ./fine { Fine, TooLarge, cents, per_trillionth }
import ./grouping { Grouping }
import ./money { BasisPoints }
import ./parts_lists { Need, PartsLists, Values }
import ./rules { Rule }

// The cost of one supply of a bought part in one unit of a product, in the supply's currency. It
// has the supply's source and days too, which saves a lookup.
pub data Material { supply: u32, source: u32, days: Days, cost: Fine } where cost.high > 0

// The materials that are paid for in one currency.
pub data Purchases { currency: Size, materials: List<Material> }

// How far the materials' lower bounds are below their upper ones, in all.
pub fn Purchases.spread(self) -> F64 {
  @materials.sum(each => cents(each.cost.high - each.cost.low))
}

// The duty that the preference saves, in basis points of the sale value. It can be over 100%.
pub type DutyRate = Int where 0 <= it <= 100 * money.hundred_percent

// The first day on which all of a product's parts have a set, and a source of the last to get one.
pub data Start { day: i32 = always.first, source: u32 = 0 }

// A product as the files give it. It has to be priced before any lot of it can be costed.
pub data UnpricedProduct {
  name: Text,
  rule: Rule,
  duty_rate: DutyRate,
  assembly: Size,
  start: Start,
} where is_credible(rule.build_down) and is_credible(rule.build_up) and is_credible(rule.net_cost)

pub data Product {
  name: Text,
  rule: Rule,
  duty_rate: DutyRate,
  start: Start,

  // A long history of prices is only costed for the days that need it. The purchases have each
  // supply that's in use on any of those.
  priced_days: Cover,
  purchases: List<Purchases>,
} where is_credible(rule.build_down) and is_credible(rule.build_up) and is_credible(rule.net_cost)

// No lot is judged against a threshold below 1%, which nearly any lot would meet.
fn is_credible(threshold: BasisPoints?) -> Bool { not (threshold is some(needed) and needed < 100) }

pub fn UnpricedProduct.priced(
  self,
  take days: Cover,
  lists: PartsLists,
  catalog: Catalog,
) -> Product {
  claim are_rolled_up(result.purchases, @assembly, result.priced_days, lists, catalog)
  claim are_in_order(result.purchases, catalog.currencies.size)
  claim result.rule == @rule and result.duty_rate == @duty_rate and result.start == @start

  purchases = purchases_for(@assembly, days, lists, catalog) catch TooLarge(_) {
    panic("its needs were countable when it was read")
  }

  Product { ..@priced_for_no_days(), priced_days: days, purchases }
}

// A product with no lots needn't even be rolled up.
pub fn UnpricedProduct.priced_for_no_days(self) -> Product {
  Product {
    name: @name,
    rule: @rule,
    duty_rate: @duty_rate,
    start: @start,
    priced_days: Cover.of([]),
    purchases: [],
  }
}

// Each supply is worth its price, in millionths, times its share and its weight.
pub spec fn is_priced(values: Values, weights: Values, catalog: Catalog) -> Bool {
  every number, supply in catalog.supplies {
    values.part(number) == supply.price.units * supply.share * weights.part(number)
  }
}

// Each part is worth what all of its supplies are.
pub spec fn is_shared(values: Values, by_supply: Values, catalog: Catalog) -> Bool {
  every number, part in catalog.parts {
    values.part(number) == worth(by_supply, part.first, part.end)
  }
}

// What a range of the supplies is worth.
pub spec fn worth(by_supply: Values, first: Int, end: Int) -> Int {
  decreases max(end - first, 0)

  if end <= first { 0 } else { worth(by_supply, first, end - 1) + by_supply.part(end - 1) }
}

pub spec fn least_cost(materials: [Material], weights: Values) -> Int {
  materials.sum(each => each.cost.low * weights.part(each.supply))
}

pub spec fn most_cost(materials: [Material], weights: Values) -> Int {
  materials.sum(each => each.cost.high * weights.part(each.supply))
}

pub spec fn Material.is_bought_in(self, currency: Int, catalog: Catalog) -> Bool {
  catalog.supplies.get(@supply) is some(supply)
    and supply.currency == currency
    and supply.source == @source
    and supply.days == @days
}

pub spec fn Purchases.is_in_one_currency(self, catalog: Catalog) -> Bool {
  every each in @materials { each.is_bought_in(@currency, catalog) }
}

// Each part is worth its supplies' prices, in their shares, and each assembly its components.
pub spec data Valuation { weights: Values, by_supply: Values, values: Values }

pub spec fn Valuation.is_of(self, lists: PartsLists, catalog: Catalog) -> Bool {
  is_priced(@by_supply, @weights, catalog)
    and is_shared(@values, @by_supply, catalog)
    and lists.agrees_with(@values)
}

// Only supplies that are in use on one of the days are worth anything.
pub spec fn is_confined(values: Values, days: Cover, catalog: Catalog) -> Bool {
  every number, supply in catalog.supplies {
    values.part(number) == 0 or any day: Int { supply.days.has(day) and days.covers(day) }
  }
}

// However those days' supplies are weighted, the product's exact cost is between its materials'
// bounds.
pub spec fn are_rolled_up(
  purchases: [Purchases],
  product: Size,
  days: Cover,
  lists: PartsLists,
  catalog: Catalog,
) -> Bool {
  (every bought in purchases { bought.is_in_one_currency(catalog) }) and every exact: Valuation {
    if exact.is_of(lists, catalog) and is_confined(exact.by_supply, days, catalog) {
      purchases.sum(bought => least_cost(bought.materials, exact.weights))
        <= exact.values.assembly(product) * 100
        <= purchases.sum(bought => most_cost(bought.materials, exact.weights))
    }
  }
}

// Each of the catalog's currencies has at most one item, and they're in its order.
pub spec fn are_in_order(purchases: [Purchases], currencies: Int) -> Bool {
  every later, bought in purchases {
    bought.currency < currencies
      and every earlier in 0..later { purchases[earlier].currency < bought.currency }
  }
}

fn purchases_for(
  product: Size,
  days: Cover,
  lists: PartsLists,
  catalog: Catalog,
) -> List<Purchases> {
  claim if succeeds { are_rolled_up(result, product, days, lists, catalog) }
  claim if succeeds { are_in_order(result, catalog.currencies.size) }

  needs = by_supply(lists.roll_up(product), days, catalog)
  currencies = needs.map(need => catalog.supplies[need.supply].currency)
  by_currency = Grouping.of(currencies, catalog.currencies.size)
  prove every at, need in needs {
    catalog.supplies.get(need.supply) is some(supply) and supply.currency == currencies[at]
  }

  var purchases = List<Purchases>()
  for currency in 0..catalog.currencies.size {
    invariant are_in_order(purchases, currency)
    invariant every bought in purchases { bought.is_in_one_currency(catalog) }
    invariant every values: Values {
      every weights: Values {
        if is_priced(values, weights, catalog) {
          cover(purchases, below(needs, currencies, currency), values, weights)
        }
      }
    }

    prove by_currency.has_group(currencies, currency)
    members = by_currency.members(currency)
    spec positions = grouping.positions_of(currencies, currency)
    prove members.size == positions.size
      and every at, position in members { position == positions[at] }
    materials = materials_for(needs, members, catalog)
    spec before = purchases
    if not materials.is_empty() { purchases.push(Purchases { currency, materials }) }
    prove every values: Values {
      every weights: Values {
        if is_priced(values, weights, catalog) {
          cover(purchases, below(needs, currencies, currency + 1), values, weights)
        }
      }
    } by {
      next_currency(needs, currencies, currency, values)
      prove picked(needs, members) == positions.map(at => need_at(needs, at))
      prove cover(before, below(needs, currencies, currency), values, weights)
    }
  }

  proof all_are_below(needs, currencies, catalog.currencies.size)
  purchases
}

// The quantity is that of the whole part, before the supply's share is taken.
data SupplyNeed { supply: Size, quantity: Fine }

// Repeats each need for every supply of its part that's in use on one of the days.
fn by_supply(needs: [Need], days: Cover, catalog: Catalog) -> List<SupplyNeed> {
  claim every values: Values {
    every shared: Values {
      if is_shared(values, shared, catalog) and is_confined(shared, days, catalog) {
        least_worth(result, shared) == values.least(needs)
          and most_worth(result, shared) == values.most(needs)
      }
    }
  }

  var found = List<SupplyNeed>()
  found.reserve(needs.size)
  for need in needs {
    repeat(need.quantity, catalog.parts[need.part], days, catalog, edit found)
  }

  found
}

inline fn repeat(
  quantity: Fine,
  part: Part,
  days: Cover,
  catalog: Catalog,
  edit found: List<SupplyNeed>,
) {
  claim every shared: Values {
    if is_confined(shared, days, catalog) {
      least_worth(found, shared)
          == least_worth(old found, shared) + quantity.low * worth(shared, part.first, part.end)
        and most_worth(found, shared)
          == most_worth(old found, shared) + quantity.high * worth(shared, part.first, part.end)
    }
  }

  for supply in part.first..part.end {
    invariant every shared: Values {
      if is_confined(shared, days, catalog) {
        least_worth(found, shared)
            == least_worth(old found, shared) + quantity.low * worth(shared, part.first, supply)
          and most_worth(found, shared)
            == most_worth(old found, shared) + quantity.high * worth(shared, part.first, supply)
      }
    }

    if days.meets(catalog.supplies[supply].days) { found.push(SupplyNeed { supply, quantity }) }
  }
}

inline fn materials_for(needs: [SupplyNeed], positions: [u32], catalog: Catalog) -> List<Material> {
  claim if succeeds {
    result.size == positions.size and every at, position in positions {
      position < needs.size and is_cost_of(result[at], needs[position], catalog)
    }
  }

  claim if succeeds {
    every values: Values {
      every weights: Values {
        if is_priced(values, weights, catalog) {
          least_cost(result, weights) * per_trillionth
              <= least_worth(picked(needs, positions), values)
            and most_cost(result, weights) * per_trillionth
              >= most_worth(picked(needs, positions), values)
        }
      }
    }
  }

  var materials = List<Material>()
  materials.reserve_exact(positions.size)
  for done, position in positions {
    invariant materials.size == done
    invariant every at in 0..done {
      positions[at] < needs.size and is_cost_of(materials[at], needs[positions[at]], catalog)
    }

    need = needs[position]
    supply = catalog.supplies[need.supply]
    materials.push(Material {
      supply: u32(need.supply),
      source: supply.source,
      days: supply.days,
      cost: need.quantity.priced(supply.price, supply.share),
    })
  }

  prove every values: Values {
    every weights: Values {
      if is_priced(values, weights, catalog) {
        least_cost(materials, weights) * per_trillionth
            <= least_worth(picked(needs, positions), values)
          and most_cost(materials, weights) * per_trillionth
            >= most_worth(picked(needs, positions), values)
      }
    }
  } by {
    costs_add_up(materials, picked(needs, positions), catalog, values, weights)
  }

  materials
}
