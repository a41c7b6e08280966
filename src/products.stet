// What the factory makes: each product's rule, and what its parts cost once they're rolled up.
part proofs/products

import csv
import ./calendar { Days, always }
import ./catalog { Catalog, Part }
import ./cover { Cover }
import ./fine { Factor, Fine, SixPlaces, TooLarge, per_trillionth }
import ./grouping { Grouping }
import ./money { BasisPoints, Hundredths }
import ./parts_lists { Entry, Need, PartsLists, Values }
import ./rules { Method, Rule }
import ./sheet { Cells, Mistake, Name, Place, Sheet }
import ./supplies { Supply }
import ./vocabulary { Vocabulary }

// The cost of one supply of a bought part in one unit of a product, in the supply's currency. It
// has the supply's source and days too, which saves a lookup.
pub data Material { supply: u32, source: u32, days: Days, cost: Fine } where cost.high > 0

// The materials that are paid for in one currency.
pub data Purchases { currency: Size, materials: List<Material> }

// The duty that the preference saves, in basis points of the sale value. It can be over 100%.
pub type DutyRate = Int where 0 <= it <= 100 * money.hundred_percent

// The first day on which all of a product's parts have a set, and a source of the last to get one.
pub data Start { day: i32 = always.first, source: u32 = 0 }

pub data Product {
  name: Text,
  rule: Rule,
  duty_rate: DutyRate,
  assembly: Size,
  start: Start = Start {},

  // A long history of prices is only costed for the days that need it. The purchases have each
  // supply that's in use on any of those.
  priced_days: Cover = Cover.of([]),
  purchases: List<Purchases> = [],
} where is_credible(rule.build_down) and is_credible(rule.build_up) and is_credible(rule.net_cost)

// No lot is judged against a threshold below 1%, which nearly any lot would meet.
fn is_credible(threshold: BasisPoints?) -> Bool { not (threshold is some(needed) and needed < 100) }

data EntryRow { assembly: Name, component: Name, quantity: Factor }

EntryRow is csv.Csv

fn EntryRow.of(cells: Cells) -> EntryRow? {
  quantity = try cells.positive<SixPlaces>(2)
  EntryRow { assembly: try cells.name(0), component: try cells.name(1), quantity }
}

// The last two have an item for each assembly.
data Assemblies {
  names: Vocabulary,
  lists: PartsLists,
  first_lines: List<Int>,
  is_component: List<Bool>,
}

// An entry whose component isn't a bought part. It may name an assembly whose own list comes later.
data Unlinked { assembly: Size, position: Size, component: Text, line: Int }

fn read_assemblies(lists: Sheet, catalog: Catalog) -> Assemblies {
  var names = Vocabulary.new(), first_lines = List<Int>()
  var entries = List<List<Entry>>(), unlinked = List<Unlinked>()
  lists.each_simple_row(EntryRow.of, (row, place) => {
    assembly = names.number(row.assembly)
    if assembly == entries.size {
      if catalog.find_part(row.assembly) is not none {
        fail place.mistake("{row.assembly} is a bought part, so it can't have a parts list")
      }

      entries.push([])
      first_lines.push(place.line)
    }

    position = entries[assembly].size
    part = catalog.find_part(row.component) else {
      unlinked.push(Unlinked { assembly, position, component: row.component, line: place.line })
      0
    }

    entries[assembly].push(Entry { component: :part(part), quantity: row.quantity })
  })

  var is_component = List.filled(entries.size, false)
  for each in unlinked {
    place = Place { file: lists.name, line: each.line }
    inner = names.find(each.component)
      else fail place.mistake("{each.component} is neither a bought part nor an assembly")
    entries[each.assembly][each.position].component = :assembly(inner)
    is_component[inner] = true
  }

  linked = PartsLists.new(entries) catch cycle {
    looped = cycle.assemblies[0]
    fail Place { file: lists.name, line: first_lines[looped] }.mistake(
      "{names.text(looped)} contains itself"
    )
  }

  Assemblies { names, lists: linked, first_lines, is_component }
}

type Threshold = Hundredths where 1 <= it <= 100, "must be a percentage from 1 to 100"
type DutySaved = Hundredths where 0 <= it <= 10_000, "must be a percentage from 0 to 10000"

data RuleRow {
  product: Name,
  build_down: Threshold?,
  build_up: Threshold?,
  net_cost: Threshold?,
  duty_saved: DutySaved,
}

RuleRow is csv.Csv

const threshold_hint = "60% is written as 60, and a blank means that the method isn't permitted"

fn RuleRow.rule(self) -> Rule? {
  if @build_down is none and @build_up is none and @net_cost is none { return none }
  Rule {
    build_down: basis_points(@build_down),
    build_up: basis_points(@build_up),
    net_cost: basis_points(@net_cost),
  }
}

fn basis_points(threshold: Threshold?) -> BasisPoints? { BasisPoints((try threshold).units) }

// The products aren't priced for any day yet. Points out each parts list that nothing uses in
// `unused`.
pub fn load(
  rules_sheet: Sheet,
  lists: Sheet,
  catalog: Catalog,
  edit unused: List<Mistake>,
) -> (List<Product>, PartsLists) {
  assemblies = read_assemblies(lists, catalog)
  dearest = catalog.parts.map(part => dearest_of(catalog.supplies[part.first..part.end]))
  var products = List<Product>(), seen = Set<Text>()
  hints = Map.of(Method.all, method => ("{method.name}", "{threshold_hint}"))
  rules_sheet.each_row<RuleRow>(hints: hints, (row, place) => {
    name = row.product
    if seen.has(name) { fail place.mistake("{name} already has a rule") }
    seen.add(name)

    rule = row.rule() else fail place.mistake("the rule permits no method")
    assembly = assemblies.names.find(name) else fail place.mistake("{name} has no parts list")
    needs = countable_needs(assembly, assemblies.lists, dearest) catch TooLarge(_) {
      fail place.mistake("the parts of {name} come to more than can be counted")
    }

    start = start_of(needs, catalog)
    products.push(Product { name, rule, duty_rate: row.duty_saved.units, assembly, start })
  })

  for assembly, line in assemblies.first_lines {
    name = assemblies.names.text(assembly)
    if assemblies.is_component[assembly] or seen.has(name) { continue }
    place = Place { file: lists.name, line }
    unused.push(
      place.mistake("{name} has no rule and isn't a component, so its parts aren't counted")
    )
  }

  (products, assemblies.lists)
}

fn dearest_of(own: [Supply]) -> Supply {
  own.max_by(supply => i128(supply.price.units) * supply.share) else panic("a part has a row")
}

// Fails if any supply's cost would be too large, whether or not a lot uses it.
fn countable_needs(assembly: Size, lists: PartsLists, dearest: [Supply]) -> List<Need> {
  needs = lists.roll_up(assembly)
  for Need { part, quantity } in needs {
    _ = quantity.priced(dearest[part].price, dearest[part].share)
  }

  needs
}

// A tie goes to the first currency, and then to the first part.
fn start_of(needs: [Need], catalog: Catalog) -> Start {
  var start = Start {}, currency = u32(0)
  for need in needs {
    part = catalog.parts[need.part]
    day = catalog.supplies[part.first].days.first
    for supply in catalog.supplies[part.first..part.end] {
      if supply.days.first > day { break }
      if day > start.day or (day == start.day and supply.currency < currency) {
        (start, currency) = (Start { day, source: supply.source }, supply.currency)
      }
    }
  }

  start
}

pub fn Product.price(edit self, take days: Cover, lists: PartsLists, catalog: Catalog) {
  claim are_rolled_up(@purchases, @assembly, @priced_days, lists, catalog)
  claim are_in_order(@purchases, catalog.currencies.size)

  @purchases = purchases_for(@assembly, days, lists, catalog) catch TooLarge(_) {
    panic("its needs were countable when it was loaded")
  }

  @priced_days = days
}

// Each supply is worth its price, in millionths, times its share and its weight.
pub spec fn is_priced(values: Values, weights: Values, catalog: Catalog) -> Bool {
  every number, supply in catalog.supplies {
    values.part(number) == supply.price.units * supply.share * weights.part(number)
  }
}

// Each part is worth what all of its supplies are.
pub spec fn is_shared(values: Values, by_supply: Values, catalog: Catalog) -> Bool {
  every number, part in catalog.parts {
    values.part(number) == worth(by_supply, part.first, part.end)
  }
}

// What a range of the supplies is worth.
pub spec fn worth(by_supply: Values, first: Int, end: Int) -> Int {
  decreases max(end - first, 0)

  if end <= first { 0 } else { worth(by_supply, first, end - 1) + by_supply.part(end - 1) }
}

pub spec fn least_cost(materials: [Material], weights: Values) -> Int {
  materials.sum(each => each.cost.low * weights.part(each.supply))
}

pub spec fn most_cost(materials: [Material], weights: Values) -> Int {
  materials.sum(each => each.cost.high * weights.part(each.supply))
}

pub spec fn Material.is_bought_in(self, currency: Int, catalog: Catalog) -> Bool {
  catalog.supplies.get(@supply) is some(supply)
    and supply.currency == currency
    and supply.source == @source
    and supply.days == @days
}

pub spec fn Purchases.is_in_one_currency(self, catalog: Catalog) -> Bool {
  every each in @materials { each.is_bought_in(@currency, catalog) }
}

// Each part is worth its supplies' prices, in their shares, and each assembly its components.
pub spec data Valuation { weights: Values, by_supply: Values, values: Values }

pub spec fn Valuation.is_of(self, lists: PartsLists, catalog: Catalog) -> Bool {
  is_priced(@by_supply, @weights, catalog)
    and is_shared(@values, @by_supply, catalog)
    and lists.agrees_with(@values)
}

// Only supplies that are in use on one of the days are worth anything.
pub spec fn is_confined(values: Values, days: Cover, catalog: Catalog) -> Bool {
  every number, supply in catalog.supplies {
    values.part(number) == 0 or any day: Int { supply.days.has(day) and days.covers(day) }
  }
}

// However those days' supplies are weighted, the product's exact cost is between its materials'
// bounds.
pub spec fn are_rolled_up(
  purchases: [Purchases],
  product: Size,
  days: Cover,
  lists: PartsLists,
  catalog: Catalog,
) -> Bool {
  (every bought in purchases { bought.is_in_one_currency(catalog) }) and every exact: Valuation {
    if exact.is_of(lists, catalog) and is_confined(exact.by_supply, days, catalog) {
      purchases.sum(bought => least_cost(bought.materials, exact.weights))
        <= exact.values.assembly(product) * 100
        <= purchases.sum(bought => most_cost(bought.materials, exact.weights))
    }
  }
}

// Each of the catalog's currencies has at most one item, and they're in its order.
pub spec fn are_in_order(purchases: [Purchases], currencies: Int) -> Bool {
  every later, bought in purchases {
    bought.currency < currencies
      and every earlier in 0..later { purchases[earlier].currency < bought.currency }
  }
}

fn purchases_for(
  product: Size,
  days: Cover,
  lists: PartsLists,
  catalog: Catalog,
) -> List<Purchases> {
  claim if succeeds { are_rolled_up(result, product, days, lists, catalog) }
  claim if succeeds { are_in_order(result, catalog.currencies.size) }

  needs = by_supply(lists.roll_up(product), days, catalog)
  currencies = needs.map(need => catalog.supplies[need.supply].currency)
  by_currency = Grouping.of(currencies, catalog.currencies.size)
  prove every at, need in needs {
    catalog.supplies.get(need.supply) is some(supply) and supply.currency == currencies[at]
  }

  var purchases = List<Purchases>()
  for currency in 0..catalog.currencies.size {
    invariant are_in_order(purchases, currency)
    invariant every bought in purchases { bought.is_in_one_currency(catalog) }
    invariant every values: Values {
      every weights: Values {
        if is_priced(values, weights, catalog) {
          cover(purchases, below(needs, currencies, currency), values, weights)
        }
      }
    }

    prove by_currency.has_group(currencies, currency)
    members = by_currency.members(currency)
    spec positions = grouping.positions_of(currencies, currency)
    prove members.size == positions.size
      and every at, position in members { position == positions[at] }
    materials = materials_for(needs, members, catalog)
    spec before = purchases
    if not materials.is_empty() { purchases.push(Purchases { currency, materials }) }
    prove every values: Values {
      every weights: Values {
        if is_priced(values, weights, catalog) {
          cover(purchases, below(needs, currencies, currency + 1), values, weights)
        }
      }
    } by {
      next_currency(needs, currencies, currency, values)
      prove picked(needs, members) == positions.map(at => need_at(needs, at))
      prove cover(before, below(needs, currencies, currency), values, weights)
    }
  }

  proof all_are_below(needs, currencies, catalog.currencies.size)
  purchases
}

// The quantity is that of the whole part, before the supply's share is taken.
data SupplyNeed { supply: Size, quantity: Fine }

// Repeats each need for every supply of its part that's in use on one of the days.
fn by_supply(needs: [Need], days: Cover, catalog: Catalog) -> List<SupplyNeed> {
  claim every values: Values {
    every shared: Values {
      if is_shared(values, shared, catalog) and is_confined(shared, days, catalog) {
        least_worth(result, shared) == values.least(needs)
          and most_worth(result, shared) == values.most(needs)
      }
    }
  }

  var found = List<SupplyNeed>()
  found.reserve(needs.size)
  for need in needs {
    repeat(need.quantity, catalog.parts[need.part], days, catalog, edit found)
  }

  found
}

inline fn repeat(
  quantity: Fine,
  part: Part,
  days: Cover,
  catalog: Catalog,
  edit found: List<SupplyNeed>,
) {
  claim every shared: Values {
    if is_confined(shared, days, catalog) {
      least_worth(found, shared)
          == least_worth(old found, shared) + quantity.low * worth(shared, part.first, part.end)
        and most_worth(found, shared)
          == most_worth(old found, shared) + quantity.high * worth(shared, part.first, part.end)
    }
  }

  for supply in part.first..part.end {
    invariant every shared: Values {
      if is_confined(shared, days, catalog) {
        least_worth(found, shared)
            == least_worth(old found, shared) + quantity.low * worth(shared, part.first, supply)
          and most_worth(found, shared)
            == most_worth(old found, shared) + quantity.high * worth(shared, part.first, supply)
      }
    }

    if days.meets(catalog.supplies[supply].days) { found.push(SupplyNeed { supply, quantity }) }
  }
}

inline fn materials_for(needs: [SupplyNeed], positions: [u32], catalog: Catalog) -> List<Material> {
  claim if succeeds {
    result.size == positions.size and every at, position in positions {
      position < needs.size and is_cost_of(result[at], needs[position], catalog)
    }
  }

  claim if succeeds {
    every values: Values {
      every weights: Values {
        if is_priced(values, weights, catalog) {
          least_cost(result, weights) * per_trillionth
              <= least_worth(picked(needs, positions), values)
            and most_cost(result, weights) * per_trillionth
              >= most_worth(picked(needs, positions), values)
        }
      }
    }
  }

  var materials = List<Material>()
  materials.reserve_exact(positions.size)
  for done, position in positions {
    invariant materials.size == done
    invariant every at in 0..done {
      positions[at] < needs.size and is_cost_of(materials[at], needs[positions[at]], catalog)
    }

    need = needs[position]
    supply = catalog.supplies[need.supply]
    materials.push(Material {
      supply: u32(need.supply),
      source: supply.source,
      days: supply.days,
      cost: need.quantity.priced(supply.price, supply.share),
    })
  }

  prove every values: Values {
    every weights: Values {
      if is_priced(values, weights, catalog) {
        least_cost(materials, weights) * per_trillionth
            <= least_worth(picked(needs, positions), values)
          and most_cost(materials, weights) * per_trillionth
            >= most_worth(picked(needs, positions), values)
      }
    }
  } by {
    costs_add_up(materials, picked(needs, positions), catalog, values, weights)
  }

  materials
}
