// Reads rules.csv, and links each rule to its product's parts list.
import csv
import ./catalog { Catalog }
import ./fine { TooLarge }
import ./money { BasisPoints, Hundredths }
import ./parts_lists { Need, PartsLists }
import ./parts_lists_file { Assemblies }
import ./products { Start, UnpricedProduct }
import ./rules { Method, Rule }
import ./sheet { Name, Sheet }
import ./supplies { Supply }

type Threshold = Hundredths where 1 <= it <= 100, "must be a percentage from 1 to 100"
type DutySaved = Hundredths where 0 <= it <= 10_000, "must be a percentage from 0 to 10000"

data RuleRow {
  product: Name,
  build_down: Threshold?,
  build_up: Threshold?,
  net_cost: Threshold?,
  duty_saved: DutySaved,
}

RuleRow is csv.Csv

const threshold_hint = "60% is written as 60, and a blank means that the method isn't permitted"

fn RuleRow.rule(self) -> Rule? {
  if @build_down is none and @build_up is none and @net_cost is none { return none }
  Rule {
    build_down: basis_points(@build_down),
    build_up: basis_points(@build_up),
    net_cost: basis_points(@net_cost),
  }
}

fn basis_points(threshold: Threshold?) -> BasisPoints? { BasisPoints((try threshold).units) }

pub fn read(rules_sheet: Sheet, assemblies: Assemblies, catalog: Catalog) -> List<UnpricedProduct> {
  dearest = catalog.parts.map(part => dearest_of(catalog.supplies[part.first..part.end]))
  var found = List<UnpricedProduct>(), seen = Set<Text>()
  hints = Map.of(Method.all, method => ("{method.name}", "{threshold_hint}"))
  rules_sheet.each_row<RuleRow>(hints: hints, (row, place) => {
    name = row.product
    if seen.has(name) { fail place.mistake("{name} already has a rule") }
    seen.add(name)

    rule = row.rule() else fail place.mistake("the rule permits no method")
    assembly = assemblies.names.find(name) else fail place.mistake("{name} has no parts list")
    needs = countable_needs(assembly, assemblies.lists, dearest) catch TooLarge(_) {
      fail place.mistake("the parts of {name} come to more than can be counted")
    }

    start = start_of(needs, catalog)
    found.push(UnpricedProduct { name, rule, duty_rate: row.duty_saved.units, assembly, start })
  })

  found
}

fn dearest_of(own: [Supply]) -> Supply {
  own.max_by(supply => i128(supply.price.units) * supply.share) else panic("a part has a row")
}

// Fails if any supply's cost would be too large, whether or not a lot uses it.
fn countable_needs(assembly: Size, lists: PartsLists, dearest: [Supply]) -> List<Need> {
  needs = lists.roll_up(assembly)
  for Need { part, quantity } in needs {
    _ = quantity.priced(dearest[part].price, dearest[part].share)
  }

  needs
}

// A tie goes to the first currency, and then to the first part.
fn start_of(needs: [Need], catalog: Catalog) -> Start {
  var start = Start {}, currency = u32(0)
  for need in needs {
    part = catalog.parts[need.part]
    day = catalog.supplies[part.first].days.first
    for supply in catalog.supplies[part.first..part.end] {
      if supply.days.first > day { break }
      if day > start.day or (day == start.day and supply.currency < currency) {
        (start, currency) = (Start { day, source: supply.source }, supply.currency)
      }
    }
  }

  start
}
