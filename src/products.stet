// What the factory makes: each product's rule, and what its parts cost once they're rolled up.
import csv
import ./catalog { Catalog }
import ./fine { Factor, Fine, SixPlaces, TooLarge }
import ./money { BasisPoints, Hundredths }
import ./parts_lists { Entry, PartsLists }
import ./rules { Rule }
import ./sheet { Cells, Name, Place, Sheet }

// The cost of all of one bought part that goes into one unit of a product, in the part's currency.
pub data Material { part: Size, cost: Fine }

// The materials that are paid for in one currency.
pub data Purchases { currency: Size, materials: List<Material> }

// The duty that the preference saves, in basis points of the sale value. It can be over 100%.
pub type DutyRate = Int where 0 <= it <= 100 * money.hundred_percent

pub data Product { name: Text, rule: Rule, duty_rate: DutyRate, purchases: List<Purchases> }

data EntryRow { assembly: Name, component: Name, quantity: Factor }

EntryRow is csv.Csv

fn EntryRow.of(cells: Cells) -> EntryRow? {
  quantity = try cells.positive<SixPlaces>(2)
  EntryRow { assembly: try cells.name(0), component: try cells.name(1), quantity }
}

// Each assembly's number, and the line where its list starts.
data Assembly { number: Size, line: Int }

data Assemblies { by_name: Map<Text, Assembly>, lists: PartsLists }

fn read_assemblies(lists: Sheet, catalog: Catalog) -> Assemblies {
  // A row may name a subassembly whose own list comes later, so all the names are read first.
  var by_name = Map<Text, Assembly>()
  lists.each_simple_row(EntryRow.of, (row, place) => {
    if catalog.find_part(row.assembly) is not none {
      fail place.mistake("{row.assembly} is a bought part, so it can't have a parts list")
    }

    _ = by_name.get_or_insert(row.assembly, Assembly { number: by_name.size, line: place.line })
  })

  var entries = List.filled(by_name.size, List<Entry>())
  lists.each_simple_row(EntryRow.of, (row, place) => {
    component: parts_lists.Component = if catalog.find_part(row.component) is some(part) {
      :part(part)
    } else if by_name.get(row.component) is some(inner) {
      :assembly(inner.number)
    } else {
      fail place.mistake("{row.component} is neither a bought part nor an assembly")
    }

    assembly = by_name.get(row.assembly) else panic("the first pass named every assembly")
    entries[assembly.number].push(Entry { component, quantity: row.quantity })
  })

  linked = PartsLists.new(entries) catch cycle {
    looped = by_name.entry_list()[cycle.assemblies[0]]
    fail Place { file: lists.name, line: looped.value.line }.mistake("{looped.key} contains itself")
  }

  Assemblies { by_name, lists: linked }
}

type Threshold = Hundredths where 0 <= it <= 100, "must be a percentage from 0 to 100"
type DutySaved = Hundredths where 0 <= it <= 10_000, "must be a percentage from 0 to 10000"

data RuleRow {
  product: Name,
  build_down: Threshold?,
  build_up: Threshold?,
  net_cost: Threshold?,
  duty_saved: DutySaved,
}

RuleRow is csv.Csv

fn RuleRow.rule(self) -> Rule? {
  if @build_down is none and @build_up is none and @net_cost is none { return none }
  Rule {
    build_down: basis_points(@build_down),
    build_up: basis_points(@build_up),
    net_cost: basis_points(@net_cost),
  }
}

fn basis_points(threshold: Threshold?) -> BasisPoints? { BasisPoints((try threshold).units) }

pub fn load(rules_sheet: Sheet, lists: Sheet, catalog: Catalog) -> List<Product> {
  assemblies = read_assemblies(lists, catalog)
  var products = List<Product>(), seen = Set<Text>()
  rules_sheet.each_row<RuleRow>((row, place) => {
    name = row.product
    if seen.has(name) { fail place.mistake("{name} already has a rule") }
    seen.add(name)

    rule = row.rule() else fail place.mistake("the rule permits no method")
    assembly = assemblies.by_name.get(name) else fail place.mistake("{name} has no parts list")
    purchases = purchases_for(assembly.number, assemblies.lists, catalog) catch TooLarge(_) {
      fail place.mistake("the parts of {name} come to more than can be counted")
    }

    products.push(Product { name, rule, duty_rate: row.duty_saved.units, purchases })
  })

  products
}

fn purchases_for(product: Size, lists: PartsLists, catalog: Catalog) -> List<Purchases> {
  var by_currency = Map<Size, List<Material>>()
  for need in lists.roll_up(product) {
    part = catalog.parts[need.part]
    material = Material { part: need.part, cost: need.quantity.times(part.price) }
    by_currency.get_or_insert(part.currency, []).push(material)
  }

  by_currency
    .map((currency, materials) => Purchases { currency, materials })
    .sorted_by(purchases => purchases.currency)
}
