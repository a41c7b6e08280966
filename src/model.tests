// A slow, plain version of the whole check, and random factories to try it on. It's written from
// README.md, and calls nothing of the program's.
import sim

// Days are in January 2026. Prices, rates and shares are in ten-thousandths, and quantities in
// halves. A row's `from` is 0 if it's blank.
pub data Declared { part: Int, supplier: Int, is_regional: Bool, from: Int, until: Int }

pub data Row {
  part: Int,
  supplier: Int,
  from: Int = 0,
  share: Int = 10_000,
  price: Int,
  currency: Int,
}

pub data Entry { assembly: Int, is_part: Bool, component: Int, halves: Int }
pub data Terms { thresholds: List<Int?>, duty_rate: Int }
pub data Sum { cents: Int, currency: Int }
pub data Batch { product: Int, day: Int, units: Int, sale: Sum, own: Sum }

// Every assembly is a product too. Each currency has one rate until day 4, and another from day 5.
pub data World {
  rates: List<(Int, Int)>,
  rows: List<Row>,
  declarations: List<Declared>,
  entries: List<Entry>,
  terms: List<Terms>,
  lots: List<Batch>,
}

const currencies: List<Text> = ["USD", "MXN", "CNY"]
const methods: List<Text> = ["build_down", "build_up", "net_cost"]
pub const part_count = 5
pub const supplier_count = 3
const assembly_count = 3

fn between(low: Int, high: Int) -> Int { low + Sim.below(high - low + 1) }

// `size` is a typical price. If it's small, rounding decides many verdicts.
pub fn any_world(lot_count: Int) -> World {
  size = sim.one_of([200, 10_000, 3_000_000])
  has_sets = Sim.below(3) > 0
  World {
    rates: [(10_000, 10_000), (between(5000, 9000), 7500), (12_345, between(9000, 15_000))],
    rows: shuffled(List.filled_by(part_count, part => any_rows(part, size, has_sets)).flatten()),
    declarations: List.filled_by(between(2, 9), _ => any_declaration(has_sets)),
    entries: List.filled_by(assembly_count, any_entries).flat_map(each => each),
    terms: List.filled_by(assembly_count, _ => any_terms()),
    lots: List.filled_by(lot_count, _ => any_lot(size)),
  }
}

// Each product has a few parts, most of them its own, and nothing is declared. Its lots need
// different numbers of declarations, so a request often rescues more lots than it's needed for.
pub fn undeclared_world(lot_count: Int) -> World {
  var world = World { ..any_world(0), rows: [], declarations: [], entries: [] }
  for assembly, edit terms in world.terms {
    terms = Terms { thresholds: [6000, none, none], duty_rate: 500 }
    for _ in 0..between(1, 6) {
      part = world.rows.size
      world.rows.push(Row { part, supplier: 0, price: between(10, 20) * 10_000, currency: 0 })
      component = if Sim.below(8) == 0 { Sim.below(part + 1) } else { part }
      world.entries.push(Entry { assembly, is_part: true, component, halves: 2 })
    }
  }

  for _ in 0..lot_count {
    (product, units) = (Sim.below(assembly_count), between(1, 9))
    parts = world.entries.count(each => each.assembly == product)
    sale = Sum { cents: units * parts * between(500, 3000), currency: 0 }
    world.lots.push(Batch { product, day: 1, units, sale, own: Sum { cents: 0, currency: 0 } })
  }

  world
}

fn shuffled(take rows: List<Row>) -> List<Row> {
  for at in 1..rows.size { rows.swap(at, Sim.below(at + 1)) }
  rows
}

fn any_rows(part: Int, size: Int, has_sets: Bool) -> List<Row> {
  if not has_sets {
    return [Row { part, supplier: 0, price: between(1, size), currency: Sim.below(3) }]
  }

  starts = Set.of([Sim.below(2)] + List.filled_by(Sim.below(3), _ => between(2, 9)))
  starts.keys().flat_map(from => any_set(part, from, size))
}

pub fn any_set(part: Int, from: Int, size: Int) -> List<Row> {
  var rows = List<Row>(), left = 10_000
  first = Sim.below(supplier_count)
  while left > 0 {
    is_last = rows.size == supplier_count - 1 or Sim.below(2) == 0
    share = if is_last { left } else { between(1, left) }
    supplier = (first + rows.size) % supplier_count
    rows.push(Row { part, supplier, from, share, price: between(1, size), currency: Sim.below(3) })
    left -= share
  }

  rows
}

fn any_declaration(has_sets: Bool) -> Declared {
  from = between(1, 4)
  Declared {
    part: Sim.below(part_count),
    supplier: if has_sets { Sim.below(supplier_count) } else { Int(Sim.below(6) == 5) },
    is_regional: Sim.below(6) < 5,
    from,
    until: between(from, 9),
  }
}

fn any_entries(assembly: Int) -> List<Entry> {
  List.filled_by(between(1, 4), _ => {
    is_part = assembly == 0 or Sim.below(3) < 2
    component = Sim.below(if is_part { part_count } else { assembly })
    Entry { assembly, is_part, component, halves: between(1, 4) }
  })
}

fn any_terms() -> Terms {
  required = Sim.below(3)
  thresholds = List.filled_by(3, method => {
    if method == required or Sim.below(2) == 0 { some(between(2000, 8000)) } else { none }
  })

  Terms { thresholds, duty_rate: between(0, 2000) }
}

fn any_lot(size: Int) -> Batch {
  units = between(1, 9)
  Batch {
    product: Sim.below(assembly_count),
    day: between(1, 9),
    units,
    sale: Sum { cents: between(1, units * size / 25), currency: Sim.below(3) },
    own: Sum { cents: between(0, units * size / 200), currency: Sim.below(3) },
  }
}

type TwoPlaces = Decimal(2)
type FourPlaces = Decimal(4)

fn hundredths(number: Int) -> Text { TwoPlaces.units(number).text() }
fn ten_thousandths(number: Int) -> Text { FourPlaces.units(number).text() }
fn date(day: Int) -> Text { "2026-01-0{day}" }

pub fn World.file(self, name: Str) -> Text {
  var rows = List<Text>()
  match name {
    "rates.csv" => {
      rows.push("currency,from,rate")
      for currency, (early, late) in @rates {
        rows.push("{currencies[currency]},{date(5)},{ten_thousandths(late)}")
        rows.push("{currencies[currency]},{date(1)},{ten_thousandths(early)}")
      }
    }
    "parts.csv" => {
      has_sets = @rows.any(row => row.from > 0 or row.share < 10_000)
      rows.push("part,supplier,price,currency{if has_sets { ",share,from" } else { "" }}")
      for row in @rows {
        cost = "{ten_thousandths(row.price)},{currencies[row.currency]}"
        from = if row.from == 0 { "" } else { date(row.from) }
        cells = if has_sets { ",{hundredths(row.share)},{from}" } else { "" }
        rows.push("p{row.part},s{row.supplier},{cost}{cells}")
      }

      for supplier in 0..supplier_count {
        rows.push("spare{supplier},s{supplier},1,USD{if has_sets { ",," } else { "" }}")
      }
    }
    "declarations.csv" => {
      rows.push("part,supplier,origin,from,until")
      for each in @declarations {
        origin = if each.is_regional { "regional" } else { "foreign" }
        rows.push("p{each.part},s{each.supplier},{origin},{date(each.from)},{date(each.until)}")
      }
    }
    "parts_lists.csv" => {
      rows.push("assembly,component,quantity")
      for each in reverse @entries {
        kind = if each.is_part { "p" } else { "a" }
        rows.push("a{each.assembly},{kind}{each.component},{hundredths(each.halves * 50)}")
      }
    }
    "rules.csv" => {
      rows.push("product,build_down,build_up,net_cost,duty_saved")
      for product, terms in @terms {
        thresholds = terms.thresholds.map(each => each.map(hundredths) else "").join(",")
        rows.push("a{product},{thresholds},{hundredths(terms.duty_rate)}")
      }
    }
    else => {
      rows.push("lot,product,date,units,sale_value,sale_currency,own_cost,own_currency")
      for number, lot in @lots {
        sums = [lot.sale, lot.own].map(sum => "{hundredths(sum.cents)},{currencies[sum.currency]}")
        rows.push("L{number},a{lot.product},{date(lot.day)},{lot.units},{sums.join(",")}")
      }
    }
  }

  rows.join("\n")
}

// How many of a part are in an assembly, in eighths, since there are at most three levels of
// halves.
fn World.eighths(self, assembly: Int, part: Int) -> Int {
  var total = 0
  for each in @entries {
    if each.assembly != assembly { continue }
    inside = if not each.is_part {
      @eighths(each.component, part)
    } else if each.component == part {
      8
    } else {
      0
    }

    total += inside * each.halves / 2
  }

  total
}

type Kind = sale | foreign | regional | own

// An amount with no rounding, of which there are `per_cent` to a cent of the home currency.
data Item { kind: Kind, currency: Int, exact: i128 }

const per_cent = 8 * 100 * 10_000 * 10_000

fn World.item(
  self,
  kind: Kind,
  eight_hundredths_of_cents: Int,
  currency: Int,
  day: Int,
  share: Int = 10_000,
) -> Item {
  (early, late) = @rates[currency]
  rate = if day < 5 { early } else { late }
  Item { kind, currency, exact: i128(eight_hundredths_of_cents) * share * rate }
}

// The row's set has begun, and no later one of its part has.
fn World.is_in_use(self, row: Row, day: Int) -> Bool {
  row.from <= day
    and not @rows.any(other => other.part == row.part and row.from < other.from <= day)
}

fn World.items(self, lot: Batch) -> List<Item> {
  var items: List<Item> = [
    @item(:sale, lot.sale.cents * 800, lot.sale.currency, lot.day),
    @item(:own, lot.own.cents * 800, lot.own.currency, lot.day),
  ]

  for row in @rows.filter(each => @is_in_use(each, lot.day)) {
    valid = @declarations.filter(each => {
      (each.part, each.supplier) == (row.part, row.supplier) and each.from <= lot.day <= each.until
    })

    is_regional = not valid.is_empty() and valid.all(each => each.is_regional)
    kind = if is_regional { Kind.regional } else { :foreign }
    cost = lot.units * @eighths(lot.product, row.part) * row.price
    items.push(@item(kind, cost, row.currency, lot.day, row.share))
  }

  items
}

// What can shift, by the names that the program prints and in the order that settles ties.
const drivers: List<Text> = [
  "MXN", "CNY", "foreign prices", "regional prices", "sale price", "own costs",
]

fn Item.is_moved_by(self, driver: Int) -> Bool {
  if driver < 2 {
    @currency == driver + 1
  } else {
    @kind == [Kind.foreign, :regional, :sale, :own][driver - 2]
  }
}

// Each item is rounded to cents, and those that move are added up, shifted and rounded again.
fn total(items: [Item], kind: Kind, rounding: Round, driver: Int, shift: Int) -> Int {
  var fixed = 0, moving = 0
  for item in items {
    if item.kind != kind { continue }
    cents = Int(item.exact.mul_div(1, per_cent, rounding) else panic("it fits"))
    if item.is_moved_by(driver) { moving += cents } else { fixed += cents }
  }

  fixed + (moving.mul_div(10_000 + shift, 10_000, rounding) else panic("it fits"))
}

data Ratio { method: Int, needed: Int, above: i128, below: i128 }

fn Ratio.room(self) -> i128 { @above * 10_000 - @needed * @below }

fn best_ratio(
  terms: Terms,
  sale_down: i128,
  sale_up: i128,
  foreign: i128,
  regional: i128,
  own: i128,
) -> Ratio {
  cost = foreign + regional + own
  var best: Ratio? = none
  for method, (above, below) in [
    (sale_down - foreign, sale_down),
    (regional, sale_up),
    (cost - foreign, cost),
  ] {
    ratio = Ratio { method, needed: terms.thresholds[method] else continue, above, below }
    if not (best is some(earlier) and earlier.room() >= ratio.room()) { best = ratio }
  }

  best else panic("some method is permitted")
}

fn shifted_ratio(terms: Terms, items: [Item], driver: Int, shift: Int) -> Ratio {
  best_ratio(
    terms,
    total(items, :sale, :floor, driver, shift),
    total(items, :sale, :ceiling, driver, shift),
    total(items, :foreign, :ceiling, driver, shift),
    total(items, :regional, :floor, driver, shift),
    total(items, :own, :floor, driver, shift),
  )
}

pub fn World.qualifies(self, lot: Batch) -> Bool {
  shifted_ratio(@terms[lot.product], @items(lot), 0, 0).room() >= 0
}

pub fn World.qualifies_unrounded(self, lot: Batch) -> Bool {
  items = @items(lot)
  sums = Kind.all.map(kind => items.sum(item => if item.kind == kind { item.exact } else { 0 }))
  best_ratio(@terms[lot.product], sums[0], sums[0], sums[1], sums[2], sums[3]).room() >= 0
}

pub fn World.is_doubtful(self, lot: Batch) -> Bool {
  items = @items(lot)
  costs = total(items, :foreign, :ceiling, 0, 0)
    + total(items, :regional, :floor, 0, 0)
    + total(items, :own, :floor, 0, 0)
  costs > 10 * total(items, :sale, :floor, 0, 0)
}

pub fn World.duty(self, lot: Batch) -> Int {
  total(@items(lot), :sale, :floor, 0, 0) * @terms[lot.product].duty_rate / 10_000
}

fn World.tipping_point(self, lot: Batch, reach: Int) -> Text {
  items = @items(lot)
  qualifies = @qualifies(lot)
  for step in 1..=reach {
    for driver, name in drivers {
      for shift in [step, -step] {
        passes = shifted_ratio(@terms[lot.product], items, driver, shift).room() >= 0
        if passes != qualifies { return "{name},{hundredths(shift)}" }
      }
    }
  }

  ","
}

// What `--csv` should print.
pub fn World.results(self, reach: Int) -> Text {
  var out = "lot,product,verdict,method,content,needed,margin,duty,tipped_by,shift\n"
  for number, lot in @lots {
    best = shifted_ratio(@terms[lot.product], @items(lot), 0, 0)
    verdict = if @qualifies(lot) { "qualifies" } else { "fails" }
    content = if best.below == 0 {
      ""
    } else {
      hundredths((Int(best.above) * 10_000).floor_div(Int(best.below)))
    }

    margin = Int(best.above) - (best.needed * Int(best.below)).ceil_div(10_000)
    out.add("L{number},a{lot.product},{verdict},{methods[best.method]},{content},")
    out.add("{hundredths(best.needed)},{hundredths(margin)},{hundredths(@duty(lot))},")
    out.add("{@tipping_point(lot, reach)}\n")
  }

  out
}

// What `--part` should print.
pub fn World.history(self, part: Int) -> Text {
  own = @rows.filter(row => row.part == part)
  suppliers = own.map(row => row.supplier)
  var out = "from,until,supplier,share,price,currency,lots\n"
  for row in own.sorted_by(each => (each.from, suppliers.find(each.supplier) else 0)) {
    from = if row.from == 0 { "" } else { date(row.from) }
    next = own.map(each => each.from).filter(day => day > row.from).min()
    until = next.map(day => date(day - 1)) else ""
    lots = @lots.count(lot => @eighths(lot.product, part) > 0 and @is_in_use(row, lot.day))
    out.add("{from},{until},s{row.supplier},{hundredths(row.share)},")
    out.add("{ten_thousandths(row.price)}00,{currencies[row.currency]},{lots}\n")
  }

  out
}
