// What the factory buys: its currencies, its parts, and what their suppliers have declared.
import csv
import time { Date }
import ./calendar { Days, always }
import ./declarations { Declaration, History, Origin }
import ./fine { EightPlaces, Factor, Rate, SixPlaces }
import ./grouping { Grouping }
import ./money { Hundredths, Share }
import ./sheet { Cells, Name, Place, Sheet }
import ./supplies { Row, Source, Supply }
import ./timeline { Change, Timeline }
import ./vocabulary { Vocabulary }

// `line` is where rates.csv first names it. The home currency has none.
pub data Currency { name: Text, rates: Timeline<Rate>, line: Int? }

// The range of the catalog's supplies that are this part's, by date and then source.
pub data Part { first: u32, end: u32 }

// Currencies, parts, sources and supplies are known by their positions in these lists. Parts are in
// the order of their first rows, and so are each part's sources.
pub type Catalog {
  pub readonly currencies: List<Currency>,
  pub readonly parts: List<Part> = [],
  pub readonly sources: List<Source> = [],
  pub readonly supplies: List<Supply> = [],
  pub readonly histories: List<History> = [],  // By source.
  currency_names: Vocabulary = Vocabulary.new(),
  part_names: Vocabulary = Vocabulary.new(),
  suppliers: Vocabulary = Vocabulary.new(),
}

// The currency that lots are judged in.
pub const home_currency = 0

pub fn Catalog.load(home: Str, rates: Sheet, parts: Sheet, declared: Sheet) -> Catalog {
  currencies = read_currencies(rates, home)
  var catalog = Catalog { currencies }
  for currency in catalog.currencies { _ = catalog.currency_names.number(currency.name) }
  catalog.read_parts(parts)
  catalog.read_declarations(declared)
  catalog
}

pub fn Catalog.find_part(self, name: Str) -> Size? { @part_names.find(name) }

pub fn Catalog.has_supplier(self, name: Str) -> Bool { @suppliers.find(name) is not none }

pub fn Catalog.part_name(self, source: Size) -> Str { @part_names.text(@sources[source].part) }

pub fn Catalog.supplier_of(self, source: Size) -> Str { @suppliers.text(@sources[source].supplier) }

pub fn Catalog.find_currency(self, name: Str) -> Size? { @currency_names.find(name) }

pub fn Catalog.currency_named(self, name: Str, place: Place) -> Size {
  @find_currency(name) else fail place.mistake("the currency {name} has no exchange rate")
}

data RateRow { currency: Name, from: Date, rate: Rate }

RateRow is csv.Csv

fn RateRow.of(cells: Cells) -> RateRow? {
  rate = try cells.positive<EightPlaces>(2)
  RateRow { currency: try cells.name(0), from: try cells.date(1), rate }
}

fn read_currencies(rates: Sheet, home: Str) -> List<Currency> {
  var quotes = Map<Text, Map<Int, Rate>>(), first_lines = Map<Text, Int>()
  quotes[home] = Map.of_pairs([(Int.min_value(), Rate(1))])
  rates.each_simple_row(RateRow.of, (row, place) => {
    if row.currency == home and row.rate != 1 {
      fail place.mistake("{home} is the home currency, so its rate has to be 1")
    }

    if not quotes.has(row.currency) { first_lines[row.currency] = place.line }
    edit by_day = quotes.get_or_insert(row.currency, Map())
    day = row.from.day_number()
    if by_day.has(day) {
      fail place.mistake("{row.currency} already has a rate from {row.from}")
    }

    by_day[day] = row.rate
  })

  quotes.map((name, by_day) => {
    changes = by_day.map((day, value) => Change { day, value })
    Currency { name, rates: Timeline.new(changes), line: first_lines.get(name) }
  })
}

data PartRow {
  part: Name,
  supplier: Name,
  price: Factor,
  currency: Name,
  share: Hundredths?,
  from: Date?,
}

PartRow is csv.Csv

fn PartRow.of(cells: Cells) -> PartRow? {
  PartRow {
    part: try cells.name(0),
    supplier: try cells.name(1),
    price: try cells.positive<SixPlaces>(2),
    currency: try cells.name(3),
    share: if cells.is_empty(4) { none } else { some(try cells.positive<Hundredths>(4)) },
    from: if cells.is_empty(5) { none } else { some(try cells.date(5)) },
  }
}

const optional_columns: [Str; 2] = ["share", "from"]

// A row of parts.csv, whose supply has no source yet.
data Listing { row: Row, supplier: u32 }

fn Catalog.read_parts(edit self, parts: Sheet) {
  can_repeat = optional_columns.any(column => parts.has_column(column))
  var listings = List<Listing>(), numbers = List<u32>()
  parts.each_simple_row(PartRow.of, optional_columns, (row, place) => {
    number = @part_names.number(row.part)
    if number < numbers.size and not can_repeat {
      fail place.mistake("the part {row.part} is listed twice")
    }

    share = Share.of((row.share else 100).units)
      else fail place.mistake("a share of {row.part} must be above 0 and at most 100")
    currency = u32(@currency_named(row.currency, place))
    days = Days { ..always, first: i32(row.from?.day_number() else always.first) }
    supply = Supply { source: 0, days, share, price: row.price, currency }
    supplier = u32(@suppliers.number(row.supplier))
    listings.push(Listing { row: Row { supply, line: place.line }, supplier })
    numbers.push(u32(number))
  })

  @add_parts(listings, Grouping.of(numbers, @part_names.size()), parts.name)
}

fn Catalog.add_parts(edit self, listings: [Listing], by_part: Grouping, file: Str) {
  var rows = List<Row>(), latest_sources = List<u32?>.filled(@suppliers.size(), none)
  for part in 0..@part_names.size() {
    rows.clear()
    for position in by_part.members(part) {
      Listing { row, supplier } = listings[position]
      source = if latest_sources[supplier] is some(known) and @sources[known].part == part {
        known
      } else {
        @sources.push(Source { part: u32(part), supplier })
        u32(@sources.size - 1)
      }

      latest_sources[supplier] = source
      rows.push(Row { ..row, supply: Supply { ..row.supply, source } })
    }

    rows.sort_by(row => (row.supply.days.first, row.supply.source))
    first = u32(@supplies.size)
    own = supplies.of_part(rows) catch bad {
      fail Place { file, line: bad.row.line }.mistake(@describe(bad))
    }

    @supplies.extend(own)
    @parts.push(Part { first, end: u32(@supplies.size) })
  }
}

fn Catalog.describe(self, bad: supplies.BadSet) -> Text {
  Supply { source, days, .. } = bad.row.supply
  var shares = "the shares of {@part_name(source)}"
  if days.first > always.first { shares.add(" from {Date.from_day_number(days.first)}") }
  match bad.flaw {
    :repeated_source => "{shares} name {@supplier_of(source)} twice"
    :wrong_total(total) => "{shares} add up to {Hundredths.units(total)}, not 100"
  }
}

data DeclarationRow { part: Name, supplier: Name, origin: Origin, from: Date, until: Date }

DeclarationRow is csv.Csv

fn DeclarationRow.of(cells: Cells) -> DeclarationRow? {
  DeclarationRow {
    part: try cells.name(0),
    supplier: try cells.name(1),
    origin: try Origin.from_name(try cells.name(2)),
    from: try cells.date(3),
    until: try cells.date(4),
  }
}

fn Catalog.read_declarations(edit self, declared: Sheet) {
  var all = List<Declaration>(), numbers = List<u32>()
  declared.each_simple_row(DeclarationRow.of, (row, place) => {
    DeclarationRow { part, supplier, origin, from, until } = row
    number = @find_part(part) else fail place.mistake("{part} isn't a bought part")
    if not @has_supplier(supplier) { fail place.mistake("no part is bought from {supplier}") }
    if until < from { fail place.mistake("the declaration ends before it starts") }
    numbers.push(u32(number))
    all.push(Declaration { supplier, origin, from, until })
  })

  suppliers = @sources.map(source => @suppliers.text(source.supplier))
  @histories = histories_of(all, numbers, @parts.size, @sources, suppliers)
}

// `numbers` has the part that each declaration is about, and `suppliers` has each source's
// supplier.
fn histories_of(
  all: [Declaration],
  numbers: [u32],
  part_count: Size,
  sources: [Source],
  suppliers: [Str],
) -> List<History> {
  require numbers.size == all.size, suppliers.size == sources.size
  require every source in sources { source.part < part_count }
  claim result.size == sources.size
  claim every source, history in result {
    is_history_of(history, sources[source].part, suppliers[source], all, numbers)
  }

  by_part = Grouping.of(numbers, part_count)
  var histories = List<History>(), own = List<Declaration>()
  histories.reserve_exact(suppliers.size)
  for source, supplier in suppliers {
    part = Int(sources[source].part)
    own.clear()
    prove by_part.has_group(numbers, part)
    spec positions = grouping.positions_of(numbers, part)
    for done, position in by_part.members(part) {
      invariant own.size == done and every at in 0..done { own[at] == all[positions[at]] }

      own.push(all[position])
    }

    history = History.new(own, supplier)
    prove every row in 0..all.size {
      if numbers[row] == part { positions.has(row) and own.has(all[row]) }
    }

    prove every day: Date {
      (history.on(day.day_number()) == :regional)
        == (says(all, numbers, part, supplier, :regional, day)
          and not says(all, numbers, part, supplier, :foreign, day))
    } by {
      prove declarations.is_declared(own, :foreign, supplier, day)
        == says(all, numbers, part, supplier, :foreign, day)
    }

    histories.push(history)
  }

  histories
}

// The part is regional on just the days that its supplier has declared it so, and not also foreign.
spec fn is_history_of(
  history: History,
  part: Int,
  supplier: Str,
  all: [Declaration],
  numbers: [u32],
) -> Bool {
  every day: Date {
    (history.on(day.day_number()) == :regional)
      == (says(all, numbers, part, supplier, :regional, day)
        and not says(all, numbers, part, supplier, :foreign, day))
  }
}

spec fn says(
  all: [Declaration],
  numbers: [u32],
  part: Int,
  supplier: Str,
  origin: Origin,
  day: Date,
) -> Bool {
  any row, each in all {
    numbers.get(row) is some(number)
      and number == part
      and each.supplier == supplier
      and each.origin == origin
      and each.from <= day
      and day <= each.until
  }
}
