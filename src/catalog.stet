// What the factory buys: its currencies, its parts, and what their suppliers have declared.
import csv
import time { Date }
import ./declarations { Declaration, History, Origin }
import ./fine { EightPlaces, Factor, Rate, SixPlaces }
import ./grouping { Grouping }
import ./sheet { Cells, Name, Place, Sheet }
import ./timeline { Change, Timeline }
import ./vocabulary { Vocabulary }

pub data Currency { name: Text, rates: Timeline<Rate> }

pub data Part { supplier: u32, price: Factor, currency: u32 }

// Currencies and parts are known by their positions in these lists.
pub type Catalog {
  pub readonly currencies: List<Currency>,
  pub readonly parts: List<Part> = [],
  pub readonly histories: List<History> = [],  // By part.
  currency_names: Vocabulary = Vocabulary.new(),
  part_names: Vocabulary = Vocabulary.new(),
  suppliers: Vocabulary = Vocabulary.new(),
}

// The currency that lots are judged in.
pub const home_currency = 0

pub fn Catalog.load(home: Str, rates: Sheet, parts: Sheet, declared: Sheet) -> Catalog {
  currencies = read_currencies(rates, home)
  var catalog = Catalog { currencies }
  for currency in catalog.currencies { _ = catalog.currency_names.number(currency.name) }
  catalog.read_parts(parts)
  catalog.read_declarations(declared)
  catalog
}

pub fn Catalog.find_part(self, name: Str) -> Size? { @part_names.find(name) }

pub fn Catalog.part_name(self, part: Size) -> Str { @part_names.text(part) }

pub fn Catalog.supplier_of(self, part: Size) -> Str { @suppliers.text(@parts[part].supplier) }

pub fn Catalog.find_currency(self, name: Str) -> Size? { @currency_names.find(name) }

pub fn Catalog.currency_named(self, name: Str, place: Place) -> Size {
  @find_currency(name) else fail place.mistake("the currency {name} has no exchange rate")
}

data RateRow { currency: Name, from: Date, rate: Rate }

RateRow is csv.Csv

fn RateRow.of(cells: Cells) -> RateRow? {
  rate = try cells.positive<EightPlaces>(2)
  RateRow { currency: try cells.name(0), from: try cells.date(1), rate }
}

fn read_currencies(rates: Sheet, home: Str) -> List<Currency> {
  var quotes = Map<Text, Map<Int, Rate>>()
  quotes[home] = Map.of_pairs([(Int.min_value(), Rate(1))])
  rates.each_simple_row(RateRow.of, (row, place) => {
    if row.currency == home and row.rate != 1 {
      fail place.mistake("{home} is the home currency, so its rate has to be 1")
    }

    edit by_day = quotes.get_or_insert(row.currency, Map())
    day = row.from.day_number()
    if by_day.has(day) {
      fail place.mistake("{row.currency} already has a rate from {row.from}")
    }

    by_day[day] = row.rate
  })

  quotes.map((name, by_day) => {
    Currency { name, rates: Timeline.new(by_day.map((day, value) => Change { day, value })) }
  })
}

data PartRow { part: Name, supplier: Name, price: Factor, currency: Name }

PartRow is csv.Csv

fn PartRow.of(cells: Cells) -> PartRow? {
  PartRow {
    part: try cells.name(0),
    supplier: try cells.name(1),
    price: try cells.positive<SixPlaces>(2),
    currency: try cells.name(3),
  }
}

fn Catalog.read_parts(edit self, parts: Sheet) {
  parts.each_simple_row(PartRow.of, (row, place) => {
    if @part_names.number(row.part) < @parts.size {
      fail place.mistake("the part {row.part} is listed twice")
    }

    @parts.push(Part {
      supplier: u32(@suppliers.number(row.supplier)),
      price: row.price,
      currency: u32(@currency_named(row.currency, place)),
    })
  })
}

data DeclarationRow { part: Name, supplier: Name, origin: Origin, from: Date, until: Date }

DeclarationRow is csv.Csv

fn DeclarationRow.of(cells: Cells) -> DeclarationRow? {
  DeclarationRow {
    part: try cells.name(0),
    supplier: try cells.name(1),
    origin: try Origin.from_name(try cells.name(2)),
    from: try cells.date(3),
    until: try cells.date(4),
  }
}

fn Catalog.read_declarations(edit self, declared: Sheet) {
  var all = List<Declaration>(), numbers = List<u32>()
  declared.each_simple_row(DeclarationRow.of, (row, place) => {
    DeclarationRow { part, supplier, origin, from, until } = row
    number = @find_part(part) else fail place.mistake("{part} isn't a bought part")
    if until < from { fail place.mistake("the declaration ends before it starts") }
    numbers.push(u32(number))
    all.push(Declaration { supplier, origin, from, until })
  })

  by_part = Grouping.of(numbers, @parts.size)
  @histories.reserve_exact(@parts.size)
  var own = List<Declaration>()
  for number, part in @parts {
    own.clear()
    for position in by_part.members(number) { own.push(all[position]) }
    @histories.push(History.new(own, @suppliers.text(part.supplier)))
  }
}
