// All that the customs staff have entered, checked and linked together.
import csv
import time { Date }
import ./catalog { Catalog }
import ./money { Hundredths }
import ./products { Product }
import ./sheet { Name, Place, Sheet }

pub type Money = Hundredths where it >= 0, "can't be negative"
pub data Amount { value: Money, currency: Size }

// `sale` and `own_cost` are for the whole lot.
pub data Lot {
  name: Text,
  line: Int,
  product: Size,
  date: Date,
  units: Units,
  sale: Amount,
  own_cost: Amount,
}

pub type Units = Int where it >= 1, "must be at least 1"

pub data Factory { catalog: Catalog, products: List<Product>, lots: List<Lot> }

const lots_file = "lots.csv"

// `read` returns the text of the file with that name.
pub fn Factory.load<E>(home_currency: Str, read: fn(Str) -> Text fails E) -> Factory {
  bought = Catalog.load(
    home_currency,
    open("rates.csv", read),
    open("parts.csv", read),
    open("declarations.csv", read),
  )

  made = products.load(open("rules.csv", read), open("parts_lists.csv", read), bought)
  lots = read_lots(open(lots_file, read), bought, made)
  Factory { catalog: bought, products: made, lots }
}

fn open<E>(name: Str, read: fn(Str) -> Text fails E) -> Sheet { Sheet { name, text: read(name) } }

pub fn Lot.place(self) -> Place { Place { file: lots_file, line: @line } }

data LotRow {
  lot: Name,
  product: Name,
  date: Date,
  units: Units,
  sale_value: Money,
  sale_currency: Name,
  own_cost: Money,
  own_currency: Name,
}

LotRow is csv.Csv

fn read_lots(lots_sheet: Sheet, bought: Catalog, made: [Product]) -> List<Lot> {
  var product_numbers = Map<Str, Size>()
  for number, product in made { product_numbers[product.name] = number }

  var lots = List<Lot>(), seen = Set<Text>()
  lots_sheet.each_row<LotRow>((row, place) => {
    if seen.has(row.lot) { fail place.mistake("the lot {row.lot} is listed twice") }
    seen.add(row.lot)

    product = product_numbers.get(row.product) else fail place.mistake("{row.product} has no rule")
    if row.sale_value == 0 { fail place.mistake("sale_value: must be above 0") }
    lots.push(Lot {
      name: row.lot,
      line: place.line,
      product,
      date: row.date,
      units: row.units,
      sale: Amount {
        value: row.sale_value,
        currency: bought.currency_named(row.sale_currency, place),
      },
      own_cost: Amount {
        value: row.own_cost,
        currency: bought.currency_named(row.own_currency, place),
      },
    })
  })

  lots
}
