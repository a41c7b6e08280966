// All that the customs staff have entered, checked and linked together.
import ./catalog { Catalog }
import ./lots { Lots }
import ./products { Product }
import ./sheet { Sheet }

pub data Factory { catalog: Catalog, products: List<Product>, lots: Lots }

// `read` returns the text of the file with that name.
pub fn Factory.load<E>(home_currency: Str, read: fn(Str) -> Text fails E) -> Factory {
  bought = Catalog.load(
    home_currency,
    open("rates.csv", read),
    open("parts.csv", read),
    open("declarations.csv", read),
  )

  made = products.load(open("rules.csv", read), open("parts_lists.csv", read), bought)
  produced = lots.read_plainly(open(lots.file_name, read), bought, made)
  Factory { catalog: bought, products: made, lots: produced }
}

fn open<E>(name: Str, read: fn(Str) -> Text fails E) -> Sheet { Sheet { name, text: read(name) } }
