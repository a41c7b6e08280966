// The example folder, for tests to load as it is or with changes.
import ./costing { Costing }
import ./factory { Factory }
import ./inputs { Inputs }
import ./lots { Lot, Lots }

pub const example_files = embed "../example/"

pub const lots_header = "lot,product,date,units,sale_value,sale_currency,own_cost,own_currency"

pub fn example_text(file: Str) -> Text {
  (_, bytes) = example_files.first_where(((name, _)) => name == file) else panic("no such file")
  bytes.utf8() else panic("the example is UTF-8")
}

// `file` returns the text of the one with that name.
pub fn factory_of(file: fn(Str) -> Text, block_size: Size = lots.usual_block_size) -> Factory {
  Factory.priced(inputs.load(file, block_size))
}

pub fn example() -> Inputs { inputs.load(example_text) }

pub fn example_with_lots(rows: Str) -> Factory {
  factory_of(file => if file == "lots.csv" { "{lots_header}\n{rows}" } else { example_text(file) })
}

pub fn cost(plant: Factory, lot: Lot) -> Costing {
  costing.cost(plant.catalog, plant.products[lot.product], lot)
}

pub fn all_lots(lots: Lots) -> List<Lot> {
  lots.blocks.flat_map(block => List.filled_by(block.rows.size, number => lots.lot(block, number)))
}

pub fn all_names(lots: Lots) -> List<Text> {
  lots.names.flat_map(names => List.filled_by(names.size(), number => "{names.at(number)}"))
}
