// The production lots. They're packed in blocks, each of which is read and judged by one core.
import csv
import time { Date }
import ./catalog { Catalog }
import ./money { Hundredths }
import ./names { Names }
import ./packed { Packed }
import ./products { UnpricedProduct }
import ./sheet { Name, Place, Sheet }
import ./spans { Spans }
import ./vectors { Count, Ints, Lane, lanes, looked_up }
import ./vocabulary { Vocabulary }

pub const file_name = "lots.csv"

pub type Money = Hundredths where it >= 0, "can't be negative"
pub type Units = Int where it >= 1, "must be at least 1"
pub data Amount { value: Money, currency: Size }

// `sale` and `own_cost` are for the whole lot.
pub data Lot { line: Int, product: Size, date: Date, units: Units, sale: Amount, own_cost: Amount }

pub fn Lot.place(self) -> Place { Place { file: file_name, line: @line } }

// A lot in each lane. Dates are positions in `Lots.dates`, and amounts are in hundredths.
pub data Batch {
  products: Ints,
  dates: Ints,
  units: Ints,
  sales: Ints,
  sale_currencies: Ints,
  own_costs: Ints,
  own_currencies: Ints,
  skipped_lines: Ints,  // How many of the block's earlier lines don't start a lot.
}

// The lane has the lot's units and amounts.
pub spec fn Batch.has(self, k: Lane, lot: Lot) -> Bool {
  @units[k] == lot.units
    and @sales[k] == lot.sale.value.units
    and @sale_currencies[k] == lot.sale.currency
    and @own_costs[k] == lot.own_cost.value.units
    and @own_currencies[k] == lot.own_cost.currency
}

// The rows number their products, dates and currencies in the block's own way. The lists give the
// factory's number for each.
pub data Block {
  rows: Packed<8>,
  first_line: Int,
  products: List<Int>,
  dates: List<Int>,
  currencies: List<Int>,
}

pub inline fn Block.batch(self, numbers: Ints) -> Batch {
  [products, dates, units, sales, sale_currencies, own_costs, own_currencies, skipped_lines] =
    @rows.rows(numbers)
  Batch {
    products: looked_up(products, @products),
    dates: looked_up(dates, @dates),
    units,
    sales,
    sale_currencies: looked_up(sale_currencies, @currencies),
    own_costs,
    own_currencies: looked_up(own_currencies, @currencies),
    skipped_lines,
  }
}

// Notes that a block has these products or currencies.
pub fn mark(numbers: [Int], edit is_used: [Bool]) {
  claim every number in numbers { is_used.get(number) == true }
  claim every number, was_used in old is_used { is_used[number] or not was_used }
  claim every number, is_marked in is_used {
    if is_marked { (old is_used)[number] or numbers.has(number) }
  }

  for number in numbers { is_used[number] = true }
}

// In the order of the file. `names` has an item for each block.
pub data Lots { names: List<Names>, blocks: List<Block>, dates: List<Date> = [] }

pub fn Lots.lot(self, block: Block, number: Size) -> Lot {
  batch = block.batch([number; lanes])
  Lot {
    line: block.first_line + number + batch.skipped_lines[0],
    product: batch.products[0],
    date: @dates[batch.dates[0]],
    units: batch.units[0],
    sale: Amount { value: Hundredths.units(batch.sales[0]), currency: batch.sale_currencies[0] },
    own_cost: Amount {
      value: Hundredths.units(batch.own_costs[0]),
      currency: batch.own_currencies[0],
    },
  }
}

pub fn Lots.named(self, name: Str) -> Lot? {
  for number, block in @blocks {
    if @names[number].find(name) is some(lot) { return @lot(block, lot) }
  }

  none
}

// A block that's being read, and isn't yet linked to the other files.
pub data Draft {
  names: Names = Names.new(),
  rows: Packed<8> = Packed.new(),
  line_count: Int = 0,
  products: Vocabulary = Vocabulary.new(),
  dates: Vocabulary = Vocabulary.new(),
  currencies: Vocabulary = Vocabulary.new(),
}

pub inline fn Draft.add_batch(edit self, batch: Batch, count: Count) {
  Batch {
    products,
    dates,
    units,
    sales,
    sale_currencies,
    own_costs,
    own_currencies,
    skipped_lines,
  } = batch

  @rows.push(
    [products, dates, units, sales, sale_currencies, own_costs, own_currencies, skipped_lines],
    count,
  )
}

pub data LotRow {
  lot: Name,
  product: Name,
  date: Date,
  units: Units,
  sale_value: Money,
  sale_currency: Name,
  own_cost: Money,
  own_currency: Name,
}

LotRow is csv.Csv

// `line` counts from 0 at the block's first.
pub fn Draft.add_row(edit self, row: LotRow, line: Int) {
  @names.push(row.lot, Spans.whole(row.lot), 1)
  batch = Batch {
    products: [@products.number(row.product); lanes],
    dates: [@dates.number("{row.date}"); lanes],
    units: [row.units; lanes],
    sales: [row.sale_value.units; lanes],
    sale_currencies: [@currencies.number(row.sale_currency); lanes],
    own_costs: [row.own_cost.units; lanes],
    own_currencies: [@currencies.number(row.own_currency); lanes],
    skipped_lines: [line - @rows.size; lanes],
  }

  @add_batch(batch, 1)
}

// Takes the drafts of all the lines after the first. Returns none if one has a word that isn't a
// product, a date or a currency.
pub fn link(take drafts: List<Draft>, bought: Catalog, made: [UnpricedProduct]) -> Lots? {
  product_numbers = numbers_of(made)
  var lots = Lots { names: [], blocks: [] }, first_line = 2, all_dates = Vocabulary.new()
  for draft in take drafts {
    Draft { names, rows, line_count, products, dates, currencies } = take draft
    lots.names.push(names)
    lots.blocks.push(Block {
      rows,
      first_line,
      products: try meanings(products, name => some(Int(try product_numbers.find(name)))),
      dates: try meanings(dates, text => some(Int(all_dates.number(text)))),
      currencies: try meanings(currencies, name => some(Int(try bought.find_currency(name)))),
    })

    first_line += line_count
  }

  lots.dates = try meanings(all_dates, text => Date.parse(text))
  lots
}

fn numbers_of(made: [UnpricedProduct]) -> Vocabulary {
  var numbers = Vocabulary.new()
  for product in made { _ = numbers.number(product.name) }
  numbers
}

fn meanings<T>(words: Vocabulary, meaning: fn(Str) -> T?) -> List<T>? {
  var found = List<T>()
  for number in 0..words.size() { found.push(try meaning(words.text(number))) }

  found
}

pub const usual_block_size = 32_768

// Reads a row at a time, and fails with the first mistake.
pub fn read_plainly(
  lots_sheet: Sheet,
  bought: Catalog,
  made: [UnpricedProduct],
  block_size: Size = usual_block_size,
) -> Lots {
  product_numbers = numbers_of(made)
  var drafts: List<Draft> = [Draft {}], first_line = 2, seen = Set<Text>()
  lots_sheet.each_row<LotRow>((row, place) => {
    if seen.has(row.lot) { fail place.mistake("the lot {row.lot} is listed twice") }
    seen.add(row.lot)

    if product_numbers.find(row.product) is none { fail place.mistake("{row.product} has no rule") }
    if row.sale_value == 0 { fail place.mistake("sale_value: must be above 0") }
    _ = bought.currency_named(row.sale_currency, place)
    _ = bought.currency_named(row.own_currency, place)

    edit draft = drafts[drafts.size - 1]
    draft.add_row(row, place.line - first_line)
    if draft.rows.size == block_size {
      draft.line_count = place.line + 1 - first_line
      first_line = place.line + 1
      drafts.push(Draft {})
    }
  })

  link(drafts, bought, made) else panic("every row was checked")
}
