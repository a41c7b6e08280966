import ./lots { Amount }
import ./samples

// Reads the files plainly, with no disk. `file` returns the text of the one with that name.
pub fn load(file: fn(Str) -> Text, block_size: Size = lots.usual_block_size) -> Inputs {
  var entered = Inputs.without_lots("USD", file)
  entered.lots =
    lots.read_plainly(open(lots.file_name, file), entered.catalog, entered.products, block_size)
  entered
}

fn mistake_in(rows: Str) -> Text {
  _ = samples.example_with_lots(rows) catch mistake { return mistake.describe() }
  "none"
}

test "a lot is linked to its product and currencies" {
  example = samples.example()
  lot = example.lots.named("P-201") else panic("the example has it")
  expect (lot.line, lot.units) == (5, 800)
  expect example.products[lot.product].name == "pump"
  expect lot.sale == Amount { value: 52_800, currency: catalog.home_currency }
  expect example.catalog.currencies[lot.own_cost.currency].name == "MXN"
}

test "mistakes in the lots" {
  good = "A,fan,2026-03-02,1,36,USD,0,MXN"
  expect mistake_in(good) == "none"
  expect mistake_in("{good}\n{good}") == "lots.csv, line 3: the lot A is listed twice"
  expect mistake_in(good.replace("fan", "motor")) == "lots.csv, line 2: motor has no rule"
  expect mistake_in(good.replace(",1,", ",0,")) == "lots.csv, line 2: units: must be at least 1"
  expect mistake_in(good.replace("36", "0")) == "lots.csv, line 2: sale_value: must be above 0"
  expect mistake_in(good.replace(",0,", ",-1,")) == "lots.csv, line 2: own_cost: can't be negative"
  expect mistake_in(good.replace("USD", "usd"))
    == "lots.csv, line 2: the currency usd has no exchange rate"
  expect mistake_in(good.replace("03-02", "02-30"))
    == "lots.csv, line 2: date: must be a date, such as 2026-01-02"
}

test "a currency that only a lot is in, or a list that's only a component, counts as used" {
  files = Map.of_pairs([
    ("rates.csv", "JPY,2026-01-01,0.0067\nGBP,2026-01-01,1.3\nGBP,2026-07-01,1.4\n"),
    ("lots.csv", each("A,fan,2026-03-02,1,36,JPY,0,USD", "A,fan,2026-03-02,1,36,USD,1,JPY")),
    ("parts_lists.csv", "kit,screw,4\nspares,kit,1\nspares,motor,1\n"),
  ])

  entered = load(file => "{samples.example_text(file)}{files.get(file) else ""}")
  expect entered.unused_names().map(unused => (unused.file[..], unused.line))
    == [("rates.csv", 8), ("parts_lists.csv", 18)]
}
