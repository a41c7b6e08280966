import sim
import ./spellings

data Stock { part: Name, count: u8 }

Stock is csv.Csv

fn read_stock(text: Str) -> Text {
  var rows = List<Text>()
  Sheet { name: "stock.csv", text }.each_row<Stock>((row, place) => {
    rows.push("{place.line}: {row.count} {row.part}")
  }) catch mistake {
    return mistake.describe()
  }

  rows.join("; ")
}

test "a sheet is read as a spreadsheet writes it" {
  expect read_stock("\u{feff}count, note, part\r\n1,, nut \r\n,,\r\n\r\n2,x,\"bolt, M6\"\r\n")
    == "2: 1 nut; 5: 2 bolt, M6"
  expect read_stock("part,count\n") == ""
}

test "a mistake names its file and line" {
  expect read_stock("") == "stock.csv, line 1: the header has no column named part"
  expect read_stock("nut,1\n") == "stock.csv, line 1: the header has no column named part"
  expect read_stock("part,count\nnut,1\n ,2\n") == "stock.csv, line 3: part: can't be blank"
  expect read_stock("part,count\nnut,many\n") == "stock.csv, line 2: count: must be a whole number"
  expect read_stock("part,count\nnut,1,000\n")
    == "stock.csv, line 2: a row has a different number of cells than the header"
}

type TwoPlaces = Decimal(2)

data Delivery { part: Name, price: TwoPlaces, date: Date, fee: TwoPlaces? }

Delivery is csv.Csv

fn Delivery.of(cells: Cells) -> Delivery? {
  price = try cells.positive<TwoPlaces>(1)
  fee = if cells.is_empty(3) { none } else { some(try cells.positive<TwoPlaces>(3)) }
  Delivery { part: try cells.name(0), price, date: try cells.date(2), fee }
}

fn read_deliveries(text: Str, is_simple: Bool) -> Text {
  deliveries = Sheet { name: "deliveries.csv", text }
  var rows = ""
  {
    if is_simple {
      deliveries.each_simple_row(
        Delivery.of,
        ["fee"],
        (row, place) => rows.add("{place.line}: {row}; "),
      )
    } else {
      deliveries.each_row<Delivery>(0, ["fee"], (row, place) => rows.add("{place.line}: {row}; "))
    }
  } catch mistake {
    rows.add(mistake.describe())
  }

  rows
}

test "the quick reader finds the same rows and mistakes as the library" (_run: u32) {
  var columns: List<(Str, spellings.Kind)> = [("part", :name), ("price", :amount), ("date", :date)]
  if Sim.below(2) == 0 { columns.push(("fee", :amount)) }
  text = spellings.any_sheet(columns, Sim.below(6))
  expect read_deliveries(text, true) == read_deliveries(text, false)
}

test "an optional column may be blank or absent" {
  (is_simple, row) = (each(false, true), "nut,1,2026-03-02")
  absent = read_deliveries("part,price,date\n{row}\n", is_simple)
  expect absent.contains("fee: none")
  expect read_deliveries("fee,part,price,date\n{each("", " ")},{row}\n", is_simple) == absent
  expect read_deliveries("part,price,date,fee\n{row},2.5\n", is_simple).contains("2.50")
}

test "a column is found as the reader finds it" {
  stock = Sheet { name: "stock.csv", text: "\u{feff}count,\"a\nnote\", part \nfee,,nut" }
  expect ["count", "part", "fee"].map(column => stock.has_column(column)) == [true, true, false]
}
