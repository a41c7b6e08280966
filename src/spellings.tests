// Random CSV files, in which a few cells and lines are unusual or wrong.
import sim

pub type Kind = name | product | currency | date | count | amount

pub fn any_sheet(take columns: List<(Str, Kind)>, rows: Int) -> Text {
  if Sim.below(3) == 0 { columns.push(("note", :name)) }
  columns.rotate_left(Sim.below(columns.size))
  ending = sim.one_of(["\n", "\r\n"])
  start = sim.one_of(["", "", "", "", "\u{feff}", " ", "\n"])
  var text = "{start}{columns.map(column => column.0).join(",")}"
  for row in 0..rows {
    odd = Sim.below(rows * columns.size)
    cells = List.filled_by(columns.size, column => {
      usual = usual_cell(columns[column].1, row)
      if column == odd { odd_cell(columns[column].1, usual) } else { usual }
    })

    if Sim.below(4 * rows) == 0 { text.add(sim.one_of(["\n", "\r", "\n,,", ","])) }
    text.add("{ending}{cells.join(",")}")
  }

  "{text}{sim.one_of([ending, ending, ending, "", "", "\r"])}"
}

fn digits(count: Int) -> Text { List.filled_by(count, _ => "{Sim.below(10)}").join("") }

fn usual_cell(kind: Kind, row: Int) -> Text {
  match kind {
    :name => "{sim.one_of(["", "L", "lô ", "a rather long name of "])}{row}"
    :product => sim.one_of(["fan", "pump", "harness"])
    :currency => sim.one_of(["USD", "MXN", "EUR"])
    :date => "2026-0{1 + Sim.below(9)}-1{digits(1)}"
    :count => "1{digits(Sim.below(16))}"
    :amount => "1{digits(Sim.below(13))}{sim.one_of(["", ".{digits(1)}", ".{digits(2)}"])}"
  }
}

fn odd_cell(kind: Kind, usual: Str) -> Text {
  if Sim.below(2) == 0 {
    (before, after) = sim.one_of([
      (" ", ""),
      ("", "\t"),
      ("\"", "\""),
      ("\"", "\n,\""),
      ("\"", ""),
      ("\u{feff}", ""),
      ("", "\u{c}"),
    ])
    return "{before}{usual}{after}"
  }

  match kind {
    :name | :product | :currency => sim.one_of(["", " ", "L0", "0", "usd"])
    :date => sim.one_of([
      "", "2026-02-30", "2026-3-02", "20260302", "2026/03/02", "0000-01-01", "2026-03-02T00:00:00Z",
    ])
    :count | :amount => sim.one_of([
      "", "0", "0.00", "007", "-1", "+1", ".5", ".55", "5.", "5.0", "5.000", "5.001", "1e3",
      "1.2.3", "1..3", "1_0", "1:0", "1/0", "½", "12345678901234567", "9223372036854775807",
      "99999999999999999999",
    ])
  }
}
