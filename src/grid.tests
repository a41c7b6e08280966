import csv
import sim

fn cells_of(text: [u8], columns: Size) -> List<List<Text>>? {
  var grid = Grid.new(columns)
  if not grid.split(text) { return none }
  List.filled_by(grid.rows, row => List.filled_by(columns, column => {
    (start, end) = grid.cell(row, column)
    batch = grid.column(row / lanes * lanes, column)
    expect (batch.starts[row % lanes], batch.ends[row % lanes]) == (start, end)
    text[start..end].utf8_lossy()
  }))
}

test "simple text has the cells that the library finds" (rows: u8) {
  (columns, ending) = (2 + Sim.below(3), sim.one_of(["\n", "\r\n"]))
  var text = ""
  for _ in 0..=rows % 40 {
    cells = List.filled_by(columns, _ => sim.one_of(["", "", "a ", "ñ"]).repeat(Sim.below(40)))
    text.add("{cells.join(",")}{ending}")
  }

  expect cells_of(text, columns) == csv.rows(text, ',')
}

test "text that isn't simple is refused" {
  line = each("a,\"b\"\n", "a\n", "a,b,c\nd\n", "\n", "a,b\r\n", "a\r,b\r\n", "a,b")
  expect cells_of("x,y\n{line}", 2) is none
  expect cells_of([0xff, ',', '\n'], 2) is none
}
