// Reads the rows of one CSV file, and says where a mistake is.
import csv
import time { Date }
import ./grid { Grid }
import ./spans

pub data Sheet { name: Text, text: Text }

// A line of a file.
pub data Place { file: Str, line: Int }

pub data Mistake { file: Text, line: Int, message: Text }

pub fn Place.mistake(self, message: Str) -> Mistake {
  Mistake { file: @file, line: @line, message }
}

pub fn Mistake.describe(self) -> Text { "{@file}, line {@line}: {@message}" }

pub type Name = Text where not it.is_empty(), "can't be blank"

// Calls `handle` with each row below the header, apart from the blank ones that spreadsheets leave.
// `skipped` is how many lines have been cut out of the text, just below the header. The file
// may lack the `optional` columns, and `hints` has what to add to a mistake in some columns.
pub fn Sheet.each_row<Row: csv.Csv + Owned>(
  self,
  skipped: Int = 0,
  optional: [Str] = [],
  hints: Map<Text, Text> = Map(),
  handle: fn(Row, Place) fails Mistake,
) {
  var reader = @reader<Row>(optional)
  options = csv.RecordOptions { trim_cells: true, allow_missing: optional }
  while reader.next() catch e { fail @malformed(e, skipped) } {
    if reader.row.all(cell => cell.is_blank()) { continue }
    place = Place { file: @name, line: reader.line + skipped }
    row = reader.decode<Row>(options) catch e {
      hint = hints.get(e.column) else e.hint
      aside = if hint.is_empty() { "" } else { " ({hint})" }
      fail place.mistake("{e.column}: {e.message}{aside}")
    }

    handle(row, place)
  }
}

// Returns false if the header has a mistake.
pub fn Sheet.has_column(self, column: Str) -> Bool {
  reader = csv.named_reader(@text, ',') catch _ { return false }
  reader.names.any(name => name.trim() == column)
}

fn Sheet.reader<Row: csv.Csv>(self, optional: [Str]) -> csv.Reader {
  var reader = csv.named_reader(@text, ',') catch e { fail @malformed(e, 0) }
  reader.rename_columns(name => name.trim()) catch e { fail @malformed(e, 0) }

  // Without this, a file that had lost its header would lose its first row too, unnoticed.
  for column in csv.column_names<Row>() {
    if not reader.names.has(column) and not optional.has(column) {
      fail Place { file: @name, line: 1 }.mistake("the header has no column named {column}")
    }
  }

  reader
}

fn Sheet.malformed(self, error: csv.ParseError, skipped: Int) -> Mistake {
  Place { file: @name, line: error.line + skipped }.mistake("{error.kind.message()}")
}

// `positions` has the column of each of a row's fields, or -1 if the file lacks it.
pub data Header { line: Text, columns: Size, positions: List<Int> }

// Returns none unless the text's first line is a whole header, with no mistake.
pub fn Header.of<Row: csv.Csv>(text: [u8], optional: [Str] = []) -> Header? {
  first = Sheet { name: "", text: try text[..(try text.find('\n')) + 1].utf8() }
  reader = first.reader<Row>(optional) catch _ { return none }
  positions = csv.column_names<Row>().map(name => Int(reader.names.find(name) else -1))
  Header { line: first.text, columns: reader.names.size, positions }
}

// The text is read in pieces of this size, which stay in the processor's cache.
pub const piece_bytes = 64 << 10

// Does what `each_row` does, several times as fast. `read` builds a row from cells that are written
// in the usual way. Once it returns none, the library reads the rest.
pub fn Sheet.each_simple_row<Row: csv.Csv + Owned>(
  self,
  read: fn(Cells) -> Row?,
  optional: [Str] = [],
  handle: fn(Row, Place) fails Mistake,
) {
  header = Header.of<Row>(@text, optional) else return @each_row<Row>(0, optional, handle)
  var grid = Grid.new(header.columns), rest = @text.bytes[header.line.size..], done = 0
  loop {
    end = (rest.first_items(piece_bytes).find_last('\n') else break) + 1
    lines = rest[..end].utf8() else panic("it's cut after line feeds")
    if not grid.split(lines) { break }

    var row = 0
    while row < grid.rows
        and read(Cells { lines, grid, row, positions: header.positions }) is some(found) {
      handle(found, Place { file: @name, line: done + 2 })
      row += 1
      done += 1
    }

    if row < grid.rows {
      rest = rest[grid.cell(row, 0).0..]
      break
    }

    rest = rest[end..]
  }

  if rest.is_empty() { return }
  Sheet { name: @name, text: "{header.line}{rest.utf8_lossy()}" }.each_row<Row>(
    done, optional, handle,
  )
}

// The cells of one row, by the numbers of its fields. Each method returns none if the library has
// to decide what the cell means.
pub type Cells { lines: Str, grid: read Grid, row: Int, positions: [Int] }

pub inline fn Cells.name(self, field: Int) -> Str? {
  (start, end) = @grid.cell(@row, @positions[field])
  if spans.is_trimmed(@lines, start, end) { @lines.slice(start, end) } else { none }
}

// Returns true if the cell has nothing in it, or the file lacks that optional column.
pub inline fn Cells.is_empty(self, field: Int) -> Bool {
  if @positions[field] < 0 { return true }
  (start, end) = @grid.cell(@row, @positions[field])
  start == end
}

pub fn Cells.date(self, field: Int) -> Date? { Date.parse(try @name(field)) }

// A number above 0.
pub fn Cells.positive<Number: Decimal>(self, field: Int) -> Number? {
  (whole, after_point) = (try @name(field)).cut('.')
  fraction = after_point else "0"
  if whole.size + Number.places > 18 or fraction.size > Number.places { return none }
  units = (try whole.parse_digits(10)) * powers_of_ten[Number.places]
    + (try fraction.parse_digits(10)) * powers_of_ten[Number.places - fraction.size]
  if units > 0 { Number.units(units) } else { none }
}

const powers_of_ten: List<Int> = List.filled_by(19, power => 10.pow(power))
