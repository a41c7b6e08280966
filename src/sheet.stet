// Reads the rows of one CSV file, and says where a mistake is.
import csv

pub data Sheet { name: Text, text: Text }

// A line of a file.
pub data Place { file: Str, line: Int }

pub data Mistake { file: Text, line: Int, message: Text }

pub fn Place.mistake(self, message: Str) -> Mistake {
  Mistake { file: @file, line: @line, message }
}

pub fn Mistake.describe(self) -> Text { "{@file}, line {@line}: {@message}" }

pub type Name = Text where not it.is_empty(), "can't be blank"

// Calls `handle` with each row below the header, apart from the blank ones that spreadsheets leave.
pub fn Sheet.each_row<Row: csv.Csv + Owned>(self, handle: fn(Row, Place) fails Mistake) {
  var reader = csv.named_reader(@text, ',') catch e { fail @malformed(e) }
  reader.rename_columns(name => name.trim()) catch e { fail @malformed(e) }

  // Without this, a file that had lost its header would lose its first row too, unnoticed.
  for column in csv.column_names<Row>() {
    if not reader.names.has(column) {
      fail Place { file: @name, line: 1 }.mistake("the header has no column named {column}")
    }
  }

  while reader.next() catch e { fail @malformed(e) } {
    if reader.row.all(cell => cell.is_blank()) { continue }
    place = Place { file: @name, line: reader.line }
    row = reader.decode<Row>(csv.RecordOptions { trim_cells: true }) catch e {
      hint = if e.hint.is_empty() { "" } else { " ({e.hint})" }
      fail place.mistake("{e.column}: {e.message}{hint}")
    }

    handle(row, place)
  }
}

fn Sheet.malformed(self, error: csv.ParseError) -> Mistake {
  Place { file: @name, line: error.line }.mistake("{error.kind.message()}")
}
