// Finds the cells of simple CSV, 64 bytes at a time. Anything else is left to the csv library.
import masks
import ./spans { Spans }
import ./vectors { lanes }

pub type Grid {
  pub readonly rows: Size = 0,
  columns: Size,
  has_carriage_returns: Bool = false,
  starts: List<u32> = [0],  // Where each cell starts, and then where the text ends.
}

pub fn Grid.new(columns: Size) -> Grid { Grid { columns } }

// Returns false unless the text is UTF-8 with no quotes, each line has a cell for each column, and
// the lines all end in LF or all in CR LF.
pub simd fn Grid.split(edit self, text: [u8]) -> Bool {
  if not text.ends_with("\n") or u32.of(text.size + 128) is none { return false }

  var tally = Tally {}, at = 0
  while at + 64 <= text.size {
    @scan(text[at..at + 64], at, edit tally)
    at += 64
  }

  var rest = [u8(0); 64]
  rest[..text.size - at].copy_from(text[at..])
  @scan(rest, at, edit tally)

  (@rows, @has_carriage_returns) = (tally.line_feeds, tally.carriage_returns > 0)
  if tally.quotes != 0 or @rows.checked_mul(@columns) != tally.cells { return false }
  if @has_carriage_returns and tally.carriage_returns != @rows { return false }
  for row in 1..=@rows {
    end = Int(@starts[row * @columns])
    if text[end - 1] != '\n' { return false }
    if @has_carriage_returns and text.get(end - 2) != '\r' { return false }
  }

  tally.high_bytes == 0 or text.utf8() is not none
}

data Tally {
  cells: Int = 0,
  line_feeds: Int = 0,
  carriage_returns: Int = 0,
  quotes: u64 = 0,
  high_bytes: u64 = 0,
}

inline fn Grid.scan(edit self, bytes: [u8], at: Int, edit tally: Tally) {
  require bytes.size == 64

  line_feeds = masks.bitmask_x64(k => bytes[k] == '\n')
  var ends = line_feeds | masks.bitmask_x64(k => bytes[k] == ',')
  tally.line_feeds += line_feeds.count_ones()
  tally.carriage_returns += masks.bitmask_x64(k => bytes[k] == '\r').count_ones()
  tally.quotes |= masks.bitmask_x64(k => bytes[k] == '"')
  tally.high_bytes |= masks.bitmask_x64(k => bytes[k] >= 128)

  if @starts.size < tally.cells + 128 { @starts.grow_to(tally.cells + 1024, 0) }
  var next = tally.cells + 1
  tally.cells += ends.count_ones()

  // Storing a few too many saves a branch for each cell.
  while ends != 0 {
    edit starts = @starts[next..next + 10]
    for k in 0..10 {
      starts[k] = u32(at + 1 + masks.first_set_bit(ends))
      ends = masks.clear_first_set_bit(ends)
    }

    next += 10
  }
}

// Where a cell starts and ends.
pub inline fn Grid.cell(self, row: Int, column: Int) -> (Int, Int) {
  cell = row * @columns + column
  (@starts[cell], Int(@starts[cell + 1]) - @bytes_after(column))
}

// One column of the batch of rows that starts with `first`.
pub inline fn Grid.column(self, first: Int, column: Int) -> Spans {
  var cells = Spans { starts: [0; lanes], ends: [0; lanes] }, cell = first * @columns + column
  last = (@rows - 1) * @columns + column
  after = @bytes_after(column)
  for k in 0..lanes {
    (cells.starts[k], cells.ends[k]) = (@starts[cell], Int(@starts[cell + 1]) - after)
    cell = min(cell + @columns, last)
  }

  cells
}

inline fn Grid.bytes_after(self, column: Int) -> Int {
  1 + Int(@has_carriage_returns and column == @columns - 1)
}
