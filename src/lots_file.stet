// Reads one block of lots.csv, a batch of rows at a time. It only finds out that there's a mistake,
// and leaves it to `lots.read_plainly` to say which comes first.
import ./digits { zeros }
import ./grid { Grid }
import ./lots { Batch, Draft, LotRow }
import ./sheet { Header, Sheet }
import ./spans { Spans, Tails, last_bytes }
import ./vectors { Ints, lanes }

// Reads the lines that start at `from` or later, and before `to`. `read_at` fills a buffer from an
// offset in the file, and returns less than its size only at the end.
//
// A line break inside quotes may be taken for the end of a row. The text before it then has a quote
// that isn't closed, so that counts as a mistake too.
pub fn read_block<E>(
  header: Header,
  from: Size,
  to: Size,
  piece_size: Size,
  read_at: fn(Int, edit [u8]) -> Int fails E,
) -> Draft? {
  var draft = Draft {}, grid = Grid.new(header.columns), buffer = List.filled(piece_size, u8(0))
  var at = from - 1, is_first = true
  while at < to {
    var size = read_at(at, edit buffer)
    if size == 0 { break }
    if size < buffer.size and buffer[size - 1] != '\n' {
      if buffer[size - 1] == '\r' { return none }
      buffer[size] = '\n'
      size += 1
    }

    end = end_of_lines(buffer[..size], to - at) else {
      buffer.grow_by(buffer.size, 0)
      continue
    }

    start = if is_first { buffer.find_or_end('\n') + 1 } else { 0 }
    if start < end and not add_lines(edit draft, edit grid, header, buffer[start..end]) {
      return none
    }

    if is_first {
      expected = (to - at) * draft.rows.size / end * 51 / 50
      draft.names.expect_size(expected)
      draft.rows.expect_size(expected)
    }

    (at, is_first) = (at + end, false)
  }

  draft.products.close()
  draft.dates.close()
  draft
}

// The end of the last whole line that starts before `limit`.
fn end_of_lines(text: [u8], limit: Int) -> Int? {
  if limit <= text.size and text[limit - 1..].find('\n') is some(more) { return limit + more }
  (try text.find_last('\n')) + 1
}

fn add_lines(edit draft: Draft, edit grid: Grid, header: Header, lines: [u8]) -> Bool {
  var rest = lines
  if grid.split(lines) {
    done = add_simple_rows(edit draft, grid, header.positions, lines)
    if done == grid.rows { return true }
    rest = lines[grid.cell(done, 0).0..]
  }

  unusual = rest.utf8() else return false
  first_line = draft.line_count
  var is_sound = true
  Sheet { name: lots.file_name, text: "{header.line}{unusual}" }.each_row<LotRow>((row, place) => {
    if row.sale_value == 0 { is_sound = false }
    draft.add_row(row, first_line + place.line - 2)
  }) catch _ {
    return false
  }

  draft.line_count += rest.count(byte => byte == '\n')
  is_sound
}

// Stops at the first batch that has an unusual cell, and returns the number of rows before it.
simd fn add_simple_rows(edit draft: Draft, grid: Grid, positions: [Int], text: [u8]) -> Int {
  [lot, product, date, units, sale, sale_currency, own_cost, own_currency] =
    positions else panic("a header has a column for each field")
  for first in 0..grid.rows by lanes {
    names = grid.column(first, lot)
    counts = read_numbers(text, grid.column(first, units), false)
    sales = read_numbers(text, grid.column(first, sale), true)
    own_costs = read_numbers(text, grid.column(first, own_cost), true)

    var least = 0
    for k in 0..lanes {
      least = min(least, min(min(counts[k], sales[k]) - 1, own_costs[k]))
    }

    if least < 0 { return first }
    for k in 0..lanes {
      if not spans.is_trimmed(text, names.starts[k], names.ends[k]) { return first }
    }

    batch = Batch {
      products: draft.products.numbers(text, grid.column(first, product)) else return first,
      dates: draft.dates.numbers(text, grid.column(first, date)) else return first,
      units: counts,
      sales,
      sale_currencies: draft.currencies.numbers(text, grid.column(first, sale_currency))
        else return first,
      own_costs,
      own_currencies: draft.currencies.numbers(text, grid.column(first, own_currency))
        else return first,
      skipped_lines: [draft.line_count - draft.rows.size; lanes],
    }

    count = min(lanes, grid.rows - first)
    draft.names.push(text, names, count)
    draft.add_batch(batch, count)
    draft.line_count += count
  }

  grid.rows
}

// What a point becomes when each digit is turned into its value.
const point: u64 = 0x1e

// Reads whole numbers, or amounts with up to two places as hundredths. A lane gets -1 if its cell
// is anything else, or has more than 16 bytes.
inline fn read_numbers(text: [u8], cells: Spans, is_amount: Bool) -> Ints {
  Tails { fronts, backs, sizes } = cells.tails(text)
  var numbers = [0; lanes]
  for k in 0..lanes {
    size = sizes[k]
    front = last_bytes(fronts[k] ^ zeros, size -% 8)
    back = last_bytes(backs[k] ^ zeros, size)

    has_two_places = is_amount & (((back >> 40) & 0xff) == point) & (size > 3)
    has_one_place = is_amount & (((back >> 48) & 0xff) == point) & (size > 2)
    digits = if has_two_places {
      without_byte(back, 5)
    } else if has_one_place {
      without_byte(back, 6)
    } else {
      back
    }

    front_scale: u32 = if not is_amount {
      100_000_000
    } else if has_two_places {
      1_000_000
    } else if has_one_place {
      10_000_000
    } else {
      1_000_000_000
    }

    back_scale: u32 = if has_two_places or not is_amount {
      1
    } else if has_one_place {
      10
    } else {
      100
    }

    number = eight_digits(front) * front_scale * (if is_amount { 10 } else { 1 })
      + eight_digits(digits) * back_scale
    is_valid = (size >= 1) & (size <= 16) & ((above_nine(front) | above_nine(digits)) == 0)
    numbers[k] = if is_valid { Int(number) } else { -1 }
  }

  numbers
}

// The bytes before it move up, which leaves a leading zero.
inline fn without_byte(word: u64, position: Int) -> u64 {
  before = (u64(1) << (8 * position)) - 1
  (word & (~before <<% 8)) | ((word & before) << 8)
}

// Isn't 0 if any byte is above 9.
inline fn above_nine(word: u64) -> u64 {
  ((word +% 0x7676_7676_7676_7676) | word) & 0x8080_8080_8080_8080
}

// Joins the digits in pairs, then in fours, and then all eight. The first is the lowest byte.
inline fn eight_digits(digits: u64) -> u64 {
  pairs = (digits *% 10 +% (digits >> 8)) & 0x007f_007f_007f_007f
  fours = (pairs *% 100 +% (pairs >> 16)) & 0x0000_3fff_0000_3fff
  (fours & 0x3fff) * 10_000 + (fours >> 32)
}
