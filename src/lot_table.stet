// Writes the report's two tables of lots, as `unicode.format_table` would.
import unicode
import ./digits { Scraps, Words, zeros }
import ./factory { Factory }
import ./ladder { Direction, Step }
import ./phrases { Phrases }
import ./results { Assessments }
import ./rules { Method }
import ./shifts { Driver }
import ./spans { Spans }
import ./vectors { Count, Ints, lanes }
import ./wording { amount, percent }
import ./money

pub inline fn is_printable_ascii(text: [u8]) -> Bool {
  var others: u8 = 0
  for byte in text { others |= u8(Int(byte -% ' ' > '~' - ' ')) }
  others == 0
}

// A name as a table shows it, and the columns that it takes.
pub data Cell { text: Text, width: Int }

pub fn Cell.of(name: Str) -> Cell {
  if is_printable_ascii(name) { return Cell { text: name, width: name.size } }
  (shown, below) = unicode.format_table([[name, "|"], ["", "|"]], []).cut('\n')
  Cell { text: shown.trim_suffix("  |"), width: (below else "").size - "  |\n".size }
}

pub fn Cell.padded(self, width: Int) -> Text { @text + " ".repeat(width - @width) }

// What a table's lots come to, and what its columns have to hold.
pub data Extent {
  lots: Int = 0,
  duty: i128 = 0,
  name_width: Int = 0,
  methods: List<u8>,  // For each product, a bit for each method that one of its lots shows.
  least_percentage: Int = 0,
  most_percentage: Int = 0,
  margin: Int = 0,  // The furthest from 0.
  most_duty: Int = 0,
}

pub fn Extent.new(products: Size) -> Extent { Extent { methods: List.filled(products, 0) } }

pub fn Extent.add(edit self, other: Extent) {
  @lots += other.lots
  @duty += other.duty
  @name_width = max(@name_width, other.name_width)
  for product, edit bits in @methods { bits |= other.methods[product] }
  @least_percentage = min(@least_percentage, other.least_percentage)
  @most_percentage = max(@most_percentage, other.most_percentage)
  if other.margin.abs() > @margin.abs() { @margin = other.margin }
  @most_duty = max(@most_duty, other.most_duty)
}

pub type Table {
  pub readonly heading: Text,

  // Each width and phrase includes the two spaces between columns.
  pub readonly name_width: Int,
  percentage_width: Int,
  margin_width: Int,
  duty_width: Int,
  products: Phrases,    // By product and method, with the method.
  thresholds: Phrases,  // By product and method.
  shifts: Phrases,      // The first is for no shift.
  endings: Phrases,     // By the verdict at the tipping point.
}

// `titles` are for the method, the duty and the shift.
pub fn Table.new(plant: Factory, extent: Extent, titles: [Str; 3], reach: Step) -> Table {
  [method_title, duty_title, shift_title] = titles
  names = plant.products.map(product => Cell.of(product.name))
  var product_width = "product".size, method_width = method_title.size
  var threshold_width = "needed".size
  for product, bits in extent.methods {
    for method in Method.all {
      if (bits & (u8(1) << Int(method))) == 0 { continue }
      product_width = max(product_width, names[product].width)
      method_width = max(method_width, method.label.size)
      if plant.products[product].rule.threshold(method) == money.hundred_percent {
        threshold_width = "100.00%".size
      }
    }
  }

  var products = Phrases.new([]), thresholds = Phrases.new([]), phrase = ""
  labels = Method.all.map(method => method.label.pad_end(method_width))
  for number, product in plant.products {
    bits = extent.methods[number]
    name = if bits == 0 { "" } else { names[number].padded(product_width + 2) }
    for method in Method.all {
      phrase.clear()
      phrase.add("{name}{labels[Int(method)]}")
      products.push(phrase)
      thresholds.push(percent(product.rule.threshold(method) else 0).pad_start(2 + threshold_width))
    }
  }

  var moves: List<Text> = ["  {wording.tipping_point(plant.catalog, none, reach)}"]
  for number in 0..shifts.price_drivers.size + plant.catalog.currencies.size {
    driver = Cell.of(wording.driver_name(plant.catalog, Driver.numbered(number)))
    for direction in Direction.all { moves.push("  {driver.text} {direction.name} ") }
  }

  name_width = max("lot".size, extent.name_width) + 2
  percentage_width = 2 + max(
    "content".size,
    max(percent(extent.least_percentage).size, percent(extent.most_percentage).size),
  )
  margin_width = 2 + max("margin".size, amount(extent.margin).size)
  duty_width = 2 + max(duty_title.size, amount(extent.most_duty).size)
  Table {
    heading: [
      "lot".pad_end(name_width),
      "product".pad_end(product_width + 2),
      method_title.pad_end(method_width),
      "content".pad_start(percentage_width),
      "needed".pad_start(2 + threshold_width),
      "margin".pad_start(margin_width),
      duty_title.pad_start(duty_width),
      "  {shift_title}\n",
    ].join(""),
    name_width,
    percentage_width,
    margin_width,
    duty_width,
    products,
    thresholds,
    shifts: Phrases.new(moves),
    endings: Phrases.new(["\n"] + Method.all.map(method => ", by {method.label}\n")),
  }
}

// Lines in any order, and where each one starts. The last start is where the text ends.
pub data Lines { text: List<u8> = [], starts: List<Int> = [0] }

// More than a line's step takes, with the bytes that writing it spoils.
const line_room = 64

// The names are printable ASCII, unless they `are_padded` already.
pub inline fn Table.write(
  self,
  batch: Assessments,
  count: Count,
  names: [u8],
  runs: Spans,
  are_padded: Bool,
  edit lines: Lines,
) {
  percentages = Column.of_percentages(batch.percentages, batch.lack_percentages, @percentage_width)
  margins = Column.of_amounts(batch.margins, @margin_width)
  duties = Column.of_amounts(batch.duties, @duty_width)
  var steps = Scraps {}, products = [0; lanes], moves = [0; lanes], name_bytes = @name_width
  for k in 0..lanes {
    step = batch.tips.steps[k]
    steps.set(k, percentage(step), if step == 0 { 0 } else if step < 1000 { 5 } else { 6 })
    products[k] = 3 *% batch.products[k] +% batch.methods[k]
    moves[k] = if step == 0 { 0 } else { 1 +% batch.tips.shifts[k] }
    name_bytes = max(name_bytes, runs.ends[k] -% runs.starts[k])
  }

  var at = lines.starts[lines.starts.size - 1], ends = [0; lanes]
  longest = name_bytes
    + @products.longest
    + @percentage_width
    + @thresholds.longest
    + @margin_width
    + @duty_width
    + @shifts.longest
    + @endings.longest
    + line_room
  if lines.text.size < at + lanes * longest { lines.text.grow_to(at + lanes * longest, 0) }
  edit out = lines.text[..]
  for k in 0..count {
    spans.copy_run(edit out, at, names, runs.starts[k], runs.ends[k])
    name_end = at + (runs.ends[k] - runs.starts[k])
    at = if are_padded { name_end } else { at + @name_width }
    for blank in name_end..at by 8 { out.store_le64(blank, spaces) }

    @products.write(products[k], edit out, edit at)
    percentages.write(k, edit out, edit at)
    @thresholds.write(products[k], edit out, edit at)
    margins.write(k, edit out, edit at)
    duties.write(k, edit out, edit at)
    @shifts.write(moves[k], edit out, edit at)
    steps.write(k, edit out, edit at)
    @endings.write(batch.tips.verdicts[k], edit out, edit at)
    ends[k] = at
  }

  lines.starts.extend(ends[..count])
}

const spaces: u64 = 0x2020_2020_2020_2020

// Numbers that are aligned right. `words` has their last 8 characters first, and is enough for any
// Int.
type Column { words: [Words; 4] = [[spaces; lanes]; 4], width: Int }

inline fn Column.write(self, lane: Int, edit out: [u8], edit at: Int) {
  edit field = out[at..at + 32]
  width = @width & 31
  field.store_le64(0, @words[width / 8][lane] >> ((64 - 8 * width) & 63))
  for word in 0..3 {
    if width >= 8 * (word + 1) { field.store_le64(width - 8 * (word + 1), @words[word][lane]) }
  }

  at += width
}

// Keeps `size` characters of a number in one of its words, and puts a sign or spaces before them.
inline fn trimmed(word: u64, size: Int, is_negative: Bool) -> u64 {
  before = if is_negative & (size >= 0) { (spaces >> 8) | (u64('-') << 56) } else { spaces }
  bits = 8 * size.clamp(0, 7)
  if size >= 8 { word } else { (word & ~(u64.max_value() >> bits)) | (before >> bits) }
}

// A word has six digits, as in 1,234.56 or 1,234,56.
inline fn Column.of_amounts(cents: Ints, width: Int) -> Column {
  var column = Column { width }, rest = [0; lanes], carried = [0; lanes]
  for k in 0..lanes { rest[k] = max(cents[k], 0 -% cents[k]) }
  for word in 0..4 {
    if width - 2 <= 8 * word { break }
    higher = digits.divide(edit rest, 1_000_000)
    mark = if word == 0 { u64('.') } else { u64(',') }
    for k in 0..lanes {
      all = digits.eight_digits(rest[k]) | zeros
      text = ((all >> 16) & 0xff)
        | (u64(',') << 8)
        | ((all >> 8) & 0xff_ffff_0000)
        | (mark << 40)
        | (all & (0xffff << 48))
      count = max(digits.count(rest[k]), if word == 0 { 3 } else { 0 })
      marks = if count > 5 { 2 } else if count > 2 { 1 } else { 0 }
      size = if higher[k] > 0 { 8 } else { count + marks +% carried[k] }
      column.words[word][k] = trimmed(text, size, cents[k] < 0)
      carried[k] = size -% 8
    }

    rest = copy higher
  }

  column
}

// Six digits, as in 1234.56%.
inline fn percentage(basis_points: Int) -> u64 {
  all = digits.eight_digits(basis_points) | zeros
  ((all >> 16) & 0xffff_ffff) | (u64('.') << 32) | ((all >> 48) << 40) | (u64('%') << 56)
}

inline fn Column.of_percentages(basis_points: Ints, are_lacking: Ints, width: Int) -> Column {
  var column = Column { width }, rest = [0; lanes], carried = [0; lanes]
  for k in 0..lanes { rest[k] = max(basis_points[k], 0 -% basis_points[k]) }
  for word in 0..3 {
    if width - 2 <= 8 * word { break }
    higher = digits.divide(edit rest, if word == 0 { 1_000_000 } else { 100_000_000 })
    for k in 0..lanes {
      text = if word == 0 { percentage(rest[k]) } else { digits.eight_digits(rest[k]) | zeros }
      count = if word == 0 { max(digits.count(rest[k]), 3) + 2 } else { digits.count(rest[k]) }

      // A percentage that's lacking is just a minus sign.
      is_lacking = are_lacking[k] != 0
      size = if higher[k] > 0 {
        8
      } else {
        (if is_lacking { 0 } else { count }) +% carried[k]
      }

      column.words[word][k] = trimmed(text, size, (basis_points[k] < 0) | is_lacking)
      carried[k] = size -% 8
    }

    rest = copy higher
  }

  column
}
