// Every lot's result as CSV, in the order of lots.csv.
import ./digits { Scraps, zeros }
import ./doubts { Doubts }
import ./escaping { escaped }
import ./factory { Factory }
import ./ladder { Step }
import ./names { Names }
import ./phrases { Phrases }
import ./recipe
import ./results { Assessments, Results }
import ./rules { Method }
import ./shifts { Driver }
import ./spans
import ./vectors { Ints, lanes }
import ./wording
import ./money

// Some of a block's lots.
data Piece { block: Size, first: Size, end: Size }

pub type Export {
  pub readonly doubts: Doubts?,
  names: List<Names>,  // As they're written.
  results: List<Results>,
  pieces: List<Piece>,

  // Each of these has the commas around it, and a sign that follows.
  products: Phrases,
  verdicts: Phrases,    // By method, whether the lot fails, and whether its percentage is negative.
  thresholds: Phrases,  // By product, method and whether the lot fails.
  drivers: Phrases,     // The first is for no shift.
}

pub fn Export.new(take plant: Factory, reach: Step, piece_lots: Size = 2048) -> Export {
  found = results.assess_all(edit plant, reach)
  doubtful = doubts.of_blocks(plant.lots.names, found.doubtful)
  var names = plant.lots.names.take(), pieces = List<Piece>()
  names.parallel_each((_, edit block) => escaping.escape_all(edit block))

  for block, each in found.results {
    for first in 0..each.size() by piece_lots {
      pieces.push(Piece { block, first, end: min(first + piece_lots, each.size()) })
    }
  }

  var verdicts = List<Text>(), thresholds = List<Text>(), drivers: List<Text> = [",,"]
  for method in Method.all {
    for verdict in ["qualifies", "fails"] { add_signed(edit verdicts, "{verdict},{method.name},") }
  }

  for product in plant.products {
    for method in Method.all {
      add_signed(
        edit thresholds,
        ",{money.Hundredths.units(product.rule.threshold(method) else 0)},",
      )
    }
  }

  for number in 0..shifts.price_drivers.size + plant.catalog.currencies.size {
    add_signed(
      edit drivers,
      ",{escaped(wording.driver_name(plant.catalog, Driver.numbered(number)))},",
    )
  }

  Export {
    doubts: doubtful,
    names,
    results: found.results,
    pieces,
    products: Phrases.new(plant.products.map(product => ",{escaped(product.name)},")),
    verdicts: Phrases.new(verdicts),
    thresholds: Phrases.new(thresholds),
    drivers: Phrases.new(drivers),
  }
}

fn add_signed(edit texts: List<Text>, text: Str) { texts.append(["{text}", "{text}-"]) }

pub fn Export.piece_count(self) -> Size { 1 + @pieces.size }

pub fn Export.piece(self, number: Int) -> List<u8> {
  if number > 0 { return @rows(@pieces[number - 1]) }
  concat(["lot,product,verdict,method,content,needed,margin,duty,tipped_by,shift\n"])
}

// More than a row's numbers and fixed words take, with the bytes that writing them spoils.
const row_room = 192

simd fn Export.rows(self, piece: Piece) -> List<u8> {
  names = @names[piece.block]
  var text = List<u8>(), at = 0
  text.reserve((piece.end - piece.first + 64) * 100)
  for first in piece.first..piece.end by lanes {
    numbers = vectors.counting(first, piece.end)
    batch = @results[piece.block].batch(numbers)
    runs = names.runs(numbers)
    (margins, duties) = (Figures.of(batch.margins), Figures.of(batch.duties))
    var percentages = Figures.of(batch.percentages), steps = Scraps {}
    var verdicts = [0; lanes], thresholds = [0; lanes], drivers = [0; lanes], name_bytes = 0
    for k in 0..lanes {
      percentages.back.sizes[k] = if batch.lack_percentages[k] == 0 {
        percentages.back.sizes[k]
      } else {
        0
      }

      step = batch.tips.steps[k]
      size = if step == 0 { 1 } else if step < 1000 { 5 } else { 6 }
      steps.set(k, (with_point(step) >> 8) | (u64('\n') << 56), size)

      outcome = 2 *% batch.methods[k] +% Int(batch.margins[k] < 0)
      verdicts[k] = 2 *% outcome +% Int(batch.percentages[k] < 0)
      thresholds[k] = 6 *% batch.products[k] +% outcome
      drivers[k] = if step == 0 { 0 } else { 1 +% batch.tips.shifts[k] }
      name_bytes = max(name_bytes, runs.ends[k] -% runs.starts[k])
    }

    room = at + lanes * (name_bytes + @products.longest + @drivers.longest + row_room)
    if text.size < room { text.grow_to(room, 0) }
    edit out = text[..]
    for k in 0..min(lanes, piece.end - first) {
      spans.copy_run(edit out, at, names.bytes, runs.starts[k], runs.ends[k])
      at += runs.ends[k] - runs.starts[k]
      @products.write(batch.products[k], edit out, edit at)
      @verdicts.write(verdicts[k], edit out, edit at)
      percentages.write(k, edit out, edit at)
      @thresholds.write(thresholds[k], edit out, edit at)
      margins.write(k, edit out, edit at)
      out[at] = ','
      at += 1
      duties.write(k, edit out, edit at)
      @drivers.write(drivers[k], edit out, edit at)
      steps.write(k, edit out, edit at)
    }
  }

  text.truncate(at)
  text
}

// Hundredths with two places and no sign. The back has the last 7 digits, the middle the 8 before
// those, and the front the rest. `depth` is how many of the three any lane uses.
data Figures {
  front: Scraps = Scraps {},
  middle: Scraps = Scraps {},
  back: Scraps = Scraps {},
  depth: Int,
}

inline fn Figures.of(hundredths: Ints) -> Figures {
  var rest = [0; lanes], largest = 0
  for k in 0..lanes { rest[k] = max(hundredths[k], 0 -% hundredths[k]) }
  for k in 0..lanes { largest = max(largest, rest[k]) }

  var figures = Figures {
    depth: 1 + Int(largest >= 10_000_000) + Int(largest >= 1_000_000_000_000_000),
  }

  var fronts = [0; lanes], middles = [0; lanes]
  if figures.depth > 2 {
    fronts = digits.divide(edit rest, 1_000_000_000_000_000)
    for k in 0..lanes {
      figures.front.set(k, digits.eight_digits(fronts[k]) | zeros, digits.count(fronts[k]))
    }
  }

  if figures.depth > 1 {
    middles = digits.divide(edit rest, 10_000_000)
    for k in 0..lanes {
      size = if fronts[k] > 0 { 8 } else { digits.count(middles[k]) }
      figures.middle.set(k, digits.eight_digits(middles[k]) | zeros, size)
    }
  }

  for k in 0..lanes {
    size = if (fronts[k] | middles[k]) > 0 { 7 } else { max(digits.count(rest[k]), 3) }
    figures.back.set(k, with_point(rest[k]), size + 1)
  }

  figures
}

// Seven digits, with a point before the last two.
inline fn with_point(hundredths: Int) -> u64 {
  word = digits.eight_digits(hundredths) | zeros
  ((word >> 8) & 0xff_ffff_ffff) | (u64('.') << 40) | (word & (0xffff << 48))
}

inline fn Figures.write(self, lane: Int, edit out: [u8], edit at: Int) {
  if @depth > 1 {
    if @depth > 2 { @front.write(lane, edit out, edit at) }
    @middle.write(lane, edit out, edit at)
  }

  @back.write(lane, edit out, edit at)
}
