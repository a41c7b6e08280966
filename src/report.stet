// The report on all the lots, for people to read.
import time { Date }
import unicode
import ./catalog { home_currency }
import ./doubts { Doubts }
import ./factory { Factory }
import ./gaps { Gaps }
import ./grouping
import ./ladder { Step }
import ./lot_table { Cell, Extent, Lines, Table }
import ./names { Names }
import ./planning { Plan }
import ./ranking { Cuts }
import ./remedy_search { Evidence }
import ./results { Assessments, Results }
import ./vectors { Ints, lanes }
import ./wording { amount }

// One block's lots, grouped by their pieces. Its two extents are for the qualifying lots and the
// failing ones.
data Section {
  names: Names,
  results: Results,
  first_lot: Size,
  starts: List<u32> = [],
  is_ascii: Bool = true,
  extents: List<Extent> = [],
}

pub type Report {
  pub readonly doubts: Doubts?,
  sections: List<Section>,
  tables: List<Table>,
  titles: List<Text>,  // All that comes before each table's first lot.
  first_failing_piece: Int,
  pieces: Size,
}

pub fn Report.new(
  take plant: Factory,
  reach: Step,
  max_requests: Size,
  skipped: Set<Text>,
  piece_lots: Size = 2048,
) -> Report {
  var gaps = Gaps.by_product(plant)
  var found = results.assess_all(edit plant, reach, gaps.map(each => each.count() > 0))
  doubtful = doubts.of_blocks(plant.lots.names, found.doubtful)

  // The gaps and the losses are freed once the plan is made.
  plan = planning.plan(
    Evidence { plant, market: found.market, gaps: gaps.take(), losses: found.losses.take() },
    max_requests,
    skipped,
  )

  // Each block should have enough lots in a piece to fill the lanes.
  cuts = Cuts.new(found.results, piece_lots * found.results.size.ceil_div(32))
  var sections = List<Section>(), lot_count = 0
  for block, assessed in take found.results {
    names = replace(edit plant.lots.names[block], Names.new())
    size = assessed.size()
    sections.push(Section { names, results: assessed, first_lot: lot_count })
    lot_count += size
  }

  sections.parallel_each((_, edit section) => section.deal(cuts, plant.products.size))
  var qualifying = Extent.new(plant.products.size), failing = Extent.new(plant.products.size)
  for section in sections {
    qualifying.add(section.extents[0])
    failing.add(section.extents[1])
  }

  tables: List<Table> = [
    Table.new(plant, qualifying, ["method", "duty saved", "fails with"], reach),
    Table.new(plant, failing, ["closest method", "duty lost", "qualifies with"], reach),
  ]
  sections.parallel_each((_, edit section) => section.pad_names(tables))

  var titles: List<Text> = [summary(plant, qualifying, failing, plan), ""]
  if qualifying.lots > 0 {
    titles[0].add("\nQualifying lots, with the easiest to fail first\n{tables[0].heading}")
  }

  if failing.lots > 0 {
    titles[1].add("\nFailing lots, with the most duty first\n{tables[1].heading}")
  }

  Report {
    doubts: doubtful,
    sections,
    tables,
    titles,
    first_failing_piece: cuts.first_failing_piece(),
    pieces: cuts.piece_count(),
  }
}

// An Extent's numbers in each lane.
data Gauge {
  name_widths: Ints = [0; lanes],
  least_percentages: Ints = [0; lanes],
  most_percentages: Ints = [0; lanes],
  margins: Ints = [0; lanes],
  duties: Ints = [0; lanes],
  lots: Int = 0,
  duty: i128 = 0,
}

inline fn Gauge.add(edit self, is_failing: Bool, numbers: Ints, batch: Assessments, widths: Ints) {
  var lots = 0, duty = 0
  for k in 0..lanes {
    counts = -Int(((batch.margins[k] < 0) == is_failing) & (numbers[k] == numbers[0] +% k))
    @name_widths[k] = max(@name_widths[k], widths[k] & counts)
    @least_percentages[k] = min(@least_percentages[k], batch.percentages[k] & counts)
    @most_percentages[k] = max(@most_percentages[k], batch.percentages[k] & counts)
    @margins[k] = if is_failing {
      min(@margins[k], batch.margins[k])
    } else {
      max(@margins[k], batch.margins[k])
    }

    @duties[k] = max(@duties[k], batch.duties[k] & counts)
    lots = lots -% counts
    duty = duty +% (batch.duties[k] & counts)  // A duty is below 2^54, so a batch's can't wrap.
  }

  @lots += lots
  @duty += duty
}

fn Gauge.extent(self, take methods: List<u8>) -> Extent {
  Extent {
    lots: @lots,
    duty: @duty,
    name_width: @name_widths.max() else 0,
    methods,
    least_percentage: @least_percentages.min() else 0,
    most_percentage: @most_percentages.max() else 0,
    margin: @margins.max_by(margin => margin.abs()) else 0,
    most_duty: @duties.max() else 0,
  }
}

simd fn Section.deal(edit self, cuts: Cuts, products: Size) {
  @is_ascii = lot_table.is_printable_ascii(@names.joined())
  var qualifying = Gauge {}, failing = Gauge {}, methods = List.filled(products, u8(0))
  dealt = cuts.deal(@results, @first_lot, (numbers, batch) => {
    runs = @names.runs(numbers)
    var widths = [0; lanes], bits = [u8(0); lanes]
    for k in 0..lanes {
      widths[k] = runs.ends[k] -% runs.starts[k]
      bits[k] = u8((if batch.margins[k] < 0 { 16 } else { 1 }) << (batch.methods[k] & 3))
    }

    if not @is_ascii {
      for k in 0..lanes { widths[k] = Cell.of(@names.at(numbers[k])).width }
    }

    qualifying.add(false, numbers, batch, widths)
    failing.add(true, numbers, batch, widths)
    for k in 0..lanes { methods[batch.products[k]] |= bits[k] }
  })

  @extents = [
    qualifying.extent(methods.map(bits => bits & 15)),
    failing.extent(methods.map(bits => bits >> 4)),
  ]
  @results = @results.select(dealt.order)
  @names = @names.select(dealt.order)
  @starts = dealt.starts
}

// The tables can only pad names whose bytes each take a column.
fn Section.pad_names(edit self, tables: [Table]) {
  if @is_ascii { return }
  var number = 0, margins = [0; lanes]
  @names = @names.map(name => {
    if number % lanes == 0 {
      margins = @results.batch(vectors.counting(number, @results.size())).margins
    }

    width = tables[Int(margins[number % lanes] < 0)].name_width
    number += 1
    Cell.of(name).padded(width)
  })
}

pub fn Report.piece_count(self) -> Size { @pieces }

pub simd fn Report.piece(self, piece: Int) -> List<u8> {
  side = Int(piece >= @first_failing_piece)
  size = @sections.sum(section => Int(section.starts[piece + 1] - section.starts[piece]))
  var lines = Lines {}, ranks = List<Int>()
  lines.text.reserve((size + 64) * (@tables[side].heading.size + 32))
  for number, section in @sections {
    if @sections.get(number + 1) is some(next) {
      next.results.prefetch_range(next.starts[piece], next.starts[piece + 1])
      next.names.prefetch_range(next.starts[piece], next.starts[piece + 1])
    }

    end = Int(section.starts[piece + 1])
    for first in Int(section.starts[piece])..end by lanes {
      (numbers, count) = (vectors.counting(first, end), min(lanes, end - first))
      batch = section.results.batch(numbers)
      runs = section.names.runs(numbers)
      @tables[side].write(batch, count, section.names.bytes, runs, not section.is_ascii, edit lines)
      ranks.extend(ranking.ranks(batch)[..count])
    }
  }

  var text = List<u8>()
  if piece == 0 or piece == @first_failing_piece { text.extend(@titles[side]) }
  text.reserve(lines.starts[size])
  for line in grouping.sorted_positions(ranks) {
    text.extend(lines.text[lines.starts[line]..lines.starts[line + 1]])
  }

  text
}

fn summary(plant: Factory, qualifying: Extent, failing: Extent, plan: Plan) -> Text {
  currency = plant.catalog.currencies[home_currency].name
  all = qualifying.lots + failing.lots
  totals = unicode.format_table(
    [
      ["Lots that qualify", qualifying.lots.with_commas(), "of {all.with_commas()}"],
      ["Duty saved", amount(qualifying.duty), currency],
      ["Duty lost", amount(failing.duty), currency],
      ["Lost for want of declarations", amount(plan.rescuable_duty), currency],
    ],
    [:left, :right],
  )

  if plan.requests.is_empty() { return totals }
  "{totals}\nDeclarations to ask for, in order\n{requests_table(plant, plan)}"
}

// Each part of a request has a row for each period, and the last row says what the request rescues.
fn requests_table(plant: Factory, plan: Plan) -> Text {
  var rows: List<List<Text>> = [
    ["request", "part", "supplier", "from", "until", "lots", "duty rescued", "in all"],
  ]
  var total: i128 = 0
  for position, request in plan.requests {
    for number in request.sources {
      (name, supplier) = (plant.catalog.part_name(number), plant.catalog.supplier_of(number))
      days =
        plan.periods.get(number) else panic("a request rescues a lot that lacks all of its parts")
      for period in plant.catalog.histories[number].periods_to_ask_for(days) {
        (from, until) = (Date.from_day_number(period.first), Date.from_day_number(period.last))
        rows.push(["{position + 1}", name, supplier, "{from}", "{until}"])
      }
    }

    total += request.duty
    rows[rows.size - 1].append([request.lots.with_commas(), amount(request.duty), amount(total)])
  }

  unicode.format_table(rows, [:left, :left, :left, :left, :left, :right, :right, :right])
}
