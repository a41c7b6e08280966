import sim
import ./plain_findings
import ./factories
import ./plain_report
import ./model { Declared, World }
import ./samples

fn duty_saved(world: World) -> Int {
  world.lots.sum(lot => if world.qualifies(lot) { world.duty(lot) } else { 0 })
}

fn regional(part: Int, supplier: Int, from: Int = 1, until: Int = 9) -> Declared {
  Declared { part, supplier, is_regional: true, from, until }
}

fn gain_from(world: World, obtained: [Declared]) -> Int {
  duty_saved(World { ..world, declarations: world.declarations + obtained }) - duty_saved(world)
}

fn text(take plant: Factory, reach: Step, max_requests: Size, skipped: Set<Text> = Set()) -> Text {
  made = Report.new(plant, reach, max_requests, skipped, 8)
  List.filled_by(made.piece_count(), piece => made.piece(piece)).flatten().into_text_lossy()
}

fn report_on(world: World, max_requests: Size) -> Text {
  text(samples.factory_of(name => world.file(name)), 0, max_requests)
}

test "the report is the plain version's" (reach: u8) {
  plant = factories.any_factory(30)
  expect text(plant, reach, 3) == plain_report.text(plant, plain_findings.examine(plant, reach, 3))
}

test "numbers of every size are lined up as the plain version lines them up" {
  plant = factories.stepped_factory(each(0..15))
  expect text(plant, 0, 3) == plain_report.text(plant, plain_findings.examine(plant, 0, 3))
}

// The rows of the table of requests, as words. They're the only lines that start with a digit.
fn request_rows(printed: Str) -> List<List<Str>> {
  printed.lines()
    .filter(line => line.get(0) is some(first) and first.is_digit())
    .map(line => line.words().list())
}

fn digits(word: Str) -> Int {
  word
      .trim_prefix("p")
      .trim_prefix("s")
      .trim_prefix("2026-01-")
      .replace(",", "")
      .replace(".", "")
      .to_int()
    else panic("{word} has no number")
}

test "the declarations, for just the dates printed, save exactly the duty promised" (_run: u8) {
  world = model.any_world(20)
  var obtained = List<Declared>()
  for row in request_rows(report_on(world, each(1, 2, 99))) {
    obtained.push(regional(digits(row[1]), digits(row[2]), digits(row[3]), digits(row[4])))
    if row is [_, _, _, _, _, _, _, in_all] { expect gain_from(world, obtained) == digits(in_all) }
  }
}

test "a request starts and ends on days that lack a declaration, and has none that's foreign" (
  _run: u8,
) {
  var world = model.any_world(20)
  for _ in 0..4 {
    row = sim.one_of(world.rows)
    declared = regional(row.part, row.supplier)
    day = 2 + Sim.below(7)
    world.declarations.push(Declared {
      ..declared,
      is_regional: Sim.below(3) == 0,
      from: day,
      until: day,
    })
  }

  for row in request_rows(report_on(world, 99)) {
    source = (digits(row[1]), digits(row[2]))
    (from, until) = (digits(row[3]), digits(row[4]))
    for each in world.declarations {
      if (each.part, each.supplier) != source or each.until < from or until < each.from { continue }
      expect each.is_regional and from < each.from and each.until < until
    }
  }
}

test "the whole plan saves as much as declaring every part would" (_run: u8) {
  world = model.any_world(20)
  most = gain_from(world, world.rows.map(row => regional(row.part, row.supplier)))
  printed = report_on(world, 99)
  expect digits(printed.lines()[3].words().list()[5]) == most
  expect (request_rows(printed).last().map(row => digits(row[7])) else 0) == most
}

test "no single declaration saves more than each of the first request's" (_run: u8) {
  world = model.any_world(20)
  rows = request_rows(report_on(world, 1))
  promised = rows.last().map(row => digits(row[6])) else 0
  asked = Set.of(rows.map(row => (digits(row[1]), digits(row[2]))))
  for row in world.rows {
    expect gain_from(world, [regional(row.part, row.supplier)]) * max(asked.size, 1) <= promised
  }
}

// Each request's declarations, for every day.
fn requests_for(world: World, max_requests: Size) -> List<List<Declared>> {
  request_rows(report_on(world, max_requests))
    .chunks_by(row => digits(row[0]))
    .map(rows => { rows.map(row => regional(digits(row[1]), digits(row[2]))) })
}

test "other products' lots never hide a better request for the one with the most to rescue" (
  _run: u32,
) {
  var world = model.undeclared_world(12)
  everything = world.rows.map(row => regional(row.part, row.supplier))
  for given in requests_for(world, 3) {
    alone = List.filled_by(world.terms.size, product => {
      World { ..world, lots: world.lots.filter(lot => lot.product == product) }
    })

    largest = alone.min_by(each => -gain_from(each, everything)) else panic("there are products")
    other = requests_for(largest, 1)[0]
    expect gain_from(world, given) * other.size >= gain_from(world, other) * given.size
    world.declarations.extend(given)
  }
}

test "a skipped supplier is never asked, and the others are asked for all that they can save" (
  _run: u8,
) {
  world = model.any_world(20)
  numbers = [Sim.below(model.supplier_count), Sim.below(model.supplier_count)]
  skipped = Set.of(numbers.map(number => "s{number}"))
  printed = text(samples.factory_of(name => world.file(name)), 0, 99, skipped)
  var obtained = List<Declared>()
  for row in request_rows(printed) {
    expect not skipped.has(row[2])
    obtained.push(regional(digits(row[1]), digits(row[2]), digits(row[3]), digits(row[4])))
    if row is [_, _, _, _, _, _, _, in_all] { expect gain_from(world, obtained) == digits(in_all) }
  }

  others = world.rows.filter(row => not numbers.has(row.supplier))
  expect gain_from(world, obtained)
    == gain_from(world, others.map(row => regional(row.part, row.supplier)))
}

fn without_requests(printed: Str) -> List<Str> {
  printed.split_text("\n\n").filter(section => not section.starts_with("Declarations to ask for"))
}

test "skipping a supplier changes nothing but the requests" (reach: u8) {
  plant = factories.any_factory(30)
  skipped = Set.of(["{sim.one_of(["own", "other"])}"])
  expect without_requests(text(plant, reach, 3, skipped)) == without_requests(text(plant, reach, 3))
}
