import ./costing { Line }
import ./declarations { Standing }
import ./plain_plan { plan }

fn line(source: Size, cents: Int, standing: Standing = :undeclared) -> Line {
  Line { supply: source, source, standing, cost: Bounds { low: cents, high: cents } }
}

// A lot that qualifies once `shortfall` cents of its parts turn regional.
fn lot(duty: Int, shortfall: Int, lines: [Line]) -> Case? {
  foreign = lines.sum(each => each.cost.high)
  sale = Bounds { low: foreign - shortfall, high: foreign - shortfall }
  totals = Totals { sale, foreign, regional: 0, own: 0 }
  case_for(Rule { build_down: 0 }, Costing { lines, exposures: [], totals }, duty)
}

// Lists the parts and the lots of each request, if all the lots are of one product.
fn outline(cases: List<Case?>, max_requests: Size = 9) -> Text {
  plan(cases, cases.map(_ => Size(0)), max_requests)
    .map(each => "{each.sources} saves {each.rescued.map(saved => saved.lot)}")
    .join(", ")
}

test "only a failing lot with duty and enough missing parts is a case" {
  expect lot(9, 10, [line(0, 10)]) is not none
  expect lot(9, 0, [line(0, 10)]) is none
  expect lot(0, 10, [line(0, 10)]) is none
  expect lot(9, 11, [line(0, 10), line(1, 50, :declared_foreign)]) is none
}

test "a cheap part that rescues two lots comes before a dear one that rescues one" {
  cases = [
    lot(5, 10, [line(0, 90), line(1, 10)]),
    lot(5, 10, [line(2, 90), line(1, 10)]),
    lot(8, 10, [line(3, 90)]),
  ]
  expect outline(cases) == "[1] saves [0, 1], [3] saves [2]"
  expect outline(cases, 1) == "[1] saves [0, 1]"
}

test "declarations that only work together are ranked by the duty for each" {
  pair = [line(0, 10), line(1, 10), line(2, 1)]
  single = lot(5, 10, [line(3, 10)])
  expect outline([lot(11, 20, pair), single]) == "[0, 1] saves [0], [3] saves [1]"
  expect outline([lot(10, 20, pair), single]) == "[3] saves [1], [0, 1] saves [0]"
}

test "a later request builds on an earlier one, and no lot is counted twice" {
  cases = [lot(9, 10, [line(0, 10), line(1, 10)]), none, lot(2, 20, [line(1, 10), line(0, 10)])]
  expect outline(cases) == "[0] saves [0], [1] saves [2]"
  expect plan(cases, [0, 0, 0], 9)[1].rescued[0].relies_on == [0, 1]
}

test "a part that was rounded up as foreign is rounded down once it's declared" {
  totals = Totals { sale: Bounds { low: 100, high: 100 }, foreign: 50, regional: 0, own: 0 }
  between = Line { supply: 0, source: 0, standing: :undeclared, cost: Bounds { low: 49, high: 50 } }
  costs = Costing { lines: [between], exposures: [], totals }
  expect case_for(Rule { build_up: 5000 }, costs, 9) is none
  expect case_for(Rule { build_up: 4900 }, costs, 9) is not none
}
