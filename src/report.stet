// The report on all the lots, for people to read.
import unicode
import ./assessment { Assessment }
import ./catalog { home_currency }
import ./factory { Factory }
import ./ladder { Step }
import ./wording { amount, percent }

pub fn text(plant: Factory, assessments: [Assessment], reach: Step) -> Text {
  numbers = List.filled_by(assessments.size, number => number)
  qualifying = numbers
    .filter(number => assessments[number].best.passes())
    .sorted_by(number => assessments[number].tipping_point?.flip.step else reach + 1)
  failing = numbers
    .filter(number => not assessments[number].best.passes())
    .sorted_by(number => -assessments[number].duty)

  currency = plant.catalog.currencies[home_currency].name
  var out = "Lots that qualify: {qualifying.size.with_commas()} of {numbers.size.with_commas()}\n"
  out.add("Duty saved: {amount(total_duty(assessments, qualifying))} {currency}\n")
  out.add("Duty lost: {amount(total_duty(assessments, failing))} {currency}\n")

  if not qualifying.is_empty() {
    out.add("\nQualifying lots, with the easiest to fail first\n")
    out.add(lots_table(plant, assessments, qualifying, reach, [
      "method", "duty saved", "fails with",
    ]))
  }

  if not failing.is_empty() {
    out.add("\nFailing lots, with the most duty first\n")
    out.add(lots_table(plant, assessments, failing, reach, [
      "closest method", "duty lost", "qualifies with",
    ]))
  }

  out
}

fn total_duty(assessments: [Assessment], numbers: [Int]) -> i128 {
  var total: i128 = 0
  for number in numbers { total += assessments[number].duty }
  total
}

fn lots_table(
  plant: Factory,
  assessments: [Assessment],
  numbers: [Int],
  reach: Step,
  headings: [Str; 3],
) -> Text {
  [method, duty, shift] = headings
  var rows: List<List<Text>> = [
    ["lot", "product", method, "content", "needed", "margin", duty, shift],
  ]
  for number in numbers {
    lot = plant.lots[number]
    assessed = assessments[number]
    rows.push([
      lot.name,
      plant.products[lot.product].name,
      assessed.best.method.label,
      wording.share(assessed.best),
      percent(assessed.best.threshold),
      amount(assessed.best.margin()),
      amount(assessed.duty),
      wording.tipping_point(plant.catalog, assessed.tipping_point, reach),
    ])
  }

  unicode.format_table(rows, [:left, :left, :left, :right, :right, :right, :right])
}
