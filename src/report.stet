// The report on all the lots, for people to read.
import unicode
import ./assessment { Assessment }
import ./catalog { home_currency }
import ./factory { Factory }
import ./wording { amount, percent }

pub fn text(plant: Factory, assessments: [Assessment]) -> Text {
  numbers = List.filled_by(assessments.size, number => number)
  qualifying = numbers.filter(number => assessments[number].best.passes())
  failing = numbers
    .filter(number => not assessments[number].best.passes())
    .sorted_by(number => -assessments[number].duty)

  currency = plant.catalog.currencies[home_currency].name
  var out = "Lots that qualify: {qualifying.size.with_commas()} of {numbers.size.with_commas()}\n"
  out.add("Duty saved: {amount(total_duty(assessments, qualifying))} {currency}\n")
  out.add("Duty lost: {amount(total_duty(assessments, failing))} {currency}\n")

  if not qualifying.is_empty() {
    out.add("\nQualifying lots\n")
    out.add(lots_table(plant, assessments, qualifying, ["method", "duty saved"]))
  }

  if not failing.is_empty() {
    out.add("\nFailing lots, with the most duty first\n")
    out.add(lots_table(plant, assessments, failing, ["closest method", "duty lost"]))
  }

  out
}

fn total_duty(assessments: [Assessment], numbers: [Int]) -> i128 {
  var total: i128 = 0
  for number in numbers { total += assessments[number].duty }
  total
}

fn lots_table(
  plant: Factory,
  assessments: [Assessment],
  numbers: [Int],
  headings: [Str; 2],
) -> Text {
  [method, duty] = headings
  var rows: List<List<Text>> = [["lot", "product", method, "content", "needed", "margin", duty]]
  for number in numbers {
    lot = plant.lots[number]
    assessed = assessments[number]
    rows.push([
      lot.name,
      plant.products[lot.product].name,
      assessed.best.method.label,
      wording.share(assessed.best),
      percent(assessed.best.threshold),
      amount(assessed.best.margin()),
      amount(assessed.duty),
    ])
  }

  unicode.format_table(rows, [:left, :left, :left, :right, :right, :right, :right])
}
