// How one lot's verdict comes about: its parts, its tests, and its verdicts under every shift.
import unicode
import ./catalog { Catalog, home_currency }
import ./costing { Costing }
import ./lots { Lot }
import ./ladder { Step }
import ./money { hundred_percent }
import ./products { Product }
import ./rules { Method, Rule, Totals, Verdict }
import ./shifts
import ./sweep
import ./wording { amount, percent }

pub fn text(
  bought: Catalog,
  product: Product,
  name: Str,
  lot: Lot,
  costs: Costing,
  reach: Step,
) -> Text {
  heading = unicode.format_table(
    [
      ["Lot", name],
      ["Made", "{lot.units.with_commas()} of {product.name}, on {lot.date}"],
      ["Verdict", wording.verdict(product.rule.verdict(costs.totals))],
      ["Amounts in", bought.currencies[home_currency].name],
    ],
    [],
  )

  [
    heading,
    parts_table(bought, costs),
    totals_table(costs.totals),
    tests_table(product.rule, costs.totals),
    shifts_table(bought, product.rule, costs, reach),
  ].join("\n")
}

fn parts_table(bought: Catalog, costs: Costing) -> Text {
  var rows: List<List<Text>> = [["part", "supplier", "cost", "counts as"]]
  for line in costs.lines.sorted_by(line => line.source) {
    name = bought.part_name(line.source)
    share = bought.supplies[line.supply].share
    var supplier: Text = bought.supplier_of(line.source)
    if share < hundred_percent { supplier.add(" ({percent(share)})") }
    rows.push(
      if line.standing == :regional {
        [name, supplier, amount(line.cost.low), "regional"]
      } else {
        [name, supplier, amount(line.cost.high), "foreign: {line.standing.label}"]
      }
    )
  }

  unicode.format_table(rows, [:left, :left, :right])
}

fn totals_table(totals: Totals) -> Text {
  var rows: List<List<Text>> = [
    ["Foreign parts", amount(totals.foreign)],
    ["Regional parts", amount(totals.regional)],
    ["Own costs", amount(totals.own)],
    ["Sale value", amount(totals.sale.low)],
  ]

  if totals.sale.high != totals.sale.low {
    rows.push(["Sale value for build-up", amount(totals.sale.high)])
  }

  unicode.format_table(rows, [:left, :right])
}

fn tests_table(rule: Rule, totals: Totals) -> Text {
  var rows: List<List<Text>> = [["method", "content", "needed", "margin"]]
  for method in Method.all {
    test = rule.test(method, totals) else continue
    rows.push([method.label, wording.content(test), percent(test.threshold), amount(test.margin())])
  }

  unicode.format_table(rows, [:left, :right, :right, :right])
}

fn shifts_table(bought: Catalog, rule: Rule, costs: Costing, reach: Step) -> Text {
  var rows: List<List<Text>> = [["shift", "changes up to {percent(reach)}"]]
  for shift in shifts.all(rule, costs) {
    name = "{wording.driver_name(bought, shift.driver)} {shift.ladder.direction.name}"
    rows.push([name, changes(sweep.verdicts(shift.ladder, reach))])
  }

  unicode.format_table(rows, [])
}

// Rounding can toss a small lot to and fro hundreds of times.
const max_changes_shown = 3

fn changes(verdicts: [Verdict]) -> Text {
  var found = List<Text>()
  for step in 1..verdicts.size {
    if verdicts[step] == verdicts[step - 1] { continue }
    found.push("{wording.verdict(verdicts[step])} at {percent(step)}")
  }

  if found.is_empty() { return "none" }
  shown = found.first_items(max_changes_shown).join(", ")
  if found.size <= max_changes_shown { return shown }
  "{shown}, and {(found.size - max_changes_shown).with_commas()} more"
}

expect changes([none, none]) == "none"

expect changes([:build_up, :net_cost, :net_cost, none, :net_cost, none])
  == "qualifies by net cost at 0.01%, fails at 0.03%, qualifies by net cost at 0.04%, and 1 more"
