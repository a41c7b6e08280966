// The plain version of report.stet.
import time { Date }
import unicode
import ./samples
import ./plain_findings { Findings }
import ./catalog { home_currency }
import ./declarations { History }
import ./factory { Factory }
import ./wording { amount, percent }

pub fn text(plant: Factory, findings: Findings) -> Text {
  assessments = findings.assessments
  lots = List.filled_by(assessments.size, lot => Size(lot))
  qualifying = lots
    .filter(lot => assessments[lot].best.passes())
    .sorted_by(lot => assessments[lot].tipping_point?.flip.step else findings.reach + 1)
  failing =
    lots.filter(lot => not assessments[lot].best.passes()).sorted_by(lot => -assessments[lot].duty)
  rescuable = failing.filter(lot => findings.can_be_rescued[lot])

  currency = plant.catalog.currencies[home_currency].name
  var out = unicode.format_table(
    [
      ["Lots that qualify", qualifying.size.with_commas(), "of {lots.size.with_commas()}"],
      ["Duty saved", amount(findings.duty_of(qualifying)), currency],
      ["Duty lost", amount(findings.duty_of(failing)), currency],
      ["Lost for want of declarations", amount(findings.duty_of(rescuable)), currency],
    ],
    [:left, :right],
  )

  if not findings.requests.is_empty() {
    out.add("\nDeclarations to ask for, in order\n")
    out.add(requests_table(plant, findings))
  }

  if not qualifying.is_empty() {
    out.add("\nQualifying lots, with the easiest to fail first\n")
    out.add(lots_table(plant, findings, qualifying, ["method", "duty saved", "fails with"]))
  }

  if not failing.is_empty() {
    out.add("\nFailing lots, with the most duty first\n")
    out.add(lots_table(plant, findings, failing, ["closest method", "duty lost", "qualifies with"]))
  }

  out
}

fn lots_table(plant: Factory, findings: Findings, lots: [Size], headings: [Str; 3]) -> Text {
  [method, duty, shift] = headings
  var rows: List<List<Text>> = [
    ["lot", "product", method, "content", "needed", "margin", duty, shift],
  ]
  (all, names) = (samples.all_lots(plant.lots), samples.all_names(plant.lots))
  for number in lots {
    lot = all[number]
    assessed = findings.assessments[number]
    rows.push([
      names[number],
      plant.products[lot.product].name,
      assessed.best.method.label,
      wording.content(assessed.best),
      percent(assessed.best.threshold),
      amount(assessed.best.margin()),
      amount(assessed.duty),
      wording.tipping_point(plant.catalog, assessed.tipping_point, findings.reach),
    ])
  }

  unicode.format_table(rows, [:left, :left, :left, :right, :right, :right, :right])
}

// Each part of a request has a row for each period, and the last row says what the request rescues.
fn requests_table(plant: Factory, findings: Findings) -> Text {
  periods = periods_to_cover(plant, findings)
  var rows: List<List<Text>> = [
    ["request", "part", "supplier", "from", "until", "lots", "duty rescued", "in all"],
  ]
  var total: i128 = 0
  for position, request in findings.requests {
    for number in request.sources {
      (name, supplier) = (plant.catalog.part_name(number), plant.catalog.supplier_of(number))
      period = periods.get(number) else panic("a request rescues a lot that lacks all of its parts")
      for piece in without_foreign_days(period, plant.catalog.histories[number]) {
        rows.push(["{position + 1}", name, supplier, "{piece.from}", "{piece.until}"])
      }
    }

    duty = findings.duty_of(request.rescued.map(rescued => rescued.lot))
    total += duty
    rows[rows.size - 1].append([request.rescued.size.with_commas(), amount(duty), amount(total)])
  }

  unicode.format_table(rows, [:left, :left, :left, :left, :left, :right, :right, :right])
}

data Period { from: Date, until: Date }

fn without_foreign_days(period: Period, history: History) -> List<Period> {
  var days = List<time.DayNumber>()
  for day in period.from.day_number()..=period.until.day_number() { days.push(day) }

  var pieces = List<Period>()
  for run in days.split_where(day => history.on(day) == :declared_foreign) {
    lacking = run.filter(day => history.on(day).is_missing).map(day => Date.from_day_number(day))
    if lacking.is_empty() { continue }
    pieces.push(Period { from: lacking[0], until: lacking[lacking.size - 1] })
  }

  pieces
}

// A source's declaration has to cover every lot that relies on it, even in a later request.
fn periods_to_cover(plant: Factory, findings: Findings) -> Map<Size, Period> {
  all = samples.all_lots(plant.lots)
  var periods = Map<Size, Period>()
  for request in findings.requests {
    for rescued in request.rescued {
      date = all[rescued.lot].date
      for source in rescued.relies_on {
        edit period = periods.get_or_insert(source, Period { from: date, until: date })
        if date < period.from { period.from = date }
        if date > period.until { period.until = date }
      }
    }
  }

  periods
}
