// The plain version of export.stet.
import csv
import ./samples
import ./plain_findings { Findings }
import ./factory { Factory }
import ./money { Hundredths }
import ./wording

pub fn text(plant: Factory, findings: Findings) -> Text {
  var out = "lot,product,verdict,method,content,needed,margin,duty,tipped_by,shift\n"
  var writer = csv.Writer.for_people(',', line_ending: :lf)
  names = samples.all_names(plant.lots)
  for number, lot in samples.all_lots(plant.lots) {
    assessed = findings.assessments[number]
    best = assessed.best
    verdict = if best.passes() { "qualifies" } else { "fails" }
    content = best.percentage().map(share => two_places(share).text()) else ""
    out.add(escaped(edit writer, names[number]))
    out.add(",{escaped(edit writer, plant.products[lot.product].name)}")
    out.add(",{verdict},{best.method.name},{content},{two_places(best.threshold)}")
    out.add(",{two_places(best.margin())},{two_places(assessed.duty)}")

    if assessed.tipping_point is some(point) {
      out.add(",{escaped(edit writer, wording.driver_name(plant.catalog, point.driver))}")
      out.add(",{two_places(point.direction.sign * point.flip.step)}\n")
    } else {
      out.add(",,\n")
    }
  }

  out
}

// Quotes a name if it needs that, and keeps it from running as a formula. Numbers don't go through
// the writer, which would quote the rest of a row after a minus sign.
fn escaped(edit writer: csv.Writer, name: Str) -> Text {
  writer.write_cell(name)
  writer.take_text().trim_suffix("\n")
}

fn two_places(hundredths: Int) -> Hundredths { Hundredths.units(hundredths) }
