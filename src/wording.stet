// How amounts and tests are written for people.
import ./catalog { Catalog }
import ./ladder { Step }
import ./money { Hundredths }
import ./rules { Test, Verdict }
import ./shifts { Driver, TippingPoint }

// It takes an i128, since the duty of many lots may not fit in an Int.
pub fn amount(cents: i128) -> Text {
  size = cents.abs()
  sign = if cents < 0 { "-" } else { "" }
  "{sign}{size / 100}.{Int(size % 100).zero_pad(2)}".with_commas()
}

pub fn percent(basis_points: Int) -> Text { "{Hundredths.units(basis_points)}%" }

pub fn content(test: Test) -> Text {
  if test.percentage() is some(basis_points) { percent(basis_points) } else { "-" }
}

pub fn verdict(found: Verdict) -> Text {
  if found is some(method) { "qualifies by {method.label}" } else { "fails" }
}

pub fn driver_name(bought: Catalog, driver: Driver) -> Str {
  match driver {
    :currency(number) => bought.currencies[number].name
    :foreign_prices => "foreign prices"
    :regional_prices => "regional prices"
    :sale_price => "sale price"
    :own_costs => "own costs"
  }
}

pub fn tipping_point(bought: Catalog, found: TippingPoint?, reach: Step) -> Text {
  point = found else return "no shift up to {percent(reach)}"
  shift = "{driver_name(bought, point.driver)} {point.direction.name} {percent(point.flip.step)}"
  if point.flip.verdict is some(method) { "{shift}, by {method.label}" } else { shift }
}

expect [0, -5, 123_456_789].map(cents => amount(cents)) == ["0.00", "-0.05", "1,234,567.89"]
expect amount(i128(Int.max_value()) * 10) == "922,337,203,685,477,580.70"
expect [5999, -1].map(percent) == ["59.99%", "-0.01%"]
