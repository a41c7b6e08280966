// How amounts and tests are written for people.
import ./money { Hundredths }
import ./rules { Test }

// It takes an i128, since the duty of many lots may not fit in an Int.
pub fn amount(cents: i128) -> Text {
  size = cents.abs()
  sign = if cents < 0 { "-" } else { "" }
  "{sign}{size / 100}.{Int(size % 100).zero_pad(2)}".with_commas()
}

pub fn percent(basis_points: Int) -> Text { "{Hundredths.units(basis_points)}%" }

pub fn share(test: Test) -> Text {
  if test.share() is some(basis_points) { percent(basis_points) } else { "-" }
}

expect [0, -5, 123_456_789].map(cents => amount(cents)) == ["0.00", "-0.05", "1,234,567.89"]
expect amount(i128(Int.max_value()) * 10) == "922,337,203,685,477,580.70"
expect [5999, -1].map(percent) == ["59.99%", "-0.01%"]
