// The rows of parts.csv: who supplies each part, when, how much of it, and at what price.
import ./declarations { Days }
import ./fine { Factor }
import ./money { Share, hundred_percent }

// One part from one supplier, which is what a declaration is about.
pub data Source { part: u32, supplier: u32 }

// From the first date that there is to the last.
pub const always = Days { first: -719_528, last: 2_932_896 }

// A lot uses the supplies whose days have its date.
pub data Supply { source: u32, days: Days, share: Share, price: Factor, currency: u32 }

// A supply as it's listed, which is without an end.
pub data Row { supply: Supply, line: Int }

pub type Flaw = repeated_source | wrong_total(Int)

// `row` is one of the set's.
pub data BadSet { row: Row, flaw: Flaw }

// Takes one part's rows, in order of their first days and then their sources. The rows with one
// first day are a set, which ends as the next begins.
pub fn add_part(rows: [Row], edit supplies: List<Supply>) {
  var start = 0
  while start < rows.size {
    first = rows[start].supply.days.first
    var end = start + 1
    while end < rows.size and rows[end].supply.days.first == first { end += 1 }
    check_set(rows[start..end])

    last = if end < rows.size { rows[end].supply.days.first - 1 } else { always.last }
    for row in rows[start..end] {
      supplies.push(Supply { ..row.supply, days: Days { first, last } })
    }

    start = end
  }
}

fn check_set(rows: [Row]) {
  require rows.size > 0
  claim if succeeds { rows.sum(row => row.supply.share) == 10_000 }

  for at in 1..rows.size {
    if rows[at].supply.source == rows[at - 1].supply.source {
      fail BadSet { row: rows[at], flaw: :repeated_source }
    }
  }

  total = rows.sum(row => Int(row.supply.share))
  if total != hundred_percent { fail BadSet { row: rows[0], flaw: :wrong_total(total) } }
}
