// The rows of parts.csv: who supplies each part, when, how much of it, and at what price.
import time { DayNumber }
import ./calendar { Days, always }
import ./fine { Factor }
import ./money { Share, hundred_percent }

// One part from one supplier, which is what a declaration is about.
pub data Source { part: u32, supplier: u32 }

// A lot uses the supplies whose days have its date.
pub data Supply { source: u32, days: Days, share: Share, price: Factor, currency: u32 }

// A supply as it's listed, which is without an end.
pub data Row { supply: Supply, line: Int }

pub type Flaw = repeated_source | wrong_total(Int)

// `row` is one of the set's.
pub data BadSet { row: Row, flaw: Flaw }

// How much of a part its supplies provide on a day, in basis points.
pub spec fn provided(supplies: [Supply], day: Int) -> Int {
  supplies.sum(each => if each.days.first <= day <= each.days.last { Int(each.share) } else { 0 })
}

// The row has begun by that day, and no later one has.
spec fn Row.holds_on(self, day: Int, rows: [Row]) -> Bool {
  @supply.days.first <= day
    and every other in rows { not (@supply.days.first < other.supply.days.first <= day) }
}

// Takes one part's rows, in order of their first days and then their sources. The rows with one
// first day are a set, which ends as the next begins.
pub fn of_part(rows: [Row]) -> List<Supply> {
  require rows.size > 0
  require every row in rows { always.has(row.supply.days.first) }
  require every at in 1..rows.size { rows[at - 1].supply.days.first <= rows[at].supply.days.first }

  // All of the part is counted once on every day, from its first set on.
  claim if succeeds {
    every day: DayNumber {
      provided(result, day) == if day < rows[0].supply.days.first { 0 } else { 10_000 }
    }
  }

  // Each row is used on just the days that its set is the latest, so a later set makes no
  // difference to the days before it.
  claim if succeeds { result.size == rows.size and are_dated(result, rows) }

  var supplies = List<Supply>()
  while supplies.size < rows.size {
    spec next = if supplies.size < rows.size {
      rows[supplies.size].supply.days.first
    } else {
      always.last + 1
    }

    invariant supplies.size <= rows.size and are_dated(supplies, rows)
    invariant every at in 0..supplies.size { rows[at].supply.days.first < next }
    invariant every day: DayNumber {
      provided(supplies, day) == if rows[0].supply.days.first <= day < next { 10_000 } else { 0 }
    }

    start = supplies.size
    first = rows[start].supply.days.first
    var end = start + 1
    while end < rows.size and rows[end].supply.days.first == first { end += 1 }

    last = if end < rows.size { rows[end].supply.days.first - 1 } else { always.last }
    add_set(rows[start..end], Days { first, last }, edit supplies)
  }

  supplies
}

spec fn are_dated(supplies: [Supply], rows: [Row]) -> Bool {
  supplies.size <= rows.size and every at, supply in supplies {
    supply == Supply { ..rows[at].supply, days: supply.days }
      and every day: DayNumber { supply.days.has(day) == rows[at].holds_on(day, rows) }
  }
}

// Takes the rows in order of their sources.
fn add_set(rows: [Row], days: Days, edit supplies: List<Supply>) {
  require rows.size > 0
  claim if succeeds {
    supplies == old supplies + rows.map(row => Supply { ..row.supply, days })
      and every day: DayNumber {
        provided(supplies, day) == provided(old supplies, day) + 10_000 * Int(days.has(day))
      }
  }

  var total = 0
  for at, row in rows {
    invariant every day: DayNumber {
      provided(supplies, day) == provided(old supplies, day) + if days.has(day) { total } else { 0 }
    }

    if at > 0 and row.supply.source == rows[at - 1].supply.source {
      fail BadSet { row, flaw: :repeated_source }
    }

    total += row.supply.share
    supplies.push(Supply { ..row.supply, days })
  }

  if total != hundred_percent { fail BadSet { row: rows[0], flaw: :wrong_total(total) } }
}
