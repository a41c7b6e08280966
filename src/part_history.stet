// One part's rows as CSV, with the number of lots that use each.
import time { Date }
import ./calendar { always }
import ./escaping { escaped }
import ./inputs { Inputs }
import ./money { Hundredths }
import ./supplies { Supply }
import ./vectors { lanes }

pub fn text(entered: Inputs, part: Size) -> Text {
  range = entered.catalog.parts[part]
  own = entered.catalog.supplies[range.first..range.end]
  lots_by_set = count_by_set(own, entered.lots.dates, count_by_date(entered, part))

  var out = "from,until,supplier,share,price,currency,lots\n"
  for Supply { source, days, share, price, currency } in own {
    from = if days.first == always.first { "" } else { "{Date.from_day_number(days.first)}" }
    until = if days.last == always.last { "" } else { "{Date.from_day_number(days.last)}" }
    out.add("{from},{until},{escaped(entered.catalog.supplier_of(source))},")
    out.add(
      "{Hundredths.units(share)},{price},{escaped(entered.catalog.currencies[currency].name)},"
    )
    out.add("{lots_by_set.get(days.first) else 0}\n")
  }

  out
}

// For each of the lots' dates, how many of that day's lots have the part.
fn count_by_date(entered: Inputs, part: Size) -> List<Int> {
  has_part = entered.lists.having(part)
  var counts = List.filled(entered.lots.dates.size, 0)
  for block in entered.lots.blocks {
    for first in 0..block.rows.size by lanes {
      batch = block.batch(vectors.counting(first, block.rows.size))
      for k in 0..min(lanes, block.rows.size - first) {
        if has_part[entered.products[batch.products[k]].assembly] { counts[batch.dates[k]] += 1 }
      }
    }
  }

  counts
}

// The keys are the sets' first days. A lot from before the first set isn't counted.
fn count_by_set(own: [Supply], dates: [Date], by_date: [Int]) -> Map<i32, Int> {
  var counts = Map<i32, Int>()
  for number, date in dates {
    begun = own.partition_point(supply => supply.days.first <= date.day_number())
    if begun > 0 {
      counts.get_or_insert(own[begun - 1].days.first, 0) += by_date[number]
    }
  }

  counts
}
