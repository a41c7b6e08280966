// The rows of parts.csv: who supplies each part, how much of it, and at what price.
import ./fine { Factor }
import ./money { Share, hundred_percent }

// One part from one supplier, which is what a declaration is about.
pub data Source { part: u32, supplier: u32 }

pub data Supply { source: u32, share: Share, price: Factor, currency: u32 }

// A supply as it's listed.
pub data Row { supply: Supply, line: Int }

pub type Flaw = repeated_source | wrong_total(Int)

// `row` is one of the set's.
pub data BadSet { row: Row, flaw: Flaw }

// Takes one part's rows in order of their sources.
pub fn add_part(rows: [Row], edit supplies: List<Supply>) {
  check_set(rows)
  for row in rows { supplies.push(row.supply) }
}

fn check_set(rows: [Row]) {
  require rows.size > 0
  claim if succeeds { rows.sum(row => row.supply.share) == 10_000 }

  for at in 1..rows.size {
    if rows[at].supply.source == rows[at - 1].supply.source {
      fail BadSet { row: rows[at], flaw: :repeated_source }
    }
  }

  total = rows.sum(row => Int(row.supply.share))
  if total != hundred_percent { fail BadSet { row: rows[0], flaw: :wrong_total(total) } }
}
