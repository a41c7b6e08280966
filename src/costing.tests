import ./samples
import ./sheet

fn cost_of(row: Str) -> Costing {
  plant = samples.example_with_lots(row)
  samples.cost(plant, samples.all_lots(plant.lots)[0])
}

test "each part is converted, and rounded against the lot" {
  // Foreign: a stator at 8.062 and bearings at 2.916. Regional: wire at 3.6575, blades at 3.5475,
  // screws at 0.20 and a controller at 6.80.
  costing = cost_of("A,fan,2026-03-02,1,654.55,MXN,75,MXN")
  expect costing.totals == Totals {
    sale: Bounds { low: 3600, high: 3601 },
    foreign: 807 + 292,
    regional: 365 + 354 + 20 + 680,
    own: 412,
  }

  pesos = costing.exposures.first_where(each => each.currency == 1) else panic("it has pesos")
  expect pesos.totals == Totals { ..costing.totals, foreign: 0, regional: 365 + 354 }
}

test "a part turns foreign the day after its declaration ends, as the rates change" {
  expect cost_of("A,fan,2026-06-30,1,36,USD,0,USD").totals.foreign == 807 + 292
  expect cost_of("A,fan,2026-07-01,1,36,USD,0,USD").totals.foreign == 836 + 292 + 680
}

test "a lot from before the first rate is a mistake" {
  expect cost_of("A,fan,2025-12-31,1,36,USD,0,USD") fails sheet.Mistake {
    line: 2,
    message: "MXN has no rate on or before 2025-12-31",
    ..,
  }
}

test "a lot that's too large is a mistake" {
  expect cost_of("A,fan,2026-03-02,1,1000000000000,USD,0,USD").totals.sale.low == max_lot_cents
  row = each(
    "A,fan,2026-03-02,1,1000000000000.01,USD,0,USD",
    "A,fan,2026-03-02,100000000000,1,USD,0,USD",
    "A,fan,2026-03-02,9223372036854775807,1,USD,0,USD",
  )
  expect cost_of(row) fails sheet.Mistake {
    message: "the lot has an amount of over a trillion",
    ..,
  }
}
