import ./costing { Exposure }

// It sells for 1,000.00 at home, with 250.00 of foreign parts from currency 1 and `at_home` more.
fn costs_with(at_home: Int) -> Costing {
  sold = Totals { ..Totals.zero(), sale: Bounds { low: 100_000, high: 100_000 }, foreign: at_home }
  imported = Totals { ..Totals.zero(), foreign: 25_000 }
  Costing {
    lines: [],
    exposures: [Exposure { currency: 0, totals: sold }, Exposure { currency: 1, totals: imported }],
    totals: Totals { ..sold, foreign: at_home + 25_000 },
  }
}

fn tips(driver: Driver, direction: Direction, step: Step, verdict: rules.Verdict) -> TippingPoint {
  TippingPoint { driver, direction, flip: Flip { step, verdict } }
}

test "the smallest of all the shifts is found" {
  rule = Rule { build_down: 6000 }
  expect tipping_point(rule, costs_with(5000), 5000) == tips(:sale_price, :down, 2501, none)
  expect tipping_point(rule, costs_with(5000), 2500) is none
}

test "a failing lot is told what would make it qualify" {
  expect tipping_point(Rule { build_down: 6000 }, costs_with(25_000), 5000)
    == tips(:foreign_prices, :down, 2000, :build_down)
}

test "a currency comes before a price that ties with it" {
  expect tipping_point(Rule { build_down: 7500 }, costs_with(0), 5000)
    == tips(:currency(1), :up, 1, none)
}
