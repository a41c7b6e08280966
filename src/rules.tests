fn totals(sale: Cents, foreign: Cents, regional: Cents = 0, own: Cents = 0) -> Totals {
  Totals { sale: Bounds { low: sale, high: sale }, foreign, regional, own }
}

test "a lot on the line qualifies, and one cent under it fails" {
  expect Rule { build_down: 6000 }.verdict(totals(1000, 400)) == :build_down
  expect Rule { build_down: 6000 }.verdict(totals(1000, 401)) is none
  expect Rule { build_up: 3500 }.verdict(totals(1000, 0, 350)) == :build_up
  expect Rule { build_up: 3500 }.verdict(totals(1000, 0, 349, own: 500)) is none
  expect Rule { net_cost: 5000 }.verdict(totals(1, 400, 300, own: 100)) == :net_cost
  expect Rule { net_cost: 5000 }.verdict(totals(1, 400, 300, own: 99)) is none
}

test "a percentage of 59.9999% isn't rounded up to 60%" {
  best = Rule { build_down: 6000 }.best_test(totals(1_000_000, 400_001))
  expect best.percentage() == 5999
  expect best.margin() == -1
}

test "a sale value between two cents is rounded against each method" {
  between = Totals { sale: Bounds { low: 999, high: 1000 }, foreign: 400, regional: 499, own: 0 }
  expect Rule { build_down: 6000, build_up: 4995 }.verdict(between) is none
}

test "the method with the most room is chosen, and a tie goes to the first" {
  lot = totals(1000, 300, 400, own: 100)
  expect Rule { build_down: 6000, net_cost: 4000 }.verdict(lot) == :net_cost
  expect Rule { build_down: 6000, net_cost: 5000 }.verdict(lot) == :build_down
  expect Rule { build_up: 3000, net_cost: 5000 }.verdict(lot) == :build_up
}

test "a lot whose foreign parts cost more than it sells for has negative content" {
  best = Rule { build_down: 0 }.best_test(totals(1000, 1500))
  expect best.percentage() == -5000
  expect not best.passes()
}
