fn sale(cents: Cents) -> Totals {
  Totals { ..Totals.zero(), sale: Bounds { low: cents, high: cents } }
}

fn foreign_prices(cents: Cents, direction: Direction) -> Ladder {
  moving = Totals { ..Totals.zero(), foreign: cents }
  Ladder { rule: Rule { build_down: 6000 }, fixed: sale(100_000), moving, direction }
}

test "a lot fails at the first step past the line, if that's within reach" {
  ladder = foreign_prices(32_000, :up)
  expect plain_first_flip(ladder, 2501) == Flip { step: 2501, verdict: none }
  expect plain_first_flip(ladder, 2500) is none
  expect plain_first_flip(foreign_prices(32_000, :down), 9999) is none
}

test "a failing lot qualifies as soon as it reaches the line" {
  expect plain_first_flip(foreign_prices(50_000, :down), 9999)
    == Flip { step: 2000, verdict: :build_down }
}

test "a lot can fail between two methods" {
  fixed = Totals { ..Totals.zero(), foreign: 36_000, regional: 40_000 }
  rule = Rule { build_down: 6000, build_up: 5000 }
  ladder = Ladder { rule, fixed, moving: sale(100_000), direction: :down }
  verdicts = plain_verdicts(ladder, 2000)
  expect [1000, 1001, 1999, 2000].map(step => verdicts[step])
    == [:build_down, none, none, :build_up]
  expect plain_first_flip(ladder, 5000) == Flip { step: 1001, verdict: none }
}
