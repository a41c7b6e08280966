test "a price below a cent adds up over a lot before it's rounded" {
  screw = Fine.one().times(0.0042)
  expect screw.in_cents(1, 1) == Bounds { low: 0, high: 1 }
  expect screw.in_cents(10_000, 1) == Bounds { low: 4200, high: 4200 }
  expect screw.in_cents(10_000, 0.0583) == Bounds { low: 244, high: 245 }
}

test "what's too small for 12 places keeps an upper bound above zero" {
  speck = Fine.one().times(0.000001).times(0.000001).times(0.5)
  expect speck == Fine { low: 0, high: 1 }
}

test "a share's cost is exact if that takes no more than 12 places" {
  speck = Fine.one().times(0.000001).times(0.000005)
  expect speck.priced(0.5, 4000) == Fine { low: 1, high: 1 }
  expect speck.priced(0.5, 6000) == Fine { low: 1, high: 2 }
}

test "a trillion is the most that fits" {
  expect Fine.one().in_cents(trillion, 1).high == max_lot_cents
  expect Fine.one().in_cents(trillion + 1, 1) fails TooLarge {}
  expect Fine.of_hundredths(Int.max_value()).in_cents(Int.max_value(), 1000) fails TooLarge {}
}
