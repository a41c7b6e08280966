fn march(day: Int) -> Date { Date.of(2026, 3, day) else panic("March has that day") }

fn declared(origin: Origin, from: Int, until: Int, supplier: Str = "Acme") -> Declaration {
  Declaration { supplier, origin, from: march(from), until: march(until) }
}

test "a declaration covers its first and last days, and no others" {
  held = [declared(:regional, 10, 20)]
  expect standing(held, "Acme", march(each(10, 20))) == :regional
  expect standing(held, "Acme", march(each(9, 21))) == :out_of_date
}

test "only the part's own supplier can declare it" {
  expect standing([], "Acme", march(1)) == :undeclared
  expect standing([declared(:regional, 1, 31, "Zenith")], "Acme", march(1)) == :other_supplier
}

test "if two valid declarations disagree, the part is foreign, whichever comes first" {
  held = [declared(:regional, 1, 31), declared(:foreign, 10, 20)]
  expect standing(held, "Acme", march(15)) == :declared_foreign
  expect standing(held.reversed(), "Acme", march(15)) == :declared_foreign
  expect standing(held, "Acme", march(21)) == :regional
}

type Day = Int where 1 <= it <= 8

test "a history agrees with the declarations on every day" (drawn: List<(Origin, Day, Day, Bool)>) {
  held = drawn.map(((origin, from, until, is_own)) => {
    declared(origin, from + 1, until + 1, if is_own { "Acme" } else { "Zenith" })
  })

  history = History.new(held, "Acme")
  for day in 1..=10 {
    expect history.on(march(day).day_number()) == standing(held, "Acme", march(day))
  }
}

test "a declaration can run to the last date that there is" {
  last = Date.of(9999, 12, 31) else panic("that's a date")
  history = History.new([Declaration { ..declared(:regional, 1, 1), until: last }], "Acme")
  expect history.on(last.day_number()) == :regional
}
