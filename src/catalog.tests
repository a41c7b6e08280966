fn load(rates: Str = "", parts: Str = "nut,Acme,0.05,USD", declared: Str = "") -> Catalog {
  Catalog.load(
    "USD",
    Sheet { name: "rates", text: "currency,from,rate\n{rates}" },
    Sheet { name: "parts", text: "part,supplier,price,currency\n{parts}" },
    Sheet { name: "declared", text: "part,supplier,origin,from,until\n{declared}" },
  )
}

fn mistake_in(rates: Str = "", parts: Str = "nut,Acme,0.05,USD", declared: Str = "") -> Text {
  _ = load(rates, parts, declared) catch mistake { return mistake.describe() }
  "none"
}

fn day(text: Str) -> time.DayNumber { (Date.parse(text) else panic("that's a date")).day_number() }

test "rates may come in any order, and the home currency needs none" {
  catalog = load("MXN,2026-02-01,0.06\nMXN,2026-01-01,0.05")
  expect catalog.currencies[home_currency].rates.on(day("1900-01-01")) == 1
  expect catalog.currencies[1].rates.on(day("2025-12-31")) is none
  expect catalog.currencies[1].rates.on(day("2026-01-31")) == 0.05
  expect catalog.currencies[1].rates.on(day("2026-02-01")) == 0.06
}

test "a declaration goes to its own part" {
  catalog = load(
    parts: "nut,Acme,0.05,USD\nbolt,Acme,0.1,USD",
    declared: "bolt,Acme,regional,2026-01-01,2026-12-31",
  )
  expect catalog.histories.map(history => history.on(day("2026-06-01"))) == [:undeclared, :regional]
}

test "a declaration by another part's supplier doesn't count" {
  catalog = load(
    parts: "nut,Acme,0.05,USD\nbolt,Zenith,0.1,USD",
    declared: "nut,Zenith,regional,2026-01-01,2026-12-31",
  )
  expect catalog.histories[0].on(day("2026-06-01")) == :other_supplier
}

test "mistakes in the rates" {
  expect mistake_in("USD,2026-01-01,1") == "none"
  expect mistake_in("USD,2026-01-01,17")
    == "rates, line 2: USD is the home currency, so its rate has to be 1"
  expect mistake_in("MXN,2026-01-01,0.05\nMXN,2026-01-01,0.06")
    == "rates, line 3: MXN already has a rate from 2026-01-01"
  expect mistake_in("MXN,2026-01-01,0") == "rates, line 2: rate: must be above 0"
}

test "mistakes in the parts" {
  expect mistake_in(parts: "nut,Acme,1,USD\nnut,Zenith,2,USD")
    == "parts, line 3: the part nut is listed twice"
  expect mistake_in(parts: "nut,Acme,1,EUR")
    == "parts, line 2: the currency EUR has no exchange rate"
  expect mistake_in(parts: "nut,Acme,{each("0", "-1")},USD")
    == "parts, line 2: price: must be above 0"
  expect mistake_in(parts: "nut,Acme,0.0000001,USD")
    == "parts, line 2: price: must be a number with at most 6 decimal places"
}

// Takes the whole of parts.csv.
fn load_parts(text: Str, declared: Str = "") -> Catalog {
  Catalog.load(
    "USD",
    Sheet { name: "rates", text: "currency,from,rate" },
    Sheet { name: "parts", text },
    Sheet { name: "declared", text: "part,supplier,origin,from,until\n{declared}" },
  )
}

fn mistake_in_parts(text: Str) -> Text {
  _ = load_parts(text) catch mistake { return mistake.describe() }
  "none"
}

const with_shares = "part,supplier,price,currency,share\n"

test "parts go by their first rows, and a part's suppliers by their first rows for it" {
  catalog = load_parts(
    "{with_shares}nut,Acme,1,USD,60\nbolt,Zenith,1,USD,0.01\nnut,Zenith,1,USD,40\nbolt,Acme,1,USD,99.99\n",
    "nut,Acme,regional,2026-01-01,2026-12-31",
  )
  expect catalog.supplies.map(each => {
    standing = catalog.histories[each.source].on(day("2026-06-01"))
    "{catalog.part_name(each.source)} {catalog.supplier_of(each.source)} {each.share} {standing.name}"
  })
    == [
      "nut Acme 6000 regional",
      "nut Zenith 4000 other_supplier",
      "bolt Zenith 1 undeclared",
      "bolt Acme 9999 undeclared",
    ]
}

test "mistakes in the shares" {
  expect mistake_in_parts("{with_shares}nut,Acme,1,USD,{each("", " ", "100", "100.00")}\n")
    == "none"
  expect mistake_in_parts("{with_shares}nut,Acme,1,USD,{each("0", "-1", "100.01")}\n")
    == "parts, line 2: a share of nut must be above 0 and at most 100"
  expect mistake_in_parts("{with_shares}nut,Acme,1,USD,99.999\n")
    == "parts, line 2: share: must be a number with at most 2 decimal places"
  expect mistake_in_parts("{with_shares}nut,Acme,1,USD,66.66\nnut,Zenith,1,USD,33.33\n")
    == "parts, line 2: the shares of nut add up to 99.99, not 100"
  expect mistake_in_parts("{with_shares}nut,Acme,1,USD,\nnut,Zenith,1,USD,0.01\n")
    == "parts, line 2: the shares of nut add up to 100.01, not 100"
  expect mistake_in_parts(
    "{with_shares}nut,Acme,1,USD,25\nnut,Zenith,1,USD,50\nnut,Acme,2,USD,25\n"
  ) == "parts, line 4: the shares of nut name Acme twice"
}

const with_dates = "part,supplier,price,currency,from\n"

test "a set ends as the next begins, whatever the order of the rows" {
  catalog = load_parts(
    "{with_dates}nut,Zenith,3,USD,9999-12-31\nnut,Acme,1,USD,\nnut,Zenith,2,USD,2026-07-01\n"
  )
  expect catalog.supplies.map(each => (Int(each.source), Int(each.days.first), Int(each.days.last)))
    == [
      (1, day("0000-01-01"), day("2026-06-30")),
      (0, day("2026-07-01"), day("9999-12-30")),
      (0, day("9999-12-31"), day("9999-12-31")),
    ]
}

test "mistakes in the dates of sets" {
  first = "{with_dates}nut,Acme,1,USD,\n"
  expect mistake_in_parts("{first}nut,Acme,2,USD,2026-07-01\nnut,Zenith,2,USD,2026-07-01\n")
    == "parts, line 3: the shares of nut from 2026-07-01 add up to 200.00, not 100"
  expect mistake_in_parts("{first}nut,Acme,2,USD,{each("", "0000-01-01")}\n")
    == "parts, line 3: the shares of nut name Acme twice"
  expect mistake_in_parts("{first}nut,Acme,2,USD,2026-02-30\n")
    == "parts, line 3: from: must be a date, such as 2026-01-02"
}

test "mistakes in the declarations" {
  expect mistake_in(declared: "nutt,Acme,regional,2026-01-01,2026-12-31")
    == "declared, line 2: nutt isn't a bought part"
  expect mistake_in(declared: "nut,ACME,regional,2026-01-01,2026-12-31")
    == "declared, line 2: no part is bought from ACME"
  expect mistake_in(declared: "nut,Acme,regional,2026-01-02,2026-01-01")
    == "declared, line 2: the declaration ends before it starts"
  expect mistake_in(declared: "nut,Acme,yes,2026-01-01,2026-12-31")
    == "declared, line 2: origin: must be one of the allowed values (regional, foreign)"
  expect mistake_in(declared: "nut,Acme,regional,2026-01-01,")
    == "declared, line 2: until: must be a date, such as 2026-01-02"
}
