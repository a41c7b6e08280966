// Random factories for comparing the fast code with the plain code. Unlike model.tests, they have
// amounts of every size, round numbers that land exactly on a cent or a threshold, and long lists.
import sim
import ./factory { Factory }
import ./folders { Folder }

const currencies: List<Text> = ["USD", "MXN", "CNY", "=€"]

type TwoPlaces = Decimal(2)
type SixPlaces = Decimal(6)
type EightPlaces = Decimal(8)

// From 1 to `most`. A round number has only one or two digits before its zeros.
fn any_number(most: Int, is_round: Bool) -> Int {
  unit = if is_round { max(most / 20, 1) } else { 1 }
  (1 + Sim.below(most / unit)) * unit
}

fn date(day: Int) -> Text { "2026-01-{day.zero_pad(2)}" }

fn any_name(number: Int) -> Text {
  sim.one_of([
    "L{number}",
    "L{number}",
    "L{number}",
    "Lô {number}",
    "批{number}",
    "-{number}x",
    "L;={number}",
    "\"a,\t{number}\"",
    "a name that's longer than thirty-two bytes {number}",
  ])
}

// A row of parts.csv, with its cells for the optional columns. A `from` of 0 is a blank.
data Listing { supplier: Text, from: Int = 0, cells: Text = "" }

fn any_sets(is_round: Bool) -> List<Listing> {
  var rows = List<Listing>()
  for from in [Sim.below(2), sim.one_of([2, 4]), sim.one_of([5, 9, 20])] {
    if from > 1 and Sim.below(2) == 0 { continue }
    (first, second) = sim.one_of([("own", "other"), ("other", "own")])
    share = sim.one_of([10_000, any_number(10_000, is_round)])
    for (supplier, units) in [(first, share), (second, 10_000 - share)] {
      cells = ",{TwoPlaces.units(units)},{if from == 0 { "" } else { date(from) }}"
      if units > 0 { rows.push(Listing { supplier, from, cells }) }
    }
  }

  rows
}

// Only later sets are in GBP, since the first lots have no rate for it.
pub fn any_factory(lot_count: Int, part_count: Int = 12) -> Factory {
  is_round = Sim.below(2) == 0
  price =
    sim.one_of([2000, 200_000, 20_000_000, 2_000_000_000, 2_000_000_000_000, 20_000_000_000_000])

  var rates = "GBP,{date(4)},1.3\n"
  for currency in currencies[1..] {
    for day in [1, 4, 7] {
      rate = 50_000_000 + any_number(100_000_000, is_round)
      rates.add("{currency},{date(day)},{EightPlaces.units(rate)}\n")
    }
  }

  has_sets = Sim.below(2) == 0
  part_columns = "part,supplier,price,currency{if has_sets { ",share,from" } else { "" }}"
  var parts = "", declared = "", lists = "shared,p0,1\n"
  for part in 0..part_count {
    var suppliers = List<Text>()
    rows = if has_sets { any_sets(is_round) } else { [Listing { supplier: "own" }] }
    for Listing { supplier, from, cells } in rows {
      currency = if from >= 4 and Sim.below(4) == 0 { "GBP" } else { sim.one_of(currencies) }
      cost = "{SixPlaces.units(any_number(price, is_round))},{currency}"
      parts.add("p{part},{supplier},{cost}{cells}\n")
      suppliers.push_unique(supplier)
    }

    for supplier in suppliers {
      for _ in 0..Sim.below(3) {
        (from, until) = (sim.one_of([1, 1, 3, 5]), sim.one_of([5, 7, 9, 9]))
        origin = sim.one_of(["regional", "regional", "regional", "foreign"])
        declared.add("p{part},{supplier},{origin},{date(from)},{date(until)}\n")
      }
    }

    quantity = SixPlaces.units(any_number(2_000_000, is_round))
    lists.add("{sim.one_of(["shared", "shared", "fan", "bơm"])},p{part},{quantity}\n")
  }

  var rules = ""
  for product in ["fan", "bơm"] {
    lists.add("{product},shared,{sim.one_of(["1", "1", "0.777777"])}\n")
    required = Sim.below(3)
    thresholds = List.filled_by(3, method => {
      threshold = sim.one_of([
        100,
        5000,
        10_000,
        max(any_number(10_000, is_round), 100),
        4000 + any_number(5000, is_round),
        4000 + any_number(5000, is_round),
      ])
      if method == required or Sim.below(2) == 0 { TwoPlaces.units(threshold).text() } else { "" }
    })

    rules.add(
      "{product},{thresholds.join(",")},{sim.one_of(["0", "2.5", "2.5", "4.71", "10000"])}\n"
    )
  }

  var lots = ""
  has_odd_names = Sim.below(3) == 0
  for lot in 0..lot_count {
    units = any_number(sim.one_of([1, 20, 200]), is_round)
    usual = units * part_count * price / 10_000 + 1
    sums = [usual, usual / 5 + 1].map(most => {
      hundredths = any_number(sim.one_of([1, most, most, most, most]), is_round)
      "{TwoPlaces.units(hundredths)},{sim.one_of(currencies)}"
    })

    name = if has_odd_names { any_name(lot) } else { "L-{lot}" }
    lots.add(
      "{name},{sim.one_of(["fan", "bơm"])},{date(1 + Sim.below(9))},{units},{sums.join(",")}\n"
    )
  }

  folder = Folder { rules, part_columns, parts, lists, declared, rates, lots }
  folder.factory(sim.one_of([7, 25, 999]))
}

// Its margins, duties and percentages are on each side of every power of ten up to this one, in
// cents. One lot has no percentage.
pub fn stepped_factory(powers: Int) -> Factory {
  var lots = "none,fan,{date(1)},1,0.01,MXN,0,USD\n"
  for power in 0..=powers {
    for less in 0..min(power + 1, 3) {
      cents = 10.pow(power) - less
      lots.add("sells {power} {less},fan,{date(1)},1,{TwoPlaces.units(cents)},USD,0,USD\n")
      lots.add("costs {power} {less},fan,{date(1)},{cents},0.01,USD,0,USD\n")
    }
  }

  Folder {
    rules: "fan,1,,,10000",
    parts: "nut,Acme,0.01,USD",
    lists: "fan,nut,1",
    rates: "MXN,{date(1)},0.05",
    lots,
  }.factory()
}

// It has one lot, which may be so large that the 12th place of a part's cost is worth whole cents.
// Some of its parts cost nearly the same.
pub fn bulk_factory() -> Factory {
  var parts = "", lists = "fan,kit,0.777777\n"
  (price, spread) = (any_number(1_000_000, false), sim.one_of([2, 100_000]))
  for part in 0..1 + Sim.below(8) {
    parts.add(
      "p{part},own,{SixPlaces.units(price + Sim.below(spread))},{sim.one_of(["USD", "MXN"])}\n"
    )
    lists.add("kit,p{part},0.033333\n")
  }

  units = any_number(10.pow(sim.one_of([5, 6, 9, 12])), false)
  Folder {
    rules: "fan,50,,,5",
    parts,
    lists,
    rates: "MXN,{date(1)},0.99999997",
    lots: "A,fan,{date(1)},{units},1,USD,0,USD",
  }.factory()
}

// An amount of about so many hundredths, and its currency. A large one is in MXN.
fn paid(hundredths: Int) -> Text {
  currency = if hundredths > 100 { "MXN" } else { sim.one_of(["USD", "USD", "MXN", "MXN", "CNY"]) }
  "{TwoPlaces.units(hundredths + Sim.below(5) - 2)},{currency}"
}

// It has one lot. One of its amounts is within cents of a trillion, or one of its rates or
// prices may be missing, so that about half of these have a mistake.
pub fn borderline_factory() -> Factory {
  rate = sim.one_of([100_000_000, 50_000_000, any_number(1_000_000_000, false) + 10_000_000])
  var amounts = [100, 100, 100, 100]  // The sale, own cost, and two parts, in hundredths.
  limit = Int(i128(100_000_000_000_000) * 100_000_000 / rate)
  match Sim.below(6) {
    0 => amounts[0] = limit
    1 => amounts[1] = limit
    2 => amounts[2] = limit - 100
    3 => amounts[2] = limit
    4 => (amounts[2], amounts[3]) = (limit / 2, limit / 2)
    else => {}
  }

  [sale, own, nut, bolt] = amounts
  lots = "A,fan,{date(2)},1,{paid(sale)},{paid(own)}"
  var parts = "nut,own,{paid(nut)},\n"
  parts.add("bolt,own,{paid(bolt)},{sim.one_of(["", "", "", date(2), date(3)])}\n")
  if Sim.below(3) == 0 {
    parts.add("nut,own,{paid(sim.one_of([100, limit]))},{date(sim.one_of([2, 3]))}\n")
  }

  var declared = ""
  for part in ["nut", "bolt"] {
    if Sim.below(2) == 0 { declared.add("{part},own,regional,{date(1)},{date(9)}\n") }
  }

  rates = "MXN,{date(1)},{EightPlaces.units(rate)}\nCNY,{date(sim.one_of([2, 3]))},1"
  Folder {
    rules: "fan,50,,,5",
    part_columns: "part,supplier,price,currency,from",
    parts,
    lists: "fan,nut,1\nfan,bolt,1",
    declared,
    rates,
    lots,
  }.factory()
}

// Its one part costs a whole cent and 10^-18 of a cent for each unit, which floats can't tell.
pub fn hair_factory() -> Factory {
  rate = sim.one_of([101, 9901, 1_000_001])  // These divide 10^18 + 1.
  price = SixPlaces.units((10.pow(18) + 1) / rate)
  Folder {
    rules: "fan,50,,,5",
    parts: "nut,Acme,{price},MXN",
    lists: "fan,nut,0.000001",
    rates: "MXN,{date(1)},{EightPlaces.units(rate)}",
    lots: "A,fan,{date(1)},{any_number(1000, false)},1,USD,0,USD",
  }.factory()
}

// Its parts cost a few quarters of a cent, so many round up to the same cent but not down.
// `step` is in millionths.
pub fn tied_factory(step: Int = 2500) -> Factory {
  var parts = "", lists = ""
  for part in 0..2 + Sim.below(40) {
    price = SixPlaces.units(step * any_number(12, false))
    parts.add("p{part},own,{price},{sim.one_of(["USD", "MXN"])}\n")
    lists.add("fan,p{part},1\n")
  }

  Folder {
    rules: "fan,50,,,5",
    parts,
    lists,
    rates: "MXN,{date(1)},2",
    lots: "A,fan,{date(1)},{any_number(3, false)},1,USD,0,USD",
  }.factory()
}
