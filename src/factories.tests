// Random factories for comparing the fast code with the plain code. Unlike model.tests, they have
// amounts of every size, round numbers that land exactly on a cent or a threshold, and long lists.
import sim
import ./factory { Factory }

const currencies: List<Text> = ["USD", "MXN", "CNY", "=€"]

type TwoPlaces = Decimal(2)
type SixPlaces = Decimal(6)
type EightPlaces = Decimal(8)

// From 1 to `most`. A round number has only one or two digits before its zeros.
fn any_number(most: Int, is_round: Bool) -> Int {
  unit = if is_round { max(most / 20, 1) } else { 1 }
  (1 + Sim.below(most / unit)) * unit
}

fn date(day: Int) -> Text { "2026-01-{day.zero_pad(2)}" }

fn any_name(number: Int) -> Text {
  sim.one_of([
    "L{number}",
    "L{number}",
    "L{number}",
    "Lô {number}",
    "批{number}",
    "-{number}x",
    "L;={number}",
    "\"a,\t{number}\"",
    "a name that's longer than thirty-two bytes {number}",
  ])
}

pub fn any_factory(lot_count: Int, part_count: Int = 12) -> Factory {
  is_round = Sim.below(2) == 0
  price =
    sim.one_of([2000, 200_000, 20_000_000, 2_000_000_000, 2_000_000_000_000, 20_000_000_000_000])

  var rates = "currency,from,rate\n"
  for currency in currencies[1..] {
    for day in [1, 4, 7] {
      rate = 50_000_000 + any_number(100_000_000, is_round)
      rates.add("{currency},{date(day)},{EightPlaces.units(rate)}\n")
    }
  }

  var parts = "part,supplier,price,currency\n", declared = "part,supplier,origin,from,until\n"
  var lists = "assembly,component,quantity\nshared,p0,1\n"
  for part in 0..part_count {
    parts.add(
      "p{part},own,{SixPlaces.units(any_number(price, is_round))},{sim.one_of(currencies)}\n"
    )
    for _ in 0..Sim.below(3) {
      (from, until) = (sim.one_of([1, 1, 3, 5]), sim.one_of([5, 7, 9, 9]))
      origin = sim.one_of(["regional", "regional", "regional", "foreign"])
      declared.add("p{part},own,{origin},{date(from)},{date(until)}\n")
    }

    quantity = SixPlaces.units(any_number(2_000_000, is_round))
    lists.add("{sim.one_of(["shared", "shared", "fan", "bơm"])},p{part},{quantity}\n")
  }

  var terms = "product,build_down,build_up,net_cost,duty_saved\n"
  for product in ["fan", "bơm"] {
    lists.add("{product},shared,{sim.one_of(["1", "1", "0.777777"])}\n")
    required = Sim.below(3)
    thresholds = List.filled_by(3, method => {
      threshold = sim.one_of([
        0,
        5000,
        10_000,
        any_number(10_000, is_round),
        4000 + any_number(5000, is_round),
        4000 + any_number(5000, is_round),
      ])
      if method == required or Sim.below(2) == 0 { TwoPlaces.units(threshold).text() } else { "" }
    })

    terms.add(
      "{product},{thresholds.join(",")},{sim.one_of(["0", "2.5", "2.5", "4.71", "10000"])}\n"
    )
  }

  var lots = "lot,product,date,units,sale_value,sale_currency,own_cost,own_currency\n"
  has_odd_names = Sim.below(3) == 0
  for lot in 0..lot_count {
    units = any_number(sim.one_of([1, 20, 200]), is_round)
    usual = units * part_count * price / 10_000 + 1
    sums = [usual, usual / 5 + 1].map(most => {
      hundredths = any_number(sim.one_of([1, most, most, most, most]), is_round)
      "{TwoPlaces.units(hundredths)},{sim.one_of(currencies)}"
    })

    name = if has_odd_names { any_name(lot) } else { "L-{lot}" }
    lots.add(
      "{name},{sim.one_of(["fan", "bơm"])},{date(1 + Sim.below(9))},{units},{sums.join(",")}\n"
    )
  }

  files = Map.of_pairs([
    ("rates.csv", rates),
    ("parts.csv", parts),
    ("declarations.csv", declared),
    ("parts_lists.csv", lists),
    ("rules.csv", terms),
    ("lots.csv", lots),
  ])
  Factory.load("USD", name => "{files.get(name) else panic("there are six files")}", sim.one_of([
    7, 25, 999,
  ]))
}

// Its margins, duties and shares are on each side of every power of ten up to this one, in cents.
// One lot has no share.
pub fn stepped_factory(powers: Int) -> Factory {
  var lots = "lot,product,date,units,sale_value,sale_currency,own_cost,own_currency\n"
  lots.add("none,fan,{date(1)},1,0.01,MXN,0,USD\n")
  for power in 0..=powers {
    for less in 0..min(power + 1, 3) {
      cents = 10.pow(power) - less
      lots.add("sells {power} {less},fan,{date(1)},1,{TwoPlaces.units(cents)},USD,0,USD\n")
      lots.add("costs {power} {less},fan,{date(1)},{cents},0.01,USD,0,USD\n")
    }
  }

  Factory.load("USD", file => match file {
    "rates.csv" => "currency,from,rate\nMXN,{date(1)},0.05"
    "parts.csv" => "part,supplier,price,currency\nnut,Acme,0.01,USD"
    "declarations.csv" => "part,supplier,origin,from,until"
    "parts_lists.csv" => "assembly,component,quantity\nfan,nut,1"
    "rules.csv" => "product,build_down,build_up,net_cost,duty_saved\nfan,0,,,10000"
    else => lots
  })
}
