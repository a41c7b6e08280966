import sim
import ./batch_rules
import ./costing { Exposure }
import ./money { Bounds }
import ./products { Start, UnpricedProduct }
import ./rules { Totals }

// Amounts of a few cents are ruled by rounding, and the largest try the floats' precision. Round
// ones make methods and shifts tie, and land exactly on a threshold.
fn any_amounts(size: Int, is_round: Bool) -> Amounts {
  var amounts = Amounts {}
  for k in 0..lanes {
    amounts.sale_low[k] = any_cents(2 * size, is_round)
    amounts.sale_high[k] = amounts.sale_low[k] + F64(if is_round { 0 } else { Sim.below(2) })
    amounts.foreign[k] = any_cents(size, is_round)
    amounts.regional[k] = any_cents(size, is_round)
    amounts.own[k] = any_cents(size, is_round)
  }

  amounts
}

fn any_cents(size: Int, is_round: Bool) -> F64 {
  F64(if is_round { size / 2 * Sim.below(3) } else { Sim.below(size + 1) })
}

fn any_costs() -> Costs {
  size = sim.one_of([4, 40, 1000, 30_000, 10_000_000, money.max_lot_cents / 8])
  is_round = Sim.below(2) == 0
  var costs = Costs {}
  for currency in 0..3 {
    if Sim.below(4) == 3 { continue }
    amounts = any_amounts(sim.one_of([size, size, 4]), is_round)
    if currency > 0 {
      costs.exposures.push(batch_costing.Exposure { amounts, currency })
    }

    for k in 0..lanes {
      costs.totals.sale_low[k] += amounts.sale_low[k]
      costs.totals.sale_high[k] += amounts.sale_high[k]
      costs.totals.foreign[k] += amounts.foreign[k]
      costs.totals.regional[k] += amounts.regional[k]
      costs.totals.own[k] += amounts.own[k]
    }
  }

  costs
}

fn any_rule() -> Rule {
  required = Sim.below(3)
  thresholds = List.filled_by(3, method => {
    threshold = sim.one_of([5000, 5000, 6000, 100, 10_000, 100 + Sim.below(9901)])
    if method == required or Sim.below(2) == 0 { money.BasisPoints.of(threshold) } else { none }
  })

  Rule { build_down: thresholds[0], build_up: thresholds[1], net_cost: thresholds[2] }
}

test "each lane's test and duty are the plain version's" (duty_rate: products.DutyRate) {
  (rule, costs) = (any_rule(), any_costs())
  var tests = batch_rules.Tests {}
  product = UnpricedProduct { name: "", rule, duty_rate, assembly: 0, start: Start {} }
  batch_rules.apply(product.priced_for_no_days(), costs.totals, edit tests)
  for k in 0..lanes {
    totals = costs.totals.lane(k)
    best = rule.best_test(totals)
    expect (Method.all[tests.methods[k]], tests.margins[k]) == (best.method, best.margin())
    if ((tests.undecided >> k) & 1) == 0 {
      expect best.percentage() == tests.percentages[k]
      expect totals.sale.low.mul_div(duty_rate, 10_000, :floor) == tests.duties[k]
    }
  }
}

test "each lane's tipping point is the one that a search of every shift finds" (less: Step) {
  set_time_limit(120s)
  (rule, costs, reach) = (any_rule(), any_costs(), 9999 - less)
  var margins = [0; lanes], expected = Tips {}, search = Search.new()
  for k in 0..lanes {
    totals = costs.totals.lane(k)
    exposures = costs.exposures.map(each => Exposure {
      currency: each.currency,
      totals: each.amounts.lane(k),
    })

    margins[k] = rule.best_test(totals).margin()
    expected.set(k, shifts.tipping_point(rule, Costing { lines: [], exposures, totals }, reach))
  }

  var found = Tips {}
  search.find(rule, costs, margins, 0xffff, reach, edit found)
  expect found == expected
}
