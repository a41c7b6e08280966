// Tests a batch of one product's lots by every permitted method, as `Rule.best_test` does.
part proofs/batch_rules

import masks
import ./batch_costing { Amounts }
import ./fine { is_floor }
import ./money { hundred_percent }
import ./products { Product }
import ./rules { Method, Rule, Sums }
import ./vectors {
  Ints, Lane, floats_round_to_nearest, has_lane, lanes, max_quotient, mul_div, nearest_int,
}

pub data Tests {
  methods: Ints = [0; lanes],  // Positions in `Method.all`.
  margins: Ints = [0; lanes],  // A lot passes unless its margin is negative.
  percentages: Ints = [0; lanes],
  lack_percentages: Ints = [0; lanes],  // 1 if the lot has no percentage.
  duties: Ints = [0; lanes],

  // Has a bit for each lane that has no percentage, or whose percentage or duty is too large to
  // divide here.
  undecided: u16 = 0,
}

// The lane has the method that's chosen for these amounts, and its margin, rounded down.
pub spec fn Tests.has_verdict(self, k: Lane, rule: Rule, sums: Sums) -> Bool {
  Method.all.get(@methods[k]) is some(method)
    and rule.is_best(method, sums)
    and is_floor(@margins[k], rule.slack(method, sums), 10_000)
}

pub spec fn Tests.has_percentage_and_duty(self, k: Lane, duty_rate: Int, sums: Sums) -> Bool {
  Method.all.get(@methods[k]) is some(method)
    and is_floor(@percentages[k], sums.content(method) * 10_000, sums.base(method))
    and @lack_percentages[k] == 0
    and is_floor(@duties[k], sums.sale_low * duty_rate, 10_000)
}

// Nothing wraps in a lot that's within the limit. The other lanes' answers mean nothing.
pub simd fn apply(product: Product, totals: Amounts, edit tests: Tests) {
  claim every k: Lane {
    if floats_round_to_nearest() and totals.is_whole(k) {
      tests.has_verdict(k, product.rule, totals.sums(k))
        and (has_lane(tests.undecided, k)
          or tests.has_percentage_and_duty(k, product.duty_rate, totals.sums(k)))
    }
  }

  var sale_low = [0; lanes], sale_high = [0; lanes], regional = [0; lanes]
  var kept = [0; lanes], local = [0; lanes], net_cost = [0; lanes]
  for k in 0..lanes {
    invariant every done in 0..k {
      if floats_round_to_nearest() and totals.is_whole(done) {
        are_terms(
          totals.sums(done),
          kept[done],
          sale_low[done],
          regional[done],
          sale_high[done],
          local[done],
          net_cost[done],
        )
      }
    }

    proof if floats_round_to_nearest() and totals.is_whole(k) {
      batch_costing.amounts_are_read(totals, k)
    }

    foreign = nearest_int(totals.foreign[k])
    sale_low[k] = nearest_int(totals.sale_low[k])
    sale_high[k] = nearest_int(totals.sale_high[k])
    regional[k] = nearest_int(totals.regional[k])
    kept[k] = sale_low[k] -% foreign
    local[k] = regional[k] +% nearest_int(totals.own[k])
    net_cost[k] = local[k] +% foreign
  }

  var best = Best {}
  spec at_first = best
  best.consider(:build_down, product.rule.build_down, kept, sale_low)
  spec after_one = best
  best.consider(:build_up, product.rule.build_up, regional, sale_high)
  spec after_two = best
  best.consider(:net_cost, product.rule.net_cost, local, net_cost)
  prove every k: Lane {
    if floats_round_to_nearest() and totals.is_whole(k) {
      best.lane(k).is_best(product.rule, totals.sums(k))
    }
  } by {
    best_is_kept(
      at_first.lane(k),
      after_one.lane(k),
      after_two.lane(k),
      best.lane(k),
      product.rule,
      totals.sums(k),
    )
  }

  var margins = [0; lanes], percentages = [0; lanes], duties = [0; lanes], sizes = [0.0; lanes]
  for k in 0..lanes {
    invariant every done in 0..k {
      if floats_round_to_nearest() and totals.is_whole(done) {
        is_floor(margins[done], best.slacks[done], 10_000)
      }
    }

    proof if floats_round_to_nearest() and totals.is_whole(k) { margin_is_near(best.slacks[k]) }
    margins[k] = mul_div(best.slacks[k], 1, hundred_percent, F64(best.slacks[k]) * 0.0001).0
  }

  duty_rate = Int(product.duty_rate)
  duty_fraction = F64(duty_rate) * 0.0001
  for k in 0..lanes {
    invariant every done in 0..k {
      if floats_round_to_nearest()
          and totals.is_whole(done)
          and best.bases[done] > 0
          and sizes[done] < max_quotient {
        is_floor(percentages[done], best.contents[done] * 10_000, best.bases[done])
          and is_floor(duties[done], sale_low[done] * duty_rate, 10_000)
      }
    }

    percentage = F64(best.contents[k]) * 10_000.0 / F64(best.bases[k])
    duty = totals.sale_low[k] * duty_fraction
    percentages[k] = mul_div(best.contents[k], hundred_percent, best.bases[k], percentage).0
    duties[k] = mul_div(sale_low[k], duty_rate, hundred_percent, duty).0
    sizes[k] = percentage.abs() + duty
    proof if floats_round_to_nearest()
        and totals.is_whole(k)
        and best.bases[k] > 0
        and sizes[k] < max_quotient {
      percentage_and_duty_are_near(
        best.contents[k],
        best.bases[k],
        totals.sale_low[k],
        sale_low[k],
        duty_rate,
      )
    }
  }

  tests.undecided = masks.bitmask_x16(k => (best.bases[k] <= 0) | (not (sizes[k] < max_quotient)))
  tests.methods = best.methods
  tests.margins = margins
  tests.percentages = percentages
  tests.lack_percentages = [0; lanes]
  tests.duties = duties
}

data Best {
  methods: Ints = [0; lanes],
  slacks: Ints = [Int.min_value(); lanes],
  contents: Ints = [0; lanes],
  bases: Ints = [0; lanes],
}

inline fn Best.consider(edit self, method: Method, threshold: Int?, contents: Ints, bases: Ints) {
  claim every k: Lane {
    @lane(k).follows((old self).lane(k), method, threshold, contents[k], bases[k])
  }

  needed = threshold else return
  for k in 0..lanes {
    invariant every done in 0..k {
      @lane(done).follows((old self).lane(done), method, threshold, contents[done], bases[done])
    }

    slack = contents[k] *% hundred_percent -% needed *% bases[k]
    is_better = slack > @slacks[k]
    @methods[k] = if is_better { Int(method) } else { @methods[k] }
    @contents[k] = if is_better { contents[k] } else { @contents[k] }
    @bases[k] = if is_better { bases[k] } else { @bases[k] }
    @slacks[k] = max(slack, @slacks[k])
  }
}
