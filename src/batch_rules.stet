// Tests a batch of one product's lots by every permitted method, as `Rule.best_test` does.
import masks
import ./batch_costing { Amounts }
import ./money { hundred_percent }
import ./products { Product }
import ./rules { Method }
import ./vectors { Ints, lanes, max_quotient, mul_div, nearest_int }

pub data Tests {
  methods: Ints = [0; lanes],  // Positions in `Method.all`.
  margins: Ints = [0; lanes],  // A lot passes unless its margin is negative.
  shares: Ints = [0; lanes],
  duties: Ints = [0; lanes],

  // Has a bit for each lane that has no share, or whose share or duty is too large to divide here.
  doubtful: u16 = 0,
}

// Nothing wraps in a lot that's within the limit. The other lanes' answers mean nothing.
pub simd fn apply(product: Product, totals: Amounts, edit tests: Tests) {
  var sale_low = [0; lanes], sale_high = [0; lanes], regional = [0; lanes]
  var kept = [0; lanes], local = [0; lanes], net_cost = [0; lanes]
  for k in 0..lanes {
    foreign = nearest_int(totals.foreign[k])
    sale_low[k] = nearest_int(totals.sale_low[k])
    sale_high[k] = nearest_int(totals.sale_high[k])
    regional[k] = nearest_int(totals.regional[k])
    kept[k] = sale_low[k] -% foreign
    local[k] = regional[k] +% nearest_int(totals.own[k])
    net_cost[k] = local[k] +% foreign
  }

  var best = Best {}
  best.consider(:build_down, product.rule.build_down, kept, sale_low)
  best.consider(:build_up, product.rule.build_up, regional, sale_high)
  best.consider(:net_cost, product.rule.net_cost, local, net_cost)

  var margins = [0; lanes], shares = [0; lanes], duties = [0; lanes], sizes = [0.0; lanes]
  for k in 0..lanes {
    margins[k] = mul_div(best.slacks[k], 1, hundred_percent, F64(best.slacks[k]) * 0.0001).0
  }

  duty_rate = Int(product.duty_rate)
  duty_share = F64(duty_rate) * 0.0001
  for k in 0..lanes {
    share = F64(best.contents[k]) * 10_000.0 / F64(best.bases[k])
    duty = totals.sale_low[k] * duty_share
    shares[k] = mul_div(best.contents[k], hundred_percent, best.bases[k], share).0
    duties[k] = mul_div(sale_low[k], duty_rate, hundred_percent, duty).0
    sizes[k] = share.abs() + duty
  }

  tests.doubtful = masks.bitmask_x16(k => not (sizes[k] < max_quotient))
  tests.methods = best.methods
  tests.margins = margins
  tests.shares = shares
  tests.duties = duties
}

data Best {
  methods: Ints = [0; lanes],
  slacks: Ints = [Int.min_value(); lanes],
  contents: Ints = [0; lanes],
  bases: Ints = [0; lanes],
}

inline fn Best.consider(edit self, method: Method, threshold: Int?, contents: Ints, bases: Ints) {
  needed = threshold else return
  for k in 0..lanes {
    slack = contents[k] *% hundred_percent -% needed *% bases[k]
    is_better = slack > @slacks[k]
    @methods[k] = if is_better { Int(method) } else { @methods[k] }
    @contents[k] = if is_better { contents[k] } else { @contents[k] }
    @bases[k] = if is_better { bases[k] } else { @bases[k] }
    @slacks[k] = max(slack, @slacks[k])
  }
}
