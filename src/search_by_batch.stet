// Finds the remedies of a batch of one product's failing lots, as `Case.remedies` does.
//
// Declaring a part wins a lot its cost, to within a cent, by whichever method. So the lanes compare
// unrounded costs with the shortfall, and leave a lot to search_by_lot.stet if that's too close.
import ./answers { Answers, Prospect }
import ./gaps { Gaps, Lapse }
import ./market { Market }
import ./products { Product }
import ./vectors { Floats, Ints, lanes, larger, smaller }

pub type SearchByBatch {
  currencies: List<Size>,  // By basket, as are the spreads and the scales.
  spreads: List<F64>,
  lapses: List<Lapse>,
  is_requested: List<Bool>,
  network: List<(u32, u32)>,
  scales: List<Floats>,
  costs: List<Floats>,   // By gap. It's 0 if the lot doesn't lack that declaration.
  sorted: List<Floats>,  // The costs that aren't requested, dearest first, and then a 0.
}

pub fn SearchByBatch.new(product: Product, gaps: Gaps, is_requested: [Bool]) -> SearchByBatch {
  open = is_requested.count(each => not each)
  SearchByBatch {
    currencies: product.purchases.map(bought => bought.currency),
    spreads: gaps.spreads,
    lapses: gaps.lapses(),
    is_requested,
    network: sorting_network(open),
    scales: List.filled(product.purchases.size, [0.0; lanes]),
    costs: List.filled(gaps.count(), [0.0; lanes]),
    sorted: List.filled(open + 1, [0.0; lanes]),
  }
}

// The pairs of positions that Batcher's merge exchange compares.
fn sorting_network(size: Int) -> List<(u32, u32)> {
  var pairs = List<(u32, u32)>()
  if size < 2 { return pairs }
  half = 1 << (u64(size - 1).bit_width() - 1)
  var stride = half
  while stride > 0 {
    var span = half, side = 0, distance = stride
    loop {
      for at in 0..size - distance {
        if (at & stride) == side { pairs.push((u32(at), u32(at + distance))) }
      }

      if span == stride { break }
      (distance, span, side) = (span - stride, span / 2, stride)
    }

    stride /= 2
  }

  pairs
}

// The lots' answers are those from `first` on.
pub simd fn SearchByBatch.find(
  edit self,
  market: Market,
  dates: Ints,
  units: Floats,
  shortfalls: Floats,
  edit found: Answers,
  first: Size,
) {
  var error = @cost_gaps(market, dates, units)

  // What's still lacking after the requests, and how many cents of rounding that may be out by.
  var needed = copy shortfalls, rounding = [0.0; lanes], total = [0.0; lanes], open = 0
  for gap, costs in @costs {
    for k in 0..lanes { total[k] += costs[k] }
    if @is_requested[gap] {
      for k in 0..lanes {
        needed[k] -= costs[k]
        rounding[k] += if costs[k] > 0.0 { 1.0 } else { 0.0 }
      }
    } else {
      edit row = @sorted[open]
      for k in 0..lanes { row[k] = costs[k] }
      open += 1
    }
  }

  precision = F64(@costs.size + 16) / F64(1 << 52)
  for k in 0..lanes { error[k] += (total[k] + shortfalls[k]) * precision }
  @sort()

  // Takes the dearest until they're enough. `clearance` is how far any choice was from going the
  // other way.
  var sum = [0.0; lanes], least = copy needed, clearance = [0.0; lanes]
  for k in 0..lanes { clearance[k] = needed[k].abs() }
  for position in 0..open {
    (costs, next) = (@sorted[position], @sorted[position + 1])
    dearest = @sorted[0]
    for k in 0..lanes {
      is_taken = (dearest[k] < needed[k]) & (sum[k] < needed[k])
      sum[k] += costs[k]
      is_last = is_taken & (sum[k] >= needed[k])
      alone = (costs[k] - needed[k]).abs() - 1.0
      together = (sum[k] - needed[k]).abs() - F64(position + 1)
      clearance[k] = smaller(clearance[k], if is_taken { together } else { alone })
      clearance[k] = if is_last {
        smaller(clearance[k], costs[k] - next[k] - 1.0)
      } else {
        clearance[k]
      }

      least[k] = if is_last { costs[k] } else { least[k] }
    }
  }

  dearest = @sorted[0]
  var prospects = [0; lanes]
  for k in 0..lanes {
    prospects[k] = if clearance[k] <= rounding[k] + 2.0 * error[k] {
      Int(Prospect.unsure)
    } else if needed[k] < 0.0 {
      Int(Prospect.rescued)
    } else if sum[k] < needed[k] {
      Int(Prospect.hopeless)
    } else if dearest[k] < needed[k] {
      Int(Prospect.together)
    } else {
      Int(Prospect.any_one)
    }
  }

  count = min(lanes, found.prospects.size - first)
  for k in 0..count { found.prospects[first + k] = Prospect.all[prospects[k]] }
  found.gaps.put_lanes(first, count, gap => @lanes_with(gap, needed, least))
}

// Returns how far the costs' lower bounds may be below them, in all.
inline fn SearchByBatch.cost_gaps(edit self, market: Market, dates: Ints, units: Floats) -> Floats {
  var spread = [0.0; lanes]
  for basket, currency in @currencies {
    scale = market.scale(currency, dates, units)
    @scales[basket] = scale

    // A lot may lack the rate of a basket that it uses nothing from.
    for k in 0..lanes {
      spread[k] += if scale[k] < F64.infinity() { @spreads[basket] * scale[k] } else { 0.0 }
    }
  }

  days = market.day_numbers(dates)
  for edit costs in @costs { costs = [0.0; lanes] }
  for lapse in @lapses {
    scale = @scales[lapse.basket]
    edit costs = @costs[lapse.gap]
    for k in 0..lanes {
      costs[k] += if lapse.days.has(days[k]) { lapse.cost * scale[k] } else { 0.0 }
    }
  }

  spread
}

inline fn SearchByBatch.sort(edit self) {
  edit rows = @sorted[..]
  for (earlier, later) in @network {
    var high = [0.0; lanes], low = [0.0; lanes]
    (a, b) = (rows[earlier], rows[later])
    for k in 0..lanes {
      (high[k], low[k]) = (larger(a[k], b[k]), smaller(a[k], b[k]))
    }

    rows[earlier] = high
    rows[later] = low
  }
}

// A 1 for each lot whose answer has the gap. Its remedies have the costs from `least` up.
inline fn SearchByBatch.lanes_with(self, gap: Int, needed: Floats, least: Floats) -> Ints {
  costs = @costs[gap]
  var has = [0; lanes]
  if @is_requested[gap] {
    for k in 0..lanes { has[k] = Int((needed[k] < 0.0) & (costs[k] > 0.0)) }
  } else {
    for k in 0..lanes { has[k] = Int((needed[k] >= 0.0) & (costs[k] >= least[k])) }
  }

  has
}

test "the network sorts" (items: List<u8>) {
  var sorted = copy items
  for (earlier, later) in sorting_network(items.size) {
    if sorted[earlier] > sorted[later] { sorted.swap(earlier, later) }
  }

  expect sorted == items.sorted()
}
