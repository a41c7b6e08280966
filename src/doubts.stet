// Finds the lots that cost so much more than they sell for that a rate or a sale value may be
// wrong.
import masks
import ./batch_costing { Amounts }
import ./names { Names }
import ./rules { Sums, Totals }
import ./vectors { Lane, floats_round_to_nearest, has_lane, lanes, nearest_int }

// How many lots are doubtful, and the name of the first in the file.
pub data Doubts { lots: Size, first: Text }

pub fn Doubts.describe(self) -> Text {
  (count, which) = if @lots == 1 {
    ("1 lot is", "{@first}")
  } else {
    ("{@lots.with_commas()} lots are", "the first, {@first}")
  }

  "{count} doubtful, with costs of over ten times the sale value. "
    + "Check the rates and sale value of {which}"
}

// The sale value is the one that a worksheet always shows.
pub spec fn is_doubtful(sums: Sums) -> Bool {
  sums.foreign + sums.regional + sums.own > 10 * sums.sale_low
}

pub fn of_lot(name: Str, totals: Totals) -> Doubts? {
  claim (result is not none) == is_doubtful(totals.sums())

  costs = totals.foreign + totals.regional + totals.own
  if costs > 10 * totals.sale.low { Doubts { lots: 1, first: name } } else { none }
}

// Takes each block's names, and the numbers of its doubtful lots.
pub fn of_blocks(names: [Names], doubtful: [List<u32>]) -> Doubts? {
  for block, numbers in doubtful {
    first = numbers.min() else continue
    return Doubts { lots: doubtful.sum(each => each.size), first: names[block].at(first) }
  }

  none
}

// Adds the numbers of a batch's doubtful lots to `doubtful`.
pub inline fn note(lots: [u32], totals: Amounts, edit doubtful: List<u32>) {
  found = of_lanes(totals)
  if found == 0 { return }
  for k, lot in lots {
    if ((found >> k) & 1) == 1 { doubtful.push(lot) }
  }
}

// Has a bit for each doubtful lot. Nothing wraps in one that's within the limit.
simd fn of_lanes(totals: Amounts) -> u16 {
  claim every k: Lane {
    if floats_round_to_nearest() and totals.is_whole(k) {
      has_lane(result, k) == is_doubtful(totals.sums(k))
    }
  }

  var excess = [0; lanes]
  for k in 0..lanes {
    invariant every done in 0..k {
      if floats_round_to_nearest() and totals.is_whole(done) {
        (excess[done] > 0) == is_doubtful(totals.sums(done))
      }
    }

    proof if floats_round_to_nearest() and totals.is_whole(k) {
      batch_costing.amounts_are_read(totals, k)
    }

    parts = nearest_int(totals.foreign[k]) +% nearest_int(totals.regional[k])
    excess[k] = parts +% nearest_int(totals.own[k]) -% 10 *% nearest_int(totals.sale_low[k])
  }

  masks.bitmask_x16(k => excess[k] > 0)
}
