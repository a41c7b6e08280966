// Finds one lot's remedies, as `Case.remedies` does, with one of its parts in each lane.
//
// It works in whole cents, so it settles even ties and close calls. It doesn't sort each lot's
// parts, so a lot's time only grows in step with their number.
import masks
import random
import ./answers { Prospect }
import ./calendar { Days }
import ./fine { per_cent }
import ./gap_sets { GapSets }
import ./gaps { Lapse }
import ./market { Market }
import ./money { Bounds }
import ./products { Material, Product }
import ./rescue { Gap }
import ./rules { Rule, Totals }
import ./vectors { Floats, Ints, lanes }

// Each of a season's lapses has a slot, in rows of `lanes`, and this has a bit for each slot.
// A basket's slots are in order of price, so that the search can drop whole rows. Any order gives
// the same answers.
type Slots = List<u16>

// What each of a row's gaps costs for one unit, as an estimate and as the low 64 bits of its
// trillionths.
data Prices { estimates: Floats = [0.0; lanes], low_bits: Ints = [0; lanes] }

// The slots of the gaps that are bought in one currency. If `is_exact`, each one's prices are
// equal.
data Basket { currency: Size, first: Size, end: Size, is_exact: Bool }

// Some of one row's gaps. `dearer` has those of them that come before the latest pivot.
data Candidates { row: u32, gaps: u16, dearer: u16 = 0 }

// The first and last days of a row's lapses. A slot that's spare has none.
data Dates { firsts: [i32; lanes] = [1; lanes], lasts: [i32; lanes] = [0; lanes] }

pub type SearchByLot {
  rule: Rule,
  baskets: List<Basket> = [],
  requested: Slots,
  gaps: List<u32>,  // By slot.

  // By row.
  dates: List<Dates>,
  sources: List<Ints>,
  low_prices: List<Prices>,
  high_prices: List<Prices>,

  // By row, the gaps that the latest lot lacks, and the bounds of their costs.
  lacking: Slots,
  lows: List<Ints>,
  highs: List<Ints>,

  marked: Slots,
  candidates: List<Candidates> = [],
  pivots: random.Rng = random.new(0),  // This only affects the speed.
}

// It's for the lots of one season, and takes that season's lapses.
pub fn SearchByLot.new(product: Product, lapses: [Lapse], is_requested: [Bool]) -> SearchByLot {
  rows = lapses.size.ceil_div(lanes)
  var search = SearchByLot {
    rule: product.rule,
    requested: List.filled(rows, 0),
    gaps: lapses.map(lapse => lapse.gap),
    dates: List.filled(rows, Dates {}),
    sources: List.filled(rows, [0; lanes]),
    low_prices: List.filled(rows, Prices {}),
    high_prices: List.filled(rows, Prices {}),
    lacking: List.filled(rows, 0),
    lows: List.filled(rows, [0; lanes]),
    highs: List.filled(rows, [0; lanes]),
    marked: List.filled(rows, 0),
  }

  var first = 0
  for basket in lapses.chunks_by(lapse => lapse.basket) {
    bought = product.purchases[basket[0].basket]
    var is_exact = true
    for at, lapse in basket {
      if basket.get(at + lanes) is some(later) { bought.materials.prefetch(later.material) }
      material = bought.materials[lapse.material]
      if material.cost.low != material.cost.high { is_exact = false }
      search.fill(first + at, lapse.days, material, is_requested[lapse.gap])
    }

    end = first + basket.size
    search.baskets.push(Basket { currency: bought.currency, first, end, is_exact })
    first = end
  }

  search
}

inline fn SearchByLot.fill(
  edit self,
  slot: Size,
  days: Days,
  material: Material,
  is_requested: Bool,
) {
  (row, k) = (slot / lanes, slot % lanes)
  (@dates[row].firsts[k], @dates[row].lasts[k]) = (days.first, days.last)
  @sources[row][k] = material.source
  @low_prices[row].set(k, material.cost.low)
  @high_prices[row].set(k, material.cost.high)
  @requested[row] |= u16(Int(is_requested)) << k
}

fn Prices.set(edit self, k: Int, trillionths: i128) {
  (@estimates[k], @low_bits[k]) = (fine.cents(trillionths), Int.wrap(trillionths))
}

// Takes a failing lot in which the plain version finds no mistake. Puts its gaps in set number
// `at`.
pub simd fn SearchByLot.find(
  edit self,
  market: Market,
  date: Int,
  units: Int,
  totals: Totals,
  edit found: GapSets,
  at: Size,
) -> Prospect {
  day = i32(market.day_numbers([date; lanes])[0])
  for row, dates in @dates {
    @lacking[row] = masks.bitmask_x16(k => (dates.firsts[k] <= day) & (day <= dates.lasts[k]))
  }

  for number in 0..@baskets.size {
    basket = @baskets[number]
    @cost(basket, market.rate(basket.currency, date), units)
  }

  prospect = @mark(totals)
  found.empty(at)
  for row, marked in @marked {
    var left = u64(marked)
    while left != 0 {
      found.add(at, @gaps[row * lanes + masks.first_set_bit(left)])
      left = masks.clear_first_set_bit(left)
    }
  }

  prospect
}

inline fn SearchByLot.mark(edit self, totals: Totals) -> Prospect {
  @candidates.clear()
  var won = Sum {}
  for row, gaps in @lacking {
    (requested, others) = (gaps & @requested[row], gaps & ~@requested[row])
    @marked[row] = requested
    if requested != 0 { won.add(requested, @lows[row], @highs[row]) }
    if others != 0 { @candidates.push(Candidates { row: u32(row), gaps: others }) }
  }

  so_far = rescue.declared(totals, won.bounds())
  if @passes(so_far) { return :rescued }

  @marked.fill(0)
  if @mark_singles(so_far) { return :any_one }
  if @mark_dearest(so_far) { :together } else { :hopeless }
}

fn SearchByLot.passes(self, totals: Totals) -> Bool { @rule.verdict(totals) is not none }

// Its last row may run into the next basket, which then writes over those lanes. A material that
// the lot doesn't use may get any cost, since the lot doesn't lack it.
inline fn SearchByLot.cost(edit self, basket: Basket, rate: Int, units: Int) {
  (scale, estimate) = (units *% rate, F64(units) * F64(rate))
  for row in basket.first / lanes..basket.end.ceil_div(lanes) {
    if @lacking[row] == 0 { continue }
    var (low, high) = @high_prices[row].in_cents(scale, estimate)
    if not basket.is_exact { low = @low_prices[row].in_cents(scale, estimate).0 }
    skipped = basket.first - row * lanes
    edit row_lows = @lows[row]
    edit row_highs = @highs[row]
    for k in 0..lanes {
      row_lows[k] = if k < skipped { row_lows[k] } else { low[k] }
      row_highs[k] = if k < skipped { row_highs[k] } else { high[k] }
    }
  }
}

// Rounded down and up. No part of a lot is over the limit, so each estimate is out by less than a
// cent. The remainder then fits in 64 bits, and only depends on the low bits of its factors.
inline fn Prices.in_cents(self, scale: Int, estimate: F64) -> (Ints, Ints) {
  var low = [0; lanes], high = [0; lanes]
  for k in 0..lanes {
    (low[k], high[k]) = vectors.mul_div(@low_bits[k], scale, per_cent, @estimates[k] * estimate)
  }

  (low, high)
}

// Gaps that a lot lacks are part of its foreign total, so these can't wrap.
data Sum { lows: Ints = [0; lanes], highs: Ints = [0; lanes] }

// Testing these is much quicker than shifting a set by each lane's number.
const lane_bits: Ints = [
  1, 2, 4, 8, 16, 32, 64, 128, 256, 512, 1024, 2048, 4096, 8192, 16_384, 32_768,
]

inline fn Sum.add(edit self, gaps: u16, lows: Ints, highs: Ints) {
  for k in 0..lanes {
    counts = (Int(gaps) & lane_bits[k]) != 0
    @lows[k] = @lows[k] +% if counts { lows[k] } else { 0 }
    @highs[k] = @highs[k] +% if counts { highs[k] } else { 0 }
  }
}

inline fn Sum.bounds(self) -> Bounds {
  var low = 0, high = 0
  for k in 0..lanes { (low, high) = (low +% @lows[k], high +% @highs[k]) }
  Bounds { low, high }
}

inline fn SearchByLot.gap(self, row: Int, k: Int) -> Gap {
  Gap { source: @sources[row][k], cost: Bounds { low: @lows[row][k], high: @highs[row][k] } }
}

// Marks each candidate that would rescue the lot alone, and returns false if there's none.
inline fn SearchByLot.mark_singles(edit self, totals: Totals) -> Bool {
  shortfall = -@rule.best_test(totals).margin()
  var has_any = false
  for each in @candidates {
    (lows, highs) = (@lows[each.row], @highs[each.row])
    dear = each.gaps & masks.bitmask_x16(k => highs[k] >= shortfall)
    if dear == 0 { continue }

    // By any method, a declaration wins something between its bounds.
    var enough = dear & masks.bitmask_x16(k => lows[k] >= shortfall), close = u64(dear & ~enough)
    while close != 0 {
      k = masks.first_set_bit(close)
      if @passes(rescue.declared(totals, @gap(each.row, k).cost)) { enough |= u16(1) << k }
      close = masks.clear_first_set_bit(close)
    }

    @marked[each.row] = enough
    if enough != 0 { has_any = true }
  }

  has_any
}

// Marks as many of the dearest candidates as it takes, by quickselect, and returns false if all
// of them aren't enough. At each step the lot fails with the gaps that are marked.
inline fn SearchByLot.mark_dearest(edit self, totals: Totals) -> Bool {
  var so_far = totals
  while not @candidates.is_empty() {
    position = @pivots.below(@candidates.size)
    pick = @candidates[position]
    turn = @pivots.below(lanes)
    lane = (pick.gaps.rotate_right(turn).trailing_zeros() + turn) % lanes
    pivot = @gap(pick.row, lane)

    with_dearer = rescue.declared(so_far, @split_at(pivot))
    are_enough = @passes(with_dearer)
    if not are_enough {
      so_far = rescue.declared(with_dearer, pivot.cost)
      @candidates[position].dearer |= u16(1) << lane
      for each in @candidates { @marked[each.row] |= each.dearer }
      if @passes(so_far) { return true }
    }

    var kept = 0
    for at in 0..@candidates.size {
      each = @candidates[at]
      gaps = if are_enough { each.dearer } else { each.gaps & ~each.dearer }
      @candidates[kept] = Candidates { row: each.row, gaps }
      kept += Int(gaps != 0)
    }

    @candidates.truncate(kept)
  }

  false
}

// Notes which candidates come before the pivot in a Case's order, and returns their cost.
inline fn SearchByLot.split_at(edit self, pivot: Gap) -> Bounds {
  (low, high, source) = (Int(pivot.cost.low), Int(pivot.cost.high), Int(pivot.source))
  var sum = Sum {}
  for edit each in @candidates {
    (lows, highs, sources) = (@lows[each.row], @highs[each.row], @sources[each.row])
    each.dearer = each.gaps & masks.bitmask_x16(k => {
      highs[k] +% Int(lows[k] +% Int(sources[k] < source) > low) > high
    })

    sum.add(each.dearer, lows, highs)
  }

  sum.bounds()
}
