// Keeps the failing lots that declarations might win some duty for, so that choosing the requests
// needn't cost them again.
import masks
import ./batch_costing { Amounts }
import ./batch_rules { Tests }
import ./lots { Block }
import ./money { Bounds }
import ./packed { Packed }
import ./rules { Totals }
import ./vectors { Ints, lanes, nearest_int }

// A lot in each lane. Dates are positions in `Lots.dates`, and the last two are in cents.
pub data Stakes {
  dates: Ints = [0; lanes],
  units: Ints = [0; lanes],
  shortfalls: Ints = [0; lanes],
  duties: Ints = [0; lanes],
}

// A Totals in each lane. `sale_spreads` is how far the upper bounds are above `sales`.
data LaneTotals {
  sales: Ints = [0; lanes],
  sale_spreads: Ints = [0; lanes],
  foreign: Ints = [0; lanes],
  regional: Ints = [0; lanes],
  own: Ints = [0; lanes],
}

// One block's, with a row for each lot, in order of their products.
pub type Losses {
  stakes: Packed<4> = Packed.new(),
  totals: Packed<5> = Packed.new(),
  starts: List<Size> = [0],  // Where each product's rows start, and then where they all end.

  // It's quickest to pack the rows once they fill the lanes.
  waiting: Int = 0,
  waiting_stakes: Stakes = Stakes {},
  waiting_totals: LaneTotals = LaneTotals {},
}

pub fn Losses.new() -> Losses { Losses {} }

// Adds those of a batch's lots that fail and have some duty.
pub simd fn Losses.add(edit self, block: Block, lots: [u32], totals: Amounts, tests: Tests) {
  var failing = u64(masks.bitmask_x16(k => (tests.margins[k] < 0) & (tests.duties[k] > 0)))
  failing &= (1 << lots.size) - 1
  if failing == 0 { return }

  batch = block.batch(vectors.leading(lots))
  while failing != 0 {
    (k, at) = (masks.first_set_bit(failing), @waiting)
    @waiting_stakes.dates[at] = batch.dates[k]
    @waiting_stakes.units[at] = batch.units[k]
    @waiting_stakes.shortfalls[at] = -tests.margins[k]
    @waiting_stakes.duties[at] = tests.duties[k]
    @waiting_totals.sales[at] = nearest_int(totals.sale_low[k])
    @waiting_totals.sale_spreads[at] = nearest_int(totals.sale_high[k] - totals.sale_low[k])
    @waiting_totals.foreign[at] = nearest_int(totals.foreign[k])
    @waiting_totals.regional[at] = nearest_int(totals.regional[k])
    @waiting_totals.own[at] = nearest_int(totals.own[k])
    @waiting += 1
    if @waiting == lanes { @pack() }
    failing = masks.clear_first_set_bit(failing)
  }
}

simd fn Losses.pack(edit self) {
  Stakes { dates, units, shortfalls, duties } = @waiting_stakes
  @stakes.push([dates, units, shortfalls, duties], @waiting)
  LaneTotals { sales, sale_spreads, foreign, regional, own } = @waiting_totals
  @totals.push([sales, sale_spreads, foreign, regional, own], @waiting)
  @waiting = 0
}

pub fn Losses.end_product(edit self) { @starts.push(@size()) }

// This has to come before any row is read.
pub fn Losses.end_block(edit self) {
  if @waiting > 0 { @pack() }
}

pub fn Losses.size(self) -> Size { @stakes.size + @waiting }

// The product's first row, and the one after its last.
pub fn Losses.rows_of(self, product: Size) -> (Size, Size) {
  (@starts[product], @starts[product + 1])
}

pub inline fn Losses.stakes_of(self, rows: Ints) -> Stakes {
  [dates, units, shortfalls, duties] = @stakes.rows(rows)
  Stakes { dates, units, shortfalls, duties }
}

pub fn Losses.prefetch_stakes(self, first: Size, end: Size) { @stakes.prefetch_range(first, end) }

pub fn Losses.totals_of(self, row: Size) -> Totals {
  [sales, sale_spreads, foreign, regional, own] = @totals.rows([row; lanes])
  sale = Bounds { low: sales[0], high: sales[0] + sale_spreads[0] }
  Totals { sale, foreign: foreign[0], regional: regional[0], own: own[0] }
}
