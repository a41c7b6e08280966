// Assesses every lot, a block to a core and a batch of one product at a time.
import parallel
import ./assessment { Assessment }
import ./batch_costing { Costs }
import ./batch_rules
import ./batch_shifts { Search, Tips }
import ./factory { Factory }
import ./grouping { Grouping }
import ./ladder { Step }
import ./lots { Block }
import ./market { Market }
import ./packed { Packed }
import ./recipe { Recipe }
import ./sheet { Mistake }
import ./vectors { Count, Ints, lanes }

// An Assessment in each lane.
pub data Assessments {
  products: Ints,
  methods: Ints,  // Positions in `Method.all`.
  margins: Ints,  // A lot qualifies unless its margin is negative.
  shares: Ints,
  lack_shares: Ints,  // 1 if the lot has no share.
  duties: Ints,
  tips: Tips,
}

fn Assessments.set(edit self, lane: Int, assessed: Assessment) {
  share = assessed.best.share()
  (@methods[lane], @margins[lane]) = (Int(assessed.best.method), assessed.best.margin())
  (@shares[lane], @lack_shares[lane]) = (share else 0, Int(share is none))
  @duties[lane] = assessed.duty
  @tips.set(lane, assessed.tipping_point)
}

// The assessments of one block's lots.
pub type Results { rows: Packed<7> = Packed.new() }

pub fn Results.size(self) -> Size { @rows.size }

pub fn Results.select(self, numbers: [Int]) -> Results { Results { rows: @rows.select(numbers) } }

inline fn Results.push(edit self, batch: Assessments, count: Count) {
  var flags = [0; lanes], margins = [0; lanes], shares = [0; lanes]
  for k in 0..lanes {
    flags[k] = batch.methods[k] | (batch.tips.verdicts[k] <<% 2) | (batch.lack_shares[k] <<% 4)
    (margins[k], shares[k]) = (folded(batch.margins[k]), folded(batch.shares[k]))
  }

  @rows.push(
    [batch.products, flags, margins, shares, batch.duties, batch.tips.steps, batch.tips.shifts],
    count,
  )
}

pub inline fn Results.batch(self, numbers: Ints) -> Assessments {
  [products, flags, margins, shares, duties, steps, shifts] = @rows.rows(numbers)
  tips = Tips { steps, shifts, verdicts: flags }
  var batch = Assessments {
    products,
    methods: flags,
    margins,
    shares,
    lack_shares: flags,
    duties,
    tips,
  }

  for k in 0..lanes {
    (batch.methods[k], batch.tips.verdicts[k]) = (flags[k] & 3, (flags[k] >> 2) & 3)
    batch.lack_shares[k] = flags[k] >> 4
    (batch.margins[k], batch.shares[k]) = (unfolded(margins[k]), unfolded(shares[k]))
  }

  batch
}

// Moves the sign to the lowest bit, so that a small negative number takes few bits.
inline fn folded(number: Int) -> Int { (number <<% 1) ^ (number >> 63) }
inline fn unfolded(bits: Int) -> Int { Int(u64.wrap(bits) >> 1) ^ -(bits & 1) }

// A block's failing lots that declarations might win some duty for, in order of their products.
pub data Losses {
  block: Block,
  stakes: Packed<2>,   // Each lot's shortfall and duty.
  starts: List<Size>,  // Where each product's lots start, and then where they all end.
}

// The results and the losses have an item for each block.
pub data Findings {
  market: Market,
  recipes: List<Recipe>,
  results: List<Results> = [],
  losses: List<Losses> = [],
}

type Outcome = assessed(Results, Losses?) | mistaken(product: Int, Mistake)

// Takes the blocks out of the factory, and frees each as it's finished. Of several mistakes, it
// fails with the first product's first.
pub fn assess_all(edit plant: Factory, reach: Step, keep_losses: Bool = false) -> Findings {
  var found = Findings { market: Market.new(plant), recipes: recipe.all(plant) }
  var blocks = plant.lots.blocks.take(), mistakes = List<(Int, Mistake)>()
  bounds = List.filled_by(blocks.size + 1, block => block)
  outcomes = parallel.map_parts(edit blocks, bounds, (_, edit part) => {
    assess_block(plant, found.market, found.recipes, edit part[0], reach, keep_losses)
  })

  for outcome in take outcomes {
    match take outcome {
      :assessed(results, losses) => {
        found.results.push(results)
        if take losses is some(kept) { found.losses.push(kept) }
      }
      :mistaken(product, mistake) => mistakes.push((product, mistake))
    }
  }

  if mistakes.min_by(each => each.0) is some(first) { fail first.1 }
  found
}

simd fn assess_block(
  plant: Factory,
  market: Market,
  recipes: [Recipe],
  edit block: Block,
  reach: Step,
  keep_losses: Bool,
) -> Outcome {
  by_product = Grouping.of(products_of(block), plant.products.size)
  var results = Results {}, costs = Costs {}, search = Search.new(), failures = Failures {}
  for number, product in plant.products {
    for members in by_product.members(number).chunks(lanes) {
      batch = block.batch(vectors.leading(members))
      batch_costing.cost(market, product, recipes[number], batch, edit costs)
      tests = batch_rules.best_tests(product, costs.totals)
      in_use = u16((1 << members.size) - 1)
      doubtful = costs.doubtful() | tests.doubtful
      var assessed = Assessments {
        products: [number; lanes],
        methods: tests.methods,
        margins: tests.margins,
        shares: tests.shares,
        lack_shares: [0; lanes],
        duties: tests.duties,
        tips: search.tipping_points(product.rule, costs, tests.margins, in_use & ~doubtful, reach),
      }

      if doubtful != 0 {
        for k in 0..lanes {
          if ((doubtful >> k) & 1) == 0 { continue }
          lot = plant.lots.lot(block, members[min(k, members.size - 1)])
          plain = assessment.assess(plant, lot, reach) catch mistake {
            return :mistaken(number, mistake)
          }

          assessed.set(k, plain)
        }
      }

      results.push(assessed, members.size)
      if keep_losses and not recipes[number].lapses.is_empty() { failures.add(members, assessed) }
    }

    failures.starts.push(failures.size)
  }

  losses = if keep_losses { some(failures.losses(block)) } else { none }
  block.rows = Packed.new()
  var positions = List.filled(by_product.order.size, 0)
  for position, lot in by_product.order { positions[lot] = position }
  :assessed(results.select(positions), losses)
}

// A block's Losses, as they're found.
type Failures {
  size: Size = 0,
  lots: List<Int> = [],
  shortfalls: List<Int> = [],
  duties: List<Int> = [],
  starts: List<Size> = [0],
}

fn Failures.add(edit self, lots: [Int], assessed: Assessments) {
  if @lots.size < @size + lanes {
    @lots.grow_by(1024, 0)
    @shortfalls.grow_by(1024, 0)
    @duties.grow_by(1024, 0)
  }

  // A lot that doesn't count is overwritten by the next, which saves a branch that can't be
  // guessed.
  var size = Int(@size)
  for k, lot in lots {
    (@lots[size], @shortfalls[size], @duties[size]) =
      (lot, -assessed.margins[k], assessed.duties[k])
    size += Int((assessed.margins[k] < 0) & (assessed.duties[k] > 0))
  }

  @size = size
}

fn Failures.losses(self, block: Block) -> Losses {
  var stakes = Packed<2>.new()
  for first in 0..@size by lanes {
    batch = [vectors.leading(@shortfalls[first..@size]), vectors.leading(@duties[first..@size])]
    stakes.push(batch, min(lanes, @size - first))
  }

  stakes.shrink_to_fit()
  Losses {
    block: Block { ..block, rows: block.rows.select(@lots[..@size]) },
    stakes,
    starts: @starts,
  }
}

simd fn products_of(block: Block) -> List<u32> {
  size = block.rows.size
  var products = List.filled(size.round_up(lanes), u32(0))
  for first in 0..size by lanes {
    named = block.rows.rows(vectors.counting(first, size))[0]
    edit batch = products[first..first + lanes]
    for k in 0..lanes { batch[k] = u32(block.products[named[k]]) }
  }

  products.truncate(size)
  products
}
