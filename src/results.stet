// Assesses every lot, a block to a core and a batch of one product at a time.
part proofs/results

import masks
import parallel
import ./assessment { Assessment }
import ./batch_costing { Costs, LotCase }
import ./batch_rules { Tests }
import ./batch_shifts { Search, TipCase, Tips }
import ./costing { Costing }
import ./doubts
import ./factory { Factory }
import ./grouping { Grouping }
import ./ladder { Step }
import ./losses { Losses }
import ./lots { Block }
import ./market { Market }
import ./packed { Packed }
import ./products { Product, Purchases }
import ./recipe { Recipe }
import ./sheet { Mistake }
import ./vectors { Count, Ints, Lane, has_lane, lanes }

// An Assessment in each lane.
pub data Assessments {
  products: Ints,
  methods: Ints,  // Positions in `Method.all`.
  margins: Ints,  // A lot qualifies unless its margin is negative.
  percentages: Ints,
  lack_percentages: Ints,  // 1 if the lot has no percentage.
  duties: Ints,
  tips: Tips,
}

// The assessments of one block's lots.
pub type Results { rows: Packed<7> = Packed.new() }

pub fn Results.size(self) -> Size { @rows.size }

pub fn Results.select(self, numbers: [u32]) -> Results { Results { rows: @rows.select(numbers) } }

pub fn Results.prefetch_range(self, first: Size, end: Size) { @rows.prefetch_range(first, end) }

fn Results.expect_lots(edit self, count: Size, products: Size) {
  var widest = [[0; lanes]; 7]
  widest[0][0] = products
  @rows.widen(widest)
  @rows.expect_size(count)
}

inline fn Results.push(edit self, product: Int, tests: Tests, tips: Tips, count: Count) {
  var flags = [0; lanes]
  for k in 0..lanes {
    flags[k] = tests.methods[k] | (tips.verdicts[k] <<% 2) | (tests.lack_percentages[k] <<% 4)
  }

  (margins, percentages) = (folded(tests.margins), folded(tests.percentages))
  @rows.push(
    [[product; lanes], flags, margins, percentages, tests.duties, tips.steps, tips.shifts],
    count,
  )
}

pub inline fn Results.batch(self, numbers: Ints) -> Assessments {
  [products, flags, margins, percentages, duties, steps, shifts] = @rows.rows(numbers)
  var methods = [0; lanes], verdicts = [0; lanes], lack_percentages = [0; lanes]
  for k in 0..lanes {
    methods[k] = flags[k] & 3
    verdicts[k] = (flags[k] >> 2) & 3
    lack_percentages[k] = flags[k] >> 4
  }

  Assessments {
    products,
    methods,
    margins: unfolded(margins),
    percentages: unfolded(percentages),
    lack_percentages,
    duties,
    tips: Tips { steps, shifts, verdicts },
  }
}

// Moves the sign to the lowest bit, so that a small negative number takes few bits.
inline fn folded(numbers: Ints) -> Ints {
  var bits = [0; lanes]
  for k in 0..lanes { bits[k] = (numbers[k] <<% 1) ^ (numbers[k] >> 63) }
  bits
}

inline fn unfolded(bits: Ints) -> Ints {
  var numbers = [0; lanes]
  for k in 0..lanes { numbers[k] = Int(u64.wrap(bits[k]) >> 1) ^ -(bits[k] & 1) }
  numbers
}

// The lists have an item for each block, but `losses` is empty unless some were asked for.
pub data Findings {
  market: Market,
  results: List<Results> = [],
  losses: List<Losses> = [],
  doubtful: List<List<u32>> = [],  // By their numbers in the block.
}

type Outcome = assessed(Results, Losses?, doubtful: List<u32>) | mistaken(product: Int, Mistake)

// Takes the blocks out of the factory, and frees each as it's finished. Of several mistakes, it
// fails with the first product's first. `keeps_losses` says for each product whether to keep
// its failing lots.
pub fn assess_all(edit plant: Factory, reach: Step, keeps_losses: [Bool] = []) -> Findings {
  var found = Findings { market: Market.new(plant) }
  recipes = recipe.all(plant)
  var blocks = plant.lots.blocks.take(), mistakes = List<(Int, Mistake)>()
  bounds = List.filled_by(blocks.size + 1, block => block)
  outcomes = parallel.map_parts(edit blocks, bounds, (_, edit part) => {
    assess_block(plant, found.market, recipes, edit part[0], reach, keeps_losses)
  })

  for outcome in take outcomes {
    match take outcome {
      :assessed(results, losses, doubtful) => {
        found.results.push(results)
        found.doubtful.push(doubtful)
        if take losses is some(kept) { found.losses.push(kept) }
      }
      :mistaken(product, mistake) => mistakes.push((product, mistake))
    }
  }

  if mistakes.min_by(each => each.0) is some(first) { fail first.1 }
  found
}

fn assess_block(
  plant: Factory,
  market: Market,
  recipes: [Recipe],
  edit block: Block,
  reach: Step,
  keeps_losses: [Bool],
) -> Outcome {
  var products = block.rows.first_column()
  for edit product in products { product = u32(block.products[product]) }
  by_product = Grouping.of(products.take(), plant.products.size)

  var work = Work { reach }
  work.results.expect_lots(block.rows.size, plant.products.size)
  for product, made_of in recipes {
    if recipes.get(product + 1) is some(next) { next.prefetch() }
    can_lose = keeps_losses.get(product) == true
    for members in by_product.members(product).chunks(lanes) {
      block.rows.prefetch(by_product.order[work.results.size() + members.size..].first_items(lanes))
      work.assess(plant, market, product, made_of, block, members, can_lose) catch mistake {
        return :mistaken(product, mistake)
      }
    }

    work.losses.end_product()
  }

  work.losses.end_block()
  losses = if keeps_losses.is_empty() { none } else { some(take work.losses) }
  block.rows = Packed.new()
  var positions = List.filled(by_product.order.size, u32(0))
  for position, lot in by_product.order { positions[lot] = u32(position) }
  :assessed(work.results.select(positions), losses, work.doubtful)
}

type Work {
  reach: Step,
  results: Results = Results {},
  losses: Losses = Losses.new(),
  doubtful: List<u32> = [],  // By their numbers in the block.

  // These are only kept so that each batch can use their memory.
  costs: Costs = Costs {},
  tests: Tests = Tests {},
  tips: Tips = Tips {},
  search: Search = Search.new(),
}

simd fn Work.assess(
  edit self,
  plant: Factory,
  market: Market,
  number: Int,
  made_of: Recipe,
  block: Block,
  members: [u32],
  can_lose: Bool,
) {
  @judge(plant, market, number, made_of, block, members)
  @results.push(number, @tests, @tips, members.size)
  if can_lose { @losses.add(block, members, @costs.totals, @tests) }
  doubts.note(members, @costs.totals, edit @doubtful)
}

// One of a batch's lots, and what the plain version makes of it.
spec data Expected { case: LotCase, costs: Costing, plain: Assessment }

// The lot is in that lane, and the market and the recipe are the factory's.
spec fn Expected.is_in(
  self,
  market: Market,
  product: Product,
  made_of: Recipe,
  block: Block,
  members: [u32],
) -> Bool {
  if block.batch(vectors.leading(members)) returns batch
      and @case.is_in(market, product.purchases, made_of, batch) {
    return @case.lane < members.size
  }

  false
}

spec fn Expected.is_plain(self, plant: Factory, block: Block, members: [u32], reach: Step) -> Bool {
  if members.get(@case.lane) is some(member)
      and plant.lots.lot(block, member) returns lot
      and plant.products.get(lot.product) is some(product)
      and product.priced_days.has(lot.date.day_number())
      and costing.cost(plant.catalog, product, lot) returns costs
      and assessment.assess(plant, lot, reach) returns plain {
    return identical(@case.catalog, plant.catalog)
      and identical(@case.lot, lot)
      and identical(@costs, costs)
      and @plain == plain
  }

  false
}

spec fn Expected.has_totals(self, found: Costs) -> Bool {
  found.totals.has(@case.lane, @costs.totals.sums())
}

spec fn Expected.is_met(self, tests: Tests, tips: Tips) -> Bool {
  (k, best) = (@case.lane, @plain.best)
  tests.methods[k] == Int(best.method)
    and tests.margins[k] == best.margin()
    and tests.percentages[k] == (best.percentage() else 0)
    and tests.lack_percentages[k] == Int(best.percentage() is none)
    and tests.duties[k] == @plain.duty
    and tips.has(k, @plain.tipping_point)
}

// Fills `costs`, `tests` and `tips`.
inline fn Work.judge(
  edit self,
  plant: Factory,
  market: Market,
  number: Int,
  made_of: Recipe,
  block: Block,
  members: [u32],
) {
  // Each lot gets the plain version's totals, method, margin, percentage, duty and tipping point.
  claim if succeeds {
    every expected: Expected {
      if expected.is_in(market, plant.products[number], made_of, block, members)
          and expected.case.lot.product == number
          and expected.is_plain(plant, block, members, old @reach) {
        expected.is_met(@tests, @tips) and expected.has_totals(@costs)
      }
    }
  }

  product = plant.products[number]
  undecided = @judge_in_lanes(market, product, made_of, block, members)
  var left = u64(undecided)
  while left != 0 {
    invariant every expected: Expected {
      if expected.is_in(market, product, made_of, block, members)
          and expected.case.lot.product == number
          and expected.is_plain(plant, block, members, @reach)
          and not has_bit(left, expected.case.lane) {
        expected.is_met(@tests, @tips)
      }
    }

    k = masks.first_set_bit(left)
    plain =
      assessment.assess(plant, plant.lots.lot(block, members[min(k, members.size - 1)]), @reach)

    set_lane(k, plain, edit @tests, edit @tips)
    left = masks.clear_first_set_bit(left)
  }
}

// Returns a bit for each lane that's left to the plain version.
inline fn Work.judge_in_lanes(
  edit self,
  market: Market,
  product: Product,
  made_of: Recipe,
  block: Block,
  members: [u32],
) -> u16 {
  claim @reach == old @reach
  claim every expected: Expected {
    if expected.is_in(market, product, made_of, block, members)
        and expected.is_described(product, @reach) {
      expected.has_totals(@costs)
    }
  }

  claim every expected: Expected {
    if expected.is_in(market, product, made_of, block, members)
        and expected.is_described(product, @reach)
        and not has_lane(result, expected.case.lane) {
      expected.is_met(@tests, @tips)
    }
  }

  batch_costing.cost(market, product, made_of, block, members, edit @costs)
  batch_rules.apply(product, @costs.totals, edit @tests)
  undecided = @costs.undecided() | @tests.undecided
  wanted = u16((1 << members.size) - 1) & ~undecided
  @search.find(product.rule, @costs, @tests.margins, wanted, @reach, edit @tips)

  prove every expected: Expected {
    if expected.is_in(market, product, made_of, block, members)
        and expected.is_described(product, @reach)
        and not has_lane(undecided, expected.case.lane) {
      expected.is_met(@tests, @tips)
    }
  } by {
    Expected { case, costs, plain } = expected
    costs_agree(case, product.purchases, @costs, costs)
    tests_agree(case.lane, product, costs, @reach, plain, @tests)
    prove TipCase { lane: case.lane, plain: costs, point: plain.tipping_point }.fits(
      product.rule, @costs, @tests.margins, @reach,
    )
  }

  undecided
}

fn set_lane(k: Lane, plain: Assessment, edit tests: Tests, edit tips: Tips) {
  claim every expected: Expected {
    if (if expected.case.lane == k {
      expected.plain == plain
    } else {
      expected.is_met(old tests, old tips)
    }) {
      expected.is_met(tests, tips)
    }
  }

  percentage = plain.best.percentage()
  (tests.methods[k], tests.margins[k]) = (Int(plain.best.method), plain.best.margin())
  (tests.percentages[k], tests.lack_percentages[k]) = (percentage else 0, Int(percentage is none))
  tests.duties[k] = plain.duty
  tips.set(k, plain.tipping_point)
}
