// A product's parts, laid out so that lanes can cost them with no lookups.
part proofs/recipe

import parallel
import time { DayNumber }
import ./calendar { Days }
import ./declarations { History, Standing, Stretch }
import ./factory { Factory }
import ./fine { cents }
import ./lots
import ./precision { wide_digit_bits }
import ./products { Material, Product, Purchases }

// A term is one material, over a stretch of days in which it stays regional or stays foreign.
pub data Term { cost: F64, digit_bits: u8, days: Days, material: u32 }

// Ranges of a recipe's terms. Those from `dated` on cover only some of the days, which are listed
// from `first_days` on.
pub data Run { start: u32, dated: u32, end: u32, first_days: u32 }

// `spread` is that of its purchases.
pub data Basket { currency: Size, regional: Run, foreign: Run, spread: F64 }

// There's a basket for each of the product's purchases.
pub data Recipe {
  baskets: List<Basket> = [],

  // By term. A cost is the cents for one unit at a rate of 0.00000001.
  costs: List<F64> = [],
  digit_bits: List<u8> = [],
  materials: List<u32> = [],

  days: List<Days> = [],
}

// Each product's recipe, for the days from the first lot to the last. It's empty if the product has
// no lots.
pub fn all(plant: Factory) -> List<Recipe> {
  claim result.size == plant.products.size
  claim every block in plant.lots.blocks {
    every product in block.products {
      0 <= product < result.size
        and result[product].is_for(
          plant.products[product].purchases,
          plant.catalog.histories,
          Days.spanning(plant.lots.dates),
        )
    }
  }

  days = Days.spanning(plant.lots.dates)
  histories = plant.catalog.histories
  steady = histories.map(history => history.throughout(days))
  var has_lots = List.filled(plant.products.size, false)
  for done, block in plant.lots.blocks {
    invariant every earlier in plant.lots.blocks[..done] {
      every product in earlier.products { has_lots.get(product) == true }
    }

    lots.mark(block.products, edit has_lots)
  }

  parallel.filled_by(has_lots.size, product => {
    if has_lots[product] {
      Recipe.of(plant.products[product], histories, days, steady)
    } else {
      Recipe {}
    }
  })
}

// `steady` has each source's standing, if that never changes. It's far smaller than the histories.
fn Recipe.of(
  product: Product,
  histories: [History],
  all_days: Days,
  steady: [Standing?],
) -> Recipe {
  proved require are_steady(steady, histories, all_days)
  claim result.is_for(product.purchases, histories, all_days)

  var recipe = Recipe {}, regional = List<Term>(), foreign = List<Term>()
  var stretches = List<Stretch>()
  for purchases in product.purchases {
    for number in 0..purchases.materials.size { purchases.materials.prefetch(number) }
  }

  for basket, purchases in product.purchases {
    // Adding a basket leaves the earlier ones right.
    invariant recipe.is_for(product.purchases[..basket], histories, all_days)

    spec earlier = recipe
    for number, material in purchases.materials {
      divide(material, histories, all_days, steady, edit stretches)
      spec (regional_before, foreign_before) = (regional, foreign)
      add_terms(material, number, stretches, edit regional, edit foreign)
      proof one_more_material(
        regional_before, foreign_before, regional, foreign, purchases.materials, number, stretches,
        histories, all_days,
      )
    }

    spec before = recipe
    recipe.add_basket(purchases, edit regional, edit foreign, all_days, proof_only(histories))
    prove every number in 0..basket {
      recipe.holds(recipe.baskets[number], product.purchases[number], histories, all_days)
    } by {
      basket_is_kept(
        earlier,
        before,
        earlier.baskets[number],
        product.purchases[number],
        histories,
        all_days,
      )
    }
  }

  recipe.costs.shrink_to_fit()
  recipe
}

// Fills `stretches` with those of the days on which the material is used.
inline fn divide(
  material: Material,
  histories: [History],
  all_days: Days,
  steady: [Standing?],
  edit stretches: List<Stretch>,
) {
  proved require are_steady(steady, histories, all_days)
  claim material.source < histories.size
    and are_stretches_of(stretches, material, histories[material.source], all_days)

  stretches.clear()
  known = steady[material.source]
  days = material.days.overlap(all_days) else return
  if known is some(standing) {
    stretches.push(Stretch { days, standing })
  } else {
    histories[material.source].divide(days, edit stretches)
  }
}

inline fn add_terms(
  material: Material,
  number: Int,
  stretches: [Stretch],
  edit regional: List<Term>,
  edit foreign: List<Term>,
) {
  claim gains_terms(old regional, regional, material, number, stretches, true)
  claim gains_terms(old foreign, foreign, material, number, stretches, false)

  for done, stretch in stretches {
    invariant gains_terms(old foreign, foreign, material, number, stretches[..done], false)

    if stretch.standing == :regional {
      regional.push(Term.of(material.cost.low, stretch.days, number))
    } else {
      foreign.push(Term.of(material.cost.high, stretch.days, number))
    }
  }
}

// Leaves both lists of terms empty.
fn Recipe.add_basket(
  edit self,
  bought: Purchases,
  edit regional: List<Term>,
  edit foreign: List<Term>,
  all_days: Days,
  histories: ProofOnly<[History]>,
) {
  proved require @costs.size == @digit_bits.size == @materials.size
  proved require are_terms_of(regional, foreign, bought.materials, histories, all_days)
  claim regional.size == 0 and foreign.size == 0 and @extends(old self)
  claim @baskets.size == (old @baskets).size + 1
    and identical(@baskets[..@baskets.size - 1], (old @baskets)[..])
  claim @holds(@baskets[@baskets.size - 1], bought, histories, all_days)

  regional_run = @add_run(edit regional, all_days)
  foreign_run = @add_run(edit foreign, all_days)
  @baskets.push(Basket {
    currency: bought.currency,
    regional: regional_run,
    foreign: foreign_run,
    spread: bought.spread(),
  })

  proof order_is_ignored(
    old regional,
    old foreign,
    @terms(regional_run, all_days),
    @terms(foreign_run, all_days),
    bought.materials,
    histories,
    all_days,
  )
}

// Leaves `terms` empty.
fn Recipe.add_run(edit self, edit terms: List<Term>, all_days: Days) -> Run {
  proved require @costs.size == @digit_bits.size == @materials.size
  claim terms.size == 0 and @extends(old self) and identical(@baskets, old @baskets)
  claim @has_run(result) and identical(@terms(result, all_days), steady_first(old terms, all_days))

  (start, first_days) = (u32(@costs.size), u32(@days.size))
  for done, term in terms {
    invariant @ends_with(start, terms[..done].filter(each => each.days == all_days))

    if term.days == all_days { @add(term) }
  }

  dated = u32(@costs.size)
  spec steady = terms.filter(each => each.days == all_days)
  for done, term in terms {
    spec others = terms[..done].filter(each => each.days != all_days)

    invariant @extends(old self) and @days.size == first_days + others.size
    invariant @ends_with(start, steady + others)
    invariant every at in 0..others.size { @days[first_days + at] == others[at].days }

    if term.days == all_days { continue }
    @add(term)
    @days.push(term.days)
  }

  terms.clear()
  Run { start, dated, end: u32(@costs.size), first_days }
}

fn Recipe.add(edit self, term: Term) {
  @costs.push(term.cost)
  @digit_bits.push(term.digit_bits)
  @materials.push(term.material)
}

// Starts to fetch what costing will read.
pub fn Recipe.prefetch(self) {
  for basket in 0..@baskets.size { @baskets.prefetch(basket) }
  for term in 0..min(@costs.size, 128) by 8 { @costs.prefetch(term) }
  for term in 0..min(@days.size, 32) by 8 { @days.prefetch(term) }
  @digit_bits.prefetch(0)
  @digit_bits.prefetch(64)
}

fn Term.of(trillionths: i128, days: Days, material: Int) -> Term {
  Term {
    cost: cents(trillionths),
    days,
    material: u32(material),
    digit_bits: wide_digit_bits(trillionths),
  }
}

// The terms that a run stands for.
pub spec fn Recipe.terms(self, run: Run, all_days: Days) -> [Term] {
  require @has_run(run)

  range_list(run.start, run.end).map(term => Term {
    cost: @costs[term],
    digit_bits: @digit_bits[term],
    days: if term < run.dated { all_days } else { @days[run.first_days + term - run.dated] },
    material: @materials[term],
  })
}

pub spec fn Recipe.has_run(self, run: Run) -> Bool {
  run.start <= run.dated <= run.end <= @costs.size
    and @costs.size == @digit_bits.size == @materials.size
    and run.first_days + run.end - run.dated <= @days.size
}

pub spec fn times_counted(terms: [Term], material: Int, day: Int) -> Int {
  terms.count(term => term.material == material and term.days.first <= day <= term.days.last)
}

// On each of its days, a material is counted once: as regional if that's its standing, or else as
// foreign. On other days it isn't counted.
pub spec fn is_counted(
  regional: [Term],
  foreign: [Term],
  number: Int,
  days: Days,
  history: History,
  all_days: Days,
) -> Bool {
  every day: DayNumber {
    if all_days.has(day) {
      times_counted(regional, number, day) == Int(days.has(day) and history.on(day) == :regional)
        and times_counted(foreign, number, day)
          == Int(days.has(day) and history.on(day) != :regional)
    }
  }
}

// A regional term has its material's lower bound, and a foreign one its upper bound.
pub spec fn are_priced(terms: [Term], materials: [Material], is_regional: Bool) -> Bool {
  every term in terms {
    materials.get(term.material) is some(material)
      and term.is_worth(if is_regional { material.cost.low } else { material.cost.high })
  }
}

pub spec fn Term.is_worth(self, trillionths: i128) -> Bool {
  identical(@cost, cents(trillionths)) and @digit_bits == wide_digit_bits(trillionths)
}

pub spec fn are_terms_of(
  regional: [Term],
  foreign: [Term],
  materials: [Material],
  histories: [History],
  all_days: Days,
) -> Bool {
  are_priced(regional, materials, true)
    and are_priced(foreign, materials, false)
    and every number, material in materials {
      histories.get(material.source) is some(history)
        and is_counted(regional, foreign, number, material.days, history, all_days)
    }
}

pub spec fn Recipe.holds(
  self,
  basket: Basket,
  bought: Purchases,
  histories: [History],
  all_days: Days,
) -> Bool {
  basket.currency == bought.currency
    and @has_run(basket.regional)
    and @has_run(basket.foreign)
    and are_terms_of(
      @terms(basket.regional, all_days),
      @terms(basket.foreign, all_days),
      bought.materials,
      histories,
      all_days,
    )
}

pub spec fn Recipe.is_for(
  self,
  purchases: [Purchases],
  histories: [History],
  all_days: Days,
) -> Bool {
  @baskets.size == purchases.size and every number in 0..purchases.size {
    @holds(@baskets[number], purchases[number], histories, all_days)
  }
}
