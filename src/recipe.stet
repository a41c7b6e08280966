// A product's parts, laid out so that lanes can cost them with no lookups.
import parallel
import ./declarations { Days, Standing, Stretch }
import ./factory { Factory }
import ./products { Product }

// A term is one material, over a stretch of days in which it stays regional or stays foreign.
data Term { cost: F64, digit_bits: u8, days: Days, material: u32 }

// Ranges of a recipe's terms. Those from `dated` on cover only some of the days, which are listed
// from `first_days` on.
pub data Run { start: u32, dated: u32, end: u32, first_days: u32 }

// `spread` is how far its materials' lower bounds are below their upper ones, in all.
pub data Basket { currency: Size, regional: Run, foreign: Run, spread: F64 }

// A stretch of days in which a part lacks a declaration. `gap` is its position in `gap_parts`.
pub data Lapse { cost: F64, days: Days, basket: u32, gap: u32 }

// There's a basket for each of the product's purchases.
pub data Recipe {
  baskets: List<Basket> = [],

  // By term. A cost is the cents for one unit at a rate of 0.00000001.
  costs: List<F64> = [],
  digit_bits: List<u8> = [],
  materials: List<u32> = [],

  days: List<Days> = [],
  lapses: List<Lapse> = [],
  gap_parts: List<Size> = [],
}

// Each product's recipe, for the days from the first lot to the last. It's empty if the product has
// no lots.
pub fn all(plant: Factory) -> List<Recipe> {
  dates = plant.lots.dates.map(date => i32(date.day_number()))
  days = Days { first: dates.min() else 0, last: dates.max() else 0 }
  steady = plant.catalog.histories.map(history => history.throughout(days))
  var has_lots = List.filled(plant.products.size, false)
  for block in plant.lots.blocks {
    for product in block.products { has_lots[product] = true }
  }

  parallel.filled_by(has_lots.size, product => {
    if has_lots[product] {
      Recipe.of(plant, plant.products[product], days, steady)
    } else {
      Recipe {}
    }
  })
}

// `steady` has each part's standing, if that never changes. It's far smaller than the histories.
fn Recipe.of(plant: Factory, product: Product, all_days: Days, steady: [Standing?]) -> Recipe {
  var recipe = Recipe {}, regional = List<Term>(), foreign = List<Term>()
  var stretches = List<Stretch>()
  for purchases in product.purchases {
    for number in 0..purchases.materials.size { purchases.materials.prefetch(number) }
  }

  for basket, purchases in product.purchases {
    for number, material in purchases.materials {
      if steady[material.part] is some(standing) {
        stretches.clear()
        stretches.push(Stretch { days: all_days, standing })
      } else {
        plant.catalog.histories[material.part].divide(all_days, edit stretches)
      }

      for stretch in stretches {
        Stretch { days, standing } = stretch
        if standing == :regional {
          regional.push(Term.of(material.cost.low, days, number))
        } else {
          foreign.push(Term.of(material.cost.high, days, number))
        }

        if standing.is_missing {
          if recipe.gap_parts.last() != material.part { recipe.gap_parts.push(material.part) }
          gap = u32(recipe.gap_parts.size - 1)
          recipe.lapses.push(Lapse {
            cost: cents(material.cost.high),
            days,
            basket: u32(basket),
            gap,
          })
        }
      }
    }

    recipe.baskets.push(Basket {
      currency: purchases.currency,
      regional: recipe.add_run(edit regional, all_days),
      foreign: recipe.add_run(edit foreign, all_days),
      spread: purchases.materials.sum(each => cents(each.cost.high - each.cost.low)),
    })
  }

  recipe.costs.shrink_to_fit()
  recipe.lapses.shrink_to_fit()
  recipe
}

// Leaves `terms` empty.
fn Recipe.add_run(edit self, edit terms: List<Term>, all_days: Days) -> Run {
  (start, first_days) = (u32(@costs.size), u32(@days.size))
  for term in terms {
    if term.days == all_days { @add(term) }
  }

  dated = u32(@costs.size)
  for term in terms {
    if term.days == all_days { continue }
    @add(term)
    @days.push(term.days)
  }

  terms.clear()
  Run { start, dated, end: u32(@costs.size), first_days }
}

fn Recipe.add(edit self, term: Term) {
  @costs.push(term.cost)
  @digit_bits.push(term.digit_bits)
  @materials.push(term.material)
}

// Starts to fetch what costing will read.
pub fn Recipe.prefetch(self) {
  for basket in 0..@baskets.size { @baskets.prefetch(basket) }
  for term in 0..min(@costs.size, 128) by 8 { @costs.prefetch(term) }
  for term in 0..min(@days.size, 32) by 8 { @days.prefetch(term) }
  @digit_bits.prefetch(0)
  @digit_bits.prefetch(64)
}

fn Term.of(trillionths: i128, days: Days, material: Int) -> Term {
  Term {
    cost: cents(trillionths),
    days,
    material: u32(material),
    digit_bits: if Int.of(trillionths) is some(narrow) { digit_bits(narrow) } else { 128 },
  }
}

fn cents(trillionths: i128) -> F64 { F64(trillionths) / 1e18 }

// How many bits a number needs, without the zeros at its end.
pub fn digit_bits(number: Int) -> u8 {
  var digits = number
  while digits != 0 and digits % 10 == 0 { digits /= 10 }
  u8(u64(digits).bit_width())
}

expect [0, 1, 1000, 25_500, 256].map(digit_bits) == [0, 1, 1, 8, 9]
