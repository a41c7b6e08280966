// Why a recipe counts each material once on each day, as its history says.
part of recipe

spec fn are_steady(steady: [Standing?], histories: [History], all_days: Days) -> Bool {
  steady.size == histories.size and every source in 0..steady.size {
    if steady[source] is some(standing) {
      every day: DayNumber {
        if all_days.has(day) { histories[source].on(day) == standing }
      }
    }
  }
}

// The later terms are the earlier ones, and one for each of a material's stretches of that kind.
spec fn gains_terms(
  earlier: [Term],
  later: [Term],
  material: Material,
  number: Int,
  stretches: [Stretch],
  is_regional: Bool,
) -> Bool {
  earlier.size <= later.size
    and (every at in 0..earlier.size { identical(later[at], earlier[at]) })
    and (every at in earlier.size..later.size {
      later[at].material == number
        and later[at].is_worth(if is_regional { material.cost.low } else { material.cost.high })
    })
    and every other: Int {
      every day: DayNumber {
        times_counted(later, other, day)
          == times_counted(earlier, other, day)
            + if other == number { stretches_on(stretches, day, is_regional) } else { 0 }
      }
    }
}

spec fn stretches_on(stretches: [Stretch], day: Int, is_regional: Bool) -> Int {
  stretches.count(
    each => each.days.first <= day <= each.days.last and (each.standing == :regional) == is_regional
  )
}

spec fn are_stretches_of(
  stretches: [Stretch],
  material: Material,
  history: History,
  all_days: Days,
) -> Bool {
  every day: DayNumber {
    if all_days.has(day) {
      stretches_on(stretches, day, true)
          == Int(material.days.has(day) and history.on(day) == :regional)
        and stretches_on(stretches, day, false)
          == Int(material.days.has(day) and history.on(day) != :regional)
    }
  }
}

proof fn one_more_material(
  regional_before: [Term],
  foreign_before: [Term],
  regional: [Term],
  foreign: [Term],
  materials: [Material],
  number: Size,
  stretches: [Stretch],
  histories: [History],
  all_days: Days,
) {
  require number < materials.size, materials[number].source < histories.size
  require are_stretches_of(
    stretches,
    materials[number],
    histories[materials[number].source],
    all_days,
  )
  require are_terms_of(regional_before, foreign_before, materials[..number], histories, all_days)
  require gains_terms(regional_before, regional, materials[number], number, stretches, true)
  require gains_terms(foreign_before, foreign, materials[number], number, stretches, false)
  claim are_terms_of(regional, foreign, materials[..number + 1], histories, all_days)
}

// Terms have only been added at the end.
spec fn Recipe.extends(self, earlier: Recipe) -> Bool {
  @costs.size == @digit_bits.size == @materials.size
    and earlier.costs.size == earlier.digit_bits.size == earlier.materials.size
    and earlier.costs.size <= @costs.size
    and earlier.days.size <= @days.size
    and (every at in 0..earlier.costs.size {
      identical(@costs[at], earlier.costs[at])
        and @digit_bits[at] == earlier.digit_bits[at]
        and @materials[at] == earlier.materials[at]
    })
    and every at in 0..earlier.days.size { @days[at] == earlier.days[at] }
}

spec fn Recipe.ends_with(self, start: Int, terms: [Term]) -> Bool {
  start >= 0
    and start + terms.size == @costs.size == @digit_bits.size == @materials.size
    and every at in 0..terms.size {
      identical(@costs[start + at], terms[at].cost)
        and @digit_bits[start + at] == terms[at].digit_bits
        and @materials[start + at] == terms[at].material
    }
}

spec fn steady_first(terms: [Term], all_days: Days) -> [Term] {
  terms.filter(each => each.days == all_days) + terms.filter(each => each.days != all_days)
}

proof fn basket_is_kept(
  earlier: Recipe,
  later: Recipe,
  basket: Basket,
  bought: Purchases,
  histories: [History],
  all_days: Days,
) {
  require later.extends(earlier), earlier.holds(basket, bought, histories, all_days)
  claim later.holds(basket, bought, histories, all_days)
}

proof fn order_is_ignored(
  regional: [Term],
  foreign: [Term],
  laid_regional: [Term],
  laid_foreign: [Term],
  materials: [Material],
  histories: [History],
  all_days: Days,
) {
  require are_terms_of(regional, foreign, materials, histories, all_days)
  require identical(laid_regional, steady_first(regional, all_days))
  require identical(laid_foreign, steady_first(foreign, all_days))
  claim are_terms_of(laid_regional, laid_foreign, materials, histories, all_days)

  prove every number in 0..materials.size {
    every day: DayNumber {
      times_counted(laid_regional, number, day) == times_counted(regional, number, day)
        and times_counted(laid_foreign, number, day) == times_counted(foreign, number, day)
    }
  }
}
