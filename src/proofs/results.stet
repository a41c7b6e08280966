// Why answers that meet the same description as the plain version's are the same as its.
part of results

spec fn Expected.is_described(self, product: Product, reach: Step) -> Bool {
  @costs.is_of(@case.catalog, product.purchases, @case.lot)
    and costing.is_sound(@case.catalog, product.purchases, @case.lot)
    and @plain.is_of(product, @costs, reach)
}

proof fn costs_agree(case: LotCase, purchases: [Purchases], costs: Costs, plain: Costing) {
  require plain.is_of(case.catalog, purchases, case.lot),
    costing.is_sound(case.catalog, purchases, case.lot)
  require products.are_in_order(purchases, case.catalog.currencies.size)
  require costs.totals.has(case.lane, case.sums(purchases, none))
  require case.has_exposures(purchases, costs.exposures, case.catalog.currencies.size)
  claim costs.has(case.lane, plain)

  prove every each in costs.exposures {
    plain.exposure(each.currency).is_within(plain.totals.sums())
  } by {
    batch_costing.exposure_is_within(case, purchases, each.currency)
  }
}

proof fn tests_agree(
  k: Lane,
  product: Product,
  costs: Costing,
  reach: Step,
  plain: Assessment,
  tests: Tests,
) {
  spec sums = costs.totals.sums()

  require plain.is_of(product, costs, reach)
  require tests.has_verdict(k, product.rule, sums),
    tests.has_percentage_and_duty(k, product.duty_rate, sums)

  claim tests.methods[k] == Int(plain.best.method)
  claim tests.margins[k] == plain.best.margin()
    and (tests.margins[k] >= 0) == product.rule.is_met_by(sums)
  claim tests.lack_percentages[k] == 0
  claim plain.best.percentage() == tests.percentages[k] and tests.duties[k] == plain.duty

  prove plain.best.content == sums.content(plain.best.method)
    and plain.best.base == sums.base(plain.best.method)
}
