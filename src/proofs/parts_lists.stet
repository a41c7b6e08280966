// Why rolling up loses no part, and only rounds outward.
part of parts_lists

spec fn least_found(values: Values, unopened: Map<Int, Fine>, needs: [Need]) -> Int {
  values.least(needs)
    + unopened.entry_list().sum(each => each.value.low * values.assembly(each.key))
}

spec fn most_found(values: Values, unopened: Map<Int, Fine>, needs: [Need]) -> Int {
  values.most(needs)
    + unopened.entry_list().sum(each => each.value.high * values.assembly(each.key))
}

// In millionths.
spec fn worth(values: Values, list: [Entry]) -> Int {
  list.sum(entry => entry.quantity.units * values.component(entry.component))
}

spec fn need_at(needs: [Need], position: Int) -> Need {
  needs.get(position) else Need { part: 0, quantity: Fine { low: 0, high: 0 } }
}

spec fn picked(needs: [Need], order: [u32]) -> [Need] {
  order.map(position => need_at(needs, position))
}

proof fn all_are_picked(needs: [Need], order: [u32]) {
  require order.size == needs.size, grouping.is_arrangement(order)
  claim is_permutation(picked(needs, order), needs)

  (moved, positions) = (order.map(position => Int(position)), range_list(0, order.size))
  permutation_map(moved, positions, at => need_at(needs, at))
  prove moved.map(at => need_at(needs, at)) == picked(needs, order)
  prove positions.map(at => need_at(needs, at)) == needs
}
