// The steps by which a costing is built up.
part of costing

spec fn parts_for(catalog: Catalog, purchases: [Purchases], lot: Lot, only: Int?) -> Sums {
  foreign = parts_cents(catalog, purchases, lot, only, false)
  regional = parts_cents(catalog, purchases, lot, only, true)
  Sums { sale_low: 0, sale_high: 0, foreign, regional, own: 0 }
}

spec fn are_lines_for(
  lines: [Line],
  catalog: Catalog,
  currency: Int,
  materials: [Material],
  lot: Lot,
) -> Bool {
  lines.sum(line => if line.standing == :regional { 0 } else { line.cost.high })
      == basket_cents(catalog, currency, materials, lot, false)
    and lines.sum(line => if line.standing == :regional { line.cost.low } else { 0 })
      == basket_cents(catalog, currency, materials, lot, true)
}
