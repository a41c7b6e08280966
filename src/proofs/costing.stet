// The steps by which a costing is built up.
part of costing

spec fn parts_for(catalog: Catalog, purchases: [Purchases], lot: Lot, only: Int?) -> Sums {
  foreign = parts_cents(catalog, purchases, lot, only, false)
  regional = parts_cents(catalog, purchases, lot, only, true)
  Sums { sale_low: 0, sale_high: 0, foreign, regional, own: 0 }
}

spec fn is_line_for(
  line: Line,
  catalog: Catalog,
  currency: Int,
  material: Material,
  lot: Lot,
) -> Bool {
  scale = lot.units * rate_on(catalog, currency, lot)
  (line.standing == :regional) == is_regional(catalog, material.source, lot)
    and line.cost.low == part_cents(material, scale, true)
    and line.cost.high == part_cents(material, scale, false)
}

proof fn lines_add_up(catalog: Catalog, bought: Purchases, lot: Lot, lines: [Line]) {
  require lines.size == bought.materials.size
  require every at, material in bought.materials {
    is_line_for(lines[at], catalog, bought.currency, material, lot)
  }

  claim lines.sum(line => if line.standing == :regional { 0 } else { line.cost.high })
    == basket_cents(catalog, bought.currency, bought.materials, lot, false)
  claim lines.sum(line => if line.standing == :regional { line.cost.low } else { 0 })
    == basket_cents(catalog, bought.currency, bought.materials, lot, true)
}
