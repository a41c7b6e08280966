import sim
import ./factories
import ./samples

// Otherwise the memory would grow with the products times all the sets that there have ever been.
test "a product holds the cost of just the rows that its own lots use" (_run: u32) {
  plant = factories.any_factory(sim.one_of([0, 1, 3, 30]))
  var used = List.filled(plant.products.size, Set<Size>())
  for lot in samples.all_lots(plant.lots) {
    used[lot.product].extend(samples.cost(plant, lot).lines.map(line => line.supply))
  }

  for number, product in plant.products {
    held = product.purchases.flat_map(bought => bought.materials.map(each => Size(each.supply)))
    expect held.sorted() == used[number].keys().sorted()
  }
}
