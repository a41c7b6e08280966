import sim
import ./model

test "a part's history is the plain version's" (_run: u8) {
  world = model.any_world(40)
  entered = inputs.load(name => world.file(name), sim.one_of([7, 999]))
  for part in 0..model.part_count {
    number = entered.catalog.find_part("p{part}") else panic("every part has a row")
    expect text(entered, number) == world.history(part)
  }
}
