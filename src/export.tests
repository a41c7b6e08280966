import sim
import ./plain_findings
import ./factories
import ./plain_export
import ./model
import ./samples

fn text(take plant: Factory, reach: Step) -> Text {
  exported = Export.new(plant, reach, 20)
  List.filled_by(exported.piece_count(), piece => exported.piece(piece)).flatten().into_text_lossy()
}

test "every lot's whole result is the plain version's" (reach: Step) {
  set_time_limit(120s)
  world = model.any_world(3)
  plant = samples.factory_of(name => world.file(name))
  expect text(plant, reach) == world.results(reach)
}

test "adding a set changes nothing for the lots made before its date" (reach: u8) {
  var world = model.any_world(20)
  (part, from) = (Sim.below(model.part_count), 2 + Sim.below(8))
  world.rows.retain(row => (row.part, row.from) != (part, from))
  before = text(samples.factory_of(name => world.file(name)), reach)

  for row in model.any_set(part, from, 3_000_000) {
    world.rows.insert(Sim.below(world.rows.size + 1), row)
  }

  after = text(samples.factory_of(name => world.file(name)), reach)
  for number, lot in world.lots {
    if lot.day < from {
      expect after.lines()[1 + number] == before.lines()[1 + number]
    }
  }
}

test "the rows are written as the plain version writes them" (reach: u8) {
  plant = factories.any_factory(30)
  expect text(plant, reach) == plain_export.text(plant, plain_findings.examine(plant, reach, 0))
}

test "numbers of every size are written as the plain version writes them" {
  plant = factories.stepped_factory(14)
  expect text(plant, 0) == plain_export.text(plant, plain_findings.examine(plant, 0, 0))
}
