import ./ladder { Step }
import ./model

test "every lot's whole result is the plain version's" (reach: Step) {
  set_time_limit(120s)
  world = model.any_world(3)
  plant = Factory.load("USD", name => world.file(name))
  expect text(plant, assessment.examine(plant, reach, 0)) == world.results(reach)
}
