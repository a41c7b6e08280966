import ./model

test "a lot that qualifies would do so with no rounding at all" (_run: u8) {
  world = model.any_world(30)
  findings = examine(Factory.load("USD", name => world.file(name)), 0, 0)
  for number, lot in world.lots {
    if findings.assessments[number].best.passes() { expect world.qualifies_unrounded(lot) }
  }
}
