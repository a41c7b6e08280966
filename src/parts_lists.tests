fn part(number: Size, quantity: Factor) -> Entry { Entry { component: :part(number), quantity } }

fn assembly(number: Size, quantity: Factor) -> Entry {
  Entry { component: :assembly(number), quantity }
}

fn need(number: Size, quantity: Factor) -> Need {
  Need { part: number, quantity: Fine.one().times(quantity) }
}

test "quantities multiply down each path, and add up across paths" {
  lists = PartsLists.new([
    [part(1, 0.25), part(0, 2)],
    [assembly(0, 1), assembly(2, 3), part(0, 1), part(0, 1)],
    [assembly(0, 0.5)],
  ])
  expect lists.roll_up(1) == [need(0, 7), need(1, 0.625)]
  expect lists.roll_up(2) == [need(0, 1), need(1, 0.125)]
}

test "an assembly can't contain itself" {
  expect PartsLists.new([[assembly(0, 1)]]) fails Cycle { assemblies: [0] }
  expect PartsLists.new([[assembly(1, 1)], [assembly(2, 1)], [assembly(1, 1)]]) fails Cycle {
    assemblies: [1, 2],
  }
}

// Each level uses the next one twice, so there are 2 to the power `depth` paths.
fn doubled_lists(depth: Size, quantity: Factor) -> PartsLists {
  levels = List.filled_by(depth, level => List.filled(2, assembly(level + 1, quantity)))
  PartsLists.new(levels + [List.filled(1, part(0, 1))])
}

test "deep lists that share assemblies roll up without following every path" {
  expect doubled_lists(2000, 0.5).roll_up(0) == [need(0, 1)]
}

test "a quantity that's too large to hold is a failure" {
  expect doubled_lists(200, 1).roll_up(0) fails fine.TooLarge {}
}
