import ./assessment { Assessment }
import ./doubts { Doubts }
import ./factories
import ./model
import ./samples

fn Assessments.set(edit self, lane: Int, assessed: Assessment) {
  percentage = assessed.best.percentage()
  (@methods[lane], @margins[lane]) = (Int(assessed.best.method), assessed.best.margin())
  (@percentages[lane], @lack_percentages[lane]) = (percentage else 0, Int(percentage is none))
  @duties[lane] = assessed.duty
  @tips.set(lane, assessed.tipping_point)
}

test "every lot's assessment is the plain version's" (reach: u8) {
  var plant = factories.any_factory(30)
  plain = samples.all_lots(plant.lots).map(lot => assessment.assess(plant, lot, reach))
  var number = 0
  for results in assess_all(edit plant, reach).results {
    for row in 0..results.size() {
      found = results.batch([row; lanes])
      var expected = copy found
      expected.set(0, plain[number])
      expect found == expected
      number += 1
    }
  }

  expect number == plain.size
}

test "the doubtful lots are the plain version's, whichever blocks they're in" (_run: u32) {
  var plant = factories.any_factory(30)
  names = samples.all_names(plant.lots)
  var plain = List<Doubts>()
  for number, lot in samples.all_lots(plant.lots) {
    plain.push(doubts.of_lot(names[number], samples.cost(plant, lot).totals) else continue)
  }

  found = assess_all(edit plant, 0)
  expect doubts.of_blocks(plant.lots.names, found.doubtful)
    == plain.first().map(first => Doubts { ..first, lots: plain.size })
}

test "a lot is a mistake exactly when the plain version finds one in it" (_run: u32) {
  var plant = factories.borderline_factory()
  plain = assessment.assess(plant, samples.all_lots(plant.lots)[0], 5) catch mistake {
    _ = assess_all(edit plant, 5) catch found {
      expect found == mistake
      return
    }

    panic("the lanes judged a lot with a mistake: {mistake}")
  }

  found = assess_all(edit plant, 5).results[0].batch([0; lanes])
  var expected = copy found
  expected.set(0, plain)
  expect found == expected
}

test "of several mistakes, the first product's first is reported" {
  rest = "2025-01-01,1,36,USD,0,USD"
  rows = "{samples.lots_header}\nA,pump,{rest}\nB,fan,{rest}\nC,fan,{rest}"
  var plant = samples.factory_of(
    file => if file == "lots.csv" { rows } else { samples.example_text(file) },
    each(1, 9),
  )
  expect assess_all(edit plant, 0) fails Mistake { line: 3, .. }
}

test "a lot that qualifies would do so with no rounding at all" (_run: u8) {
  world = model.any_world(30)
  var plant = samples.factory_of(name => world.file(name))
  found = assess_all(edit plant, 0).results[0]
  for number, lot in world.lots {
    if found.batch([number; lanes]).margins[0] >= 0 { expect world.qualifies_unrounded(lot) }
  }
}
