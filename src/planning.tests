import sim
import ./plain_findings
import ./samples
import ./factories
import ./factory { Factory }
import ./model
import ./results

fn plain_plan(plant: Factory, max_requests: Size, skipped: Set<Text>) -> Plan {
  lots = samples.all_lots(plant.lots)
  found = plain_findings.examine(plant, 0, max_requests, skipped)
  rescuable = List.filled_by(lots.size, lot => Size(lot)).filter(lot => found.can_be_rescued[lot])
  var made = Plan { rescuable_duty: found.duty_of(rescuable) }
  for request in found.requests {
    duty = found.duty_of(request.rescued.map(each => each.lot))
    made.requests.push(Request { sources: request.sources, lots: request.rescued.size, duty })
    for rescued in request.rescued {
      day = lots[rescued.lot].date.day_number()
      for source in rescued.relies_on {
        made.periods[source] = Days.only(day).joined(made.periods.get(source))
      }
    }
  }

  made
}

fn any_factory() -> Factory { factories.any_factory(30, sim.one_of([12, 12, 4, 30, 150])) }

fn compare_with_plain(take plant: Factory, skipped: Set<Text>) {
  expected = plain_plan(plant, 6, skipped)
  gaps = Gaps.by_product(plant)
  found = results.assess_all(edit plant, 0, gaps.map(each => each.count() > 0))
  evidence = Evidence { plant, market: found.market, gaps, losses: found.losses }
  for strategy in Strategy.all {
    expect plan(evidence, 6, skipped, sim.one_of([1, 99]), strategy) == expected
  }
}

test "the plan is the plain version's" (_run: u32) { compare_with_plain(any_factory(), Set()) }

test "a plan that skips suppliers is the plain version's" (_run: u32) {
  names: List<List<Text>> = [["own"], ["other"], ["other"], ["own", "other"]]
  compare_with_plain(any_factory(), Set.of(sim.one_of(names)))
}

test "a plan whose requests rescue more lots than they're needed for is the plain version's" (
  _run: u32,
) {
  world = model.undeclared_world(12)
  compare_with_plain(samples.factory_of(name => world.file(name)), Set())
}
