import sim
import ./plain_findings
import ./samples
import ./factories
import ./factory { Factory }
import ./results

fn plain_plan(plant: Factory, max_requests: Size) -> Plan {
  lots = samples.all_lots(plant.lots)
  found = plain_findings.examine(plant, 0, max_requests)
  rescuable = List.filled_by(lots.size, lot => Size(lot)).filter(lot => found.can_be_rescued[lot])
  var made = Plan { rescuable_duty: found.duty_of(rescuable) }
  for request in found.requests {
    duty = found.duty_of(request.rescued.map(each => each.lot))
    made.requests.push(Request { sources: request.sources, lots: request.rescued.size, duty })
    for rescued in request.rescued {
      day = i32(lots[rescued.lot].date.day_number())
      for source in rescued.relies_on {
        made.periods[source] = Days { first: day, last: day }.joined(made.periods.get(source))
      }
    }
  }

  made
}

test "the plan is the plain version's" (_run: u32) {
  var plant = factories.any_factory(30, sim.one_of([12, 12, 4, 30, 150]))
  expected = plain_plan(plant, 6)
  found = results.assess_all(edit plant, 0, keep_losses: true)
  evidence = Evidence { plant, market: found.market, recipes: found.recipes, losses: found.losses }
  for search in Search.all {
    expect plan(evidence, 6, sim.one_of([1, 99]), search) == expected
  }
}
