// Decides from the suppliers' declarations whether a part counts as regional on a given day.
part proofs/declarations

import time { Date, DayNumber }
import ./calendar { Days, always }
import ./cover { Cover }
import ./timeline { Change, Timeline }

pub type Origin = regional | foreign

// A supplier's word on where one part comes from. Both of its dates are included.
pub data Declaration { supplier: Text, origin: Origin, from: Date, until: Date }

// Why a part counts as it does. A part `is_missing` its declaration if a new one would make it
// regional.
pub table Standing | is_missing: Bool | label: Str {
  regional         | false            | "regional"
  declared_foreign | false            | "declared so"
  out_of_date      | true             | "no declaration for this date"
  other_supplier   | true             | "declared by another supplier"
  undeclared       | true             | "no declaration"
}

// Takes all the declarations of one part, in any order, and the supplier that it's bought from.
// This is the plain version of a History.
pub fn standing(declarations: [Declaration], supplier: Str, day: Date) -> Standing {
  claim (result == :declared_foreign) == is_declared(declarations, :foreign, supplier, day)
  claim (result == :regional)
    == (is_declared(declarations, :regional, supplier, day)
      and not is_declared(declarations, :foreign, supplier, day))

  if declarations.any(each => each.origin == :foreign and each.is_valid(supplier, day)) {
    :declared_foreign
  } else if declarations.any(each => each.is_valid(supplier, day)) {
    :regional
  } else {
    uncovered(declarations, supplier)
  }
}

// The standing on a day that no valid declaration covers.
fn uncovered(declarations: [Declaration], supplier: Str) -> Standing {
  if declarations.any(each => each.supplier == supplier) {
    :out_of_date
  } else if declarations.is_empty() {
    :undeclared
  } else {
    :other_supplier
  }
}

fn Declaration.is_valid(self, supplier: Str, day: Date) -> Bool {
  @from <= day <= @until and @supplier == supplier
}

pub spec fn is_declared(
  declarations: [Declaration],
  origin: Origin,
  supplier: Str,
  day: Date,
) -> Bool {
  any each in declarations {
    each.origin == origin and each.supplier == supplier and each.from <= day and day <= each.until
  }
}

// A part's standing on every day. It's worked out once, since each lot asks about each of its
// parts.
pub type History { changes: Timeline<Standing>, at_first: Standing }

pub fn History.new(declarations: [Declaration], supplier: Str) -> History {
  claim every day: Date {
    result.on(day.day_number()) == standing(declarations, supplier, day)
  }

  index = Index.of(declarations, supplier)

  // The standing can only change as a declaration starts or runs out.
  var changes = List<Change<Standing>>()
  changes.reserve_exact(2 * declarations.size)
  for done, each in declarations {
    invariant are_right(changes, declarations, supplier)
    invariant every earlier in declarations[..done] { marks_ends(changes, earlier) }

    after_end = each.until.plus_days(1) else each.from
    (starting, ending) = (index.change_on(each.from), index.change_on(after_end))
    prove starting.value == standing(declarations, supplier, each.from)
    prove ending.value == standing(declarations, supplier, after_end)
    prove is_right(starting, declarations, supplier) and is_right(ending, declarations, supplier)
    changes.push(starting)
    changes.push(ending)
  }

  history = History { changes: Timeline.new(changes), at_first: index.otherwise }
  prove every day: Date {
    history.on(day.day_number()) == standing(declarations, supplier, day)
  } by {
    history_is_right(history, declarations, supplier, day)
  }

  history
}

// One part's declarations, of which there may be one for every delivery.
data Index { foreign: Cover, regional: Cover, otherwise: Standing }

fn Index.of(declarations: [Declaration], supplier: Str) -> Index {
  claim result.is_of(declarations, supplier)

  Index {
    foreign: days_declared(declarations, :foreign, supplier),
    regional: days_declared(declarations, :regional, supplier),
    otherwise: uncovered(declarations, supplier),
  }
}

fn days_declared(declarations: [Declaration], origin: Origin, supplier: Str) -> Cover {
  claim every day: Date {
    result.covers(day.day_number()) == is_declared(declarations, origin, supplier, day)
  }

  var ranges = List<Days>()
  for done, each in declarations {
    invariant every day: Date {
      cover.is_in_any(ranges, day.day_number())
        == is_declared(declarations[..done], origin, supplier, day)
    }

    if each.origin != origin or each.supplier != supplier { continue }
    ranges.push(Days { first: i32(each.from.day_number()), last: i32(each.until.day_number()) })
  }

  Cover.of(ranges)
}

fn Index.change_on(self, day: Date) -> Change<Standing> {
  number = day.day_number()
  value = if @foreign.has(number) {
    Standing.declared_foreign
  } else if @regional.has(number) {
    :regional
  } else {
    @otherwise
  }

  Change { day: number, value }
}

pub fn History.on(self, day: DayNumber) -> Standing { @changes.on(day) else @at_first }

// Returns none if the standing isn't the same on all the days.
pub fn History.throughout(self, days: Days) -> Standing? {
  claim if result is some(steady) {
    every day: DayNumber {
      if days.has(day) { @on(day) == steady }
    }
  }

  first = @on(days.first)
  if @changes.between(days.first, days.last).all(change => change.value == first) {
    first
  } else {
    none
  }
}

pub data Stretch { days: Days, standing: Standing }

// Each of the days is in exactly one of the stretches, which has that day's standing.
pub spec fn History.is_divided(self, days: Days, stretches: [Stretch]) -> Bool {
  every day: DayNumber {
    if days.has(day) {
      stretches.count(each => each.days.has(day)) == 1 and every each in stretches {
        if each.days.has(day) { each.standing == @on(day) }
      }
    }
  }
}

// They run in order from `start` up to the day before `end`.
spec fn are_end_to_end(stretches: [Stretch], start: Int, end: Int) -> Bool {
  end == (if stretches.size == 0 { start } else { stretches[stretches.size - 1].days.last + 1 })
    and every at, each in stretches {
      start <= each.days.first <= each.days.last + 1 <= end
        and each.days.first == if at == 0 { start } else { stretches[at - 1].days.last + 1 }
    }
}

// Fills `found` with the longest stretches of the days that each have one standing.
pub fn History.divide(self, days: Days, edit found: List<Stretch>) {
  claim @is_divided(days, found)
  claim if days.first <= days.last { are_end_to_end(found, days.first, days.last + 1) }

  found.clear()
  var first = days.first, current = @on(days.first)
  changes = @changes.between(days.first, days.last)
  for done, change in changes {
    invariant every later in done..changes.size { first <= changes[later].day }
    invariant every day: DayNumber {
      if days.has(day) { found.count(each => each.days.has(day)) == Int(day < first) }
    }

    invariant every day: DayNumber {
      every each in found {
        if days.has(day) and each.days.has(day) { each.standing == @on(day) }
      }
    }

    invariant every day: DayNumber {
      if first <= day and days.has(day) and (done == changes.size or day < changes[done].day) {
        @on(day) == current
      }
    }

    if change.value == current { continue }
    found.push(Stretch { days: Days { first, last: i32(change.day - 1) }, standing: current })
    (first, current) = (i32(change.day), change.value)
  }

  found.push(Stretch { days: Days { first, last: days.last }, standing: current })
}

// The periods that a supplier should be asked to declare, for its part to be regional on as many of
// the days as it can be. There's just one, unless some days between are declared foreign.
pub fn History.periods_to_ask_for(self, days: Days) -> List<Days> {
  require days.first <= days.last

  // Nobody is asked to contradict a declaration that the part is foreign.
  claim every day: DayNumber {
    if covers(result, day) { days.has(day) and @on(day) != :declared_foreign }
  }

  claim every day: DayNumber {
    if days.has(day) and @on(day) is not (:regional | :declared_foreign) { covers(result, day) }
  }

  var stretches = List<Stretch>(), periods = List<Days>(), can_extend = false
  @divide(days, edit stretches)
  for done, stretch in stretches {
    spec next = if done == 0 { days.first } else { stretches[done - 1].days.last + 1 }

    // The periods are right for the days before `next`.
    invariant every period in periods { days.first <= period.first and period.last < next }

    // None of them has a day that's declared foreign.
    invariant every day: DayNumber {
      if covers(periods, day) { @on(day) != :declared_foreign }
    }

    invariant every day: DayNumber {
      if days.first <= day < next and @on(day).is_missing { covers(periods, day) }
    }

    invariant if can_extend {
      periods.size > 0 and periods[periods.size - 1].first <= next and every day: DayNumber {
        if periods[periods.size - 1].first <= day < next { @on(day) != :declared_foreign }
      }
    }

    if stretch.standing == :declared_foreign { can_extend = false }
    if not stretch.standing.is_missing { continue }
    if can_extend {
      periods[periods.size - 1].last = stretch.days.last
    } else {
      periods.push(stretch.days)
    }

    can_extend = true
  }

  periods
}

spec fn covers(periods: [Days], day: Int) -> Bool {
  any period in periods { period.first <= day <= period.last }
}
