// Why a History has the standing that the declarations give, on every day.
part of declarations

spec fn Index.is_of(self, declarations: [Declaration], supplier: Str) -> Bool {
  @otherwise == uncovered(declarations, supplier) and every day: Date {
    @foreign.covers(day.day_number()) == is_declared(declarations, :foreign, supplier, day)
      and @regional.covers(day.day_number()) == is_declared(declarations, :regional, supplier, day)
  }
}

spec fn is_right(change: Change<Standing>, declarations: [Declaration], supplier: Str) -> Bool {
  DayNumber.of(change.day) is some(day)
    and change.value == standing(declarations, supplier, Date.from_day_number(day))
}

spec fn are_right(changes: [Change<Standing>], declarations: [Declaration], supplier: Str) -> Bool {
  every change in changes { is_right(change, declarations, supplier) }
}

spec fn has_day(changes: [Change<Standing>], day: Int) -> Bool {
  any change in changes { change.day == day }
}

// There's a change as the declaration starts, and another once it has run out.
spec fn marks_ends(changes: [Change<Standing>], each: Declaration) -> Bool {
  has_day(changes, each.from.day_number())
    and (each.until.day_number() == always.last or has_day(changes, each.until.day_number() + 1))
}

proof fn history_is_right(history: History, declarations: [Declaration], supplier: Str, day: Date) {
  require history.at_first == uncovered(declarations, supplier)
  require are_right(history.changes.changes, declarations, supplier)
  require every each in declarations { marks_ends(history.changes.changes, each) }
  claim history.on(day.day_number()) == standing(declarations, supplier, day)

  changes = history.changes.changes
  number = day.day_number()
  if history.changes.on(number) is some(value) {
    prove every latest in changes {
      if latest.day <= number
          and every change in changes { change.day <= latest.day or change.day > number } {
        latest.value == standing(declarations, supplier, day)
      }
    } by {
      since = Date.from_day_number(latest.day)
      prove every each in declarations {
        each.is_valid(supplier, since) == each.is_valid(supplier, day)
      }
    }
  }
}
