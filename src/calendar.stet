// Ranges of days, which go by a date's `day_number`.
import time { Date }

// Both days are included.
pub data Days { first: i32, last: i32 }

// From the first date that there is to the last.
pub const always = Days { first: -719_528, last: 2_932_896 }

pub fn Days.only(day: Int) -> Days { Days { first: i32(day), last: i32(day) } }

// From the earliest of the dates to the latest.
pub fn Days.spanning(dates: [Date]) -> Days {
  claim every date in dates { result.has(date.day_number()) }

  numbers = dates.map(date => i32(date.day_number()))
  Days { first: numbers.min() else 0, last: numbers.max() else 0 }
}

pub inline fn Days.has(self, day: Int) -> Bool { (@first <= day) & (day <= @last) }

// From the earlier first day to the later last one.
pub fn Days.joined(self, other: Days?) -> Days {
  more = other else return self
  Days { first: min(@first, more.first), last: max(@last, more.last) }
}

// Returns none if they have no day in common.
pub inline fn Days.overlap(self, other: Days) -> Days? {
  days = Days { first: max(@first, other.first), last: min(@last, other.last) }
  if days.first <= days.last { days } else { none }
}
