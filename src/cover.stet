// Says whether any of many ranges of days has a given day, without trying each range.
import ./calendar { Days }

pub type Cover {
  ranges: List<Days>,  // In order of their first days.
  latest: List<i32>,   // For each range, the latest day that it or an earlier one ends on.
}
  claim every later in 0..@ranges.size {
    every earlier in 0..later { @ranges[earlier].first <= @ranges[later].first }
  }

  claim @latest.size == @ranges.size and are_latest(@latest, @ranges)

spec fn are_latest(latest: [i32], ranges: [Days]) -> Bool {
  latest.size <= ranges.size and every at, day in latest {
    (every earlier in 0..at + 1 { ranges[earlier].last <= day })
      and any earlier in 0..at + 1 { ranges[earlier].last == day }
  }
}

pub spec fn is_in_any(ranges: [Days], day: Int) -> Bool {
  any range in ranges { range.first <= day <= range.last }
}

pub spec fn Cover.covers(self, day: Int) -> Bool { is_in_any(@ranges, day) }

pub fn Cover.of(take ranges: List<Days>) -> Cover {
  claim every day: Int { result.covers(day) == is_in_any(ranges, day) }

  sorted = ranges.sorted_by(range => range.first)
  var latest = List<i32>()
  for done, range in sorted {
    invariant latest.size == done and are_latest(latest, sorted)

    latest.push(max(range.last, latest.last() else range.last))
  }

  Cover { ranges: sorted, latest }
}

pub fn Cover.has(self, day: Int) -> Bool {
  claim result == @covers(day)

  started = @ranges.partition_point(range => range.first <= day)
  started > 0 and @latest[started - 1] >= day
}

// Whether it has any of the range's days.
pub fn Cover.meets(self, other: Days) -> Bool {
  claim every day: Int {
    if other.first <= day <= other.last and @covers(day) { result }
  }

  started = @ranges.partition_point(range => range.first <= other.last)
  started > 0 and @latest[started - 1] >= other.first
}

test "a day is covered even if a shorter range has started and ended since" {
  cover = Cover.of([Days { first: 3, last: 4 }, Days { first: 1, last: 6 }])
  expect [0, 1, 5, 6, 7].map(day => cover.has(day)) == [false, true, true, true, false]
}
