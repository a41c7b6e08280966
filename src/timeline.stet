// A value that changes on certain days, such as an exchange rate.

pub data Change<T> { day: Int, value: T }

pub type Timeline<T> { pub readonly changes: List<Change<T>> }
  claim every later in 0..@changes.size {
    every earlier in 0..later { @changes[earlier].day <= @changes[later].day }
  }

pub fn Timeline.new<T>(take changes: List<Change<T>>) -> Timeline<T> {
  claim is_permutation(result.changes, changes)

  Timeline { changes: changes.sorted_by(change => change.day) }
}

// Returns none before the first change. `day` is a date's `day_number`.
pub fn Timeline.on<T: Plain>(self, day: Int) -> T? {
  claim (result is none) == every change in @changes { change.day > day }
  claim if result is some(value) {
    any latest in @changes {
      identical(latest.value, value)
        and latest.day <= day
        and every change in @changes { change.day <= latest.day or change.day > day }
    }
  }

  past = @changes.partition_point(change => change.day <= day)
  if past == 0 { none } else { @changes[past - 1].value }
}

// The changes after the first day, up to and including the last.
pub fn Timeline.between<T>(self, first: Int, last: Int) -> [Change<T>] {
  later = @changes[@changes.partition_point(change => change.day <= first)..]
  later[..later.partition_point(change => change.day <= last)]
}

test "a value holds from its day until the next change" {
  rates = Timeline.new([Change { day: 20, value: 2 }, Change { day: 10, value: 1 }])
  expect [9, 10, 19, 20, 99].map(day => rates.on(day)) == [none, 1, 1, 2, 2]
}
