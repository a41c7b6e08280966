// Sorts positions by small keys, by counting them.

pub data Grouping { starts: List<Int>, order: List<Int> }

// Each key is below `groups`. Positions with the same key stay in order.
pub fn Grouping.of(keys: [u32], groups: Size) -> Grouping {
  var starts = List.filled(groups + 1, 0), order = List.filled(keys.size, 0)
  for key in keys { starts[key] += 1 }
  for group in 1..starts.size { starts[group] += starts[group - 1] }
  for position, key in reverse keys {
    starts[key] -= 1
    order[starts[key]] = position
  }

  Grouping { starts, order }
}

pub fn Grouping.members(self, group: Int) -> [Int] { @order[@starts[group]..@starts[group + 1]] }

expect Grouping.of([2, 0, 2, 0], 3) == Grouping { starts: [0, 2, 2, 4], order: [1, 3, 0, 2] }
