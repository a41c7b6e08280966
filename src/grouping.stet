// Sorts positions by small keys, by counting them.

pub data Grouping { starts: List<u32>, order: List<u32> }

// Each key is below `groups`. Positions with the same key stay in order.
pub fn Grouping.of(keys: [u32], groups: Size) -> Grouping {
  var starts = List.filled(groups + 1, u32(0)), order = List.filled(keys.size, u32(0))
  for key in keys { starts[key] += 1 }
  for group in 1..starts.size { starts[group] += starts[group - 1] }
  for position, key in reverse keys {
    starts[key] -= 1
    order[starts[key]] = u32(position)
  }

  Grouping { starts, order }
}

pub fn Grouping.members(self, group: Int) -> [u32] { @order[@starts[group]..@starts[group + 1]] }

// The positions in order of their keys, which aren't negative. Equal keys stay in order. It groups
// them by a few bits at a time, so keys that are close together are quick to sort.
pub simd fn sorted_positions(keys: [Int]) -> List<u32> {
  var least = Int.max_value(), most = 0
  for key in keys { (least, most) = (min(least, key), max(most, key)) }
  bits = u64(max(most - least, 0)).bit_width()
  passes = max(bits, 1).ceil_div(u64(keys.size).bit_width().clamp(4, 10))
  step = max(bits, 1).ceil_div(passes)

  var order = List.filled_by(keys.size, position => u32(position))
  var digits = List.filled(keys.size, u32(0))
  last_digit = (1 << step) - 1
  for shift in 0..bits by step {
    for at, edit digit in digits {
      digit = u32(((keys[order[at]] - least) >> shift) & last_digit)
    }

    var next = Grouping.of(digits, last_digit + 1).order
    for edit position in next { position = order[position] }
    order = next
  }

  order
}

test "positions are sorted by their keys, and ties stay in order" (keys: List<Size>) {
  expect sorted_positions(keys.map(key => Int(key)))
    == keys.sorted_indexes((a, b) => a < b).map(at => u32(at))
}

expect Grouping.of([2, 0, 2, 0], 3) == Grouping { starts: [0, 2, 2, 4], order: [1, 3, 0, 2] }
