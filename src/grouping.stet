// Sorts positions by small keys, by counting them.

part proofs/grouping

pub data Grouping { starts: List<u32>, order: List<u32> }

// The positions that have this key, in order.
pub spec fn positions_of(keys: [u32], key: Int) -> [Int] {
  claim result.size == keys.count(each => each == key)
  claim every position in result { 0 <= position < keys.size and keys[position] == key }
  claim every position, each in keys {
    if each == key { result.has(position) }
  }

  last = keys.last() else return []
  earlier = positions_of(keys[..keys.size - 1], key)
  if last == key { earlier + [keys.size - 1] } else { earlier }
}

pub spec fn Grouping.has_group(self, keys: [u32], group: Int) -> Bool {
  0 <= group < @starts.size - 1
    and @starts[group] == keys_below(keys, group)
    and @starts[group + 1] == @starts[group] + positions_of(keys, group).size <= @order.size
    and every at, position in positions_of(keys, group) { @order[@starts[group] + at] == position }
}

pub spec fn keys_below(keys: [u32], group: Int) -> Int { keys.count(key => key < group) }

// Each key is below `groups`. Positions with the same key stay in order.
pub fn Grouping.of(keys: [u32], groups: Size) -> Grouping {
  claim result.order.size == keys.size
  claim is_arrangement(result.order)
  claim every key in keys { key < groups }
  claim every group in 0..groups { result.has_group(keys, group) }

  var starts = List.filled(groups + 1, u32(0)), order = List.filled(keys.size, u32(0))
  for done, key in keys {
    invariant every group in 0..groups + 1 {
      starts[group] == positions_of(keys[..done], group).size
    }

    starts[key] += 1
  }

  if starts[groups] > 0 { panic("each key is below `groups`") }
  prove positions_of(keys, groups).size == 0
  proof next_group(keys, 0)
  for group in 1..starts.size {
    invariant every other in 0..groups + 1 {
      starts[other]
        == if other < group { keys_below(keys, other + 1) } else { positions_of(keys, other).size }
    }

    starts[group] += starts[group - 1]
  }

  for position, key in reverse keys {
    spec (starts_before, order_before) = (starts, order)
    starts[key] -= 1
    order[starts[key]] = u32(position)
    prove every group in 0..groups + 1 {
      is_filled_from(keys, position, group, starts[group], order)
    } by {
      one_more_position(
        keys,
        position,
        group,
        starts_before[group],
        order_before,
        starts[key],
        order,
      )
    }
  }

  prove every group in 0..groups + 1 {
    starts[group] == keys_below(keys, group)
      and keys_below(keys, group + 1) == starts[group] + positions_of(keys, group).size
  }

  proof all_are_placed(keys, groups, order)
  Grouping { starts, order }
}

// Each position is there once.
pub spec fn is_arrangement(order: [u32]) -> Bool {
  is_permutation(order.map(position => Int(position)), range_list(0, order.size))
}

pub fn Grouping.members(self, group: Int) -> [u32] { @order[@starts[group]..@starts[group + 1]] }

// The positions in order of their keys, which aren't negative. Equal keys stay in order. It groups
// them by a few bits at a time, so keys that are close together are quick to sort.
pub simd fn sorted_positions(keys: [Int]) -> List<u32> {
  claim result.size == keys.size and is_arrangement(result)

  var least = Int.max_value(), most = 0
  for key in keys { (least, most) = (min(least, key), max(most, key)) }
  bits = u64(max(most - least, 0)).bit_width()
  passes = max(bits, 1).ceil_div(u64(keys.size).bit_width().clamp(4, 10))
  step = max(bits, 1).ceil_div(passes)

  var order = List.filled_by(keys.size, position => u32(position))
  var digits = List.filled(keys.size, u32(0))
  last_digit = (1 << step) - 1
  prove order.map(position => Int(position)) == range_list(0, order.size)
  for shift in 0..bits by step {
    for at, edit digit in digits {
      digit = u32(((keys[order[at]] - least) >> shift) & last_digit)
    }

    var next = Grouping.of(digits, last_digit + 1).order
    spec moves = next
    for edit position in next { position = order[position] }

    proof rearranged(order, moves, next)
    order = next
  }

  order
}

test "positions are sorted by their keys, and ties stay in order" (keys: List<Size>) {
  expect sorted_positions(keys.map(key => Int(key)))
    == keys.sorted_indexes((a, b) => a < b).map(at => u32(at))
}

expect Grouping.of([2, 0, 2, 0], 3) == Grouping { starts: [0, 2, 2, 4], order: [1, 3, 0, 2] }
