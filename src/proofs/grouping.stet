// Why counting the keys puts every position in its group.
part of grouping

proof fn next_group(keys: [u32], group: Int) {
  claim keys_below(keys, group + 1) == keys_below(keys, group) + positions_of(keys, group).size
}

proof fn groups_are_apart(keys: [u32], a: Int, b: Int) {
  claim if a < b {
    keys_below(keys, a) + positions_of(keys, a).size <= keys_below(keys, b)
  }
}

proof fn earlier_positions(keys: [u32], end: Int, group: Int) {
  require 0 <= end <= keys.size
  decreases keys.size
  claim positions_of(keys[..end], group).is_prefix_of(positions_of(keys, group))

  if end < keys.size { earlier_positions(keys[..keys.size - 1], end, group) }
}

// The group's positions from `first` on are in their places, which begin at `start`.
spec fn is_filled_from(keys: [u32], first: Int, group: Int, start: Int, order: [u32]) -> Bool {
  require 0 <= first <= keys.size

  (below, positions) = (keys_below(keys, group), positions_of(keys, group))
  start == below + positions_of(keys[..first], group).size
    and below + positions.size <= order.size
    and every at in start - below..positions.size { order[below + at] == positions[at] }
}

proof fn one_more_position(
  keys: [u32],
  position: Int,
  group: Int,
  start: Int,
  before: [u32],
  slot: Int,
  after: [u32],
) {
  require 0 <= position < keys.size, is_filled_from(keys, position + 1, group, start, before)
  require slot
    == keys_below(keys, keys[position])
      + positions_of(keys[..position + 1], keys[position]).size
      - 1
  require after.size == before.size, 0 <= slot < after.size, after[slot] == position
  require every other in 0..after.size { other == slot or after[other] == before[other] }
  claim is_filled_from(keys, position, group, start - Int(group == keys[position]), after)

  key = keys[position]
  earlier_positions(keys, position + 1, key)
  groups_are_apart(keys, key, group)
}

spec fn grouped(keys: [u32], groups: Int) -> [Int] {
  if groups <= 0 { [] } else { grouped(keys, groups - 1) + positions_of(keys, groups - 1) }
}

proof fn listed_once(keys: [u32], key: Int, position: Int) {
  claim positions_of(keys, key).count_of(position)
    == Int(0 <= position < keys.size and keys[position] == key)

  if keys.size > 0 { listed_once(keys[..keys.size - 1], key, position) }
}

proof fn grouped_once(keys: [u32], groups: Int, position: Int) {
  claim grouped(keys, groups).count_of(position)
    == Int(0 <= position < keys.size and keys[position] < groups)

  if groups > 0 {
    grouped_once(keys, groups - 1, position)
    listed_once(keys, groups - 1, position)
  }
}

proof fn counted_once(size: Int, position: Int) {
  require size >= 0
  claim range_list(0, size).count_of(position) == Int(0 <= position < size)

  if size > 0 { counted_once(size - 1, position) }
}

proof fn groups_follow(keys: [u32], groups: Int, order: [u32]) {
  require groups >= 0
  require every group in 0..groups {
    is_filled_from(keys, 0, group, keys_below(keys, group), order)
  }

  claim grouped(keys, groups).size == keys_below(keys, groups) <= order.size
  claim every at, position in grouped(keys, groups) { order[at] == position }

  if groups > 0 { groups_follow(keys, groups - 1, order) }
}

proof fn all_are_placed(keys: [u32], last_group: Int, order: [u32]) {
  require last_group >= 0, order.size == keys.size, every key in keys { key <= last_group }
  require every group in 0..last_group + 1 {
    is_filled_from(keys, 0, group, keys_below(keys, group), order)
  }

  claim is_arrangement(order)

  (all, positions) = (grouped(keys, last_group + 1), range_list(0, keys.size))
  groups_follow(keys, last_group + 1, order)
  prove order.map(position => Int(position)) == all
  prove every position in all + positions {
    all.count_of(position) == positions.count_of(position)
  } by {
    grouped_once(keys, last_group + 1, position)
    counted_once(keys.size, position)
  }
}

proof fn rearranged(order: [u32], moves: [u32], next: [u32]) {
  require order.size == moves.size == next.size, is_arrangement(order), is_arrangement(moves)
  require every at in 0..next.size { order.get(moves[at]) == next[at] }
  claim is_arrangement(next)

  (moved, positions) = (moves.map(position => Int(position)), range_list(0, order.size))
  permutation_map(moved, positions, at => Int(order.get(at) else 0))
  prove moved.map(at => Int(order.get(at) else 0)) == next.map(position => Int(position))
  prove positions.map(at => Int(order.get(at) else 0)) == order.map(position => Int(position))
}
