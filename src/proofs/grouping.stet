// Why counting the keys puts every position in its group.
part of grouping

proof fn next_group(keys: [u32], group: Int) {
  claim keys_below(keys, group + 1) == keys_below(keys, group) + positions_of(keys, group).size
}

proof fn groups_are_apart(keys: [u32], a: Int, b: Int) {
  claim if a < b {
    keys_below(keys, a) + positions_of(keys, a).size <= keys_below(keys, b)
  }
}

proof fn earlier_positions(keys: [u32], end: Int, group: Int) {
  require 0 <= end <= keys.size
  decreases keys.size
  claim positions_of(keys[..end], group).is_prefix_of(positions_of(keys, group))

  if end < keys.size { earlier_positions(keys[..keys.size - 1], end, group) }
}

// The group's positions from `first` on are in their places, which begin at `start`.
spec fn is_filled_from(keys: [u32], first: Int, group: Int, start: Int, order: [u32]) -> Bool {
  require 0 <= first <= keys.size

  (below, positions) = (keys_below(keys, group), positions_of(keys, group))
  start == below + positions_of(keys[..first], group).size
    and below + positions.size <= order.size
    and every at in start - below..positions.size { order[below + at] == positions[at] }
}

proof fn one_more_position(
  keys: [u32],
  position: Int,
  group: Int,
  start: Int,
  before: [u32],
  slot: Int,
  after: [u32],
) {
  require 0 <= position < keys.size, is_filled_from(keys, position + 1, group, start, before)
  require slot
    == keys_below(keys, keys[position])
      + positions_of(keys[..position + 1], keys[position]).size
      - 1
  require after.size == before.size, 0 <= slot < after.size, after[slot] == position
  require every other in 0..after.size { other == slot or after[other] == before[other] }
  claim is_filled_from(keys, position, group, start - Int(group == keys[position]), after)

  key = keys[position]
  earlier_positions(keys, position + 1, key)
  groups_are_apart(keys, group, key)
  groups_are_apart(keys, key, group)
  prove keys[..position + 1][..position] == keys[..position]
  prove positions_of(keys[..position + 1], key) == positions_of(keys[..position], key) + [position]
}
