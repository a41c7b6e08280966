// Lots are handled in batches, with one lot in each lane of a vector.

pub const lanes = 16

pub type Floats = [F64; lanes]
pub type Ints = [Int; lanes]

// How many lanes of a batch are in use. The rest repeat the last of those.
pub type Count = Int where 1 <= it <= lanes

// The numbers from `first` on, stopping at the one before `end`.
pub inline fn counting(first: Size, end: Size) -> Ints {
  var numbers = [0; lanes]
  for k in 0..lanes { numbers[k] = min(first + k, end - 1) }
  numbers
}

// The first items, of which there has to be at least one.
pub inline fn leading(items: [Int]) -> Ints {
  var numbers = [0; lanes]
  if items.size >= lanes {
    for k in 0..lanes { numbers[k] = items[k] }
  } else {
    for k in 0..lanes { numbers[k] = items[min(k, items.size - 1)] }
  }

  numbers
}

expect counting(5, 8)[..4] == [5, 6, 7, 7]
expect leading([9, 4])[..4] == [9, 4, 4, 4]
