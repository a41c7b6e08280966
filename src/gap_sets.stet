// Sets of one product's gaps, which go by their numbers. Each set has a bit for every gap.
import ./vectors { Ints, lanes }

// Two sets of one product's gaps are equal if their bytes are.
pub type GapSet { pub readonly bytes: [u8] }

// In rising order.
pub inline fn GapSet.each(self, handle: fn(Int)) {
  for at in 0..@bytes.size by 8 {
    var bits = @bytes.load_le64(at)
    while bits != 0 {
      handle(8 * at + bits.trailing_zeros())
      bits &= bits - 1
    }
  }
}

// The set can't be empty.
pub fn GapSet.first(self) -> Int {
  var at = 0
  while @bytes.load_le64(at) == 0 { at += 8 }
  8 * at + @bytes.load_le64(at).trailing_zeros()
}

// A list of sets, end to end. Each takes whole words of 64 bits.
pub type GapSets { gap_count: Size, set_size: Size, bytes: List<u8> }

// It has `count` empty sets.
pub fn GapSets.new(gap_count: Size, count: Size = 0) -> GapSets {
  set_size = 8 * gap_count.ceil_div(64)
  GapSets { gap_count, set_size, bytes: List.filled(count * set_size, 0) }
}

// Leaves it with `count` empty sets.
pub fn GapSets.reset(edit self, count: Size) {
  @bytes.clear()
  @bytes.grow_by(count * @set_size, 0)
}

pub inline fn GapSets.at(self, number: Int) -> GapSet {
  GapSet { bytes: @bytes.chunk(number, @set_size) }
}

pub fn GapSets.push(edit self, set: GapSet) { @bytes.extend(set.bytes) }

pub inline fn GapSets.put(edit self, number: Int, set: GapSet) {
  @bytes[number * @set_size..(number + 1) * @set_size].copy_from(set.bytes)
}

pub inline fn GapSets.empty(edit self, number: Int) {
  @bytes[number * @set_size..(number + 1) * @set_size].fill(0)
}

pub inline fn GapSets.add(edit self, number: Int, gap: u32) {
  @bytes[number * @set_size + gap / 8] |= u8(1) << (gap % 8)
}

// Makes this set the same as the one before it.
pub inline fn GapSets.repeat_previous(edit self, number: Int) {
  size = @set_size
  edit pair = @bytes[(number - 1) * size..(number + 1) * size]
  for at in 0..size by 8 { pair.store_le64(size + at, pair.load_le64(at)) }
}

// Puts a set from each of the first `count` lanes, from number `first` on. `lanes_with` takes a
// gap, and returns a 1 in each lane whose set has it and a 0 in the others.
pub inline fn GapSets.put_lanes(edit self, first: Size, count: Size, lanes_with: fn(Int) -> Ints) {
  for start in 0..@gap_count by 64 {
    var words = [u64(0); lanes]
    for position in 0..min(64, @gap_count - start) {
      (has, bit) = (lanes_with(start + position), u64(1) << position)
      for k in 0..lanes {
        words[k] |= if has[k] != 0 { bit } else { 0 }
      }
    }

    for k in 0..count {
      @bytes.store_le64((first + k) * @set_size + start / 8, words[k])
    }
  }
}
