// Many names, end to end in one list of bytes.
import parallel
import ./packed { Packed }
import ./spans { Spans }
import ./vectors { Count, Ints, lanes }

pub type Names {
  pub readonly bytes: List<u8> = [],
  used: Size = 0,
  first_size: Size = 0,

  // Each start and size, as the bits in which they differ from what they'd be if every name had
  // the first one's size. So serial numbers take no room here.
  differences: Packed<2> = Packed.new(),
}

pub fn Names.new() -> Names { Names {} }

pub fn Names.size(self) -> Size { @differences.size }

pub simd fn Names.push(edit self, text: [u8], runs: Spans, count: Count) {
  if @size() == 0 { @first_size = runs.ends[0] - runs.starts[0] }
  var room = @used + 16
  for k in 0..count { room += runs.ends[k] - runs.starts[k] }
  if @bytes.size < room { @bytes.grow_to(room + growth, 0) }

  var starts = [0; lanes], sizes = [0; lanes], at = Int(@used), usual = @size() * @first_size
  first_size = Int(@first_size)
  edit bytes = @bytes[..]
  for k in 0..count {
    size = runs.ends[k] - runs.starts[k]
    spans.copy_run(edit bytes, at, text, runs.starts[k], runs.ends[k])
    (starts[k], sizes[k]) = (at ^ usual, size ^ first_size)
    at += size
    usual += first_size
  }

  @used = at
  @differences.push([starts, sizes], count)
}

// Where these names are in `bytes`.
pub inline fn Names.runs(self, numbers: Ints) -> Spans {
  [starts, sizes] = @differences.rows(numbers)
  var runs = Spans { starts, ends: sizes }
  for k in 0..lanes {
    runs.starts[k] = starts[k] ^ (numbers[k] * @first_size)
    runs.ends[k] = runs.starts[k] + (sizes[k] ^ @first_size)
  }

  runs
}

pub fn Names.at(self, number: Size) -> Str {
  runs = @runs([number; lanes])
  @bytes[runs.starts[0]..runs.ends[0]].utf8() else panic("names come from text")
}

pub fn Names.find(self, name: [u8]) -> Size? {
  for first in 0..@size() by lanes {
    runs = @runs(vectors.counting(first, @size()))
    for k in 0..lanes {
      if @bytes[runs.starts[k]..runs.ends[k]] == name { return first + k }
    }
  }

  none
}

// The names with these numbers, in this order.
pub simd fn Names.select(self, numbers: [u32]) -> Names {
  if @differences.is_all_zeros() {
    return Names {
      bytes: spans.select(@bytes, @first_size, numbers),
      used: numbers.size * @first_size,
      first_size: @first_size,
      differences: Packed.zeros(numbers.size),
    }
  }

  var selected = Names {}
  selected.bytes.grow_to(@used + 16, 0)
  selected.differences.expect_size(numbers.size)
  for batch in numbers.chunks(lanes) {
    selected.push(@bytes, @runs(vectors.leading(batch)), batch.size)
  }

  selected
}

pub fn Names.prefetch_range(self, first: Size, end: Size) {
  for at in first * @first_size..end * @first_size + 64 by 64 { @bytes.prefetch(at) }
}

// All the names, with nothing between them.
pub fn Names.joined(self) -> [u8] { @bytes[..@used] }

pub simd fn Names.all(self, test: fn([u8]) -> Bool) -> Bool {
  for first in 0..@size() by lanes {
    runs = @runs(vectors.counting(first, @size()))
    for k in 0..lanes {
      if not test(@bytes[runs.starts[k]..runs.ends[k]]) { return false }
    }
  }

  true
}

pub fn Names.map(self, change: fn(Str) -> Text) -> Names {
  var changed = Names {}, text = "", runs = Spans.whole("")
  for first in 0..@size() by lanes {
    count = min(lanes, @size() - first)
    text.clear()
    for k in 0..count {
      runs.starts[k] = text.size
      text.add(change(@at(first + k)))
      runs.ends[k] = text.size
    }

    changed.push(text, runs, count)
  }

  changed
}

// Makes room for this many names in all, if the rest are like those so far.
pub fn Names.expect_size(edit self, size: Size) {
  @bytes.reserve_exact(@used * size / max(@size(), 1) + growth - @bytes.size)
  @differences.expect_size(size)
}

const growth = 1024

// Returns true if any name is in the lists twice. Their hashes are dealt into piles that each fit
// in the processor's cache, and only the names whose hashes repeat are compared.
pub fn has_repeats(lists: [Names]) -> Bool {
  total = lists.sum(list => list.size())
  pile_bits = min((total / 4096).bit_width(), 12)
  dealt = parallel.map(lists, list => Piles.of(list, pile_bits))
  repeated = parallel.filled_by(1 << pile_bits, pile => repeated_hashes(dealt, pile))
  suspects = parallel
    .filled_by(lists.size, list => { lists[list].with_hashes(dealt[list], repeated, pile_bits) })
    .flatten()

  Set.of(suspects).size < suspects.size
}

// A hash's pile, and 31 other bits of it. A mark is never 0.
data Hash { pile: u32, mark: u32 }

simd fn Names.hashes(self, pile_bits: Int) -> List<Hash> {
  var hashes = List.filled(@size().round_up(lanes), Hash { pile: 0, mark: 0 })
  pile_mask = (u32(1) << pile_bits) - 1
  for first in 0..@size() by lanes {
    runs = @runs(vectors.counting(first, @size()))
    edit batch = hashes[first..first + lanes]
    for k in 0..lanes {
      hash = spans.hash(@bytes, runs.starts[k], runs.ends[k])
      batch[k] = Hash { pile: u32.wrap(hash >> 32) & pile_mask, mark: u32.wrap(hash) | 1 }
    }
  }

  hashes.truncate(@size())
  hashes
}

type Piles { starts: List<Int>, marks: List<u32> }

fn Piles.of(names: Names, pile_bits: Int) -> Piles {
  hashes = names.hashes(pile_bits)
  var starts = List.filled((1 << pile_bits) + 1, 0), marks = List.filled(hashes.size, u32(0))
  for hash in hashes { starts[hash.pile] += 1 }
  for pile in 1..starts.size { starts[pile] += starts[pile - 1] }
  for hash in hashes {
    starts[hash.pile] -= 1
    marks[starts[hash.pile]] = hash.mark
  }

  Piles { starts, marks }
}

fn Piles.at(self, pile: Int) -> [u32] { @marks[@starts[pile]..@starts[pile + 1]] }

fn repeated_hashes(dealt: [Piles], pile: Int) -> Set<u32> {
  bits = (4 * dealt.sum(piles => piles.at(pile).size)).bit_width()
  var slots = List.filled(1 << bits, u32(0)), repeated = Set<u32>()
  last = slots.size - 1
  for piles in dealt {
    for mark in piles.at(pile) {
      var slot = Int(mark >> 1) & last
      while slots[slot] != 0 and slots[slot] != mark { slot = (slot + 1) & last }
      if slots[slot] == mark { repeated.add(mark) }
      slots[slot] = mark
    }
  }

  repeated
}

fn Names.with_hashes(self, piles: Piles, wanted: [Set<u32>], pile_bits: Int) -> List<Text> {
  var found = List<Text>(), has_any = false
  for pile, marks in wanted {
    if not marks.is_empty() and piles.at(pile).any(mark => marks.has(mark)) { has_any = true }
  }

  if not has_any { return found }
  for number, hash in @hashes(pile_bits) {
    marks = wanted[hash.pile]
    if not marks.is_empty() and marks.has(hash.mark) { found.push(@at(number)) }
  }

  found
}
