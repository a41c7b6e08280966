// A table of whole numbers, in which each column takes only the bits that its largest number needs.
// Rows go in and come out a batch at a time. A negative number takes 64 bits.
import ./spans
import ./vectors { Count, Ints, lanes }

type Width = Int where 0 <= it <= 64

pub type Packed<columns> {
  pub readonly size: Size = 0,
  widths: [Width; columns],
  row_bytes: u16 = 0,
  bytes: List<u8> = [],
  expected_size: Size = 0,
}

pub fn Packed.new<columns>() -> Packed<columns> { Packed { widths: [0; columns] } }

pub fn Packed.zeros<columns>(size: Size) -> Packed<columns> {
  Packed { size, widths: [0; columns] }
}

pub fn Packed.is_all_zeros<columns>(self) -> Bool { @row_bytes == 0 }

// Saves copying the rows as the table grows to this size.
pub fn Packed.expect_size<columns>(edit self, size: Size) {
  @expected_size = size
  @bytes.reserve_exact((size + lanes) * @row_bytes + growth + 8 - @bytes.size)
}

const growth = 1024

pub inline fn Packed.push<columns>(edit self, batch: [Ints; columns], count: Count) {
  var excess = [u64(0); lanes], any_excess: u64 = 0
  for column in 0..columns {
    unused = ~low_bits(@widths[column])
    for k in 0..lanes { excess[k] |= u64.wrap(batch[column][k]) & unused }
  }

  for k in 0..lanes { any_excess |= excess[k] }
  if any_excess != 0 { @widen(batch) }
  @append(batch, count)
}

inline fn low_bits(count: Width) -> u64 {
  if count == 0 { 0 } else { u64.max_value() >> (64 - count) }
}

// Makes the columns wide enough for these numbers.
pub simd fn Packed.widen<columns>(edit self, batch: [Ints; columns]) {
  var widths = @widths
  for column, numbers in batch {
    var used: u64 = 0
    for number in numbers { used |= u64.wrap(number) }

    // A wide column's record is likely to be broken again, so it gets a bit to spare.
    needed = used.bit_width()
    if needed > widths[column] { widths[column] = min(needed + Int(needed > 16), 64) }
  }

  var wider = Packed { widths, row_bytes: u16(widths.sum(width => Int(width)).ceil_div(8)) }
  wider.expect_size(@expected_size)
  for first in 0..@size by lanes {
    wider.append(@rows(vectors.counting(first, @size)), min(lanes, @size - first))
  }

  self = wider
}

inline fn Packed.append<columns>(edit self, batch: [Ints; columns], count: Count) {
  row_bytes = Int(@row_bytes)
  start = @size * row_bytes
  @size += count
  if row_bytes == 0 { return }

  end = start + lanes * row_bytes + 8
  if @bytes.size < end { @bytes.grow_to(end + growth, 0) }
  edit bytes = @bytes[start..end]

  // A row's last word runs over into the next row, so the last words are stored first.
  var bit = 0, words = [u64(0); lanes]
  for width in @widths { bit += width }
  var word_start = (bit - 1) & ~63
  for column in reverse 0..columns {
    bit -= @widths[column]
    if bit < word_start {
      shift = (word_start - bit - 1) & 63
      for k in 0..lanes { words[k] |= (u64.wrap(batch[column][k]) >> 1) >> shift }
      store(edit bytes[word_start >> 3..], @row_bytes, words)
      for k in 0..lanes { words[k] = 0 }
      word_start -= 64
    }

    for k in 0..lanes { words[k] |= u64.wrap(batch[column][k]) <<% (bit & 63) }
  }

  store(edit bytes, @row_bytes, words)
}

inline fn store(edit bytes: [u8], stride: u16, words: [u64; lanes]) {
  require (lanes - 1) * stride + 8 <= bytes.size

  for k in 0..lanes { bytes.store_le64(k * stride, words[k]) }
}

pub inline fn Packed.rows<columns>(self, numbers: Ints) -> [Ints; columns] {
  var batch = [[0; lanes]; columns], starts = [0; lanes]
  for k in 0..lanes { starts[k] = numbers[k] *% Int(@row_bytes) }

  // `words` has the `held` bits that have been loaded and not yet used.
  var words = [u64(0); lanes], held = 0, loaded = 0
  for column in 0..columns {
    width = @widths[column]
    mask = low_bits(width)
    if width <= held {
      for k in 0..lanes { batch[column][k] = Int.wrap(words[k] & mask) }
      for k in 0..lanes { words[k] >>= width & 63 }
      held -= width
    } else {
      var next = [u64(0); lanes]
      bytes = @bytes[loaded..]
      for k in 0..lanes { next[k] = bytes.load_le64(starts[k]) }
      for k in 0..lanes {
        batch[column][k] = Int.wrap((words[k] | (next[k] <<% (held & 63))) & mask)
      }

      used = (width - held - 1) & 63
      for k in 0..lanes { words[k] = (next[k] >> 1) >> used }
      (held, loaded) = (63 - used, loaded + 8)
    }
  }

  batch
}

// Each row's number in the first column, which has to fit in 32 bits.
pub fn Packed.first_column<columns>(self) -> List<u32> {
  if @widths[0] == 0 { return List.filled(@size, 0) }
  mask = u32(low_bits(@widths[0]))
  List.filled_by(@size, row => @bytes.load_le32(row * @row_bytes) & mask)
}

// Starts to fetch rows that will soon be read.
pub inline fn Packed.prefetch<columns>(self, numbers: [u32]) {
  for number in numbers {
    start = Int(number) * @row_bytes
    @bytes.prefetch(start)
    @bytes.prefetch(start + @row_bytes)
  }
}

pub fn Packed.prefetch_range<columns>(self, first: Size, end: Size) {
  for at in first * @row_bytes..end * @row_bytes + 64 by 64 { @bytes.prefetch(at) }
}

// A table of the rows with these numbers, in this order.
pub simd fn Packed.select<columns>(self, numbers: [u32]) -> Packed<columns> {
  bytes = spans.select(@bytes, @row_bytes, numbers)
  Packed { size: numbers.size, widths: @widths, row_bytes: @row_bytes, bytes }
}
