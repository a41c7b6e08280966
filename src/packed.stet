// A table of whole numbers, in which each column takes only the bits that its largest number needs.
// Rows go in and come out a batch at a time. A negative number takes 64 bits.
import ./vectors { Count, Ints, lanes }

type Width = Int where 0 <= it <= 64

pub type Packed<columns> {
  pub readonly size: Size = 0,
  widths: [Width; columns],
  row_bytes: u16 = 0,
  bytes: List<u8> = [],
}

pub fn Packed.new<columns>() -> Packed<columns> { Packed { widths: [0; columns] } }

pub simd fn Packed.push<columns>(edit self, batch: [Ints; columns], count: Count) {
  var needed = copy @widths, fits = true
  for column in 0..columns {
    var used: u64 = 0
    for k in 0..lanes { used |= u64.wrap(batch[column][k]) }
    if used.bit_width() > needed[column] {
      needed[column] = used.bit_width()
      fits = false
    }
  }

  if not fits { @widen(needed) }
  @append(batch, count)
}

fn Packed.widen<columns>(edit self, widths: [Width; columns]) {
  var wider = Packed { widths, row_bytes: u16(widths.sum(width => Int(width)).ceil_div(8)) }
  for first in 0..@size by lanes {
    wider.append(@rows(vectors.counting(first, @size)), min(lanes, @size - first))
  }

  self = wider
}

simd fn Packed.append<columns>(edit self, batch: [Ints; columns], count: Count) {
  var words = [[u64(0); lanes]; columns + 1], bit = 0
  for column in 0..columns {
    (word, shift) = (bit >> 6, bit & 63)
    for k in 0..lanes { words[word][k] |= u64.wrap(batch[column][k]) <<% shift }
    for k in 0..lanes {
      words[word + 1][k] = (u64.wrap(batch[column][k]) >> 1) >> (63 - shift)
    }

    bit += @widths[column]
  }

  // A row's last word runs over into the next row, so the last words are stored first.
  row_bytes = Int(@row_bytes)
  start = @size * row_bytes
  end = start + lanes * row_bytes + 8
  if @bytes.size < end { @bytes.grow_to(end + min(end, 4096), 0) }
  edit bytes = @bytes[start..end]
  for word in reverse 0..(row_bytes + 7) / 8 {
    for k in 0..lanes { bytes.store_le64(k * row_bytes + 8 * word, words[word][k]) }
  }

  @size += count
}

pub simd fn Packed.rows<columns>(self, numbers: Ints) -> [Ints; columns] {
  var words = [[u64(0); lanes]; columns + 1]
  row_bytes = Int(@row_bytes)
  for word in 0..(row_bytes + 7) / 8 {
    bytes = @bytes[8 * word..]
    for k in 0..lanes { words[word][k] = bytes.load_le64(numbers[k] * row_bytes) }
  }

  var batch = [[0; lanes]; columns], bit = 0
  for column in 0..columns {
    (word, shift, width) = (bit >> 6, bit & 63, @widths[column])
    mask = if width == 0 { u64(0) } else { u64.max_value() >> (64 - width) }
    for k in 0..lanes {
      joined = (words[word][k] >> shift) | ((words[word + 1][k] <<% 1) <<% (63 - shift))
      batch[column][k] = Int.wrap(joined & mask)
    }

    bit += width
  }

  batch
}

// A table of the rows with these numbers, in this order.
pub fn Packed.select<columns>(self, numbers: [Int]) -> Packed<columns> {
  row_bytes = Int(@row_bytes)
  var bytes = List.filled(numbers.size * row_bytes + 8, u8(0))
  for word in reverse 0..(row_bytes + 7) / 8 {
    for row, number in numbers {
      bytes.store_le64(row * row_bytes + 8 * word, @bytes.load_le64(number * row_bytes + 8 * word))
    }
  }

  Packed { size: numbers.size, widths: @widths, row_bytes: @row_bytes, bytes }
}

pub fn Packed.shrink_to_fit<columns>(edit self) { @bytes.shrink_to_fit() }
