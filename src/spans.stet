// Short runs of bytes inside a larger text, handled a word at a time.
import masks
import ./vectors { Ints, lanes }

// One run for each lane.
pub data Spans { starts: Ints, ends: Ints }

pub fn Spans.whole(text: [u8]) -> Spans { Spans { starts: [0; lanes], ends: [text.size; lanes] } }

// Returns true if the run isn't blank, and has no spaces around it.
pub inline fn is_trimmed(text: [u8], start: Int, end: Int) -> Bool {
  start < end and text[start] > ' ' and text[end - 1] > ' '
}

// The last 8 bytes of a run, or all of a shorter one, in the high end of a word.
pub inline fn last_word(text: [u8], start: Int, end: Int) -> u64 {
  word_before(text, end) & high_bytes[min(end - start, 8)]
}

const high_bytes: [u64; 9] = [
  0,
  0xff << 56,
  0xffff << 48,
  0xff_ffff << 40,
  0xffff_ffff << 32,
  0xff_ffff_ffff << 24,
  0xffff_ffff_ffff << 16,
  0xff_ffff_ffff_ffff << 8,
  0xffff_ffff_ffff_ffff,
]

// What comes before the text counts as zeros.
pub inline fn word_before(text: [u8], end: Int) -> u64 {
  text.le64(end - 8) else last_word_of(text[..end])
}

// The 16 bytes up to each run's end, which may start before the run does.
pub data Tails { fronts: [u64; lanes], backs: [u64; lanes], sizes: Ints }

pub inline fn Spans.tails(self, text: [u8]) -> Tails {
  var fronts = [u64(0); lanes], backs = [u64(0); lanes], sizes = [0; lanes]
  for k in 0..lanes { sizes[k] = Int(u32.wrap(@ends[k] -% @starts[k])) }
  if masks.bitmask_x16(k => @ends[k] < 16) != 0 {
    for k in 0..lanes { fronts[k] = last_word_of(text[..max(@ends[k] - 8, 0)]) }
    for k in 0..lanes { backs[k] = last_word_of(text[..@ends[k]]) }
  } else {
    for k in 0..lanes { backs[k] = text.load_le64(@ends[k] -% 8) }
    if masks.bitmask_x16(k => sizes[k] > 8) != 0 {
      for k in 0..lanes { fronts[k] = text.load_le64(@ends[k] -% 16) }
    }
  }

  Tails { fronts, backs, sizes }
}

// Clears the rest of the word.
pub inline fn last_bytes(word: u64, count: Int) -> u64 {
  if count <= 0 { 0 } else { word & (u64.max_value() <<% (64 - 8 * min(count, 8))) }
}

fn last_word_of(text: [u8]) -> u64 {
  last = text.last_items(8)
  last.load_le64_padded() <<% ((64 - 8 * last.size) & 63)
}

pub inline fn hash(text: [u8], start: Int, end: Int) -> u64 {
  var state = mixed(last_word(text, start, end)), at = start
  while at < end - 8 {
    state = mixed(state ^ text.load_le64(at))
    at += 8
  }

  state
}

pub inline fn mixed(word: u64) -> u64 {
  odd: u64 = 0x9e37_79b9_7f4a_7c15
  (word *% odd) ^ word.mul_high(odd)
}

// Copies a run to `to[at..]`, and may spoil the 16 bytes after it there.
pub inline fn copy_run(edit to: [u8], at: Int, text: [u8], start: Int, end: Int) {
  if end - start <= 16 and start <= text.size - 16 {
    to[at..at + 16].copy_from(text[start..start + 16])
  } else {
    to[at..at + (end - start)].copy_from(text[start..end])
  }
}

// The runs with these numbers, in a text of runs that all have one size. 32 spare bytes follow
// them.
pub simd fn select(text: [u8], size: Size, numbers: [u32]) -> List<u8> {
  var selected = List.filled(numbers.size * size + 32, u8(0)), at = 0
  for position, number in numbers {
    if numbers.get(position + 24) is some(later) { text.prefetch(Int(later) *% size) }
    start = Int(number) * size
    if size <= 16 and start <= text.size - 16 {
      selected[at..at + 16].copy_from(text[start..start + 16])
    } else if size <= 32 and start <= text.size - 32 {
      selected[at..at + 32].copy_from(text[start..start + 32])
    } else {
      selected[at..at + size].copy_from(text[start..start + size])
    }

    at += size
  }

  selected
}

test "a run's hash doesn't depend on what's around it" (before: [u8], run: [u8], after: [u8]) {
  text = concat([before, run, after])
  expect hash(text, before.size, before.size + run.size) == hash(run, 0, run.size)
}
