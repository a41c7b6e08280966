// Numbers the different words in a column, from 0, in the order in which they first appear.
import masks
import ./spans { Spans, Tails, last_bytes }
import ./vectors { Ints, lanes }

// A word's size and its last 15 bytes, which tell a word that's no longer from any other.
data Outline { front: u64, back: u64 }

const outlined_bytes = 15

inline fn front_of(word: u64, size: Int) -> u64 {
  (last_bytes(word, size -% 8) & ~0xff) | u64.wrap(min(size, 255))
}

inline fn Outline.of(word: [u8]) -> Outline {
  back = spans.word_before(word, word.size)
  front = if word.size > 8 { spans.word_before(word, word.size - 8) } else { 0 }
  Outline { front: front_of(front, word.size), back }
}

inline fn short_hash(front: u64, back: u64) -> u64 {
  mixed = ((front ^ (front >> 32)) *% 0xd6e8_feb8_6659_fd93) ^ back
  (mixed ^ (mixed >> 32)) *% 0x9e37_79b9_7f4a_7c15
}

pub type Vocabulary {
  // After one that matches no word.
  outlines: List<Outline> = [Outline { front: 0, back: 1 }],
  starts: List<Size> = [0],
  bytes: List<u8> = [],

  // A word's number plus 1, or 0. Most are empty, so that a search nearly always ends at the first.
  slots: List<u32> = List.filled(256, 0),
}

pub fn Vocabulary.new() -> Vocabulary { Vocabulary {} }

pub fn Vocabulary.size(self) -> Size { @starts.size - 1 }

pub fn Vocabulary.word(self, number: Int) -> [u8] { @bytes[@starts[number]..@starts[number + 1]] }

pub fn Vocabulary.text(self, number: Int) -> Str {
  @word(number).utf8() else panic("words come from text")
}

// Frees the table. The words can still be listed, but none can be found or added.
pub fn Vocabulary.close(edit self) { (@slots, @outlines) = ([], []) }

pub fn Vocabulary.find(self, word: [u8]) -> Size? { Size.of(Int(@slots[@slot_for(word)]) - 1) }

// The word's slot, or the empty one where it would go.
fn Vocabulary.slot_for(self, word: [u8]) -> Int {
  (outline, is_short) = (Outline.of(word), word.size <= outlined_bytes)
  hash = if is_short {
    short_hash(outline.front, outline.back)
  } else {
    spans.hash(word, 0, word.size)
  }

  var slot = @first_slot(hash)
  loop {
    entry = Int(@slots[slot])
    if entry == 0 { return slot }
    if @outlines[entry] == outline and (is_short or @word(entry - 1) == word) { return slot }
    slot = (slot + 1) & (@slots.size - 1)
  }
}

inline fn Vocabulary.first_slot(self, hash: u64) -> Int {
  Int.wrap(hash >> ((64 - u64(@slots.size).trailing_zeros()) & 63))
}

// Adds the word if it's new.
pub fn Vocabulary.number(edit self, word: [u8]) -> Size {
  slot = @slot_for(word)
  if @slots[slot] != 0 { return @slots[slot] - 1 }

  @outlines.push(Outline.of(word))
  @bytes.extend(word)
  @starts.push(@bytes.size)
  @slots[slot] = u32(@size())

  // A large table is kept fuller, since missing the cache costs more than a longer search.
  if @size() * (if @size() < 2048 { 8 } else { 2 }) > @slots.size {
    @slots = List.filled(@slots.size * 4, 0)
    for number in 0..@size() { @slots[@slot_for(@word(number))] = u32(number + 1) }
  }

  @size() - 1
}

// Each word's number, or -1 if it isn't found at the first try.
pub inline fn Vocabulary.guesses(self, text: [u8], words: Spans) -> Ints {
  Tails { fronts, backs, sizes } = words.tails(text)
  var front = [u64(0); lanes], back = [u64(0); lanes], numbers = [-1; lanes]
  for k in 0..lanes {
    front[k] = front_of(fronts[k], sizes[k])
    back[k] = last_bytes(backs[k], sizes[k])
  }

  if @size() <= 8 {
    for number, known in @outlines[1..] {
      for k in 0..lanes {
        numbers[k] = if (front[k] == known.front) & (back[k] == known.back) {
          number
        } else {
          numbers[k]
        }
      }
    }
  } else {
    var slots = [0; lanes], known_front = [u64(0); lanes], known_back = [u64(0); lanes]
    for k in 0..lanes { slots[k] = @first_slot(short_hash(front[k], back[k])) }
    for k in 0..lanes {
      entry = @slots[slots[k]]
      (numbers[k], known_front[k], known_back[k]) =
        (entry, @outlines[entry].front, @outlines[entry].back)
    }

    for k in 0..lanes {
      numbers[k] = if (front[k] == known_front[k]) & (back[k] == known_back[k]) {
        numbers[k] -% 1
      } else {
        -1
      }
    }
  }

  for k in 0..lanes {
    numbers[k] = if sizes[k] <= outlined_bytes { numbers[k] } else { -1 }
  }

  numbers
}

// Adds the words that are new. Returns none if one of those is blank or has spaces around it.
pub simd fn Vocabulary.numbers(edit self, text: [u8], words: Spans) -> Ints? {
  var numbers = @guesses(text, words)
  var missed = u64(masks.bitmask_x16(k => numbers[k] < 0))
  while missed != 0 {
    k = masks.first_set_bit(missed)
    word = text[words.starts[k]..words.ends[k]]
    if not spans.is_trimmed(word, 0, word.size) and @find(word) is none { return none }
    numbers[k] = @number(word)
    missed = masks.clear_first_set_bit(missed)
  }

  numbers
}
