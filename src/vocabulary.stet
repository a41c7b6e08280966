// Numbers the different words in a column, from 0, in the order in which they first appear.
import hint
import ./spans { Spans }
import ./vectors { Ints, lanes }

// A word of up to 16 bytes is told from any other by its outline alone.
data Outline { size: Int, first: u64, last: u64 }

inline fn Outline.of(text: [u8], start: Int, end: Int) -> Outline {
  size = end - start
  first = text.le64(start) else 0
  Outline { size, first: first * u64(Int(size > 8)), last: spans.last_word(text, start, end) }
}

inline fn Outline.hash(self, text: [u8], start: Int) -> Int {
  mixed = if @size > 16 {
    spans.hash(text, start, start + @size)
  } else {
    spans.mixed(@first.rotate_left(21) ^ @last)
  }

  Int(mixed >> 24)
}

pub type Vocabulary {
  outlines: List<Outline> = [],
  ends: List<Size> = [],
  bytes: List<u8> = [],

  // A word's number plus 1, or 0. Most are empty, so that a search nearly always ends at the first.
  slots: List<u32> = List.filled(256, 0),
}

pub fn Vocabulary.new() -> Vocabulary { Vocabulary {} }

pub fn Vocabulary.size(self) -> Size { @outlines.size }

pub fn Vocabulary.word(self, number: Int) -> [u8] {
  @bytes[@ends[number] - @outlines[number].size..@ends[number]]
}

pub fn Vocabulary.find(self, word: [u8]) -> Size? { @find_run(word, 0, word.size) }

inline fn Vocabulary.find_run(self, text: [u8], start: Int, end: Int) -> Size? {
  outline = Outline.of(text, start, end)
  var slot = outline.hash(text, start)
  loop {
    slot &= @slots.size - 1
    number = Int(@slots[slot]) - 1
    known = try @outlines.get(number)
    if known == outline and (outline.size <= 16 or @word(number) == text[start..end]) {
      return number
    }

    slot += 1
  }
}

// Adds the word if it's new.
pub fn Vocabulary.number(edit self, word: [u8]) -> Size { @find(word) else @add(word) }

// Returns none if a new word is blank or has spaces around it.
pub simd fn Vocabulary.numbers(edit self, text: [u8], words: Spans) -> Ints? {
  var numbers = [0; lanes]
  for k in 0..lanes {
    (start, end) = (words.starts[k], words.ends[k])
    numbers[k] = @find_run(text, start, end) else {
      if not spans.is_trimmed(text, start, end) { return none }
      @add(text[start..end])
    }
  }

  numbers
}

fn Vocabulary.add(edit self, word: [u8]) -> Size {
  hint.no_inline()
  number = @size()
  @outlines.push(Outline.of(word, 0, word.size))
  @bytes.extend(word)
  @ends.push(@bytes.size)
  if @size() * 6 > @slots.size {
    @slots = List.filled(@slots.size * 2, 0)
    for earlier in 0..number { @place(earlier) }
  }

  @place(number)
  number
}

fn Vocabulary.place(edit self, number: Size) {
  outline = @outlines[number]
  last = @slots.size - 1
  var slot = outline.hash(@bytes, @ends[number] - outline.size) & last
  while @slots[slot] != 0 { slot = (slot + 1) & last }
  @slots[slot] = u32(number + 1)
}
