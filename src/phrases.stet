// Numbered texts that are written over and over, each with one fixed-size copy if it's short.

// Writing one may spoil this many bytes after it.
pub const spoiled = 32

data Run { start: Size, size: Size }

pub type Phrases { bytes: List<u8>, runs: List<Run>, pub readonly longest: Size }

pub fn Phrases.new(texts: [Text]) -> Phrases {
  var made = Phrases { bytes: List.filled(spoiled, 0), runs: [], longest: 0 }
  for text in texts { made.push(text) }
  made
}

pub fn Phrases.push(edit self, text: Str) {
  start = @bytes.size - spoiled
  @bytes.grow_by(text.size, 0)
  @bytes[start..start + text.size].copy_from(text)
  @runs.push(Run { start, size: text.size })
  @longest = max(@longest, text.size)
}

pub inline fn Phrases.write(self, number: Int, edit out: [u8], edit at: Int) {
  Run { start, size } = @runs[number]
  if size <= spoiled {
    out[at..at + spoiled].copy_from(@bytes[start..start + spoiled])
  } else {
    out[at..at + size].copy_from(@bytes[start..start + size])
  }

  at += size
}
