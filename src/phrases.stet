// Numbered texts that are written over and over, each with one fixed-size copy if it's short.

// Writing one may spoil this many bytes after it.
pub const spoiled = 32

data Run { start: Size, size: Size }

pub type Phrases { bytes: List<u8>, runs: List<Run>, pub readonly longest: Size }

pub fn Phrases.new(texts: [Text]) -> Phrases {
  var bytes = List<u8>(), runs = List<Run>()
  for text in texts {
    runs.push(Run { start: bytes.size, size: text.size })
    bytes.extend(text)
  }

  bytes.grow_by(spoiled, 0)
  Phrases { bytes, runs, longest: texts.map(text => text.size).max() else 0 }
}

pub inline fn Phrases.write(self, number: Int, edit out: [u8], edit at: Int) {
  Run { start, size } = @runs[number]
  if size <= spoiled {
    out[at..at + spoiled].copy_from(@bytes[start..start + spoiled])
  } else {
    out[at..at + size].copy_from(@bytes[start..start + size])
  }

  at += size
}
