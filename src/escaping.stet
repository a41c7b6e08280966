// Writes names as cells of CSV.
import csv
import ./names { Names }

// Quotes a name if it needs that, and keeps it from running as a formula.
pub fn escaped(name: Str) -> Text {
  var writer = csv.Writer.for_people(',', line_ending: :lf)
  writer.write_cell(name)
  writer.take_text().trim_suffix("\n")
}

pub fn escape_all(edit names: Names) {
  if are_simple(names) { return }
  names = names.map(name => if is_simple(name) { "{name}" } else { escaped(name) })
}

// A simple name needs no escaping. It has letters and digits, then also spaces or any of ./_#, and
// hyphens that follow a letter or a digit.
fn is_simple(name: [u8]) -> Bool {
  for at in 1..name.size {
    if not can_follow(name[at - 1], name[at]) { return false }
  }

  starts_simply(name)
}

// The library quotes a cell that starts with ID, which Excel would take for another format.
inline fn starts_simply(name: [u8]) -> Bool {
  is_alphanumeric(name[0]) and not name.starts_with("ID")
}

inline fn can_follow(before: u8, byte: u8) -> Bool {
  is_alphanumeric(byte)
    | (byte == ' ')
    | (byte == '.')
    | (byte == '/')
    | (byte == '_')
    | (byte == '#')
    | ((byte == '-') & is_alphanumeric(before))
}

inline fn is_alphanumeric(byte: u8) -> Bool { (byte -% '0' < 10) | ((byte | 32) -% 'a' < 26) }

simd fn are_simple(names: Names) -> Bool {
  joined = names.joined()
  var odd_bytes: u8 = 0, odd_starts: u8 = 0
  for at in 1..joined.size {
    (before, byte) = (joined[at - 1], joined[at])
    odd_bytes |= u8(Int(not can_follow(before, byte)))
    odd_starts |= u8(Int((not is_alphanumeric(byte)) | ((before == 'I') & (byte == 'D'))))
  }

  if odd_bytes != 0 { return false }
  if odd_starts != 0 {
    names.all(name => starts_simply(name))
  } else {
    joined.is_empty() or starts_simply(joined)
  }
}
