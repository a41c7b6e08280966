fn names_of(texts: [Text]) -> Names {
  var names = Names.new()
  for text in texts { names.push(text, Spans.whole(text), 1) }
  names
}

fn Names.list(self) -> List<Text> { List.filled_by(@size(), number => "{@at(number)}") }

test "names come back as they went in, in any order" (texts: List<Text>) {
  names = names_of(texts)
  expect names.list() == texts
  expect names.select(List.filled_by(texts.size, n => u32(n)).reversed()).list() == texts.reversed()
}

test "a repeat is found, in one list or across two" (lists: List<List<Text>>) {
  all = lists.flatten()
  expect has_repeats(lists.map(texts => names_of(texts))) == (Set.of(all).size < all.size)
}

test "one repeat is found among enough names for several piles" {
  lists = [0, 2100].map(first => names_of(List.filled_by(2100, n => "lot number {first + n}")))
  expect not has_repeats(lists)
  expect has_repeats(lists + [names_of(["lot number 77"])])
}

test "names whose hashes are the same aren't taken for a repeat" {
  expect spans.hash("a", 0, 1) == spans.hash("\u{0}a", 0, 2)
  expect not has_repeats([names_of(["a", "\u{0}a"])])
}
