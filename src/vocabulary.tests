fn expect_numbered(words: [List<u8>]) {
  var vocabulary = Vocabulary.new(), plain = Map<List<u8>, Int>()
  for word in words + words {
    expect vocabulary.find(word).map(number => Int(number)) == plain.get(word)
    number = plain.get_or_insert(word, plain.size)
    text = concat(["some text ", word, " around it"])
    runs = Spans { starts: [10; lanes], ends: [10 + word.size; lanes] }
    if vocabulary.find(word) is none and not spans.is_trimmed(word, 0, word.size) {
      expect vocabulary.numbers(text, runs) is none
    } else {
      expect vocabulary.numbers(text, runs) == [number; lanes]
    }

    expect vocabulary.number(word) == number and vocabulary.word(number) == word
  }
}

test "words are numbered as a Map would number them" (words: List<List<u8>>) {
  expect_numbered(words)
}

test "words that differ in any one byte, or just in size, are told apart" {
  var words = List<List<u8>>()
  for size in 0..26 {
    for changed in 0..=size {
      words.push(List.filled_by(size, at => u8(65 + Int(at == changed))))
    }
  }

  expect_numbered(words)
}
