fn gaps_in(set: GapSet) -> List<Int> {
  var gaps = List<Int>()
  set.each(gap => gaps.push(gap))
  gaps
}

test "a set has the gaps that were added, and its neighbors have none" (added: List<u8>) {
  var sets = GapSets.new(256, 3)
  for gap in added { sets.add(1, gap) }
  expected = Set.of(added.map(gap => Int(gap))).keys().sorted()
  expect [0, 1, 2].map(number => gaps_in(sets.at(number)).size) == [0, expected.size, 0]
  expect gaps_in(sets.at(1)) == expected
  if expected.first() is some(first) { expect sets.at(1).first() == first }

  sets.repeat_previous(2)
  sets.empty(1)
  expect gaps_in(sets.at(1)).is_empty() and gaps_in(sets.at(2)) == expected
}

test "each lane's set goes to its own place, however many words it takes" {
  gap_count = each(1, 63, 64, 65, 130)
  var sets = GapSets.new(gap_count, 7)
  sets.put_lanes(1, 5, gap => {
    var has = [0; lanes]
    for k in 0..lanes { has[k] = Int(gap % 5 == k % 5) }
    has
  })

  for number in 0..7 {
    expect gaps_in(sets.at(number))
      == List.filled_by(gap_count, gap => gap).filter(gap => gap % 5 == number - 1)
  }
}
