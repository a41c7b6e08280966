fn unpacked(rows: Packed<3>) -> List<[Int; 3]> {
  List.filled_by(rows.size, number => {
    [a, b, c] = rows.rows(vectors.counting(number / lanes * lanes, rows.size))
    [a[number % lanes], b[number % lanes], c[number % lanes]]
  })
}

fn packed(rows: [[Int; 3]], at_once: Count) -> Packed<3> {
  var stored = Packed<3>.new()
  for part in rows.chunks(at_once) {
    var batch = [[0; lanes]; 3]
    for k, row in part {
      for column in 0..3 { batch[column][k] = row[column] }
    }

    stored.push(batch, part.size)
  }

  stored
}

test "rows come back as they went in, in any order" (rows: List<[Int; 3]>, at_once: Count) {
  stored = packed(rows, at_once)
  expect unpacked(stored) == rows
  expect unpacked(stored.select(List.filled_by(rows.size, row => u32(row)).reversed()))
    == rows.reversed()
}

test "columns widen through every width" {
  rows = List.filled_by(63, bit => [1 << bit, bit % 2, (1 << bit) - 1])
  expect unpacked(packed(rows, each(1, 5, 16))) == rows
}

test "a row takes only the bits that it needs" {
  expect packed([[0, 0, 0]], 1).row_bytes == 0
  expect packed([[1, 0, 5], [0, 4095, 0]], 1).row_bytes == 2
}
