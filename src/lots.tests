import ./samples

test "lots keep their order and their lines, however they fall into blocks" {
  example = samples.example()
  rest = "fan,2026-03-02,1,36,USD,0,MXN"
  text = "\n{samples.lots_header}\nA,{rest}\n\n\"B\nB\",{rest}\nC,{rest}\n,,,,,,,\nD,{rest}"
  lots =
    read_plainly(Sheet { name: file_name, text }, example.catalog, example.products, each(1, 2, 9))
  expect samples.all_names(lots) == ["A", "B\nB", "C", "D"]
  expect samples.all_lots(lots).map(lot => lot.line) == [3, 5, 7, 9]
}
