import sim
import ./inputs { Inputs }
import ./lots { Lots }
import ./names
import ./samples
import ./spellings

fn read_in_blocks(text: [u8], entered: Inputs, block_size: Size, piece_size: Size) -> Lots? {
  header = try Header.of<LotRow>(text)
  var drafts = List<Draft>()
  for from in header.line.size..text.size by block_size {
    drafts.push(try read_block(header, from, from + block_size, piece_size, (at, edit buffer) => {
      piece = text[min(at, text.size)..].first_items(buffer.size)
      buffer[..piece.size].copy_from(piece)
      piece.size
    }))
  }

  linked = try lots.link(drafts, entered.catalog, entered.products)
  if names.has_repeats(linked.names) { none } else { linked }
}

fn read_plainly(text: Str, entered: Inputs) -> Lots {
  lots.read_plainly(Sheet { name: "lots", text }, entered.catalog, entered.products)
}

test "what's read in blocks has no mistake, and is what the plain reader finds" (_run: u32) {
  entered = samples.example()
  text = spellings.any_sheet(
    [
      ("lot", :name),
      ("product", :product),
      ("date", :date),
      ("units", :count),
      ("sale_value", :amount),
      ("sale_currency", :currency),
      ("own_cost", :amount),
      ("own_currency", :currency),
    ],
    sim.one_of([0, 1, 3, 20]),
  )

  quick = read_in_blocks(text, entered, sim.one_of([7, 150, 9999]), sim.one_of([1, 100, 9999]))
  if quick is some(found) {
    plain = read_plainly(text, entered)
    expect (samples.all_names(found), samples.all_lots(found))
      == (samples.all_names(plain), samples.all_lots(plain))
  }
}

test "a sound file is read in blocks, wherever they're cut" {
  entered = samples.example()
  text = "{samples.example_text("lots.csv")}\n\"Z\", fan,2026-03-02,1,36,USD,0,MXN"
  found = read_in_blocks(text, entered, each(1, 52, 53, 54, 999), each(1, 54, 999))
  expect found.map(each => samples.all_lots(each)) == samples.all_lots(read_plainly(text, entered))
}

fn number(cell: Str, is_amount: Bool) -> Int { read_numbers(cell, Spans.whole(cell), is_amount)[0] }

test number {
  "1234567890123456", false => 1_234_567_890_123_456
  "9999999999999999", true  => 999_999_999_999_999_900
  "1234567890123.45", true  => 123_456_789_012_345
  "12345678.9", true        => 1_234_567_890
  "0", true                 => 0
  "1.5", false              => -1
  "", true                  => -1
  ".5", true                => -1
  "1..5", true              => -1
  "1.234", true             => -1
  "12345678901234567", true => -1
}
