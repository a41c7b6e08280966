// A factory's six files, for tests that only want to write the rows.
import ./factory { Factory }
import ./lots { usual_block_size }
import ./samples

// Each file's rows, without its header.
pub data Folder {
  rules: Text = "fan,60,,,5",
  part_columns: Text = "part,supplier,price,currency",
  parts: Text,
  lists: Text = "fan,controller,1",
  declared: Text = "",
  rates: Text = "",
  lots: Text = "A,fan,2026-03-02,100,3000,USD,0,USD",
}

// Adds these rows at the ends of their files.
pub fn Folder.with_rows(
  self,
  rules: Str = "",
  parts: Str = "",
  lists: Str = "",
  rates: Str = "",
  lots: Str = "",
) -> Folder {
  Folder {
    ..self,
    rules: joined(@rules, rules),
    parts: joined(@parts, parts),
    lists: joined(@lists, lists),
    rates: joined(@rates, rates),
    lots: joined(@lots, lots),
  }
}

fn joined(rows: Str, more: Str) -> Text { "{rows}\n{more}".trim() }

// Every line ends in a line feed, whether or not the last row had one.
pub fn Folder.file(self, name: Str) -> Text {
  text = match name {
    "rules.csv" => "product,build_down,build_up,net_cost,duty_saved\n{@rules}"
    "parts.csv" => "{@part_columns}\n{@parts}"
    "parts_lists.csv" => "assembly,component,quantity\n{@lists}"
    "declarations.csv" => "part,supplier,origin,from,until\n{@declared}"
    "rates.csv" => "currency,from,rate\n{@rates}"
    "lots.csv" => "{samples.lots_header}\n{@lots}"
    else => panic("there are six files")
  }

  "{text.trim_suffix("\n")}\n"
}

pub fn Folder.factory(self, block_size: Size = usual_block_size) -> Factory {
  samples.factory_of(name => @file(name), block_size)
}
