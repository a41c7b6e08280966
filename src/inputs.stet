// All that the customs staff have entered, checked and linked together.
import cores
import io
import ./catalog { Catalog }
import ./lots { Draft, LotRow, Lots }
import ./lots_file
import ./names
import ./parts_lists { PartsLists }
import ./parts_lists_file
import ./products { UnpricedProduct }
import ./rules_file
import ./sheet { Header, Mistake, Place, Sheet }

pub data Inputs {
  catalog: Catalog,
  lists: PartsLists,
  products: List<UnpricedProduct>,
  lots: Lots,
  unused_lists: List<Mistake>,
}

const rates_file = "rates.csv"

// Points out each currency and parts list that nothing uses. It may just be spare, but if its name
// is misspelled, then some lots have lost a rate or a part.
pub fn Inputs.unused_names(self) -> List<Mistake> {
  claim result.is_empty()
    == (@unused_lists.is_empty() and every number, currency in @catalog.currencies {
      currency.line is none or @has_amount_in(number)
    })

  var is_used = List.filled(@catalog.currencies.size, false), found = List<Mistake>()
  for supply in @catalog.supplies { is_used[supply.currency] = true }
  for done, block in @lots.blocks {
    invariant every number, is_marked in is_used {
      is_marked
        == ((any supply in @catalog.supplies { supply.currency == number })
          or any earlier in @lots.blocks[..done] { earlier.currencies.has(number) })
    }

    lots.mark(block.currencies, edit is_used)
  }

  for number, currency in @catalog.currencies {
    invariant found.is_empty() == every earlier in 0..number {
      is_used[earlier] or @catalog.currencies[earlier].line is none
    }

    if is_used[number] { continue }
    place = Place { file: rates_file, line: currency.line else continue }
    found.push(place.mistake("no part or lot is in {currency.name}, so its rates aren't used"))
  }

  found + @unused_lists
}

spec fn Inputs.has_amount_in(self, currency: Int) -> Bool {
  (any supply in @catalog.supplies { supply.currency == currency })
    or any block in @lots.blocks { block.currencies.has(currency) }
}

// `read` returns the text of the file with that name.
fn Inputs.without_lots<E>(home_currency: Str, read: fn(Str) -> Text fails E) -> Inputs {
  bought = Catalog.load(
    home_currency,
    open(rates_file, read),
    open("parts.csv", read),
    open("declarations.csv", read),
  )

  (rules_sheet, lists_sheet) = (open("rules.csv", read), open("parts_lists.csv", read))
  assemblies = parts_lists_file.read(lists_sheet, bought)
  made = rules_file.read(rules_sheet, assemblies, bought)
  unused_lists = assemblies.unused(Set.of(made.map(product => product.assembly)))
  Inputs {
    catalog: bought,
    lists: assemblies.lists,
    products: made,
    lots: Lots { names: [], blocks: [] },
    unused_lists,
  }
}

fn open<E>(name: Str, read: fn(Str) -> Text fails E) -> Sheet { Sheet { name, text: read(name) } }

// A larger block fills more lanes with lots of one product, but takes more memory to work on.
const block_bytes = 2 << 20

// With fewer lots than this, starting the other cores takes longer than they save.
const min_shared_bytes = 64 << 10

type Job = other_files | block(from: Size, to: Size)
type Loaded = other_files(Inputs) | block(Draft?)

// One core reads the other files while the rest read the lots.
pub fn Inputs.read(home_currency: Str, folder: Path) -> Inputs {
  lots_csv = LotsFile.open("{folder}/{lots.file_name}")
  if lots_csv is some(opened) and opened.stat.size < min_shared_bytes { cores.at_most(1) }

  var jobs: List<Job> = [:other_files]
  if lots_csv is some(opened) { jobs.append(opened.jobs()) }

  var loaded = cores.map(jobs, job => match job {
    :other_files => {
      Loaded.other_files(
        Inputs.without_lots(home_currency, file => io.read_text("{folder}/{file}"))
      )
    }
    :block(from, to) =>
      Loaded.block(if lots_csv is some(opened) { opened.read_block(from, to) } else { none })
  })

  :other_files(unfinished) = loaded.remove(0) else panic("that's the first job")
  var entered = unfinished
  is_whole = lots_csv is some(opened) and opened.is_unchanged()
  quick = if is_whole { checked_lots(loaded, entered) } else { none }
  entered.lots = quick else {
    whole = open(lots.file_name, file => io.read_text("{folder}/{file}"))
    lots.read_plainly(whole, entered.catalog, entered.products)
  }

  entered
}

fn checked_lots(take loaded: List<Loaded>, entered: Inputs) -> Lots? {
  var drafts = List<Draft>()
  for each in take loaded {
    :block(some(draft)) = take each else return none
    drafts.push(draft)
  }

  linked = try lots.link(drafts, entered.catalog, entered.products)
  if names.has_repeats(linked.names) { none } else { linked }
}

// lots.csv, if it's a regular file that starts with its header. Nothing here reports a failure,
// since the file is then read again in the plain way, after any mistake in the other files.
type LotsFile { file: io.File, stat: io.Stat, header: Header }

fn LotsFile.open(path: Path) -> LotsFile? {
  {
    if (try io.stat(path)).kind != :file { return none }
    file = io.open(path)
    stat = file.stat()
    start = try file.read_exact(0, min(stat.size, 4096))
    some(LotsFile { file, stat, header: try Header.of<LotRow>(start) })
  } catch _ {
    none
  }
}

// The blocks are equal, and a large file's can be shared evenly among four cores.
fn LotsFile.jobs(self) -> List<Job> {
  first = @header.line.size
  size = @stat.size - first
  count = if size < min_shared_bytes { 1 } else { size.ceil_div(block_bytes).round_up(4) }
  each = size.ceil_div(count)
  List.filled_by(count, block => Job.block(first + block * each, first + (block + 1) * each))
}

fn LotsFile.read_block(self, from: Size, to: Size) -> Draft? {
  piece_size = min(sheet.piece_bytes, @stat.size)
  lots_file.read_block(
    @header,
    from,
    to,
    piece_size,
    (at, edit buffer) => @file.read_at(at, edit buffer),
  ) catch _ {
    none
  }
}

fn LotsFile.is_unchanged(self) -> Bool {
  (@file.stat() == @stat) catch _ { false }
}
