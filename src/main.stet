import cli
import cores
import io
import system
import ./assessment
import ./costing
import ./doubts { Doubts }
import ./export { Export }
import ./factory { Factory }
import ./inputs { Inputs }
import ./money { Hundredths }
import ./part_history
import ./report { Report }
import ./sheet { Mistake, Name }
import ./worksheet

// Checks whether each factory lot has enough regional value for a trade preference. FOLDER holds
// rules.csv, parts.csv, parts_lists.csv, declarations.csv, rates.csv and lots.csv.
data Options {
  folder: cli.File,
  lot: Name?,              // show the worksheet of just this lot
  part: Name?,             // print this part's prices and suppliers as CSV, in place of the report
  csv: Bool,               // print a row of CSV for each lot, in place of the report
  currency: Name = "USD",  // the home currency, which rates.csv quotes the others in
  reach: Reach = 50,       // the largest shift to try
  requests: Size = 10,     // the most requests for declarations to list
  skipped: List<Name>,     // leave this supplier out of the requests
  allow_unused: Bool,      // only warn of a parts list or a currency that nothing uses
}
  where not (csv and lot is not none), "--csv and --lot can't be used together",
    not (part is not none and (csv or lot is not none)), "--part can't be used with --csv or --lot"

type Reach = Hundredths where 0 <= it < 100, "must be a percentage from 0 to 99.99"

Options is cli.Cli {
  folder as "FOLDER",
  lot as "--lot NAME",
  part as "--part NAME",
  currency as "--currency CODE",
  reach as "--reach PERCENT",
  requests as "--requests N",
  skipped as "--skip-supplier NAME"
}

data NoSuchLot { name: Text }

data NoSuchPart { name: Text }

data NoSuchSupplier { name: Text }

data UnusedName { mistake: Mistake }

data LostOutput { cause: io.Error }

fn run(options: Options) {
  // Unless that's allowed, no verdict is printed from a folder with a name that nothing uses.
  claim before print(_) {
    last Inputs.unused_names returned unused and (unused.is_empty() or options.allow_unused)
  }

  // Nor is one printed before the doubtful lots, if there are any, have been pointed out.
  claim before print(_) { options.part is not none or warn_of called }
  claim never uses Stdout except [print]

  entered = Inputs.read(options.currency, options.folder.path())
  for mistake in entered.unused_names() {
    if not options.allow_unused { fail UnusedName { mistake } }
    warn(mistake.describe())
  }

  for name in options.skipped {
    if not entered.catalog.has_supplier(name) { fail NoSuchSupplier { name } }
  }

  reach = options.reach.units
  if options.lot is some(name) {
    lot = entered.lots.named(name) else fail NoSuchLot { name }
    product = factory.product_for(entered, lot)
    costs = costing.cost(entered.catalog, product, lot)
    warn_of(doubts.of_lot(name, costs.totals))
    print(worksheet.text(entered.catalog, product, name, lot, costs, reach))
  } else if options.part is some(name) {
    part = entered.catalog.find_part(name) else fail NoSuchPart { name }
    print(part_history.text(entered, part))
  } else if options.csv {
    exported = Export.new(Factory.priced(entered), reach)
    warn_of(exported.doubts)
    print_pieces(exported.piece_count(), piece => exported.piece(piece))
  } else {
    made = Report.new(Factory.priced(entered), reach, options.requests, Set.of(options.skipped))
    warn_of(made.doubts)
    print_pieces(made.piece_count(), piece => made.piece(piece))
  }
}

fn warn(message: Str) {
  Log.line("regional-content: warning: {system.unquoted_line(message)}")
}

fn warn_of(doubtful: Doubts?) {
  if doubtful is some(found) { warn(found.describe()) }
}

fn print(output: [u8]) {
  io.with_stdout(add => add(output)) catch cause { fail LostOutput { cause } }
}

// Writes the pieces on all cores, and prints each in its turn.
fn print_pieces(count: Size, piece: concurrent fn(Int) -> List<u8>) {
  numbers = List.filled_by(count, number => number)
  cores.fold(
    numbers,
    :in_order,
    (),
    number => piece(number),
    (edit _, take output) => print(output),
  )
}

// Prints the message on standard error, with any control characters escaped, and returns the code.
fn complain(exit_code: u8, message: Str) -> u8 {
  io.report(exit_code, "regional-content: {system.unquoted_line(message)}")
}

fn main() -> u8 {
  options = cli.read<Options>("regional-content") catch e { return cli.report(e) }
  run(options) catch e {
    return match e {
      Mistake(mistake) => complain(1, mistake.describe())
      UnusedName(unused) =>
        complain(1, "{unused.mistake.describe()} (if it's a spare, use --allow-unused)")
      NoSuchLot(missing) => complain(2, "there's no lot named {missing.name}")
      NoSuchPart(missing) => complain(2, "there's no bought part named {missing.name}")
      NoSuchSupplier(missing) => complain(2, "there's no supplier named {missing.name}")
      io.Error(unreadable) => complain(2, "{unreadable}")
      LostOutput(lost) => complain(3, "the output is incomplete: {lost.cause}")
    }
  }

  0
}
