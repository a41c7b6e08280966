import cli
import io
import system
import ./assessment
import ./factory { Factory }
import ./money { Hundredths }
import ./report
import ./sheet { Mistake, Name }

// Checks whether each factory lot has enough regional value for a trade preference. FOLDER holds
// rules.csv, parts.csv, parts_lists.csv, declarations.csv, rates.csv and lots.csv.
data Options {
  folder: cli.File,
  currency: Name = "USD",  // the home currency, which rates.csv quotes the others in
  reach: Reach = 50,       // the largest shift to try
  requests: Size = 10,     // the most requests for declarations to list
}

type Reach = Hundredths where 0 <= it < 100, "must be a percentage from 0 to 99.99"

Options is cli.Cli {
  folder as "FOLDER",
  currency as "--currency CODE",
  reach as "--reach PERCENT",
  requests as "--requests N"
}

fn run(options: Options) -> Text {
  folder = options.folder.path()
  plant = Factory.load(options.currency, file => io.read_text("{folder}/{file}"))
  report.text(plant, assessment.examine(plant, options.reach.units, options.requests))
}

// Prints the message on standard error, with any control characters escaped, and returns the code.
fn complain(exit_code: u8, message: Str) -> u8 {
  io.report(exit_code, "regional-content: {system.unquoted_line(message)}")
}

fn main() -> u8 {
  options = cli.read<Options>("regional-content") catch e { return cli.report(e) }
  output = run(options) catch e {
    return match e {
      Mistake(mistake) => complain(1, mistake.describe())
      io.Error(unreadable) => complain(2, "{unreadable}")
    }
  }

  io.with_stdout(print => print(output)) catch e {
    return complain(3, "the output is incomplete: {e}")
  }

  0
}
