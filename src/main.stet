import cli

// Checks whether each factory lot has enough regional value for a trade preference.
data Options {}

Options is cli.Cli

fn main() -> u8 {
  _ = cli.read<Options>("regional-content") catch e { return cli.report(e) }
  0
}
