// One part's prices and suppliers, from --part.
import server/scenarios { CommandResult, run_command }
import ../folders { Folder }
import ../main { fans, pounds, spare_hint, with_example, with_folder }

test "--part prints a part's history, though a lot lacks a rate" with scenarios {
  folder = Folder {
    rules: "fan,60,,,5\nkit,60,,,5",
    part_columns: "part,supplier,price,currency,from,share",
    parts: """
      controller,Laredo,7.2,USD,2026-03-01,60
      screw,Ohio,0.0125,USD,,
      controller,Juarez,130,MXN,2027-01-01,
      controller,Juarez,121.5,MXN,2026-03-01,40
      controller,Laredo,6.80,USD,,
      """,
    lists: "fan,board,1\nboard,controller,1\nfan,controller,1\nkit,screw,4",
    rates: "MXN,2026-06-01,0.055",
    lots: """
      A,fan,2026-02-28,100,3000,USD,0,USD
      B,fan,2026-03-01,100,3000,USD,0,USD
      C,kit,2026-03-01,100,3000,USD,0,USD
      D,fan,2026-12-31,100,3000,USD,0,USD
      """,
  }

  with_folder(folder, () => {
    stdout = """
      from,until,supplier,share,price,currency,lots
      ,2026-02-28,Laredo,100.00,6.800000,USD,1
      2026-03-01,2026-12-31,Laredo,60.00,7.200000,USD,2
      2026-03-01,2026-12-31,Juarez,40.00,121.500000,MXN,2
      2027-01-01,,Juarez,100.00,130.000000,MXN,0

      """
    expect run_command("f --part controller") == CommandResult { stdout }
  })
}

test "--part defuses formulas, and passes over a lot from before the first set" with scenarios {
  folder = Folder {
    part_columns: "part,supplier,price,currency,from",
    parts: "controller,\"=A, B\",6,USD,2026-03-03",
  }

  with_folder(folder, () => {
    stdout = """
      from,until,supplier,share,price,currency,lots
      2026-03-03,,"'=A, B",100.00,6.000000,USD,0

      """
    expect run_command("f --part controller") == CommandResult { stdout }
  })
}

test "--part needs a bought part, and neither --lot nor --csv" with scenarios {
  with_example(() => {
    name = each("motor", "fan", "nut")
    stderr = "regional-content: there's no bought part named {name}\n"
    expect run_command("in --part {name}") == CommandResult { exit_code: 2, stderr }

    refused = run_command("in --part controller {each("--csv", "--lot F-103")}")
    expect (refused.exit_code, refused.stdout) == (2, "")
    expect refused.stderr.contains("--part can't be used with --csv or --lot")
  })
}

test "--part checks the files first" with scenarios {
  with_folder(fans().with_rows(rates: "GBP,2026-01-01,1.3"), () => {
    expect run_command("f --part {each("wire", "nut")}")
      == CommandResult { exit_code: 1, stderr: "regional-content: {pounds}{spare_hint}\n" }
  })
}
