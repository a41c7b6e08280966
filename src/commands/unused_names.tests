// Parts lists and currencies that nothing uses, and --allow-unused.
import server/scenarios { CommandResult, run_command, write_file }
import ../folders { Folder }
import ../main { fan_results, fans, pounds, spare_hint, with_example, with_folder }
import ../samples

const old_motor = "parts_lists.csv, line 6: old-motor has no rule and isn't a component, so its "
  + "parts aren't counted"

test "a misspelled assembly stops the run" with scenarios {
  with_example(() => {
    lists = samples.example_text("parts_lists.csv")
    write_file("in/parts_lists.csv", lists.replace("motor,stator", "motr,stator"))
    stderr = "regional-content: parts_lists.csv, line 2: motr has no rule and isn't a component, "
      + "so its parts aren't counted{spare_hint}\n"
    expect run_command("in {each("", "--csv", "--lot F-102")}")
      == CommandResult { exit_code: 1, stderr }
  })
}

test "a misspelled currency stops the run" with scenarios {
  with_example(() => {
    rates = samples.example_text("rates.csv")
    write_file("in/rates.csv", rates.replace("CNY,2026-07-01", "CYN,2026-07-01"))
    stderr = "regional-content: rates.csv, line 5: no part or lot is in CYN, so its rates aren't "
      + "used{spare_hint}\n"
    expect run_command("in {each("", "--csv", "--lot F-102")}")
      == CommandResult { exit_code: 1, stderr }
  })
}

test "a spare list stops the run, even for a lot that isn't there" with scenarios {
  with_folder(fans().with_rows(lists: "old-motor,wire,2\nold-fan,blade,1"), () => {
    expect run_command("f --lot {each("A", "B")}")
      == CommandResult { exit_code: 1, stderr: "regional-content: {old_motor}{spare_hint}\n" }
  })
}

test "a currency is named before a list, and --allow-unused warns of both" with scenarios {
  with_folder(fans().with_rows(lists: "old-motor,wire,2", rates: "GBP,2026-01-01,1.3"), () => {
    expect run_command("f --csv")
      == CommandResult { exit_code: 1, stderr: "regional-content: {pounds}{spare_hint}\n" }

    stderr = "regional-content: warning: {pounds}\nregional-content: warning: {old_motor}\n"
    expect run_command("f --csv --allow-unused") == CommandResult { stdout: fan_results, stderr }
  })
}

test "other mistakes in the files come before an unused name, and aren't excused" with scenarios {
  unused = fans().with_rows(lists: "old-motor,wire,2", rates: "GBP,2026-01-01,1.3")
  (folder, message) = each(
    (
      unused.with_rows(lists: "fan,bladd,1"),
      "parts_lists.csv, line 7: bladd is neither a bought part nor an assembly",
    ),
    (
      unused.with_rows(lots: "B,fen,2026-09-01,1,35,USD,5,USD"),
      "lots.csv, line 3: fen has no rule",
    ),
  )
  with_folder(folder, () => {
    expect run_command("f --csv {each("", "--allow-unused")}")
      == CommandResult { exit_code: 1, stderr: "regional-content: {message}\n" }
  })
}

test "a product with no lots, a part in no list and their currencies aren't unused" with scenarios {
  folder = Folder { ..fans(), lots: "A,fan,2026-09-01,100,3500,USD,10000,MXN" }.with_rows(
    rules: "kit,60,,,5",
    parts: "bearing,Lager,1,EUR",
    lists: "kit,blade,2",
    rates: "EUR,2026-01-01,1.08\nMXN,2026-01-01,0.05\nUSD,2026-01-01,1",
  )
  with_folder(folder, () => {
    expect run_command("f --csv") == CommandResult { stdout: fan_results }
  })
}
