// The warning of lots that cost over ten times their sale value.
import sim
import server/scenarios { CommandResult, run_command, write_file }
import ../folders { Folder }
import ../main { blade_and_motor, example_worksheet, with_example, with_files, with_folder }
import ../model
import ../samples

fn warning(count: Str, first: Str) -> Text {
  "regional-content: warning: {count}, with costs of over ten times the sale value. "
    + "Check the rates and sale value of {first}\n"
}

test "rates that are upside down give one warning, though every lot qualifies" with scenarios {
  with_example(() => {
    rates = samples.example_text("rates.csv").replace("0.0550", "18.18").replace("0.0520", "19.23")
    write_file("in/rates.csv", rates)
    expect run_command("in").stdout.contains(" 7  of 7\n")
    for options in ["", "--csv", "--allow-unused"] {
      ran = run_command("in {options}")
      expect (ran.exit_code, ran.stderr) == (0, warning("7 lots are doubtful", "the first, F-101"))
    }

    expect run_command("in --lot P-201").stderr == warning("1 lot is doubtful", "P-201")
    expect run_command("in --part blade").stderr == ""
  })
}

test "one unit's sale value gives a warning, but not in another lot's worksheet" with scenarios {
  with_example(() => {
    write_file("in/lots.csv", samples.example_text("lots.csv").replace("74400.00", "62.00"))
    for options in ["", "--csv", "--lot P-202"] {
      expect run_command("in {options}").stderr == warning("1 lot is doubtful", "P-202")
    }

    expect run_command("in --lot F-103") == CommandResult { stdout: example_worksheet.utf8_lossy() }
  })
}

test "a lot is doubtful from a cent over ten times its sale value, and is still judged"
    with scenarios {
  lots = """
    TEN-1,fan,2026-03-02,100,500,USD,1000,USD
    OVER-2,fan,2026-03-02,100,500,USD,1000.01,USD
    OVER-3,fan,2026-02-02,100,50,USD,0,USD
    """
  with_folder(blade_and_motor("fan,,1,,0.5", lots), () => {
    stdout = """
      lot,product,verdict,method,content,needed,margin,duty,tipped_by,shift
      TEN-1,fan,qualifies,build_up,200.00,1.00,995.00,2.50,,
      OVER-2,fan,qualifies,build_up,200.00,1.00,995.00,2.50,,
      OVER-3,fan,qualifies,build_up,2000.00,1.00,999.50,0.25,,

      """
    stderr = warning("2 lots are doubtful", "the first, OVER-2")
    expect run_command("f --csv") == CommandResult { stdout, stderr }
    expect run_command("f --lot TEN-1").stderr == ""
  })
}

test "a doubtful lot gets its worksheet as well as the warning" with scenarios {
  lots = "PESO-1,fan,2026-03-02,100,5000,USD,0,USD\nPESO-2,fan,2026-04-06,10,500,USD,0,USD"
  folder = Folder {
    ..blade_and_motor("fan,60,,50,5", lots),
    parts: "blade,Brea,180,MXN\nmotor,Alba,30,USD",
    rates: "MXN,2026-01-01,18.18",
  }

  with_folder(folder, () => {
    ran = run_command("f --lot PESO-2")
    expect (ran.exit_code, ran.stderr) == (0, warning("1 lot is doubtful", "PESO-2"))
    expect ran.stdout.contains("""
      method      content  needed     margin
      build-down   40.00%  60.00%    -100.00
      net cost     99.09%  50.00%  16,212.00
      """)
  })
}

test "there's no warning of a doubtful lot if another has a mistake" with scenarios {
  with_example(() => {
    rows = "A,fan,2026-03-02,9,1,USD,0,USD\nZ,fan,2025-01-01,1,36,USD,0,USD"
    write_file("in/lots.csv", "{samples.lots_header}\n{rows}")
    stderr = "regional-content: lots.csv, line 3: MXN has no rate on or before 2025-01-01\n"
    expect run_command("in {each("", "--csv", "--lot Z")}")
      == CommandResult { exit_code: 1, stderr }
  })
}

test "no doubtful lot's verdict is given without a warning, and no other lot's with one" (_run: u8)
    with scenarios {
  var world = model.any_world(4)
  for edit lot in world.lots { lot.sale.cents = lot.sale.cents / (1 + Sim.below(12)) + 1 }
  doubtful =
    List.filled_by(world.lots.size, lot => lot).filter(lot => world.is_doubtful(world.lots[lot]))
  expected = match doubtful {
    [] => ""
    [only] => warning("1 lot is doubtful", "L{only}")
    [first, ..] => warning("{doubtful.size} lots are doubtful", "the first, L{first}")
  }

  with_files(
    name => world.file(name),
    () => {
      for options in ["", "--csv"] { expect doubts_from("f {options}") == expected }
      for number, lot in world.lots {
        expect doubts_from("f --lot L{number}")
          == if world.is_doubtful(lot) { warning("1 lot is doubtful", "L{number}") } else { "" }
      }
    },
  )
}

// The warnings, apart from those of unused names.
fn doubts_from(command: Str) -> Text {
  ran = run_command("{command} --reach 0 --allow-unused")
  expect ran.exit_code == 0
  ran.stderr.lines().filter(line => not line.contains(".csv")).map(line => "{line}\n").join("")
}

test "a lot whose sale value rounds to nothing is doubtful, and has no content in the CSV"
    with scenarios {
  folder = Folder {
    rules: "\"fan, large\",60,,,5",
    parts: "motor,Alba,20,USD",
    lists: "\"fan, large\",motor,1",
    rates: "MXN,2026-01-01,0.05",
    lots: """
      =1+1,"fan, large",2026-03-02,100,6000,USD,0,USD
      B,"fan, large",2026-03-02,1,0.01,MXN,0,USD
      """,
  }

  with_folder(folder, () => {
    stderr = warning("1 lot is doubtful", "B")
    stdout = """
      lot,product,verdict,method,content,needed,margin,duty,tipped_by,shift
      "'=1+1","fan, large",qualifies,build_down,66.66,60.00,400.00,300.00,sale price,-16.67
      B,"fan, large",fails,build_down,,60.00,-20.00,0.00,,

      """
    expect run_command("f --csv") == CommandResult { stdout, stderr }
  })
}
