// These tests run the real main on a simulated machine.
import sim
import server/scenarios { CommandResult, read_file, run_command, write_file }
import ./folders { Folder }
import ./model
import ./samples

const example_report: [u8] = embed "../test/example.out"
const example_worksheet: [u8] = embed "../test/worksheet.out"

// Starts with the example's files in the folder `in`.
fn with_example(scene: fn()) {
  files = samples.example_files.map(((name, bytes)) => ("in/{name}", bytes))
  scenarios.run(
    main,
    autostart: false,
    files: files.map(((path, bytes)) => (path[..], bytes)),
    scene,
  )
}

test "the example's report" with scenarios {
  with_example(() => {
    expect run_command("in") == CommandResult { stdout: example_report.utf8_lossy() }
  })
}

test "a factory with no lots" with scenarios {
  with_example(() => {
    write_file("in/lots.csv", samples.lots_header)
    expect run_command("in").stdout == """
      Lots that qualify                 0  of 0
      Duty saved                     0.00  USD
      Duty lost                      0.00  USD
      Lost for want of declarations  0.00  USD

      """
  })
}

test "a mistake in the last lot leaves no report" with scenarios {
  with_example(() => {
    lots = samples.example_text("lots.csv")
    write_file("in/lots.csv", "{lots}Z,fan,2025-01-01,1,36,USD,0,USD\n")
    stderr = "regional-content: lots.csv, line 9: MXN has no rate on or before 2025-01-01\n"
    expect run_command("in") == CommandResult { exit_code: 1, stderr }
  })
}

test "a mistake that the quick reader meets is pointed out" with scenarios {
  (row, message) = each(
    ("F-101,fan,2026-03-02,1,36,USD,0,USD", "the lot F-101 is listed twice"),
    ("Z,motor,2026-03-02,1,36,USD,0,USD", "motor has no rule"),
    ("Z,fan,2026-03-02,1,0,USD,0,USD", "sale_value: must be above 0"),
    ("Z,fan,2026-03-02,1,36,USD,0,YEN", "the currency YEN has no exchange rate"),
  )
  with_example(() => {
    write_file("in/lots.csv", "{samples.example_text("lots.csv")}{row}\n")
    stderr = "regional-content: lots.csv, line 9: {message}\n"
    expect run_command("in --csv") == CommandResult { exit_code: 1, stderr }
  })
}

test "a misspelled supplier can't hide a declaration that a part is foreign" with scenarios {
  with_example(() => {
    row = "blade,Plasticos Juares,foreign,2026-01-01,2026-12-31"
    write_file("in/declarations.csv", "{samples.example_text("declarations.csv")}{row}\n")
    stderr =
      "regional-content: declarations.csv, line 10: no part is bought from Plasticos Juares\n"
    expect run_command("in") == CommandResult { exit_code: 1, stderr }
  })
}

const spare_hint = " (if it's a spare, use --allow-unused)"

test "a misspelled assembly stops the run" with scenarios {
  with_example(() => {
    lists = samples.example_text("parts_lists.csv")
    write_file("in/parts_lists.csv", lists.replace("motor,stator", "motr,stator"))
    stderr = "regional-content: parts_lists.csv, line 2: motr has no rule and isn't a component, "
      + "so its parts aren't counted{spare_hint}\n"
    expect run_command("in {each("", "--csv", "--lot F-102")}")
      == CommandResult { exit_code: 1, stderr }
  })
}

test "a misspelled currency stops the run" with scenarios {
  with_example(() => {
    rates = samples.example_text("rates.csv")
    write_file("in/rates.csv", rates.replace("CNY,2026-07-01", "CYN,2026-07-01"))
    stderr = "regional-content: rates.csv, line 5: no part or lot is in CYN, so its rates aren't "
      + "used{spare_hint}\n"
    expect run_command("in {each("", "--csv", "--lot F-102")}")
      == CommandResult { exit_code: 1, stderr }
  })
}

// Starts with these files in the folder `f`.
fn with_folder(folder: Folder, scene: fn()) {
  scenarios.run(main, autostart: false, () => {
    for (name, _) in samples.example_files { write_file("f/{name}", folder.file(name)) }
    scene()
  })
}

// One lot of fans, whose motors have a foreign stator.
fn fans() -> Folder {
  Folder {
    parts: "stator,Ningbo,100,CNY\nwire,Cobre,4,USD\nblade,Juarez,6,USD",
    lists: "motor,stator,1\nmotor,wire,1\nfan,motor,1\nfan,blade,1",
    declared: """
      stator,Ningbo,foreign,2026-01-01,2026-12-31
      wire,Cobre,regional,2026-01-01,2026-12-31
      blade,Juarez,regional,2026-01-01,2026-12-31
      """,
    rates: "CNY,2026-01-01,0.13\nCNY,2026-07-01,0.15",
    lots: "A,fan,2026-09-01,100,3500,USD,500,USD",
  }
}

const fan_results = """
  lot,product,verdict,method,content,needed,margin,duty,tipped_by,shift
  A,fan,fails,build_down,57.14,60.00,-100.00,175.00,CNY,-6.67

  """

test "a file may end with no line feed, or with a blank line" with scenarios {
  ending = each("", "\n\n")
  with_folder(fans(), () => {
    for (name, _) in samples.example_files {
      write_file("f/{name}", "{fans().file(name).trim_end()}{ending}")
    }

    expect run_command("f --csv") == CommandResult { stdout: fan_results }
  })
}

const old_motor = "parts_lists.csv, line 6: old-motor has no rule and isn't a component, so its "
  + "parts aren't counted"

const pounds = "rates.csv, line 4: no part or lot is in GBP, so its rates aren't used"

test "a spare list stops the run, even for a lot that isn't there" with scenarios {
  with_folder(fans().with_rows(lists: "old-motor,wire,2\nold-fan,blade,1"), () => {
    expect run_command("f --lot {each("A", "B")}")
      == CommandResult { exit_code: 1, stderr: "regional-content: {old_motor}{spare_hint}\n" }
  })
}

test "a currency is named before a list, and --allow-unused warns of both" with scenarios {
  with_folder(fans().with_rows(lists: "old-motor,wire,2", rates: "GBP,2026-01-01,1.3"), () => {
    expect run_command("f --csv")
      == CommandResult { exit_code: 1, stderr: "regional-content: {pounds}{spare_hint}\n" }

    stderr = "regional-content: warning: {pounds}\nregional-content: warning: {old_motor}\n"
    expect run_command("f --csv --allow-unused") == CommandResult { stdout: fan_results, stderr }
  })
}

test "other mistakes in the files come before an unused name, and aren't excused" with scenarios {
  unused = fans().with_rows(lists: "old-motor,wire,2", rates: "GBP,2026-01-01,1.3")
  (folder, message) = each(
    (
      unused.with_rows(lists: "fan,bladd,1"),
      "parts_lists.csv, line 7: bladd is neither a bought part nor an assembly",
    ),
    (
      unused.with_rows(lots: "B,fen,2026-09-01,1,35,USD,5,USD"),
      "lots.csv, line 3: fen has no rule",
    ),
  )
  with_folder(folder, () => {
    expect run_command("f --csv {each("", "--allow-unused")}")
      == CommandResult { exit_code: 1, stderr: "regional-content: {message}\n" }
  })
}

test "a product with no lots, a part in no list and their currencies aren't unused" with scenarios {
  folder = Folder { ..fans(), lots: "A,fan,2026-09-01,100,3500,USD,10000,MXN" }.with_rows(
    rules: "kit,60,,,5",
    parts: "bearing,Lager,1,EUR",
    lists: "kit,blade,2",
    rates: "EUR,2026-01-01,1.08\nMXN,2026-01-01,0.05\nUSD,2026-01-01,1",
  )
  with_folder(folder, () => {
    expect run_command("f --csv") == CommandResult { stdout: fan_results }
  })
}

test "rates for another home currency are refused" with scenarios {
  with_example(() => {
    stderr =
      "regional-content: rates.csv, line 2: MXN is the home currency, so its rate has to be 1\n"
    expect run_command("in --currency MXN") == CommandResult { exit_code: 1, stderr }
  })
}

test "a missing file is named" with scenarios {
  with_example(() => {
    stderr = "regional-content: \"out/rates.csv\": no such file or folder\n"
    expect run_command("out") == CommandResult { exit_code: 2, stderr }
  })
}

test "--reach limits the shifts" with scenarios {
  with_example(() => {
    printed = run_command("in --reach 2.5").stdout
    expect printed.contains("sale price down 1.81%")
    expect printed.count("no shift up to 2.50%") == 6
    expect run_command("in --reach 100").exit_code == 2
  })
}

test "--requests limits the plan" with scenarios {
  with_example(() => {
    printed = run_command("in --requests 1").stdout
    expect printed.contains("controller") and not printed.contains("housing")
    expect not run_command("in --requests 0").stdout.contains("Declarations to ask for")
  })
}

test "parts that cost the same are asked for in the order of parts.csv" with scenarios {
  folder = Folder {
    parts: "d,Ohio,10,USD\nc,Ohio,10,USD\nb,Ohio,10,USD\na,Ohio,10,USD",
    lists: "fan,a,1\nfan,b,1\nfan,c,1\nfan,d,1",
    lots: "A,fan,2026-03-02,100,6000,USD,0,USD\nB,fan,2026-04-06,10,400,USD,0,USD",
  }

  with_folder(folder, () => {
    stdout = """
      Lots that qualify                   0  of 2
      Duty saved                       0.00  USD
      Duty lost                      320.00  USD
      Lost for want of declarations  320.00  USD

      Declarations to ask for, in order
      request  part  supplier  from        until       lots  duty rescued  in all
      1        d     Ohio      2026-03-02  2026-04-06
      1        c     Ohio      2026-03-02  2026-04-06     1        300.00  300.00
      2        b     Ohio      2026-04-06  2026-04-06     1         20.00  320.00

      Failing lots, with the most duty first
      lot  product  closest method  content  needed     margin  duty lost  qualifies with
      A    fan      build-down       33.33%  60.00%  -1,600.00     300.00  foreign prices down 40.00%, by build-down
      B    fan      build-down        0.00%  60.00%    -240.00      20.00  no shift up to 50.00%

      """
    expect run_command("f") == CommandResult { stdout }
  })
}

test "a request leaves out the days that its supplier has declared foreign" with scenarios {
  with_example(() => {
    row = "controller,Laredo Circuits,foreign,2026-09-01,2026-10-31"
    write_file("in/declarations.csv", "{samples.example_text("declarations.csv")}{row}\n")
    expect run_command("in").stdout.lines()[6..11].join("\n") == """
      request  part        supplier            from        until       lots  duty rescued    in all
      1        controller  Laredo Circuits     2026-08-10  2026-08-31
      1        controller  Laredo Circuits     2026-11-01  2026-11-16     1      4,230.00  4,230.00
      2        housing     Fundicion Saltillo  2026-10-05  2026-11-16     1      1,230.00  5,460.00
      3        bearing     Lager Werke         2026-10-05  2026-10-05     1      1,860.00  7,320.00
      """
  })
}

test "a lot's worksheet" with scenarios {
  with_example(() => {
    expect run_command("in --lot F-103") == CommandResult { stdout: example_worksheet.utf8_lossy() }
    expect run_command("in --lot F-9")
      == CommandResult { exit_code: 2, stderr: "regional-content: there's no lot named F-9\n" }
  })
}

test "a worksheet shows both roundings of a sale value, so that each test can be followed"
    with scenarios {
  with_example(() => {
    write_file("in/lots.csv", "{samples.lots_header}\nA,pump,2026-03-02,1,1200.01,MXN,0,USD")
    expect run_command("in --lot A").stdout.contains("66.00\nSale value for build-up  66.01\n")
  })
}

test "--csv has a row for each lot, and defuses formulas" with scenarios {
  with_example(() => {
    write_file(
      "in/lots.csv",
      """
        {samples.lots_header}
        F-102,fan,2026-08-10,2500,90000.00,USD,187500.00,MXN
        =1+1,fan,2026-03-02,2000,72000.00,USD,150000.00,MXN
        """,
    )
    expect run_command("in --csv").stdout == """
      lot,product,verdict,method,content,needed,margin,duty,tipped_by,shift
      F-102,fan,fails,net_cost,37.65,50.00,-8945.00,4230.00,foreign prices,-20.31
      "'=1+1",fan,qualifies,net_cost,62.54,50.00,7352.00,3384.00,,

      """
    expect run_command("in --csv --lot F-102").exit_code == 2
  })
}

fn margins(results: Str) -> List<Int> {
  results.lines()[1..].map(row => {
    row.split(',').get(6)?.replace(".", "").to_int() else panic("each row has a margin")
  })
}

test "whichever cell is misspelled, the run stops or no lot gains by it" with scenarios {
  file = each(samples.example_files.map(((name, _)) => "{name}"))
  with_example(() => {
    // This overrules a declaration that the part is regional.
    foreign = "blade,Plasticos Juarez,foreign,2026-09-01,2026-09-30"
    write_file("in/declarations.csv", "{samples.example_text("declarations.csv")}{foreign}\n")
    sound = run_command("in --csv --reach 0")
    expect sound.stderr == ""

    text = read_file("in/{file}") else panic("the example has it")
    for end, byte in text.bytes {
      if byte != ',' and byte != '\n' { continue }
      write_file("in/{file}", "{text[..end]}x{text[end..]}")
      ran = run_command("in --csv --reach 0")
      if ran.exit_code == 1 and ran.stdout == "" and ran.stderr.contains(".csv, line ") { continue }
      expect (ran.exit_code, ran.stderr) == (0, "")
      for lot, margin in margins(ran.stdout) { expect margin <= margins(sound.stdout)[lot] }
    }
  })
}

test "a lot uses the set for its date, and needs no other set's rates" with scenarios {
  folder = Folder {
    rules: "fan,,,54.5,5",
    part_columns: "part,supplier,price,currency,from",
    parts: """
      controller,Shenzhen,100,CNY,2026-10-01
      stator,Ningbo,10,USD,
      controller,Laredo,6.80,USD,
      controller,Laredo,7.20,USD,2026-07-01
      """,
    lists: "fan,stator,1\nfan,controller,1",
    declared: """
      controller,Laredo,regional,2026-01-01,2026-12-31
      stator,Ningbo,foreign,2026-01-01,2026-12-31
      """,
    rates: "CNY,2026-10-01,0.05",
    lots: """
      A,fan,2026-06-30,100,3000,USD,500,USD
      B,fan,2026-07-01,100,3000,USD,500,USD
      C,fan,2026-09-30,100,3000,USD,500,USD
      D,fan,2026-10-01,100,3600,USD,500,USD
      """,
  }

  with_folder(folder, () => {
    stdout = """
      lot,product,verdict,method,content,needed,margin,duty,tipped_by,shift
      A,fan,fails,net_cost,54.12,54.50,-8.10,150.00,foreign prices,-1.49
      B,fan,qualifies,net_cost,54.95,54.50,10.10,150.00,foreign prices,1.86
      C,fan,qualifies,net_cost,54.95,54.50,10.10,150.00,foreign prices,1.86
      D,fan,fails,net_cost,25.00,54.50,-590.00,180.00,,

      """
    expect run_command("f --csv") == CommandResult { stdout }
  })
}

test "a worksheet has a line for each row that its lot uses" with scenarios {
  folder = Folder {
    rules: "fan,60,35,,5",
    part_columns: "part,supplier,share,from,price,currency",
    parts: """
      controller,Laredo,,,6.80,USD
      stator,Ningbo,100,,10,USD
      controller,Juarez,33.33,2026-07-01,121,MXN
      controller,Laredo,66.67,2026-07-01,7.21,USD
      """,
    lists: "fan,board,2\nboard,controller,1\nfan,stator,1\nfan,controller,1",
    declared: """
      controller,Laredo,regional,2026-01-01,2026-12-31
      controller,Juarez,regional,2026-01-01,2026-06-30
      """,
    rates: "MXN,2026-01-01,0.055",
    lots: "A,fan,2026-08-10,7,400,USD,50,USD",
  }

  with_folder(folder, () => {
    stdout = """
      Lot         A
      Made        7 of fan, on 2026-08-10
      Verdict     qualifies by build-down
      Amounts in  USD

      part        supplier           cost  counts as
      controller  Laredo (66.67%)  100.94  regional
      controller  Juarez (33.33%)   46.59  foreign: no declaration for this date
      stator      Ningbo            70.00  foreign: no declaration

      Foreign parts   116.59
      Regional parts  100.94
      Own costs        50.00
      Sale value      400.00

      method      content  needed  margin
      build-down   70.85%  60.00%   43.41
      build-up     25.23%  35.00%  -39.06

      shift                 changes up to 50.00%
      MXN up                none
      MXN down              none
      foreign prices up     fails at 37.24%
      foreign prices down   none
      regional prices up    none
      regional prices down  none
      sale price up         none
      sale price down       fails at 27.14%, qualifies by build-up at 27.90%
      own costs up          none
      own costs down        none

      """
    expect run_command("f --lot A") == CommandResult { stdout }
  })
}

test "one part from one supplier is one request, across all its sets" with scenarios {
  folder = Folder {
    rules: "fan,60,,,5",
    part_columns: "part,supplier,price,currency,from,share",
    parts: """
      stator,Ningbo,10,USD,,
      controller,Laredo,6,USD,,
      controller,Laredo,8,USD,2026-07-01,
      controller,Juarez,9,USD,2026-10-01,40
      controller,Laredo,8,USD,2026-10-01,60
      """,
    lists: "fan,stator,1\nfan,controller,1",
    declared: "stator,Ningbo,foreign,2026-01-01,2026-12-31",
    lots: """
      A,fan,2026-03-02,100,3000,USD,0,USD
      B,fan,2026-08-10,100,3000,USD,0,USD
      C,fan,2026-11-16,50,1300,USD,0,USD
      """,
  }

  with_folder(folder, () => {
    stdout = """
      Lots that qualify                   0  of 3
      Duty saved                       0.00  USD
      Duty lost                      365.00  USD
      Lost for want of declarations  365.00  USD

      Declarations to ask for, in order
      request  part        supplier  from        until       lots  duty rescued  in all
      1        controller  Laredo    2026-03-02  2026-11-16     2        300.00  300.00
      2        controller  Juarez    2026-11-16  2026-11-16     1         65.00  365.00

      Failing lots, with the most duty first
      lot  product  closest method  content  needed   margin  duty lost  qualifies with
      A    fan      build-down       46.66%  60.00%  -400.00     150.00  foreign prices down 25.00%, by build-down
      B    fan      build-down       40.00%  60.00%  -600.00     150.00  foreign prices down 33.34%, by build-down
      C    fan      build-down       29.23%  60.00%  -400.00      65.00  foreign prices down 43.48%, by build-down

      """
    expect run_command("f") == CommandResult { stdout }
  })
}

test "a declaration outlasts a change of price, currency or share" with scenarios {
  folder = Folder {
    rules: "pump,,40,,2.5",
    part_columns: "part,supplier,price,currency,from,share",
    parts: """
      housing,Saltillo,200,MXN,2026-01-01,75
      housing,Ningbo,8,USD,2026-01-01,25
      housing,Ningbo,8,USD,2026-05-01,
      housing,Saltillo,12,USD,2026-09-01,
      """,
    lists: "pump,housing,1",
    declared: "housing,Saltillo,regional,2026-01-01,2026-12-31",
    rates: "MXN,2026-01-01,0.05",
    lots: """
      A,pump,2026-04-30,100,1800,USD,0,USD
      B,pump,2026-05-01,100,1800,USD,0,USD
      C,pump,2026-09-01,100,2500,USD,0,USD
      """,
  }

  with_folder(folder, () => {
    stdout = """
      lot,product,verdict,method,content,needed,margin,duty,tipped_by,shift
      A,pump,qualifies,build_up,41.66,40.00,30.00,45.00,MXN,-4.01
      B,pump,fails,build_up,0.00,40.00,-720.00,45.00,,
      C,pump,qualifies,build_up,48.00,40.00,200.00,62.50,regional prices,-16.67

      """
    expect run_command("f --csv") == CommandResult { stdout }
  })
}

test "a set with a mistake stops the run, even if no lot uses it" with scenarios {
  (part_columns, parts, message) = each(
    (
      "part,supplier,price,currency,from,share",
      """
        controller,Laredo,6,USD,,
        controller,Laredo,6,USD,2027-01-01,66.66
        controller,Juarez,7,USD,2027-01-01,33.33
        """,
      "the shares of controller from 2027-01-01 add up to 99.99, not 100",
    ),
    (
      "part,supplier,price,currency,share",
      "controller,Laredo,6,USD,50\ncontroller,Laredo,7,USD,50",
      "the shares of controller name Laredo twice",
    ),
  )
  with_folder(Folder { part_columns, parts }, () => {
    expect run_command("f {each("", "--csv", "--lot A")}")
      == CommandResult { exit_code: 1, stderr: "regional-content: parts.csv, line 3: {message}\n" }
  })
}

test "a lot from before a part's first set is a mistake, unless --lot names another"
    with scenarios {
  folder = Folder {
    part_columns: "part,supplier,price,currency,from",
    parts: """
      stator,Ningbo,10,USD,2026-01-01
      controller,Laredo,6,USD,2026-03-03
      stator,Ningbo,11,USD,2026-07-01
      spare,Ohio,1,USD,2027-01-01
      """,
    lists: "fan,stator,1\nfan,board,1\nboard,controller,1",
    lots: "A,fan,2026-03-02,100,3000,USD,0,USD\nB,fan,2026-03-03,100,3000,USD,0,USD",
  }

  with_folder(folder, () => {
    stderr = "regional-content: lots.csv, line 2: controller has no price on or before 2026-03-02\n"
    expect run_command("f {each("", "--csv", "--lot A")}") == CommandResult { exit_code: 1, stderr }
    expect run_command("f --lot B").stdout.contains("Foreign parts   1,600.00")
  })
}

test "a new price or supplier from October leaves September's lot as it was" with scenarios {
  with_example(() => {
    earlier = samples.example_text("parts.csv").lines()[1..].map(row => "{row},\n").join("")
    october = "controller,{each("Laredo Circuits", "Shenzhen Link")},7.20,USD,2026-10-01"
    write_file("in/parts.csv", "part,supplier,price,currency,from\n{earlier}{october}")
    expect run_command("in --lot F-103") == CommandResult { stdout: example_worksheet.utf8_lossy() }
  })
}

test "--part prints a part's history, though a lot lacks a rate" with scenarios {
  folder = Folder {
    rules: "fan,60,,,5\nkit,60,,,5",
    part_columns: "part,supplier,price,currency,from,share",
    parts: """
      controller,Laredo,7.2,USD,2026-03-01,60
      screw,Ohio,0.0125,USD,,
      controller,Juarez,130,MXN,2027-01-01,
      controller,Juarez,121.5,MXN,2026-03-01,40
      controller,Laredo,6.80,USD,,
      """,
    lists: "fan,board,1\nboard,controller,1\nfan,controller,1\nkit,screw,4",
    rates: "MXN,2026-06-01,0.055",
    lots: """
      A,fan,2026-02-28,100,3000,USD,0,USD
      B,fan,2026-03-01,100,3000,USD,0,USD
      C,kit,2026-03-01,100,3000,USD,0,USD
      D,fan,2026-12-31,100,3000,USD,0,USD
      """,
  }

  with_folder(folder, () => {
    stdout = """
      from,until,supplier,share,price,currency,lots
      ,2026-02-28,Laredo,100.00,6.800000,USD,1
      2026-03-01,2026-12-31,Laredo,60.00,7.200000,USD,2
      2026-03-01,2026-12-31,Juarez,40.00,121.500000,MXN,2
      2027-01-01,,Juarez,100.00,130.000000,MXN,0

      """
    expect run_command("f --part controller") == CommandResult { stdout }
  })
}

test "--part needs a bought part, and neither --lot nor --csv" with scenarios {
  with_example(() => {
    name = each("motor", "fan", "nut")
    stderr = "regional-content: there's no bought part named {name}\n"
    expect run_command("in --part {name}") == CommandResult { exit_code: 2, stderr }

    refused = run_command("in --part controller {each("--csv", "--lot F-103")}")
    expect (refused.exit_code, refused.stdout) == (2, "")
    expect refused.stderr.contains("--part can't be used with --csv or --lot")
  })
}

test "--part checks the files first" with scenarios {
  with_folder(fans().with_rows(rates: "GBP,2026-01-01,1.3"), () => {
    expect run_command("f --part {each("wire", "nut")}")
      == CommandResult { exit_code: 1, stderr: "regional-content: {pounds}{spare_hint}\n" }
  })
}

test "--part defuses formulas, and passes over a lot from before the first set" with scenarios {
  folder = Folder {
    part_columns: "part,supplier,price,currency,from",
    parts: "controller,\"=A, B\",6,USD,2026-03-03",
  }

  with_folder(folder, () => {
    stdout = """
      from,until,supplier,share,price,currency,lots
      2026-03-03,,"'=A, B",100.00,6.000000,USD,0

      """
    expect run_command("f --part controller") == CommandResult { stdout }
  })
}

// Each product has one part. Alba has given up the coil to Brea, and will give up the dome to Duna.
fn five_products() -> Folder {
  Folder {
    rules: """
      fan,60,,,5
      pump,60,,,5
      lamp,60,,,5
      horn,60,,,5
      bell,60,,,5
      """,
    part_columns: "part,supplier,price,currency,from",
    parts: """
      motor,Alba,50,USD,
      valve,Brea,50,USD,
      shade,"Cora, S.A.",50,USD,
      coil,Alba,50,USD,
      coil,Brea,55,USD,2026-07-01
      dome,Alba,50,USD,
      dome,Duna,50,USD,2027-01-01
      """,
    lists: """
      fan,motor,1
      pump,valve,1
      lamp,shade,1
      horn,coil,1
      bell,dome,1
      """,
    declared: "dome,Alba,regional,2026-01-01,2026-12-31",
    lots: """
      F1,fan,2026-03-02,500,50000,USD,5000,USD
      H1,horn,2026-04-06,400,40000,USD,4000,USD
      P1,pump,2026-05-04,300,30000,USD,3000,USD
      L1,lamp,2026-06-01,200,20000,USD,2000,USD
      H2,horn,2026-08-03,100,10000,USD,1000,USD
      B1,bell,2026-09-07,60,6000,USD,600,USD
      """,
  }
}

// The report on those, with one table of requests or none.
fn report_with(requests: [Text]) -> CommandResult {
  totals = """
    Lots that qualify                     1  of 6
    Duty saved                       300.00  USD
    Duty lost                      7,500.00  USD
    Lost for want of declarations  7,500.00  USD
    """
  lots = """
    Qualifying lots, with the easiest to fail first
    lot  product  method      content  needed    margin  duty saved  fails with
    B1   bell     build-down  100.00%  60.00%  2,400.00      300.00  no shift up to 50.00%

    Failing lots, with the most duty first
    lot  product  closest method  content  needed     margin  duty lost  qualifies with
    F1   fan      build-down       50.00%  60.00%  -5,000.00   2,500.00  foreign prices down 20.00%, by build-down
    H1   horn     build-down       50.00%  60.00%  -4,000.00   2,000.00  foreign prices down 20.00%, by build-down
    P1   pump     build-down       50.00%  60.00%  -3,000.00   1,500.00  foreign prices down 20.00%, by build-down
    L1   lamp     build-down       50.00%  60.00%  -2,000.00   1,000.00  foreign prices down 20.00%, by build-down
    H2   horn     build-down       45.00%  60.00%  -1,500.00     500.00  foreign prices down 27.28%, by build-down

    """
  CommandResult { stdout: ([totals] + requests + [lots]).join("\n\n") }
}

test "a skipped supplier isn't asked, but the next supplier of its part is" with scenarios {
  requests = """
    Declarations to ask for, in order
    request  part   supplier    from        until       lots  duty rescued    in all
    1        valve  Brea        2026-05-04  2026-05-04     1      1,500.00  1,500.00
    2        shade  Cora, S.A.  2026-06-01  2026-06-01     1      1,000.00  2,500.00
    3        coil   Brea        2026-08-03  2026-08-03     1        500.00  3,000.00
    """
  with_folder(five_products(), () => {
    expect run_command("f --skip-supplier Alba") == report_with([requests])
  })
}

test "a skipped supplier takes up no place in --requests" with scenarios {
  requests = """
    Declarations to ask for, in order
    request  part   supplier  from        until       lots  duty rescued    in all
    1        valve  Brea      2026-05-04  2026-05-04     1      1,500.00  1,500.00
    """
  with_folder(five_products(), () => {
    expect run_command("f --skip-supplier Alba --requests 1") == report_with([requests])
  })
}

test "several suppliers may be skipped, and one twice" with scenarios {
  requests = """
    Declarations to ask for, in order
    request  part   supplier  from        until       lots  duty rescued    in all
    1        motor  Alba      2026-03-02  2026-03-02     1      2,500.00  2,500.00
    2        coil   Alba      2026-04-06  2026-04-06     1      2,000.00  4,500.00
    """
  with_folder(five_products(), () => {
    expect run_command("f --skip-supplier Brea --skip-supplier 'Cora, S.A.' --skip-supplier Brea")
      == report_with([requests])
  })
}

test "skipping a supplier whom no lot uses changes nothing" with scenarios {
  requests = """
    Declarations to ask for, in order
    request  part   supplier    from        until       lots  duty rescued    in all
    1        motor  Alba        2026-03-02  2026-03-02     1      2,500.00  2,500.00
    2        coil   Alba        2026-04-06  2026-04-06     1      2,000.00  4,500.00
    3        valve  Brea        2026-05-04  2026-05-04     1      1,500.00  6,000.00
    4        shade  Cora, S.A.  2026-06-01  2026-06-01     1      1,000.00  7,000.00
    5        coil   Brea        2026-08-03  2026-08-03     1        500.00  7,500.00
    """
  with_folder(five_products(), () => {
    expect run_command("f {each("", "--skip-supplier Duna")}") == report_with([requests])
  })
}

test "with nobody left to ask, there's no table of requests" with scenarios {
  with_folder(five_products(), () => {
    expect run_command("f --skip-supplier Alba --skip-supplier Brea --skip-supplier 'Cora, S.A.'")
      == report_with([])
  })
}

test "a lot that a skipped supplier would rescue alone is rescued by the others together"
    with scenarios {
  folder = Folder {
    part_columns: "part,supplier,price,currency,share",
    parts: """
      controller,Alba,15,USD,80
      controller,Brea,15,USD,20
      blade,Cora,5,USD,
      """,
    lists: "fan,controller,1\nfan,blade,1",
    lots: "A,fan,2026-03-02,100,3000,USD,0,USD\nB,fan,2026-04-06,100,2000,USD,0,USD",
  }

  // B can't do without Alba.
  with_folder(folder, () => {
    expect run_command("f --skip-supplier Alba").stdout.contains("""
      Lost for want of declarations  250.00  USD

      Declarations to ask for, in order
      request  part        supplier  from        until       lots  duty rescued  in all
      1        controller  Brea      2026-03-02  2026-03-02
      1        blade       Cora      2026-03-02  2026-03-02     1        150.00  150.00

      Failing lots
      """)
  })
}

test "--skip-supplier leaves --csv, --lot and --part as they are" with scenarios {
  with_folder(five_products(), () => {
    stdout = """
      lot,product,verdict,method,content,needed,margin,duty,tipped_by,shift
      F1,fan,fails,build_down,50.00,60.00,-5000.00,2500.00,foreign prices,-20.00
      H1,horn,fails,build_down,50.00,60.00,-4000.00,2000.00,foreign prices,-20.00
      P1,pump,fails,build_down,50.00,60.00,-3000.00,1500.00,foreign prices,-20.00
      L1,lamp,fails,build_down,50.00,60.00,-2000.00,1000.00,foreign prices,-20.00
      H2,horn,fails,build_down,45.00,60.00,-1500.00,500.00,foreign prices,-27.28
      B1,bell,qualifies,build_down,100.00,60.00,2400.00,300.00,,

      """
    expect run_command("f --csv --skip-supplier Alba") == CommandResult { stdout }

    for option in ["--lot F1", "--lot B1", "--part coil"] {
      expect run_command("f {option} --skip-supplier Alba")
        == CommandResult { stdout: run_command("f {option}").stdout }
    }
  })
}

test "a skipped name has to be exactly a supplier's" with scenarios {
  with_folder(five_products(), () => {
    option = each("", "--csv", "--lot F1", "--part coil", "--lot Z", "--part nut")
    for name in ["Bera", "alba", " Alba", "Cora", "motor"] {
      stderr = "regional-content: there's no supplier named {name}\n"
      expect run_command(
        "f {option} --skip-supplier Alba --skip-supplier '{name}' --skip-supplier Z"
      ) == CommandResult { exit_code: 2, stderr }
    }
  })
}

test "an unknown supplier comes after the mistakes found in reading, and before a lot's"
    with scenarios {
  sound = five_products()
  (folder, exit_code, message) = each(
    (
      Folder { ..sound, lots: sound.lots.replace("lamp", "lmap") },
      u8(1),
      "lots.csv, line 5: lmap has no rule",
    ),
    (
      Folder { ..sound, rates: "GBP,2026-01-01,1.3" },
      u8(1),
      "rates.csv, line 2: no part or lot is in GBP, so its rates aren't used{spare_hint}",
    ),
    (
      Folder { ..sound, rates: "GBP,2027-01-01,1.3", lots: "A,fan,2026-03-02,1,90,GBP,0,USD" },
      u8(2),
      "there's no supplier named Bera",
    ),
  )
  with_folder(folder, () => {
    expect run_command("f --skip-supplier Bera")
      == CommandResult { exit_code, stderr: "regional-content: {message}\n" }
  })
}

// Nothing is declared. One lot of fans needs two of its parts declared, and the other needs three.
fn fans_and_pumps(fan_lot: Str, pump_lot: Str) -> Folder {
  Folder {
    rules: "fan,60,,,5\npump,60,,,5",
    parts: """
      motor,Alba,20,USD
      blade,Brea,19,USD
      guard,Cora,18,USD
      cord,Duna,17,USD
      housing,Ebro,50,USD
      """,
    lists: "fan,motor,1\nfan,blade,1\nfan,guard,1\nfan,cord,1\npump,housing,1",
    lots: """
      F1,fan,2026-03-02,{fan_lot},USD,0,USD
      F2,fan,2026-04-06,2000,160000,USD,0,USD
      P1,pump,2026-05-04,{pump_lot},USD,0,USD
      """,
  }
}

fn requests_in(ran: CommandResult) -> Text {
  expect (ran.exit_code, ran.stderr) == (0, "")
  ran.stdout.split_text("\n\n")[1].trim_prefix("Declarations to ask for, in order\n")
}

test "a request is weighed by every lot that it rescues, even one that needs less" with scenarios {
  with_folder(fans_and_pumps("1000,90000", "600,60000"), () => {
    expect requests_in(run_command("f")) == """
      request  part     supplier  from        until       lots  duty rescued     in all
      1        motor    Alba      2026-03-02  2026-04-06
      1        blade    Brea      2026-03-02  2026-04-06
      1        guard    Cora      2026-03-02  2026-04-06     2     12,500.00  12,500.00
      2        housing  Ebro      2026-05-04  2026-05-04     1      3,000.00  15,500.00
      """

    expect requests_in(run_command("f --skip-supplier Cora")) == """
      request  part     supplier  from        until       lots  duty rescued     in all
      1        motor    Alba      2026-03-02  2026-04-06
      1        blade    Brea      2026-03-02  2026-04-06
      1        cord     Duna      2026-03-02  2026-04-06     2     12,500.00  12,500.00
      2        housing  Ebro      2026-05-04  2026-05-04     1      3,000.00  15,500.00
      """
  })
}

test "the best request isn't left out for a smaller lot's pair of declarations" with scenarios {
  folder = fans_and_pumps("1000,90000", "1200,120000")
    .with_rows(parts: "seal,Ebro,50,USD", lists: "pump,seal,1")
  with_folder(folder, () => {
    expect requests_in(run_command("f --requests 1")) == """
      request  part   supplier  from        until       lots  duty rescued     in all
      1        motor  Alba      2026-03-02  2026-04-06
      1        blade  Brea      2026-03-02  2026-04-06
      1        guard  Cora      2026-03-02  2026-04-06     2     12,500.00  12,500.00
      """
  })
}

test "of two requests that rescue as much per declaration, the smaller is first" with scenarios {
  with_folder(fans_and_pumps("900,80000", "800,80000"), () => {
    expect requests_in(run_command("f")) == """
      request  part     supplier  from        until       lots  duty rescued     in all
      1        housing  Ebro      2026-05-04  2026-05-04     1      4,000.00   4,000.00
      2        motor    Alba      2026-03-02  2026-04-06
      2        blade    Brea      2026-03-02  2026-04-06
      2        guard    Cora      2026-03-02  2026-04-06     2     12,000.00  16,000.00
      """
  })
}

// A fan's blade is regional, and its motor isn't.
fn blade_and_motor(rules: Str, lots: Str = "A,fan,2026-03-02,100,5000,USD,0,USD") -> Folder {
  Folder {
    rules,
    parts: "blade,Brea,10,USD\nmotor,Alba,30,USD",
    lists: "fan,blade,1\nfan,motor,1",
    declared: "blade,Brea,regional,2026-01-01,2026-12-31",
    lots,
  }
}

const threshold_hint = "(60% is written as 60, and a blank means that the method isn't permitted)"

test "a threshold below 1 is a mistake" with scenarios {
  (rule, message) = each(
    ("0.6,,", "build_down: must be a percentage from 1 to 100"),
    ("60,0,", "build_up: must be a percentage from 1 to 100"),
    ("60,,0.99", "net_cost: must be a percentage from 1 to 100"),
    ("0.625,,", "build_down: must be a number with at most 2 decimal places"),
  )
  with_folder(blade_and_motor("fan,{rule},5"), () => {
    stderr = "regional-content: rules.csv, line 2: {message} {threshold_hint}\n"
    for options in ["", "--csv", "--lot A --allow-unused", "--part blade"] {
      expect run_command("f {options}") == CommandResult { exit_code: 1, stderr }
    }
  })
}

test "so is one of a product with no lots" with scenarios {
  with_folder(fans().with_rows(rules: "kit,0.6,,,5", lists: "kit,blade,2"), () => {
    stderr = "regional-content: rules.csv, line 3: build_down: must be a percentage from 1 to 100 "
      + "{threshold_hint}\n"
    expect run_command("f") == CommandResult { exit_code: 1, stderr }
  })
}

test "a threshold of exactly 1 is fine, and the duty saved may be less" with scenarios {
  (duty_saved, duty) = each(("0.5", "25.00"), ("0", "0.00"))
  with_folder(blade_and_motor("fan,,1,,{duty_saved}"), () => {
    expect run_command("f --csv").stdout.lines()[1]
      == "A,fan,qualifies,build_up,20.00,1.00,950.00,{duty},,"
  })
}

fn warning(count: Str, first: Str) -> Text {
  "regional-content: warning: {count}, with costs of over ten times the sale value. "
    + "Check the rates and sale value of {first}\n"
}

test "rates that are upside down give one warning, though every lot qualifies" with scenarios {
  with_example(() => {
    rates = samples.example_text("rates.csv").replace("0.0550", "18.18").replace("0.0520", "19.23")
    write_file("in/rates.csv", rates)
    expect run_command("in").stdout.contains(" 7  of 7\n")
    for options in ["", "--csv", "--allow-unused"] {
      ran = run_command("in {options}")
      expect (ran.exit_code, ran.stderr) == (0, warning("7 lots are doubtful", "the first, F-101"))
    }

    expect run_command("in --lot P-201").stderr == warning("1 lot is doubtful", "P-201")
    expect run_command("in --part blade").stderr == ""
  })
}

test "so does one unit's sale value, but not in another lot's worksheet" with scenarios {
  with_example(() => {
    write_file("in/lots.csv", samples.example_text("lots.csv").replace("74400.00", "62.00"))
    for options in ["", "--csv", "--lot P-202"] {
      expect run_command("in {options}").stderr == warning("1 lot is doubtful", "P-202")
    }

    expect run_command("in --lot F-103") == CommandResult { stdout: example_worksheet.utf8_lossy() }
  })
}

test "a lot is doubtful from a cent over ten times its sale value, and is judged as ever"
    with scenarios {
  lots = """
    TEN-1,fan,2026-03-02,100,500,USD,1000,USD
    OVER-2,fan,2026-03-02,100,500,USD,1000.01,USD
    OVER-3,fan,2026-02-02,100,50,USD,0,USD
    """
  with_folder(blade_and_motor("fan,,1,,0.5", lots), () => {
    stdout = """
      lot,product,verdict,method,content,needed,margin,duty,tipped_by,shift
      TEN-1,fan,qualifies,build_up,200.00,1.00,995.00,2.50,,
      OVER-2,fan,qualifies,build_up,200.00,1.00,995.00,2.50,,
      OVER-3,fan,qualifies,build_up,2000.00,1.00,999.50,0.25,,

      """
    stderr = warning("2 lots are doubtful", "the first, OVER-2")
    expect run_command("f --csv") == CommandResult { stdout, stderr }
    expect run_command("f --lot TEN-1").stderr == ""
  })
}

test "a doubtful lot's worksheet is as ever" with scenarios {
  lots = "PESO-1,fan,2026-03-02,100,5000,USD,0,USD\nPESO-2,fan,2026-04-06,10,500,USD,0,USD"
  folder = Folder {
    ..blade_and_motor("fan,60,,50,5", lots),
    parts: "blade,Brea,180,MXN\nmotor,Alba,30,USD",
    rates: "MXN,2026-01-01,18.18",
  }

  with_folder(folder, () => {
    ran = run_command("f --lot PESO-2")
    expect (ran.exit_code, ran.stderr) == (0, warning("1 lot is doubtful", "PESO-2"))
    expect ran.stdout.contains("""
      method      content  needed     margin
      build-down   40.00%  60.00%    -100.00
      net cost     99.09%  50.00%  16,212.00
      """)
  })
}

test "there's no warning of a doubtful lot if another has a mistake" with scenarios {
  with_example(() => {
    rows = "A,fan,2026-03-02,9,1,USD,0,USD\nZ,fan,2025-01-01,1,36,USD,0,USD"
    write_file("in/lots.csv", "{samples.lots_header}\n{rows}")
    stderr = "regional-content: lots.csv, line 3: MXN has no rate on or before 2025-01-01\n"
    expect run_command("in {each("", "--csv", "--lot Z")}")
      == CommandResult { exit_code: 1, stderr }
  })
}

test "no doubtful lot's verdict is given without a warning, and no other lot's with one" (_run: u8)
    with scenarios {
  var world = model.any_world(4)
  for edit lot in world.lots { lot.sale.cents = lot.sale.cents / (1 + Sim.below(12)) + 1 }
  doubtful =
    List.filled_by(world.lots.size, lot => lot).filter(lot => world.is_doubtful(world.lots[lot]))
  expected = match doubtful {
    [] => ""
    [only] => warning("1 lot is doubtful", "L{only}")
    [first, ..] => warning("{doubtful.size} lots are doubtful", "the first, L{first}")
  }

  scenarios.run(main, autostart: false, () => {
    for (name, _) in samples.example_files { write_file("f/{name}", world.file(name)) }
    for options in ["", "--csv"] { expect doubts_from("f {options}") == expected }
    for number, lot in world.lots {
      expect doubts_from("f --lot L{number}")
        == if world.is_doubtful(lot) { warning("1 lot is doubtful", "L{number}") } else { "" }
    }
  })
}

// The warnings, apart from those of unused names.
fn doubts_from(command: Str) -> Text {
  ran = run_command("{command} --reach 0 --allow-unused")
  expect ran.exit_code == 0
  ran.stderr.lines().filter(line => not line.contains(".csv")).map(line => "{line}\n").join("")
}

test "a row that costs too much to count is a mistake, even if no lot uses it" with scenarios {
  folder = Folder {
    rules: "fan,60,,,5\nkit,60,,,5",
    part_columns: "part,supplier,price,currency,from,share",
    parts: """
      controller,Laredo,6,USD,,
      controller,Laredo,9000000000000,USD,2027-01-01,0.01
      controller,Juarez,1000000000000,USD,2027-01-01,99.99
      """,
    lists: "fan,controller,1\nkit,box,1000000000\nbox,controller,1000000",
  }

  with_folder(folder, () => {
    stderr =
      "regional-content: rules.csv, line 3: the parts of kit come to more than can be counted\n"
    expect run_command("f --lot A") == CommandResult { exit_code: 1, stderr }
  })
}
