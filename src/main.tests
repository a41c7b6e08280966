// These tests run the real main on a simulated machine. So do those in commands/, which has a file
// for each subject.
import server/scenarios { CommandResult, run_command, write_file }
import ./folders { Folder }
import ./samples

const example_report: [u8] = embed "../test/example.out"
pub const example_worksheet: [u8] = embed "../test/worksheet.out"

// Starts with the example's files in the folder `in`.
pub fn with_example(scene: fn()) {
  files = samples.example_files.map(((name, bytes)) => ("in/{name}", bytes))
  scenarios.run(
    main,
    autostart: false,
    files: files.map(((path, bytes)) => (path[..], bytes)),
    scene,
  )
}

// Starts with these files in the folder `f`.
pub fn with_folder(folder: Folder, scene: fn()) { with_files(name => folder.file(name), scene) }

// The same, with the text that `file` gives for each name.
pub fn with_files(file: fn(Str) -> Text, scene: fn()) {
  scenarios.run(main, autostart: false, () => {
    for (name, _) in samples.example_files { write_file("f/{name}", file(name)) }
    scene()
  })
}

// One lot of fans, whose motors have a foreign stator.
pub fn fans() -> Folder {
  Folder {
    parts: "stator,Ningbo,100,CNY\nwire,Cobre,4,USD\nblade,Juarez,6,USD",
    lists: "motor,stator,1\nmotor,wire,1\nfan,motor,1\nfan,blade,1",
    declared: """
      stator,Ningbo,foreign,2026-01-01,2026-12-31
      wire,Cobre,regional,2026-01-01,2026-12-31
      blade,Juarez,regional,2026-01-01,2026-12-31
      """,
    rates: "CNY,2026-01-01,0.13\nCNY,2026-07-01,0.15",
    lots: "A,fan,2026-09-01,100,3500,USD,500,USD",
  }
}

pub const fan_results = """
  lot,product,verdict,method,content,needed,margin,duty,tipped_by,shift
  A,fan,fails,build_down,57.14,60.00,-100.00,175.00,CNY,-6.67

  """

// A fan's blade is regional, and its motor isn't.
pub fn blade_and_motor(rules: Str, lots: Str = "A,fan,2026-03-02,100,5000,USD,0,USD") -> Folder {
  Folder {
    rules,
    parts: "blade,Brea,10,USD\nmotor,Alba,30,USD",
    lists: "fan,blade,1\nfan,motor,1",
    declared: "blade,Brea,regional,2026-01-01,2026-12-31",
    lots,
  }
}

pub const spare_hint = " (if it's a spare, use --allow-unused)"

// What's said of the fans' folder if GBP is added to its rates.
pub const pounds = "rates.csv, line 4: no part or lot is in GBP, so its rates aren't used"

test "the example's report" with scenarios {
  with_example(() => {
    expect run_command("in") == CommandResult { stdout: example_report.utf8_lossy() }
  })
}

test "a factory with no lots" with scenarios {
  with_example(() => {
    write_file("in/lots.csv", samples.lots_header)
    expect run_command("in").stdout == """
      Lots that qualify                 0  of 0
      Duty saved                     0.00  USD
      Duty lost                      0.00  USD
      Lost for want of declarations  0.00  USD

      """
  })
}

test "a file may end with no line feed, or with a blank line" with scenarios {
  ending = each("", "\n\n")
  with_files(
    name => "{fans().file(name).trim_end()}{ending}",
    () => {
      expect run_command("f --csv") == CommandResult { stdout: fan_results }
    },
  )
}

test "--reach limits the shifts" with scenarios {
  with_example(() => {
    printed = run_command("in --reach 2.5").stdout
    expect printed.contains("sale price down 1.81%")
    expect printed.count("no shift up to 2.50%") == 6
    expect run_command("in --reach 100").exit_code == 2
  })
}

test "--csv has a row for each lot, and defuses formulas" with scenarios {
  with_example(() => {
    write_file(
      "in/lots.csv",
      """
        {samples.lots_header}
        F-102,fan,2026-08-10,2500,90000.00,USD,187500.00,MXN
        =1+1,fan,2026-03-02,2000,72000.00,USD,150000.00,MXN
        """,
    )
    expect run_command("in --csv").stdout == """
      lot,product,verdict,method,content,needed,margin,duty,tipped_by,shift
      F-102,fan,fails,net_cost,37.65,50.00,-8945.00,4230.00,foreign prices,-20.31
      "'=1+1",fan,qualifies,net_cost,62.54,50.00,7352.00,3384.00,,

      """
    expect run_command("in --csv --lot F-102").exit_code == 2
  })
}

test "--currency names the home currency, and the dollar then shifts like any other"
    with scenarios {
  folder = Folder {
    rules: "fan,60,,50,5",
    parts: "blade,Juarez,180,MXN\nmotor,Ohio,20,USD",
    lists: "fan,blade,1\nfan,motor,1",
    declared: """
      blade,Juarez,regional,2026-01-01,2026-12-31
      motor,Ohio,foreign,2026-01-01,2026-12-31
      """,
    rates: "USD,2026-01-01,18\nUSD,2026-07-01,20",
    lots: """
      A,fan,2026-03-02,100,5200,USD,9000,MXN
      B,fan,2026-03-02,100,7000,USD,9000,MXN
      C,fan,2026-08-03,100,95000,MXN,9000,MXN
      """,
  }

  with_folder(folder, () => {
    stdout = """
      Lots that qualify                      2  of 3
      Duty saved                     10,980.00  MXN
      Duty lost                       4,750.00  MXN
      Lost for want of declarations       0.00  MXN

      Qualifying lots, with the easiest to fail first
      lot  product  method      content  needed     margin  duty saved  fails with
      A    fan      build-down   61.53%  60.00%   1,440.00    4,680.00  sale price down 3.85%
      B    fan      build-down   71.42%  60.00%  14,400.00    6,300.00  no shift up to 10.00%

      Failing lots, with the most duty first
      lot  product  closest method  content  needed     margin  duty lost  qualifies with
      C    fan      build-down       57.89%  60.00%  -2,000.00   4,750.00  USD down 5.00%, by build-down

      """
    expect run_command("f --currency MXN --reach 10") == CommandResult { stdout }
  })
}
