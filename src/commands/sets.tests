// Parts whose prices and suppliers change.
import server/scenarios { CommandResult, run_command, write_file }
import ../folders { Folder }
import ../main { example_worksheet, with_example, with_folder }
import ../samples

test "a lot uses the set for its date, and needs no other set's rates" with scenarios {
  folder = Folder {
    rules: "fan,,,54.5,5",
    part_columns: "part,supplier,price,currency,from",
    parts: """
      controller,Shenzhen,100,CNY,2026-10-01
      stator,Ningbo,10,USD,
      controller,Laredo,6.80,USD,
      controller,Laredo,7.20,USD,2026-07-01
      """,
    lists: "fan,stator,1\nfan,controller,1",
    declared: """
      controller,Laredo,regional,2026-01-01,2026-12-31
      stator,Ningbo,foreign,2026-01-01,2026-12-31
      """,
    rates: "CNY,2026-10-01,0.05",
    lots: """
      A,fan,2026-06-30,100,3000,USD,500,USD
      B,fan,2026-07-01,100,3000,USD,500,USD
      C,fan,2026-09-30,100,3000,USD,500,USD
      D,fan,2026-10-01,100,3600,USD,500,USD
      """,
  }

  with_folder(folder, () => {
    stdout = """
      lot,product,verdict,method,content,needed,margin,duty,tipped_by,shift
      A,fan,fails,net_cost,54.12,54.50,-8.10,150.00,foreign prices,-1.49
      B,fan,qualifies,net_cost,54.95,54.50,10.10,150.00,foreign prices,1.86
      C,fan,qualifies,net_cost,54.95,54.50,10.10,150.00,foreign prices,1.86
      D,fan,fails,net_cost,25.00,54.50,-590.00,180.00,,

      """
    expect run_command("f --csv") == CommandResult { stdout }
  })
}

test "a declaration outlasts a change of price, currency or share" with scenarios {
  folder = Folder {
    rules: "pump,,40,,2.5",
    part_columns: "part,supplier,price,currency,from,share",
    parts: """
      housing,Saltillo,200,MXN,2026-01-01,75
      housing,Ningbo,8,USD,2026-01-01,25
      housing,Ningbo,8,USD,2026-05-01,
      housing,Saltillo,12,USD,2026-09-01,
      """,
    lists: "pump,housing,1",
    declared: "housing,Saltillo,regional,2026-01-01,2026-12-31",
    rates: "MXN,2026-01-01,0.05",
    lots: """
      A,pump,2026-04-30,100,1800,USD,0,USD
      B,pump,2026-05-01,100,1800,USD,0,USD
      C,pump,2026-09-01,100,2500,USD,0,USD
      """,
  }

  with_folder(folder, () => {
    stdout = """
      lot,product,verdict,method,content,needed,margin,duty,tipped_by,shift
      A,pump,qualifies,build_up,41.66,40.00,30.00,45.00,MXN,-4.01
      B,pump,fails,build_up,0.00,40.00,-720.00,45.00,,
      C,pump,qualifies,build_up,48.00,40.00,200.00,62.50,regional prices,-16.67

      """
    expect run_command("f --csv") == CommandResult { stdout }
  })
}

test "a new price or supplier from October leaves September's lot as it was" with scenarios {
  with_example(() => {
    earlier = samples.example_text("parts.csv").lines()[1..].map(row => "{row},\n").join("")
    october = "controller,{each("Laredo Circuits", "Shenzhen Link")},7.20,USD,2026-10-01"
    write_file("in/parts.csv", "part,supplier,price,currency,from\n{earlier}{october}")
    expect run_command("in --lot F-103") == CommandResult { stdout: example_worksheet.utf8_lossy() }
  })
}

test "a set with a mistake stops the run, even if no lot uses it" with scenarios {
  (part_columns, parts, message) = each(
    (
      "part,supplier,price,currency,from,share",
      """
        controller,Laredo,6,USD,,
        controller,Laredo,6,USD,2027-01-01,66.66
        controller,Juarez,7,USD,2027-01-01,33.33
        """,
      "the shares of controller from 2027-01-01 add up to 99.99, not 100",
    ),
    (
      "part,supplier,price,currency,share",
      "controller,Laredo,6,USD,50\ncontroller,Laredo,7,USD,50",
      "the shares of controller name Laredo twice",
    ),
  )
  with_folder(Folder { part_columns, parts }, () => {
    expect run_command("f {each("", "--csv", "--lot A")}")
      == CommandResult { exit_code: 1, stderr: "regional-content: parts.csv, line 3: {message}\n" }
  })
}

test "a lot from before a part's first set is a mistake, unless --lot names another"
    with scenarios {
  folder = Folder {
    part_columns: "part,supplier,price,currency,from",
    parts: """
      stator,Ningbo,10,USD,2026-01-01
      controller,Laredo,6,USD,2026-03-03
      stator,Ningbo,11,USD,2026-07-01
      spare,Ohio,1,USD,2027-01-01
      """,
    lists: "fan,stator,1\nfan,board,1\nboard,controller,1",
    lots: "A,fan,2026-03-02,100,3000,USD,0,USD\nB,fan,2026-03-03,100,3000,USD,0,USD",
  }

  with_folder(folder, () => {
    stderr = "regional-content: lots.csv, line 2: controller has no price on or before 2026-03-02\n"
    expect run_command("f {each("", "--csv", "--lot A")}") == CommandResult { exit_code: 1, stderr }
    expect run_command("f --lot B").stdout.contains("Foreign parts   1,600.00")
  })
}

// The motor has three sets. The second is in CNY, whose first rate comes a month late.
fn three_motor_prices(lots: Str) -> Folder {
  Folder {
    rules: "fan,60,,,5\npump,60,,,5",
    part_columns: "part,supplier,price,currency,from",
    parts: """
      motor,Alba,20,USD,2026-01-01
      motor,Ningbo,100,CNY,2026-04-01
      motor,Alba,26,USD,2026-07-01
      """,
    lists: "fan,motor,1\npump,motor,2",
    rates: "CNY,2026-05-01,0.14",
    lots,
  }
}

test "products that share a part each use the sets of their own lots' dates" with scenarios {
  lots = """
    A,fan,2026-03-31,100,6000,USD,0,USD
    B,pump,2026-05-01,100,8000,USD,0,USD
    C,fan,2026-07-01,100,6000,USD,0,USD
    """
  with_folder(three_motor_prices(lots), () => {
    stdout = """
      lot,product,verdict,method,content,needed,margin,duty,tipped_by,shift
      A,fan,qualifies,build_down,66.66,60.00,400.00,300.00,sale price,-16.67
      B,pump,qualifies,build_down,65.00,60.00,400.00,400.00,sale price,-12.51
      C,fan,fails,build_down,56.66,60.00,-200.00,300.00,foreign prices,-7.70

      """
    expect run_command("f --csv") == CommandResult { stdout }
  })
}

test "a worksheet uses its own lot's set, though other lots lack a price or a rate" with scenarios {
  lots = """
    A,fan,2025-12-31,100,6000,USD,0,USD
    B,fan,2026-04-30,100,6000,USD,0,USD
    C,fan,2026-07-01,100,6000,USD,0,USD
    """
  with_folder(three_motor_prices(lots), () => {
    stdout = """
      Lot         C
      Made        100 of fan, on 2026-07-01
      Verdict     fails
      Amounts in  USD

      part   supplier      cost  counts as
      motor  Alba      2,600.00  foreign: no declaration

      Foreign parts   2,600.00
      Regional parts      0.00
      Own costs           0.00
      Sale value      6,000.00

      method      content  needed   margin
      build-down   56.66%  60.00%  -200.00

      shift                changes up to 50.00%
      foreign prices up    none
      foreign prices down  qualifies by build-down at 7.70%
      sale price up        qualifies by build-down at 8.34%
      sale price down      none

      """
    expect run_command("f --lot C") == CommandResult { stdout }
  })
}
