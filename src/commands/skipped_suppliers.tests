// Leaving suppliers out of the requests, with --skip-supplier.
import server/scenarios { CommandResult, run_command }
import ../folders { Folder }
import ../main { spare_hint, with_folder }

// Each product has one part. Alba has given up the coil to Brea, and will give up the dome to Duna.
fn five_products() -> Folder {
  Folder {
    rules: """
      fan,60,,,5
      pump,60,,,5
      lamp,60,,,5
      horn,60,,,5
      bell,60,,,5
      """,
    part_columns: "part,supplier,price,currency,from",
    parts: """
      motor,Alba,50,USD,
      valve,Brea,50,USD,
      shade,"Cora, S.A.",50,USD,
      coil,Alba,50,USD,
      coil,Brea,55,USD,2026-07-01
      dome,Alba,50,USD,
      dome,Duna,50,USD,2027-01-01
      """,
    lists: """
      fan,motor,1
      pump,valve,1
      lamp,shade,1
      horn,coil,1
      bell,dome,1
      """,
    declared: "dome,Alba,regional,2026-01-01,2026-12-31",
    lots: """
      F1,fan,2026-03-02,500,50000,USD,5000,USD
      H1,horn,2026-04-06,400,40000,USD,4000,USD
      P1,pump,2026-05-04,300,30000,USD,3000,USD
      L1,lamp,2026-06-01,200,20000,USD,2000,USD
      H2,horn,2026-08-03,100,10000,USD,1000,USD
      B1,bell,2026-09-07,60,6000,USD,600,USD
      """,
  }
}

// The report on those, with one table of requests or none.
fn report_with(requests: [Text]) -> CommandResult {
  totals = """
    Lots that qualify                     1  of 6
    Duty saved                       300.00  USD
    Duty lost                      7,500.00  USD
    Lost for want of declarations  7,500.00  USD
    """
  lots = """
    Qualifying lots, with the easiest to fail first
    lot  product  method      content  needed    margin  duty saved  fails with
    B1   bell     build-down  100.00%  60.00%  2,400.00      300.00  no shift up to 50.00%

    Failing lots, with the most duty first
    lot  product  closest method  content  needed     margin  duty lost  qualifies with
    F1   fan      build-down       50.00%  60.00%  -5,000.00   2,500.00  foreign prices down 20.00%, by build-down
    H1   horn     build-down       50.00%  60.00%  -4,000.00   2,000.00  foreign prices down 20.00%, by build-down
    P1   pump     build-down       50.00%  60.00%  -3,000.00   1,500.00  foreign prices down 20.00%, by build-down
    L1   lamp     build-down       50.00%  60.00%  -2,000.00   1,000.00  foreign prices down 20.00%, by build-down
    H2   horn     build-down       45.00%  60.00%  -1,500.00     500.00  foreign prices down 27.28%, by build-down

    """
  CommandResult { stdout: ([totals] + requests + [lots]).join("\n\n") }
}

test "a skipped supplier isn't asked, but the next supplier of its part is" with scenarios {
  requests = """
    Declarations to ask for, in order
    request  part   supplier    from        until       lots  duty rescued    in all
    1        valve  Brea        2026-05-04  2026-05-04     1      1,500.00  1,500.00
    2        shade  Cora, S.A.  2026-06-01  2026-06-01     1      1,000.00  2,500.00
    3        coil   Brea        2026-08-03  2026-08-03     1        500.00  3,000.00
    """
  with_folder(five_products(), () => {
    expect run_command("f --skip-supplier Alba") == report_with([requests])
  })
}

test "a skipped supplier takes up no place in --requests" with scenarios {
  requests = """
    Declarations to ask for, in order
    request  part   supplier  from        until       lots  duty rescued    in all
    1        valve  Brea      2026-05-04  2026-05-04     1      1,500.00  1,500.00
    """
  with_folder(five_products(), () => {
    expect run_command("f --skip-supplier Alba --requests 1") == report_with([requests])
  })
}

test "several suppliers may be skipped, and one twice" with scenarios {
  requests = """
    Declarations to ask for, in order
    request  part   supplier  from        until       lots  duty rescued    in all
    1        motor  Alba      2026-03-02  2026-03-02     1      2,500.00  2,500.00
    2        coil   Alba      2026-04-06  2026-04-06     1      2,000.00  4,500.00
    """
  with_folder(five_products(), () => {
    expect run_command("f --skip-supplier Brea --skip-supplier 'Cora, S.A.' --skip-supplier Brea")
      == report_with([requests])
  })
}

test "skipping a supplier whom no lot uses changes nothing" with scenarios {
  requests = """
    Declarations to ask for, in order
    request  part   supplier    from        until       lots  duty rescued    in all
    1        motor  Alba        2026-03-02  2026-03-02     1      2,500.00  2,500.00
    2        coil   Alba        2026-04-06  2026-04-06     1      2,000.00  4,500.00
    3        valve  Brea        2026-05-04  2026-05-04     1      1,500.00  6,000.00
    4        shade  Cora, S.A.  2026-06-01  2026-06-01     1      1,000.00  7,000.00
    5        coil   Brea        2026-08-03  2026-08-03     1        500.00  7,500.00
    """
  with_folder(five_products(), () => {
    expect run_command("f {each("", "--skip-supplier Duna")}") == report_with([requests])
  })
}

test "with nobody left to ask, there's no table of requests" with scenarios {
  with_folder(five_products(), () => {
    expect run_command("f --skip-supplier Alba --skip-supplier Brea --skip-supplier 'Cora, S.A.'")
      == report_with([])
  })
}

test "a lot that a skipped supplier would rescue alone is rescued by the others together"
    with scenarios {
  folder = Folder {
    part_columns: "part,supplier,price,currency,share",
    parts: """
      controller,Alba,15,USD,80
      controller,Brea,15,USD,20
      blade,Cora,5,USD,
      """,
    lists: "fan,controller,1\nfan,blade,1",
    lots: "A,fan,2026-03-02,100,3000,USD,0,USD\nB,fan,2026-04-06,100,2000,USD,0,USD",
  }

  // B can't do without Alba.
  with_folder(folder, () => {
    expect run_command("f --skip-supplier Alba").stdout.contains("""
      Lost for want of declarations  250.00  USD

      Declarations to ask for, in order
      request  part        supplier  from        until       lots  duty rescued  in all
      1        controller  Brea      2026-03-02  2026-03-02
      1        blade       Cora      2026-03-02  2026-03-02     1        150.00  150.00

      Failing lots
      """)
  })
}

test "--skip-supplier leaves --csv, --lot and --part as they are" with scenarios {
  with_folder(five_products(), () => {
    stdout = """
      lot,product,verdict,method,content,needed,margin,duty,tipped_by,shift
      F1,fan,fails,build_down,50.00,60.00,-5000.00,2500.00,foreign prices,-20.00
      H1,horn,fails,build_down,50.00,60.00,-4000.00,2000.00,foreign prices,-20.00
      P1,pump,fails,build_down,50.00,60.00,-3000.00,1500.00,foreign prices,-20.00
      L1,lamp,fails,build_down,50.00,60.00,-2000.00,1000.00,foreign prices,-20.00
      H2,horn,fails,build_down,45.00,60.00,-1500.00,500.00,foreign prices,-27.28
      B1,bell,qualifies,build_down,100.00,60.00,2400.00,300.00,,

      """
    expect run_command("f --csv --skip-supplier Alba") == CommandResult { stdout }

    for option in ["--lot F1", "--lot B1", "--part coil"] {
      expect run_command("f {option} --skip-supplier Alba")
        == CommandResult { stdout: run_command("f {option}").stdout }
    }
  })
}

test "a skipped name has to be exactly a supplier's" with scenarios {
  with_folder(five_products(), () => {
    option = each("", "--csv", "--lot F1", "--part coil", "--lot Z", "--part nut")
    for name in ["Bera", "alba", " Alba", "Cora", "motor"] {
      stderr = "regional-content: there's no supplier named {name}\n"
      expect run_command(
        "f {option} --skip-supplier Alba --skip-supplier '{name}' --skip-supplier Z"
      ) == CommandResult { exit_code: 2, stderr }
    }
  })
}

test "an unknown supplier comes after the mistakes found in reading, and before a lot's"
    with scenarios {
  sound = five_products()
  (folder, exit_code, message) = each(
    (
      Folder { ..sound, lots: sound.lots.replace("lamp", "lmap") },
      u8(1),
      "lots.csv, line 5: lmap has no rule",
    ),
    (
      Folder { ..sound, rates: "GBP,2026-01-01,1.3" },
      u8(1),
      "rates.csv, line 2: no part or lot is in GBP, so its rates aren't used{spare_hint}",
    ),
    (
      Folder { ..sound, rates: "GBP,2027-01-01,1.3", lots: "A,fan,2026-03-02,1,90,GBP,0,USD" },
      u8(2),
      "there's no supplier named Bera",
    ),
  )
  with_folder(folder, () => {
    expect run_command("f --skip-supplier Bera")
      == CommandResult { exit_code, stderr: "regional-content: {message}\n" }
  })
}
