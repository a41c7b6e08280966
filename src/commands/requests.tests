// The declarations that the report says to ask for.
import server/scenarios { CommandResult, run_command, write_file }
import ../folders { Folder }
import ../main { with_example, with_folder }
import ../samples

test "--requests limits the plan" with scenarios {
  with_example(() => {
    printed = run_command("in --requests 1").stdout
    expect printed.contains("controller") and not printed.contains("housing")
    expect not run_command("in --requests 0").stdout.contains("Declarations to ask for")
  })
}

test "parts that cost the same are asked for in the order of parts.csv" with scenarios {
  folder = Folder {
    parts: "d,Ohio,10,USD\nc,Ohio,10,USD\nb,Ohio,10,USD\na,Ohio,10,USD",
    lists: "fan,a,1\nfan,b,1\nfan,c,1\nfan,d,1",
    lots: "A,fan,2026-03-02,100,6000,USD,0,USD\nB,fan,2026-04-06,10,400,USD,0,USD",
  }

  with_folder(folder, () => {
    stdout = """
      Lots that qualify                   0  of 2
      Duty saved                       0.00  USD
      Duty lost                      320.00  USD
      Lost for want of declarations  320.00  USD

      Declarations to ask for, in order
      request  part  supplier  from        until       lots  duty rescued  in all
      1        d     Ohio      2026-03-02  2026-04-06
      1        c     Ohio      2026-03-02  2026-04-06     1        300.00  300.00
      2        b     Ohio      2026-04-06  2026-04-06     1         20.00  320.00

      Failing lots, with the most duty first
      lot  product  closest method  content  needed     margin  duty lost  qualifies with
      A    fan      build-down       33.33%  60.00%  -1,600.00     300.00  foreign prices down 40.00%, by build-down
      B    fan      build-down        0.00%  60.00%    -240.00      20.00  no shift up to 50.00%

      """
    expect run_command("f") == CommandResult { stdout }
  })
}

test "a request leaves out the days that its supplier has declared foreign" with scenarios {
  with_example(() => {
    row = "controller,Laredo Circuits,foreign,2026-09-01,2026-10-31"
    write_file("in/declarations.csv", "{samples.example_text("declarations.csv")}{row}\n")
    expect run_command("in").stdout.lines()[6..11].join("\n") == """
      request  part        supplier            from        until       lots  duty rescued    in all
      1        controller  Laredo Circuits     2026-08-10  2026-08-31
      1        controller  Laredo Circuits     2026-11-01  2026-11-16     1      4,230.00  4,230.00
      2        housing     Fundicion Saltillo  2026-10-05  2026-11-16     1      1,230.00  5,460.00
      3        bearing     Lager Werke         2026-10-05  2026-10-05     1      1,860.00  7,320.00
      """
  })
}

test "one part from one supplier is one request, across all its sets" with scenarios {
  folder = Folder {
    rules: "fan,60,,,5",
    part_columns: "part,supplier,price,currency,from,share",
    parts: """
      stator,Ningbo,10,USD,,
      controller,Laredo,6,USD,,
      controller,Laredo,8,USD,2026-07-01,
      controller,Juarez,9,USD,2026-10-01,40
      controller,Laredo,8,USD,2026-10-01,60
      """,
    lists: "fan,stator,1\nfan,controller,1",
    declared: "stator,Ningbo,foreign,2026-01-01,2026-12-31",
    lots: """
      A,fan,2026-03-02,100,3000,USD,0,USD
      B,fan,2026-08-10,100,3000,USD,0,USD
      C,fan,2026-11-16,50,1300,USD,0,USD
      """,
  }

  with_folder(folder, () => {
    stdout = """
      Lots that qualify                   0  of 3
      Duty saved                       0.00  USD
      Duty lost                      365.00  USD
      Lost for want of declarations  365.00  USD

      Declarations to ask for, in order
      request  part        supplier  from        until       lots  duty rescued  in all
      1        controller  Laredo    2026-03-02  2026-11-16     2        300.00  300.00
      2        controller  Juarez    2026-11-16  2026-11-16     1         65.00  365.00

      Failing lots, with the most duty first
      lot  product  closest method  content  needed   margin  duty lost  qualifies with
      A    fan      build-down       46.66%  60.00%  -400.00     150.00  foreign prices down 25.00%, by build-down
      B    fan      build-down       40.00%  60.00%  -600.00     150.00  foreign prices down 33.34%, by build-down
      C    fan      build-down       29.23%  60.00%  -400.00      65.00  foreign prices down 43.48%, by build-down

      """
    expect run_command("f") == CommandResult { stdout }
  })
}

// Nothing is declared. One lot of fans needs two of its parts declared, and the other needs three.
fn fans_and_pumps(fan_lot: Str, pump_lot: Str) -> Folder {
  Folder {
    rules: "fan,60,,,5\npump,60,,,5",
    parts: """
      motor,Alba,20,USD
      blade,Brea,19,USD
      guard,Cora,18,USD
      cord,Duna,17,USD
      housing,Ebro,50,USD
      """,
    lists: "fan,motor,1\nfan,blade,1\nfan,guard,1\nfan,cord,1\npump,housing,1",
    lots: """
      F1,fan,2026-03-02,{fan_lot},USD,0,USD
      F2,fan,2026-04-06,2000,160000,USD,0,USD
      P1,pump,2026-05-04,{pump_lot},USD,0,USD
      """,
  }
}

fn requests_in(ran: CommandResult) -> Text {
  expect (ran.exit_code, ran.stderr) == (0, "")
  ran.stdout.split_text("\n\n")[1].trim_prefix("Declarations to ask for, in order\n")
}

test "a request is weighed by every lot that it rescues, even one that needs less" with scenarios {
  with_folder(fans_and_pumps("1000,90000", "600,60000"), () => {
    expect requests_in(run_command("f")) == """
      request  part     supplier  from        until       lots  duty rescued     in all
      1        motor    Alba      2026-03-02  2026-04-06
      1        blade    Brea      2026-03-02  2026-04-06
      1        guard    Cora      2026-03-02  2026-04-06     2     12,500.00  12,500.00
      2        housing  Ebro      2026-05-04  2026-05-04     1      3,000.00  15,500.00
      """

    expect requests_in(run_command("f --skip-supplier Cora")) == """
      request  part     supplier  from        until       lots  duty rescued     in all
      1        motor    Alba      2026-03-02  2026-04-06
      1        blade    Brea      2026-03-02  2026-04-06
      1        cord     Duna      2026-03-02  2026-04-06     2     12,500.00  12,500.00
      2        housing  Ebro      2026-05-04  2026-05-04     1      3,000.00  15,500.00
      """
  })
}

test "the best request isn't left out for a smaller lot's pair of declarations" with scenarios {
  folder = fans_and_pumps("1000,90000", "1200,120000")
    .with_rows(parts: "seal,Ebro,50,USD", lists: "pump,seal,1")
  with_folder(folder, () => {
    expect requests_in(run_command("f --requests 1")) == """
      request  part   supplier  from        until       lots  duty rescued     in all
      1        motor  Alba      2026-03-02  2026-04-06
      1        blade  Brea      2026-03-02  2026-04-06
      1        guard  Cora      2026-03-02  2026-04-06     2     12,500.00  12,500.00
      """
  })
}

test "of two requests that rescue as much per declaration, the smaller is first" with scenarios {
  with_folder(fans_and_pumps("900,80000", "800,80000"), () => {
    expect requests_in(run_command("f")) == """
      request  part     supplier  from        until       lots  duty rescued     in all
      1        housing  Ebro      2026-05-04  2026-05-04     1      4,000.00   4,000.00
      2        motor    Alba      2026-03-02  2026-04-06
      2        blade    Brea      2026-03-02  2026-04-06
      2        guard    Cora      2026-03-02  2026-04-06     2     12,000.00  16,000.00
      """
  })
}

// The motor is declared foreign in June, when one of the three lots is made.
fn foreign_in_june() -> Folder {
  Folder {
    parts: "motor,Alba,30,USD\nblade,Brea,20,USD",
    lists: "fan,motor,1\nfan,blade,1",
    declared: "motor,Alba,foreign,2026-06-01,2026-06-30",
    lots: """
      A,fan,2026-03-02,100,6000,USD,0,USD
      B,fan,2026-06-15,100,6000,USD,0,USD
      C,fan,2026-11-16,50,2000,USD,0,USD
      """,
  }
}

test "a lot from the days that are declared foreign isn't rescued, or asked about" with scenarios {
  with_folder(foreign_in_june(), () => {
    stdout = """
      Lots that qualify                   0  of 3
      Duty saved                       0.00  USD
      Duty lost                      700.00  USD
      Lost for want of declarations  400.00  USD

      Declarations to ask for, in order
      request  part   supplier  from        until       lots  duty rescued  in all
      1        motor  Alba      2026-03-02  2026-05-31
      1        motor  Alba      2026-07-01  2026-11-16     1        300.00  300.00
      2        blade  Brea      2026-11-16  2026-11-16     1        100.00  400.00

      Failing lots, with the most duty first
      lot  product  closest method  content  needed     margin  duty lost  qualifies with
      A    fan      build-down       16.66%  60.00%  -2,600.00     300.00  no shift up to 50.00%
      B    fan      build-down       16.66%  60.00%  -2,600.00     300.00  no shift up to 50.00%
      C    fan      build-down      -25.00%  60.00%  -1,700.00     100.00  no shift up to 50.00%

      """
    expect run_command("f") == CommandResult { stdout }
  })
}

test "--requests 0 still says how much is lost for want of declarations" with scenarios {
  with_folder(foreign_in_june(), () => {
    stdout = """
      Lots that qualify                   0  of 3
      Duty saved                       0.00  USD
      Duty lost                      700.00  USD
      Lost for want of declarations  400.00  USD

      Failing lots, with the most duty first
      lot  product  closest method  content  needed     margin  duty lost  qualifies with
      A    fan      build-down       16.66%  60.00%  -2,600.00     300.00  no shift up to 50.00%
      B    fan      build-down       16.66%  60.00%  -2,600.00     300.00  no shift up to 50.00%
      C    fan      build-down      -25.00%  60.00%  -1,700.00     100.00  no shift up to 50.00%

      """
    expect run_command("f --requests 0") == CommandResult { stdout }
  })
}

test "a request may have parts from either side of a product's 64th" with scenarios {
  dear = Map.of_pairs([(2, 9), (64, 8), (65, 7), (70, 6)])
  var parts = "", lists = ""
  for part in 1..=70 {
    parts.add("p{part},s{part % 3},{dear.get(part) else 1},USD\n")
    lists.add("car,p{part},1\n")
  }

  folder = Folder {
    rules: "car,60,,,5",
    parts,
    lists,
    lots: """
      A,car,2026-03-02,100,19000,USD,0,USD
      B,car,2026-04-06,10,1700,USD,0,USD
      """,
  }

  with_folder(folder, () => {
    stdout = """
      Lots that qualify                     0  of 2
      Duty saved                         0.00  USD
      Duty lost                      1,035.00  USD
      Lost for want of declarations  1,035.00  USD

      Declarations to ask for, in order
      request  part  supplier  from        until       lots  duty rescued    in all
      1        p2    s2        2026-03-02  2026-04-06
      1        p64   s1        2026-03-02  2026-04-06
      1        p65   s2        2026-03-02  2026-04-06     1        950.00    950.00
      2        p70   s1        2026-04-06  2026-04-06     1         85.00  1,035.00

      Failing lots, with the most duty first
      lot  product  closest method  content  needed     margin  duty lost  qualifies with
      A    car      build-down       49.47%  60.00%  -2,000.00     950.00  foreign prices down 20.84%, by build-down
      B    car      build-down       43.52%  60.00%    -280.00      85.00  foreign prices down 29.17%, by build-down

      """
    expect run_command("f") == CommandResult { stdout }
  })
}
