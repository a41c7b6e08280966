// One lot's worksheet, from --lot.
import server/scenarios { CommandResult, run_command, write_file }
import ../folders { Folder }
import ../main { example_worksheet, with_example, with_folder }
import ../samples

test "a lot's worksheet" with scenarios {
  with_example(() => {
    expect run_command("in --lot F-103") == CommandResult { stdout: example_worksheet.utf8_lossy() }
    expect run_command("in --lot F-9")
      == CommandResult { exit_code: 2, stderr: "regional-content: there's no lot named F-9\n" }
  })
}

test "a worksheet shows both roundings of a sale value, so that each test can be followed"
    with scenarios {
  with_example(() => {
    write_file("in/lots.csv", "{samples.lots_header}\nA,pump,2026-03-02,1,1200.01,MXN,0,USD")
    expect run_command("in --lot A").stdout.contains("66.00\nSale value for build-up  66.01\n")
  })
}

test "a worksheet has a line for each row that its lot uses" with scenarios {
  folder = Folder {
    rules: "fan,60,35,,5",
    part_columns: "part,supplier,share,from,price,currency",
    parts: """
      controller,Laredo,,,6.80,USD
      stator,Ningbo,100,,10,USD
      controller,Juarez,33.33,2026-07-01,121,MXN
      controller,Laredo,66.67,2026-07-01,7.21,USD
      """,
    lists: "fan,board,2\nboard,controller,1\nfan,stator,1\nfan,controller,1",
    declared: """
      controller,Laredo,regional,2026-01-01,2026-12-31
      controller,Juarez,regional,2026-01-01,2026-06-30
      """,
    rates: "MXN,2026-01-01,0.055",
    lots: "A,fan,2026-08-10,7,400,USD,50,USD",
  }

  with_folder(folder, () => {
    stdout = """
      Lot         A
      Made        7 of fan, on 2026-08-10
      Verdict     qualifies by build-down
      Amounts in  USD

      part        supplier           cost  counts as
      controller  Laredo (66.67%)  100.94  regional
      controller  Juarez (33.33%)   46.59  foreign: no declaration for this date
      stator      Ningbo            70.00  foreign: no declaration

      Foreign parts   116.59
      Regional parts  100.94
      Own costs        50.00
      Sale value      400.00

      method      content  needed  margin
      build-down   70.85%  60.00%   43.41
      build-up     25.23%  35.00%  -39.06

      shift                 changes up to 50.00%
      MXN up                none
      MXN down              none
      foreign prices up     fails at 37.24%
      foreign prices down   none
      regional prices up    none
      regional prices down  none
      sale price up         none
      sale price down       fails at 27.14%, qualifies by build-up at 27.90%
      own costs up          none
      own costs down        none

      """
    expect run_command("f --lot A") == CommandResult { stdout }
  })
}
