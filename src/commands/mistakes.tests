// Mistakes in the files, which stop the run.
import server/scenarios { CommandResult, read_file, run_command, write_file }
import ../folders { Folder }
import ../main { with_example, with_folder }
import ../samples

test "a missing file is named" with scenarios {
  with_example(() => {
    stderr = "regional-content: \"out/rates.csv\": no such file or folder\n"
    expect run_command("out") == CommandResult { exit_code: 2, stderr }
  })
}

test "a mistake in the last lot leaves no report" with scenarios {
  with_example(() => {
    lots = samples.example_text("lots.csv")
    write_file("in/lots.csv", "{lots}Z,fan,2025-01-01,1,36,USD,0,USD\n")
    stderr = "regional-content: lots.csv, line 9: MXN has no rate on or before 2025-01-01\n"
    expect run_command("in") == CommandResult { exit_code: 1, stderr }
  })
}

test "a mistake that the quick reader meets is pointed out" with scenarios {
  (row, message) = each(
    ("F-101,fan,2026-03-02,1,36,USD,0,USD", "the lot F-101 is listed twice"),
    ("Z,motor,2026-03-02,1,36,USD,0,USD", "motor has no rule"),
    ("Z,fan,2026-03-02,1,0,USD,0,USD", "sale_value: must be above 0"),
    ("Z,fan,2026-03-02,1,36,USD,0,YEN", "the currency YEN has no exchange rate"),
  )
  with_example(() => {
    write_file("in/lots.csv", "{samples.example_text("lots.csv")}{row}\n")
    stderr = "regional-content: lots.csv, line 9: {message}\n"
    expect run_command("in --csv") == CommandResult { exit_code: 1, stderr }
  })
}

test "a misspelled supplier can't hide a declaration that a part is foreign" with scenarios {
  with_example(() => {
    row = "blade,Plasticos Juares,foreign,2026-01-01,2026-12-31"
    write_file("in/declarations.csv", "{samples.example_text("declarations.csv")}{row}\n")
    stderr =
      "regional-content: declarations.csv, line 10: no part is bought from Plasticos Juares\n"
    expect run_command("in") == CommandResult { exit_code: 1, stderr }
  })
}

test "rates for another home currency are refused" with scenarios {
  with_example(() => {
    stderr =
      "regional-content: rates.csv, line 2: MXN is the home currency, so its rate has to be 1\n"
    expect run_command("in --currency MXN") == CommandResult { exit_code: 1, stderr }
  })
}

test "a row that costs too much to count is a mistake, even if no lot uses it" with scenarios {
  folder = Folder {
    rules: "fan,60,,,5\nkit,60,,,5",
    part_columns: "part,supplier,price,currency,from,share",
    parts: """
      controller,Laredo,6,USD,,
      controller,Laredo,9000000000000,USD,2027-01-01,0.01
      controller,Juarez,1000000000000,USD,2027-01-01,99.99
      """,
    lists: "fan,controller,1\nkit,box,1000000000\nbox,controller,1000000",
  }

  with_folder(folder, () => {
    stderr =
      "regional-content: rules.csv, line 3: the parts of kit come to more than can be counted\n"
    expect run_command("f --lot A") == CommandResult { exit_code: 1, stderr }
  })
}

fn margins(results: Str) -> List<Int> {
  results.lines()[1..].map(row => {
    row.split(',').get(6)?.replace(".", "").to_int() else panic("each row has a margin")
  })
}

test "whichever cell is misspelled, the run stops or no lot gains by it" with scenarios {
  file = each(samples.example_files.map(((name, _)) => "{name}"))
  with_example(() => {
    // This overrules a declaration that the part is regional.
    foreign = "blade,Plasticos Juarez,foreign,2026-09-01,2026-09-30"
    write_file("in/declarations.csv", "{samples.example_text("declarations.csv")}{foreign}\n")
    sound = run_command("in --csv --reach 0")
    expect sound.stderr == ""

    text = read_file("in/{file}") else panic("the example has it")
    for end, byte in text.bytes {
      if byte != ',' and byte != '\n' { continue }
      write_file("in/{file}", "{text[..end]}x{text[end..]}")
      ran = run_command("in --csv --reach 0")
      if ran.exit_code == 1 and ran.stdout == "" and ran.stderr.contains(".csv, line ") { continue }
      expect (ran.exit_code, ran.stderr) == (0, "")
      for lot, margin in margins(ran.stdout) { expect margin <= margins(sound.stdout)[lot] }
    }
  })
}

test "a parts list that contains itself stops even --part" with scenarios {
  folder = Folder {
    parts: "motor,Alba,20,USD",
    lists: "fan,head,1\nhead,motor,1\nhead,fan,1",
    lots: "A,fan,2026-03-02,100,6000,USD,0,USD",
  }

  with_folder(folder, () => {
    stderr = "regional-content: parts_lists.csv, line 2: fan contains itself\n"
    expect run_command("f --part motor") == CommandResult { exit_code: 1, stderr }
  })
}
