// Which thresholds rules.csv may have.
import server/scenarios { CommandResult, run_command }
import ../main { blade_and_motor, fans, with_folder }

const threshold_hint = "(60% is written as 60, and a blank means that the method isn't permitted)"

test "a threshold below 1 is a mistake" with scenarios {
  (rule, message) = each(
    ("0.6,,", "build_down: must be a percentage from 1 to 100"),
    ("60,0,", "build_up: must be a percentage from 1 to 100"),
    ("60,,0.99", "net_cost: must be a percentage from 1 to 100"),
    ("0.625,,", "build_down: must be a number with at most 2 decimal places"),
  )
  with_folder(blade_and_motor("fan,{rule},5"), () => {
    stderr = "regional-content: rules.csv, line 2: {message} {threshold_hint}\n"
    for options in ["", "--csv", "--lot A --allow-unused", "--part blade"] {
      expect run_command("f {options}") == CommandResult { exit_code: 1, stderr }
    }
  })
}

test "a threshold below 1 is a mistake even if its product has no lots" with scenarios {
  with_folder(fans().with_rows(rules: "kit,0.6,,,5", lists: "kit,blade,2"), () => {
    stderr = "regional-content: rules.csv, line 3: build_down: must be a percentage from 1 to 100 "
      + "{threshold_hint}\n"
    expect run_command("f") == CommandResult { exit_code: 1, stderr }
  })
}

test "a threshold of exactly 1 is fine, and the duty saved may be less" with scenarios {
  (duty_saved, duty) = each(("0.5", "25.00"), ("0", "0.00"))
  with_folder(blade_and_motor("fan,,1,,{duty_saved}"), () => {
    expect run_command("f --csv").stdout.lines()[1]
      == "A,fan,qualifies,build_up,20.00,1.00,950.00,{duty},,"
  })
}
