// What the command does with a network or a command line that it can't use.
import server/scenarios { CommandResult, run_command }
import ./main { header, with_tool }

test "a network that's refused gets a reason and no report" with scenarios {
  (rows, reason) = each(
    ("a,b,1,1,,1\nb,a,1,1,,1", "line 2: overflow routes loop: a -> b -> a"),
    ("a,,1,50000000000000000,,1", "the equipment's cost is too large to add up"),
  )

  arguments = each("", "--bursts", "--csv", "--bursts --csv")
  with_tool(() => {
    expect run_command(arguments, input: header + rows)
      == CommandResult { exit_code: 1, stderr: "trunks: {reason}\n" }
  })
}

test "a column of totals is refused" with scenarios {
  (arguments, hours, erlangs, name) = each(
    ("", "09:00,10:00,Total", "38.5,46.2,84.7", "Total"),
    ("--csv", "09:00, SUM ,10:00", "38.5,1,46.2", "SUM"),
  )

  links = "link,overflow,module,price,target,{hours}\nnorth,,24,900,,{erlangs}\n"
  reason = "'{name}' looks like a column of totals, but every column after target must be an hour"
  with_tool(() => {
    expect run_command(arguments, input: links)
      == CommandResult { exit_code: 1, stderr: "trunks: line 1: {reason}\n" }
  })
}

test "a missing file or a wrong option exits with 2" with scenarios {
  with_tool(() => {
    expect run_command("x")
      == CommandResult { exit_code: 2, stderr: "trunks: \"x\": no such file or folder\n" }
    expect run_command("city.csv --target 1") == CommandResult {
      exit_code: 2,
      stderr: "trunks: --target must be more than 0 and less than 1 (see --help)\n",
    }
  })
}

test "--csv prints no header for a loop or a missing file" with scenarios {
  with_tool(() => {
    looped = "link,overflow,module,price,target,10:00\na,b,24,900,,10\nb,a,24,900,,12\n"
    expect run_command("--csv", input: looped) == CommandResult {
      exit_code: 1,
      stderr: "trunks: line 2: overflow routes loop: a -> b -> a\n",
    }

    expect run_command("--csv missing.csv")
      == CommandResult { exit_code: 2, stderr: "trunks: \"missing.csv\": no such file or folder\n" }
  })
}
