// What the command does with a network or a command line that it can't use.
import server/scenarios { CommandResult, run_command }
import ./main { expect_output, header, with_tool }

test "a network that's refused gets a reason and no report" with scenarios {
  (rows, reason) = each(
    ("a,b,1,1,,1\nb,a,1,1,,1", "line 2: overflow routes loop: a -> b -> a"),
    (
      "north,Hub,24,900,,46.2\nhub,,30,1250,,9",
      "line 2: there's no link named 'Hub' to overflow onto",
    ),
    ("a,,1,50000000000000000,,1", "the equipment's cost is too large to add up"),
  )

  arguments = each("", "--bursts", "--csv", "--bursts --csv")
  with_tool(() => {
    expect run_command(arguments, input: header + rows)
      == CommandResult { exit_code: 1, stderr: "trunks: {reason}\n" }
  })
}

test "a cost that only bursts make too large is refused only with --bursts" with scenarios {
  links = """
    link,overflow,module,price,target,10:00
    direct,final,1,0,0.1,100
    final,,1,5000000000000000,,0
    """

  expect_output("--csv", links, """
    link,overflow,modules,module,circuits,cost,busiest hour,erlangs,blocking,target,note
    direct,final,97,1,97,0.00,10:00,100.00,0.094931873,0.1,
    final,,17,1,17,85000000000000000.00,10:00,9.49,0.008830112,0.01,approximate: figures rest on overflow; may be far too small without --bursts
    """)

  with_tool(() => {
    expect run_command("--csv --bursts", input: links) == CommandResult {
      exit_code: 1,
      stderr: "trunks: the equipment's cost is too large to add up\n",
    }
  })
}

test "a column of totals is refused" with scenarios {
  (arguments, hours, erlangs, name) = each(
    ("", "09:00,10:00,Total", "38.5,46.2,84.7", "Total"),
    ("--csv", "09:00, SUM ,10:00", "38.5,1,46.2", "SUM"),
    ("--bursts", "Grand Total,10:00", "46.2,46.2", "Grand Total"),
  )

  links = "link,overflow,module,price,target,{hours}\nnorth,,24,900,,{erlangs}\n"
  reason = "'{name}' looks like a column of totals, but every column after target must be an hour"
  with_tool(() => {
    expect run_command(arguments, input: links)
      == CommandResult { exit_code: 1, stderr: "trunks: line 1: {reason}\n" }
  })
}

test "a missing file or a wrong option exits with 2" with scenarios {
  with_tool(() => {
    expect run_command("x")
      == CommandResult { exit_code: 2, stderr: "trunks: \"x\": no such file or folder\n" }
    expect run_command("city.csv --target 1") == CommandResult {
      exit_code: 2,
      stderr: "trunks: --target must be more than 0 and less than 1 (see --help)\n",
    }
  })
}

test "--csv prints no header for a loop or a missing file" with scenarios {
  with_tool(() => {
    looped = "link,overflow,module,price,target,10:00\na,b,24,900,,10\nb,a,24,900,,12\n"
    expect run_command("--csv", input: looped) == CommandResult {
      exit_code: 1,
      stderr: "trunks: line 2: overflow routes loop: a -> b -> a\n",
    }

    expect run_command("--csv missing.csv")
      == CommandResult { exit_code: 2, stderr: "trunks: \"missing.csv\": no such file or folder\n" }
  })
}
