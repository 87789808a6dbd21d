// These tests run the real main on a simulated machine.
import server/scenarios { CommandResult, run_command }

const city: [u8] = embed "../examples/city.csv"
const city_report: [u8] = embed "../examples/city.txt"
const header = "link,overflow,module,price,target,noon\n"

fn with_tool(scene: fn()) {
  scenarios.run(main, autostart: false, files: [("city.csv", city.utf8_lossy())], scene)
}

test "the example, from a file and from standard input" with scenarios {
  with_tool(() => {
    expected = CommandResult { stdout: city_report.utf8_lossy() }
    expect run_command("city.csv") == expected
    expect run_command("", input: city.utf8_lossy()) == expected
  })
}

test "--target applies only to links that have none of their own" with scenarios {
  with_tool(() => {
    printed = run_command("--target 0.2", input: "{header}a,,1,1,,1\nb,,1,1,0.5,1\n").stdout
    expect printed.contains("2 x 1") and printed.contains("20.000%     20%")
    expect printed.contains("1 x 1") and printed.contains("50.000%     50%")
  })
}

test "a network that's refused gets a reason and no report" with scenarios {
  (rows, reason) = each(
    ("a,b,1,1,,1\nb,a,1,1,,1", "line 2: overflow routes loop: a -> b -> a"),
    ("a,,1,50000000000000000,,1", "the equipment's cost is too large to add up"),
  )

  with_tool(() => {
    expect run_command("", input: header + rows)
      == CommandResult { exit_code: 1, stderr: "trunks: {reason}\n" }
  })
}

test "a missing file or a wrong option exits with 2" with scenarios {
  with_tool(() => {
    expect run_command("x")
      == CommandResult { exit_code: 2, stderr: "trunks: \"x\": no such file or folder\n" }
    expect run_command("city.csv --target 1") == CommandResult {
      exit_code: 2,
      stderr: "trunks: --target must be more than 0 and less than 1 (see --help)\n",
    }
  })
}
