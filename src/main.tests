// These tests run the real main on a simulated machine, and cover its options. The other
// main_*.tests cover its report, its CSV and its refusals.
import server/scenarios { CommandResult, run_command }

const city: [u8] = embed "../examples/city.csv"
const city_report: [u8] = embed "../examples/city.txt"
const city_bursts_report: [u8] = embed "../examples/city-bursts.txt"

pub const header = "link,overflow,module,price,target,noon\n"

pub fn with_tool(scene: fn()) { with_file("city.csv", city.utf8_lossy(), scene) }

pub fn with_file(name: Str, text: Str, scene: fn()) {
  scenarios.run(main, autostart: false, files: [(name, text)], scene)
}

// Each text leaves out its last line break.
pub fn expect_output(arguments: Str, network: Str, expected: Str) {
  with_tool(() => {
    expect run_command(arguments, input: "{network}\n") == CommandResult { stdout: "{expected}\n" }
  })
}

test "the example gets its report, from a file and from standard input" with scenarios {
  with_tool(() => {
    expected = CommandResult { stdout: city_report.utf8_lossy() }
    expect run_command("city.csv") == expected
    expect run_command("", input: city.utf8_lossy()) == expected
  })
}

test "the example gets its report for bursts with -b" with scenarios {
  with_tool(() => {
    expect run_command("-b city.csv") == CommandResult { stdout: city_bursts_report.utf8_lossy() }
  })
}

test "--target applies only to links that have none of their own" with scenarios {
  with_tool(() => {
    printed = run_command("--target 0.2", input: "{header}a,,1,1,,1\nb,,1,1,0.5,1\n").stdout
    expect printed.contains("2 x 1") and printed.contains("20.000%     20%")
    expect printed.contains("1 x 1") and printed.contains("50.000%     50%")
  })
}

test "the help says when to use --bursts, and that it's approximate" with scenarios {
  with_tool(() => {
    help = run_command("--help").stdout
    expect help.contains("Use --bursts if any link takes overflow")
    expect help.contains("-b, --bursts") and help.contains("still approximate")
  })
}

test "the help has --csv" with scenarios {
  with_tool(() => { expect run_command("--help").stdout.contains("-c, --csv") })
}
