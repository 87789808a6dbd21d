// These tests run the real main on a simulated machine.
import random
import server/scenarios { CommandResult, run_command }

const city: [u8] = embed "../examples/city.csv"
const city_report: [u8] = embed "../examples/city.txt"
const city_bursts_report: [u8] = embed "../examples/city-bursts.txt"
const header = "link,overflow,module,price,target,noon\n"

fn with_tool(scene: fn()) {
  scenarios.run(main, autostart: false, files: [("city.csv", city.utf8_lossy())], scene)
}

test "the example, from a file and from standard input" with scenarios {
  with_tool(() => {
    expected = CommandResult { stdout: city_report.utf8_lossy() }
    expect run_command("city.csv") == expected
    expect run_command("", input: city.utf8_lossy()) == expected
  })
}

test "--target applies only to links that have none of their own" with scenarios {
  with_tool(() => {
    printed = run_command("--target 0.2", input: "{header}a,,1,1,,1\nb,,1,1,0.5,1\n").stdout
    expect printed.contains("2 x 1") and printed.contains("20.000%     20%")
    expect printed.contains("1 x 1") and printed.contains("50.000%     50%")
  })
}

test "a network that's refused gets a reason and no report" with scenarios {
  (rows, reason) = each(
    ("a,b,1,1,,1\nb,a,1,1,,1", "line 2: overflow routes loop: a -> b -> a"),
    ("a,,1,50000000000000000,,1", "the equipment's cost is too large to add up"),
  )

  arguments = each("", "--bursts", "--csv", "--bursts --csv")
  with_tool(() => {
    expect run_command(arguments, input: header + rows)
      == CommandResult { exit_code: 1, stderr: "trunks: {reason}\n" }
  })
}

test "a missing file or a wrong option exits with 2" with scenarios {
  with_tool(() => {
    expect run_command("x")
      == CommandResult { exit_code: 2, stderr: "trunks: \"x\": no such file or folder\n" }
    expect run_command("city.csv --target 1") == CommandResult {
      exit_code: 2,
      stderr: "trunks: --target must be more than 0 and less than 1 (see --help)\n",
    }
  })
}

test "the example with bursts" with scenarios {
  with_tool(() => {
    expect run_command("-b city.csv") == CommandResult { stdout: city_bursts_report.utf8_lossy() }
  })
}

test "the help says when to use --bursts, and that it's approximate" with scenarios {
  with_tool(() => {
    help = run_command("--help").stdout
    expect help.contains("Use --bursts if any link takes overflow")
    expect help.contains("-b, --bursts") and help.contains("still approximate")
  })
}

fn expect_report(arguments: Str, csv: Str, expected: Str) {
  with_tool(() => {
    expect run_command(arguments, input: "{csv}\n") == CommandResult { stdout: "{expected}\n" }
  })
}

test "--bursts enlarges a link that takes overflow" with scenarios {
  expect_report(
    "--bursts",
    """
      link,overflow,module,price,target,10:00
      direct,final,1,40,0.1,100
      final,,1,50,,0
      """,
    """
      Links         2
      Circuits      129
      Cost          5,480.00
      For bursts    +15 circuits, +750.00
      Busiest hour  10:00, with 100.00 erlangs

      Sizes, with each link's load and blocking in its worst hour
      link    overflow  modules  circuits  extra     cost  busiest hour  worst hour  erlangs  peakedness  blocking  target
      direct  final      97 x 1        97     +0  3880.00  10:00         10:00        100.00        1.00    9.493%     10%
      final   -          32 x 1        32    +15  1600.00  10:00         10:00         ~9.49       ~4.85   ~0.828%      1%

      Losing a link: the extra traffic that's lost, and the other links that then miss their targets
      link    erlang-hours  worst hour  erlangs  links over target  worst hit  blocking
      direct        ~68.37  10:00        ~68.37                  1  final      ~68.452%
      final          ~9.41  10:00         ~9.41                  0  -                 -

      ~ Overflow figures are approximate, and so are the sizes and costs that follow from them.
        Bursts of overflow are allowed for by the equivalent random method.
        A link that takes overflow may still block several times its target.
      """,
  )
}

test "a link's worst hour needn't be its busiest" with scenarios {
  expect_report(
    "--bursts",
    """
      link,overflow,module,price,target,day,evening
      homes,final,24,900,0.25,40,110
      final,,1,50,,30,4
      """,
    """
      Links         2
      Circuits      141
      Cost          5,850.00
      For bursts    +3 circuits, +150.00
      Busiest hour  evening, with 114.00 erlangs

      Sizes, with each link's load and blocking in its worst hour
      link   overflow  modules  circuits  extra     cost  busiest hour  worst hour  erlangs  peakedness  blocking  target
      homes  final      4 x 24        96     +0  3600.00  evening       evening      110.00        1.00   16.522%     25%
      final  -          45 x 1        45     +3  2250.00  day           evening      ~22.17       ~3.53   ~0.828%      1%

      Losing a link: the extra traffic that's lost, and the other links that then miss their targets
      link   erlang-hours  worst hour  erlangs  links over target  worst hit  blocking
      homes        ~95.89  evening      ~69.44                  1  final      ~61.073%
      final        ~51.92  day          ~29.93                  0  -                 -

      ~ Overflow figures are approximate, and so are the sizes and costs that follow from them.
        Bursts of overflow are allowed for by the equivalent random method.
        A link that takes overflow may still block several times its target.
      """,
  )
}

test "a larger link passes on less, so the next may shrink" with scenarios {
  expect_report(
    "--bursts",
    """
      link,overflow,module,price,target,am,pm
      direct,tandem,24,900,0.3,90,70
      tandem,final,30,1250,0.1,6,10
      final,,1,50,,10,8
      """,
    """
      Links         3
      Circuits      150
      Cost          6,100.00
      For bursts    +27 circuits, +1,100.00
      Busiest hour  am, with 106.00 erlangs

      Sizes, with each link's load and blocking in its worst hour
      link    overflow  modules  circuits  extra     cost  busiest hour  worst hour  erlangs  peakedness  blocking  target
      direct  tandem     3 x 24        72     +0  2700.00  am            am            90.00        1.00   23.204%     30%
      tandem  final      2 x 30        60    +30  2500.00  am            am           ~26.88       ~2.78   ~0.025%     10%
      final   -          18 x 1        18     -3   900.00  am            am           ~10.01       ~1.00   ~0.722%      1%

      Losing a link: the extra traffic that's lost, and the other links that then miss their targets
      link    erlang-hours  worst hour  erlangs  links over target  worst hit  blocking
      direct        ~44.95  am           ~30.46                  2  final      ~64.318%
      tandem        ~28.19  am           ~20.44                  1  final      ~55.617%
      final         ~17.93  am            ~9.93                  0  -                 -

      ~ Overflow figures are approximate, and so are the sizes and costs that follow from them.
        Bursts of overflow are allowed for by the equivalent random method.
        A link that takes overflow may still block several times its target.
      """,
  )
}

test "a trace of overflow counts as random" with scenarios {
  expect_report(
    "--bursts",
    """
      link,overflow,module,price,target,h
      light,trace,120,10,,81
      trace,,1,1,,0
      heavier,more,120,10,,86
      more,,1,1,,0
      idle,,30,5,,0
      """,
    """
      Links         5
      Circuits      252
      Cost          32.00
      For bursts    +10 circuits, +10.00
      Busiest hour  h, with 167.00 erlangs

      Sizes, with each link's load and blocking in its worst hour
      link     overflow  modules  circuits  extra   cost  busiest hour  worst hour  erlangs  peakedness  blocking  target
      light    trace     1 x 120       120     +0  10.00  h             h             81.00        1.00    0.001%      1%
      trace    -           1 x 1         1     +0   1.00  h             h             ~0.00       ~1.00   ~0.084%      1%
      heavier  more      1 x 120       120     +0  10.00  h             h             86.00        1.00    0.009%      1%
      more     -          11 x 1        11    +10  11.00  h             h             ~0.01       ~3.45   ~0.572%      1%
      idle     -          0 x 30         0     +0   0.00  h             h              0.00        1.00    0.000%      1%

      Losing a link: the extra traffic that's lost, and the other links that then miss their targets
      link     erlang-hours  worst hour  erlangs  links over target  worst hit  blocking
      light          ~80.01  h            ~80.01                  1  trace      ~98.780%
      heavier        ~75.14  h            ~75.14                  1  more       ~87.375%
      more            ~0.01  h             ~0.01                  0  -                 -
      trace           ~0.00  h             ~0.00                  0  -                 -
      idle             0.00  -              0.00                  0  -                 -

      ~ Overflow figures are approximate, and so are the sizes and costs that follow from them.
        Bursts of overflow are allowed for by the equivalent random method.
        A link that takes overflow may still block several times its target.
      """,
  )
}

test "an outage that loses less than usual loses nothing" with scenarios {
  expect_report(
    "--bursts",
    """
      link,overflow,module,price,target,a,b
      big,final,205,100,,183,0
      small,final,2,10,0.2,0.5,0
      final,,14,70,0.2,0,3
      """,
    """
      Links         3
      Circuits      221
      Cost          180.00
      For bursts    +0 circuits, +0.00
      Busiest hour  a, with 183.50 erlangs

      Sizes, with each link's load and blocking in its worst hour
      link   overflow  modules  circuits  extra    cost  busiest hour  worst hour  erlangs  peakedness  blocking  target
      big    final     1 x 205       205     +0  100.00  a             a            183.00        1.00    0.822%      1%
      small  final       1 x 2         2     +0   10.00  a             a              0.50        1.00    7.692%     20%
      final  -          1 x 14        14     +0   70.00  b             a             ~1.54       ~6.82   ~9.946%     20%

      Losing a link: the extra traffic that's lost, and the other links that then miss their targets
      link   erlang-hours  worst hour  erlangs  links over target  worst hit  blocking
      big         ~168.97  a           ~168.97                  1  final      ~92.396%
      final         ~4.39  b             ~3.00                  0  -                 -
      small         ~0.00  -             ~0.00                  0  -                 -

      ~ Overflow figures are approximate, and so are the sizes and costs that follow from them.
        Bursts of overflow are allowed for by the equivalent random method.
        A link that takes overflow may still block several times its target.
      """,
  )
}

test "--bursts adds nothing to a network with no overflow" with scenarios {
  expect_report(
    "-t 0.001 -b",
    """
      link,overflow,module,price,target,a,b
      island,,12,640,,5.5,9
      coast,,30,1250.50,0.02,44,44
      """,
    """
      Links         2
      Circuits      84
      Cost          3,781.00
      For bursts    +0 circuits, +0.00
      Busiest hour  b, with 53.00 erlangs

      Sizes, with each link's load and blocking in its worst hour
      link    overflow  modules  circuits  extra     cost  busiest hour  worst hour  erlangs  peakedness  blocking  target
      island  -          2 x 12        24     +0  1280.00  b             b              9.00        1.00    0.002%    0.1%
      coast   -          2 x 30        60     +0  2501.00  a             a             44.00        1.00    0.382%      2%

      Losing a link: the extra traffic that's lost, and the other links that then miss their targets
      link    erlang-hours  worst hour  erlangs  links over target  worst hit  blocking
      coast          87.66  a             43.83                  0  -                 -
      island         14.50  b              9.00                  0  -                 -

      ~ Overflow figures are approximate, and so are the sizes and costs that follow from them.
        Bursts of overflow are allowed for by the equivalent random method.
        A link that takes overflow may still block several times its target.
      """,
  )
}

test "the help has --csv" with scenarios {
  with_tool(() => { expect run_command("--help").stdout.contains("-c, --csv") })
}

test "--csv prints just the sizes" with scenarios {
  expect_report(
    "--csv",
    """
      link,overflow,module,price,target,09:00,10:00,20:00
      north-south,,24,900,0.1,38.5,46.2,22.4
      backbone,,30,2100.50,0.005,61,74.4,48
      island,,12,640,,2.1,3.4,5.5
      """,
    """
      link,overflow,modules,module,circuits,cost,busiest hour,erlangs,blocking,target,note
      north-south,,2,24,48,1800.00,10:00,46.20,0.086681662,0.1,
      backbone,,4,30,120,8402.00,10:00,74.40,0.000000283,0.005,
      island,,1,12,12,640.00,20:00,5.50,0.006566485,0.01,
      """,
  )
}

test "--csv remarks on a link with no traffic" with scenarios {
  expect_report(
    "--csv",
    """
      link,overflow,module,price,target,10:00,14:00
      spare,,24,900,,0,0
      small,,1,40,0.2,0,1
      """,
    """
      link,overflow,modules,module,circuits,cost,busiest hour,erlangs,blocking,target,note
      spare,,0,24,0,0.00,10:00,0.00,0.000000000,0.01,no traffic
      small,,2,1,2,80.00,14:00,1.00,0.200000000,0.2,
      """,
  )
}

test "--csv quotes the names that need it" with scenarios {
  expect_report(
    "--csv",
    """
      link,overflow,module,price,target,"Mon, 10:00","the ""late"" hour"
      "Leeds, north",,24,900,,10,12
      "the ""old"" cable",,1,15.25,,3,2
        Zürich west  ,,30,1250,0.02,21.5,4
      "two
      lines",,12,640,,5,5
      """,
    """
      link,overflow,modules,module,circuits,cost,busiest hour,erlangs,blocking,target,note
      "Leeds, north",,1,24,24,900.00,"the ""late"" hour",12.00,0.000787786,0.01,
      "the ""old"" cable",,8,1,8,122.00,"Mon, 10:00",3.00,0.008132439,0.01,
      Zürich west,,1,30,30,1250.00,"Mon, 10:00",21.50,0.016829665,0.02,
      "two
      lines",,1,12,12,640.00,"Mon, 10:00",5.00,0.003441188,0.01,
      """,
  )
}

test "--csv gains the columns of --bursts" with scenarios {
  expect_report(
    "--bursts --csv",
    """
      link,overflow,module,price,target,10:00,20:00
      direct,,1,40,0.1,100,60
      island,,12,640,,3.4,5.5
      spare,,24,900,,0,0
      """,
    """
      link,overflow,modules,module,circuits,extra,cost,busiest hour,worst hour,erlangs,peakedness,blocking,target,note
      direct,,97,1,97,0,3880.00,10:00,10:00,100.00,1.00,0.094931873,0.1,
      island,,1,12,12,0,640.00,20:00,20:00,5.50,1.00,0.006566485,0.01,
      spare,,0,24,0,0,0.00,10:00,10:00,0.00,1.00,0.000000000,0.01,no traffic
      """,
  )
}

test "-c reads a file, and gives targets as shares with no trailing zeros" with scenarios {
  links = """
    link,overflow,module,price,target,am,pm
    national,,120,4200.5,0.000000001,2500,1800.25
    half,,1,0,0.500,1,1
    usual,,30,1250,,9,15.2
    """
  expected = """
    link,overflow,modules,module,circuits,cost,busiest hour,erlangs,blocking,target,note
    national,,24,120,2880,100812.00,am,2500.00,0.000000000,0.000000001,
    half,,1,1,1,0.00,am,1.00,0.500000000,0.5,
    usual,,1,30,30,1250.00,pm,15.20,0.000269450,0.001,
    """

  scenarios.run(main, autostart: false, files: [("links.csv", "{links}\n")], () => {
    expect run_command("-c -t 0.0010 links.csv") == CommandResult { stdout: "{expected}\n" }
  })
}

test "--csv prints no header for a loop or a missing file" with scenarios {
  with_tool(() => {
    looped = "link,overflow,module,price,target,10:00\na,b,24,900,,10\nb,a,24,900,,12\n"
    expect run_command("--csv", input: looped) == CommandResult {
      exit_code: 1,
      stderr: "trunks: line 2: overflow routes loop: a -> b -> a\n",
    }

    expect run_command("--csv missing.csv")
      == CommandResult { exit_code: 2, stderr: "trunks: \"missing.csv\": no such file or folder\n" }
  })
}

test "the report warns that --bursts may still leave a link short" with scenarios {
  expect_report(
    "--bursts",
    """
      link,overflow,module,price,target,10:00
      direct,final,24,900,0.01,300
      final,,1,50,0.01,5
      """,
    """
      Links         2
      Circuits      352
      Cost          13,400.00
      For bursts    +4 circuits, +200.00
      Busiest hour  10:00, with 305.00 erlangs

      Sizes, with each link's load and blocking in its worst hour
      link    overflow  modules  circuits  extra      cost  busiest hour  worst hour  erlangs  peakedness  blocking  target
      direct  final     14 x 24       336     +0  12600.00  10:00         10:00        300.00        1.00    0.278%      1%
      final   -          16 x 1        16     +4    800.00  10:00         10:00         ~5.83       ~2.01   ~0.886%      1%

      Losing a link: the extra traffic that's lost, and the other links that then miss their targets
      link    erlang-hours  worst hour  erlangs  links over target  worst hit  blocking
      direct       ~289.00  10:00       ~289.00                  1  final      ~94.772%
      final          ~5.78  10:00         ~5.78                  0  -                 -

      ~ Overflow figures are approximate, and so are the sizes and costs that follow from them.
        Bursts of overflow are allowed for by the equivalent random method.
        A link that takes overflow may still block several times its target.
      """,
  )
}

test "so does the CSV" with scenarios {
  expect_report(
    "--bursts --csv",
    """
      link,overflow,module,price,target,10:00
      direct,final,24,900,0.01,300
      final,,1,50,0.01,5
      """,
    """
      link,overflow,modules,module,circuits,extra,cost,busiest hour,worst hour,erlangs,peakedness,blocking,target,note
      direct,final,14,24,336,0,12600.00,10:00,10:00,300.00,1.00,0.002775138,0.01,
      final,,16,1,16,4,800.00,10:00,10:00,5.83,2.01,0.008863781,0.01,approximate: figures rest on overflow; may still block several times its target
      """,
  )
}

test "without --bursts, the CSV warns of each link that takes overflow and has circuits"
    with scenarios {
  expect_report(
    "--csv",
    """
      link,overflow,module,price,target,10:00
      direct,final,1,40,0.1,100
      final,,1,50,0.01,0
      unused,spare,24,900,,0
      spare,,24,900,,0
      """,
    """
      link,overflow,modules,module,circuits,cost,busiest hour,erlangs,blocking,target,note
      direct,final,97,1,97,3880.00,10:00,100.00,0.094931873,0.1,
      final,,17,1,17,850.00,10:00,9.49,0.008830112,0.01,approximate: figures rest on overflow; may be far too small without --bursts
      unused,spare,0,24,0,0.00,10:00,0.00,0.000000000,0.01,no traffic
      spare,,0,24,0,0.00,10:00,0.00,0.000000000,0.01,no traffic; approximate: figures rest on overflow
      """,
  )
}

test "whatever the options, a link that takes overflow and gets circuits has a warning" (seed: u64)
    with scenarios {
  // A link overflows onto an earlier one, or onto none if its route is -1.
  var rng = random.new(seed), links = copy header
  routes = List.filled_by(2 + rng.below(6), link => rng.below(link + 1) - 1)
  for link, route in routes {
    onto = if route < 0 { "" } else { "{route}" }
    erlangs = ["0", "0", "1e-300", "2", "300"][rng.below(5)]
    links.add("{link},{onto},{[1, 30, 5000][rng.below(3)]},1,,{erlangs}\n")
  }

  (options, in_report, in_row) = each(
    ("", "expect more blocking on\n  the links that take it", "may be far too small"),
    ("--bursts", "may still block several times", "may still block several times"),
  )

  with_tool(() => {
    expect run_command(options, input: links).stdout.contains(in_report)

    printed = run_command("--csv {options}", input: links).stdout
    rows = printed.lines()[1..]
    expect rows.size == routes.size
    for link, row in rows {
      has_circuits = row.split(',').get(4) != "0"
      expect row.contains(in_row) == (routes.has(link) and has_circuits)
    }
  })
}

test "a column of totals is refused" with scenarios {
  (arguments, hours, erlangs, name) = each(
    ("", "09:00,10:00,Total", "38.5,46.2,84.7", "Total"),
    ("--csv", "09:00, SUM ,10:00", "38.5,1,46.2", "SUM"),
  )

  links = "link,overflow,module,price,target,{hours}\nnorth,,24,900,,{erlangs}\n"
  reason = "'{name}' looks like a column of totals, but every column after target must be an hour"
  with_tool(() => {
    expect run_command(arguments, input: links)
      == CommandResult { exit_code: 1, stderr: "trunks: line 1: {reason}\n" }
  })
}

test "a link may be named total, and an hour's name may begin with it" with scenarios {
  expect_report(
    "--csv",
    """
      link,overflow,module,price,target,total 10:00,summer
      total,,24,900,,10,12
      """,
    """
      link,overflow,modules,module,circuits,cost,busiest hour,erlangs,blocking,target,note
      total,,1,24,24,900.00,summer,12.00,0.000787786,0.01,
      """,
  )
}

test "--bursts doesn't shrink a link whose feeder is idle" with scenarios {
  expect_report(
    "--bursts --csv",
    """
      link,overflow,module,price,target,10:00
      a,,1,1,0.5,1.0000000000020002
      idle,a,1,1,,0
      """,
    """
      link,overflow,modules,module,circuits,extra,cost,busiest hour,worst hour,erlangs,peakedness,blocking,target,note
      a,,2,1,2,0,2.00,10:00,10:00,1.00,1.00,0.200000000,0.5,approximate: figures rest on overflow; may still block several times its target
      idle,a,0,1,0,0,0.00,10:00,10:00,0.00,1.00,0.000000000,0.01,no traffic
      """,
  )
}
