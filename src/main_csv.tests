// The command's CSV, in full, and the warnings that it shares with the report.
import random
import server/scenarios { CommandResult, run_command }
import ./main { expect_output, header, with_file, with_tool }

test "--csv prints just the sizes" with scenarios {
  expect_output(
    "--csv",
    """
      link,overflow,module,price,target,09:00,10:00,20:00
      north-south,,24,900,0.1,38.5,46.2,22.4
      backbone,,30,2100.50,0.005,61,74.4,48
      island,,12,640,,2.1,3.4,5.5
      """,
    """
      link,overflow,modules,module,circuits,cost,busiest hour,erlangs,blocking,target,note
      north-south,,2,24,48,1800.00,10:00,46.20,0.086681662,0.1,
      backbone,,4,30,120,8402.00,10:00,74.40,0.000000283,0.005,
      island,,1,12,12,640.00,20:00,5.50,0.006566485,0.01,
      """,
  )
}

test "-c reads a file, and gives targets as shares with no trailing zeros" with scenarios {
  links = """
    link,overflow,module,price,target,am,pm
    national,,120,4200.5,0.000000001,2500,1800.25
    half,,1,0,0.500,1,1
    usual,,30,1250,,9,15.2
    """
  expected = """
    link,overflow,modules,module,circuits,cost,busiest hour,erlangs,blocking,target,note
    national,,24,120,2880,100812.00,am,2500.00,0.000000000,0.000000001,
    half,,1,1,1,0.00,am,1.00,0.500000000,0.5,
    usual,,1,30,30,1250.00,pm,15.20,0.000269450,0.001,
    """

  with_file("links.csv", "{links}\n", () => {
    expect run_command("-c -t 0.0010 links.csv") == CommandResult { stdout: "{expected}\n" }
  })
}

test "--csv reads a spreadsheet's untidy export" with scenarios {
  export = "\u{feff}link, overflow, module, price, target, am , pm\r\n\r\n"
    + " north , hub , 24 , 900 , 0.1 , 46.2 , 2e1 \r\nhub,,1,50,,1E-05,3"
  expected = """
    link,overflow,modules,module,circuits,cost,busiest hour,erlangs,blocking,target,note
    north,hub,2,24,48,1800.00,am,46.20,0.086681662,0.1,
    hub,,10,1,10,500.00,am,4.00,0.005345219,0.01,approximate: figures rest on overflow; may be far too small without --bursts
    """

  with_file("export.csv", export, () => {
    expect run_command("--csv export.csv") == CommandResult { stdout: "{expected}\n" }
  })
}

test "--csv quotes the names that need it" with scenarios {
  expect_output(
    "--csv",
    """
      link,overflow,module,price,target,"Mon, 10:00","the ""late"" hour"
      "Leeds, north",,24,900,,10,12
      "the ""old"" cable",,1,15.25,,3,2
        Zürich west  ,,30,1250,0.02,21.5,4
      "two
      lines",,12,640,,5,5
      """,
    """
      link,overflow,modules,module,circuits,cost,busiest hour,erlangs,blocking,target,note
      "Leeds, north",,1,24,24,900.00,"the ""late"" hour",12.00,0.000787786,0.01,
      "the ""old"" cable",,8,1,8,122.00,"Mon, 10:00",3.00,0.008132439,0.01,
      Zürich west,,1,30,30,1250.00,"Mon, 10:00",21.50,0.016829665,0.02,
      "two
      lines",,1,12,12,640.00,"Mon, 10:00",5.00,0.003441188,0.01,
      """,
  )
}

test "a link may be named total, and an hour's name may begin with it" with scenarios {
  expect_output(
    "--csv",
    """
      link,overflow,module,price,target,total 10:00,summer
      total,,24,900,,10,12
      """,
    """
      link,overflow,modules,module,circuits,cost,busiest hour,erlangs,blocking,target,note
      total,,1,24,24,900.00,summer,12.00,0.000787786,0.01,
      """,
  )
}

test "--csv gains the columns of --bursts" with scenarios {
  expect_output(
    "--bursts --csv",
    """
      link,overflow,module,price,target,10:00,20:00
      direct,,1,40,0.1,100,60
      island,,12,640,,3.4,5.5
      spare,,24,900,,0,0
      """,
    """
      link,overflow,modules,module,circuits,extra,cost,busiest hour,worst hour,erlangs,peakedness,blocking,target,note
      direct,,97,1,97,0,3880.00,10:00,10:00,100.00,1.00,0.094931873,0.1,
      island,,1,12,12,0,640.00,20:00,20:00,5.50,1.00,0.006566485,0.01,
      spare,,0,24,0,0,0.00,10:00,10:00,0.00,1.00,0.000000000,0.01,no traffic
      """,
  )
}

test "with --bursts, a row may have fewer circuits, and a worst hour that isn't its busiest"
    with scenarios {
  expect_output(
    "-b -c",
    """
      link,overflow,module,price,target,am,pm
      direct,tandem,24,900,0.3,90,70
      tandem,final,30,1250,0.1,6,10
      final,,1,50,,10,8
      homes,town,24,900,0.25,40,110
      town,,1,50,,30,4
      """,
    """
      link,overflow,modules,module,circuits,extra,cost,busiest hour,worst hour,erlangs,peakedness,blocking,target,note
      direct,tandem,3,24,72,0,2700.00,am,am,90.00,1.00,0.232041434,0.3,
      tandem,final,2,30,60,30,2500.00,am,am,26.88,2.78,0.000248443,0.1,approximate: figures rest on overflow; may still block several times its target
      final,,18,1,18,-3,900.00,am,am,10.01,1.00,0.007216218,0.01,approximate: figures rest on overflow; may still block several times its target
      homes,town,4,24,96,0,3600.00,pm,pm,110.00,1.00,0.165216138,0.25,
      town,,45,1,45,3,2250.00,am,pm,22.17,3.53,0.008283689,0.01,approximate: figures rest on overflow; may still block several times its target
      """,
  )
}

test "--bursts doesn't shrink a link whose feeder is idle" with scenarios {
  expect_output(
    "--bursts --csv",
    """
      link,overflow,module,price,target,10:00
      a,,1,1,0.5,1.0000000000020002
      idle,a,1,1,,0
      """,
    """
      link,overflow,modules,module,circuits,extra,cost,busiest hour,worst hour,erlangs,peakedness,blocking,target,note
      a,,2,1,2,0,2.00,10:00,10:00,1.00,1.00,0.200000000,0.5,approximate: figures rest on overflow; may still block several times its target
      idle,a,0,1,0,0,0.00,10:00,10:00,0.00,1.00,0.000000000,0.01,no traffic
      """,
  )
}

test "--csv remarks on a link with no traffic" with scenarios {
  expect_output(
    "--csv",
    """
      link,overflow,module,price,target,10:00,14:00
      spare,,24,900,,0,0
      small,,1,40,0.2,0,1
      """,
    """
      link,overflow,modules,module,circuits,cost,busiest hour,erlangs,blocking,target,note
      spare,,0,24,0,0.00,10:00,0.00,0.000000000,0.01,no traffic
      small,,2,1,2,80.00,14:00,1.00,0.200000000,0.2,
      """,
  )
}

test "without --bursts, the CSV warns of each link that takes overflow and has circuits"
    with scenarios {
  expect_output(
    "--csv",
    """
      link,overflow,module,price,target,10:00
      direct,final,1,40,0.1,100
      final,,1,50,0.01,0
      unused,spare,24,900,,0
      spare,,24,900,,0
      """,
    """
      link,overflow,modules,module,circuits,cost,busiest hour,erlangs,blocking,target,note
      direct,final,97,1,97,3880.00,10:00,100.00,0.094931873,0.1,
      final,,17,1,17,850.00,10:00,9.49,0.008830112,0.01,approximate: figures rest on overflow; may be far too small without --bursts
      unused,spare,0,24,0,0.00,10:00,0.00,0.000000000,0.01,no traffic
      spare,,0,24,0,0.00,10:00,0.00,0.000000000,0.01,no traffic; approximate: figures rest on overflow
      """,
  )
}

test "with --bursts, the CSV warns that a link may still fall short" with scenarios {
  expect_output(
    "--bursts --csv",
    """
      link,overflow,module,price,target,10:00
      direct,final,24,900,0.01,300
      final,,1,50,0.01,5
      """,
    """
      link,overflow,modules,module,circuits,extra,cost,busiest hour,worst hour,erlangs,peakedness,blocking,target,note
      direct,final,14,24,336,0,12600.00,10:00,10:00,300.00,1.00,0.002775138,0.01,
      final,,16,1,16,4,800.00,10:00,10:00,5.83,2.01,0.008863781,0.01,approximate: figures rest on overflow; may still block several times its target
      """,
  )
}

test "whatever the options, a link that takes overflow and gets circuits has a warning" (seed: u64)
    with scenarios {
  // A link overflows onto an earlier one, or onto none if its route is -1.
  var rng = random.new(seed), links = copy header
  routes = List.filled_by(2 + rng.below(6), link => rng.below(link + 1) - 1)
  for link, route in routes {
    onto = if route < 0 { "" } else { "{route}" }
    erlangs = ["0", "0", "1e-300", "2", "300"][rng.below(5)]
    links.add("{link},{onto},{[1, 30, 5000][rng.below(3)]},1,,{erlangs}\n")
  }

  (options, in_report, in_row) = each(
    ("", "expect more blocking on\n  the links that take it", "may be far too small"),
    ("--bursts", "may still block several times", "may still block several times"),
  )

  with_tool(() => {
    expect run_command(options, input: links).stdout.contains(in_report)

    printed = run_command("--csv {options}", input: links).stdout
    rows = printed.lines()[1..]
    expect rows.size == routes.size
    for link, row in rows {
      has_circuits = row.split(',').get(4) != "0"
      expect row.contains(in_row) == (routes.has(link) and has_circuits)
    }
  })
}
