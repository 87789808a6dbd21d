import random
import ./exhaustive
import ./outputs { report_of }
import ./samples
import ./sizes { Amount }

fn report_on(rows: [Str]) -> Text { report_of(samples.of_rows(rows)) }

// The rows that begin with a link's name, with one space between cells.
fn rows_for(report: Str, name: Str) -> List<Text> {
  report.lines()
    .filter(line => line.starts_with("{name} "))
    .map(line => line.words().list().join(" "))
}

test "just the figures that include overflow are marked, and the mark is explained" {
  report = report_on(["a,b,1,5,0.5,1,0", "b,,1,5,0.5,0.5,0", "c,,1,5,0.5,0,1"])
  expect rows_for(report, "a")[0] == "a b 1 x 1 1 5.00 am 1.00 50.000% 50%"
  expect rows_for(report, "b")[0] == "b - 1 x 1 1 5.00 am ~1.00 ~50.000% 50%"
  expect rows_for(report, "c")[0] == "c - 1 x 1 1 5.00 pm 1.00 50.000% 50%"
  expect report.contains("~ Overflow figures are approximate")
}

test "outages are listed worst first, and marked if overflow has any part in them" {
  report = report_on(["idle,,1,5,,0,0", "a,b,1,5,0.5,1,0", "b,,1,5,0.5,0.5,0.25", "c,,1,5,0.5,0,1"])
  listed = report.cut_text("Losing a link").1 else panic("the report has that section")
  expect listed.lines()[2..6].map(line => line.words().list().join(" ")) == [
    "b ~0.70 am ~0.50 0 - -",
    "c 0.50 pm 0.50 0 - -",
    "a ~0.40 am ~0.40 1 b ~60.000%",
    "idle 0.00 - 0.00 0 - -",
  ]
}

test "the network's busiest hour is the first of those that tie" {
  report = report_on(["a,,1,5,,0.3,0.1", "b,,1,5,,0,0.2"])
  expect rows_for(report, "Busiest") == ["Busiest hour am, with 0.30 erlangs"]
}

test "the summary's differences for bursts have a sign each, and commas" {
  (rows, expected) = each(
    ("a,b,1,1,0.001,1e6,0\nb,,1,5,,0,0", "+1,991 circuits, +9,955.00"),
    ("a,b,24,0,0.3,90,70\nb,c,30,0,0.1,6,10\nc,,1,0.25,,10,8", "+27 circuits, -0.75"),
    ("a,b,24,0,0.3,90,0\nb,c,30,0,0.1,6,0\nc,,5000,9000,,4989.9,0", "-4,970 circuits, -9,000.00"),
  )

  network = samples.of_rows([rows])
  written = summary(network, network.total_traffic(), Sizes.new(network, true).totals())
  expect rows_for(written, "For") == ["For bursts {expected}"]
}

type Erlangs = Decimal(2)

test "the network's busiest hour and its traffic are exact in decimal" (seed: u64, pairs: u8) {
  var rng = random.new(seed), rows = List<Text>(), total: Erlangs = 0
  most = 10.pow(1 + rng.below(11))

  // Each pair of links shares out the same traffic in both hours, but not in the same way.
  for pair in 0..8 * Int(pairs) {
    both = Erlangs.units(rng.below(most))
    (am, pm) = (Erlangs.units(rng.below(both.units + 1)), Erlangs.units(rng.below(both.units + 1)))
    rows.push("a{pair},,1,1,,{am},{pm}\nb{pair},,1,1,,{both - am},{both - pm}")
    total += both
  }

  for (last, hour) in [("0.01,0.01", "am"), ("0.01,0", "am"), ("0,0.01", "pm")] {
    network = samples.of_rows([rows.join("\n"), "last,,1,1,,{last}"])
    unsized = Totals { needed: Amount { circuits: 0, cost: 0 } }
    expect rows_for(summary(network, network.total_traffic(), unsized), "Busiest")
      == ["Busiest hour {hour}, with {total + 0.01} erlangs"]
  }
}

test "blocking is shown to as many places as the strictest target" {
  expect rows_for(report_on(["a,,1,0,0.000000001,1,0"]), "a")[0]
    == "a - 12 x 1 12 0.00 am 1.00 0.0000001% 0.0000001%"
}

test "a name can't send control characters to the terminal" {
  expect not report_on(["a\u{1b}[2J,,1,0,,1,0"]).contains("\u{1b}")
}

fn expect_exhaustive_report(network: Network) {
  sections = report_of(network).split_text("\n\n")
  expected = exhaustive.tables(network)
  expect sections[0].lines() == expected[0].lines()
  expect sections[1].lines()[1..] == expected[1].lines()
  expect sections[2].lines()[1..] == expected[2].lines()
}

test "odd networks get the report that has no shortcuts" (seed: u64, links: u8, hours: u8) {
  expect_exhaustive_report(samples.generated(seed, 1 + links % 14, 1 + hours % 40))
}

test "national networks get the report that has no shortcuts" (seed: u64, peak: u8) {
  expect_exhaustive_report(samples.national(seed, 24, 2.0 * F64(peak)))
}

test "a week of heavy traffic gets the report that has no shortcuts" {
  expect_exhaustive_report(samples.national(1, 168, 3000.0))
}

test "a network whose tables take several pieces gets the report that has no shortcuts" {
  expect_exhaustive_report(samples.generated(4, rows_per_piece + 5, 3))
}

test "a network whose names aren't plain gets the report that has no shortcuts" {
  expect_exhaustive_report(samples.of_rows([
    "東京,\"a\nb\",1,5,0.5,9,0", "\"a\nb\",,1,5,0.123456,0.5,0",
  ]))
}

test "losses that tie but for an hour that's screened out are still in order" {
  network = samples.of_rows([
    "a,hub,1,1,0.000001,20,1",
    "b,hub,1,1,0.000001,20,3",
    "c,hub,1,1,0.000001,20,2",
    "d,hub,1,1,0.000001,20,3",
    "hub,,1,1,,100,{each(0..=62)}",
  ])

  expect_exhaustive_report(network)
}
