import csv
import ./input
import ./network { Money }
import ./outputs { report_of, sheet_of }
import ./samples

const approximate = "approximate: figures rest on overflow"

// Fails unless each row has a cell for each heading.
fn read_column(sheet: Str, heading: Str) -> List<Text> {
  var reader = csv.named_reader(sheet, ','), cells = List<Text>()
  while reader.next() {
    cells.push(reader.get(heading) else panic("there's such a column"))
  }

  cells
}

fn number(cell: Str) -> F64 { cell.to_float() else panic("it's a number") }

// The names mustn't have spaces.
fn expect_report_figures(network: Network, has_bursts: Bool) {
  (sheet, printed) = (sheet_of(network, has_bursts), report_of(network, has_bursts))
  sections = printed.split_text("\n\n")
  (rows, lines) = (csv.rows(sheet, ','), sections[1].lines())
  expect rows[1..].size == lines[2..].size

  for at, line in lines[2..] {
    (row, unmarked) = (rows[at + 1], line.replace("~", "").replace("+", "").replace("%", ""))
    shown =
      unmarked.words().filter(word => word != "x").map(word => if word == "-" { "" } else { word })
    blocking = shown.size - 2
    for column in 0..blocking { expect row[column] == shown[column] }

    // The report rounds a percentage to 3 places or more, and the sheet to 7.
    expect (100.0 * number(row[blocking]) - number(shown[blocking])).abs() <= 0.00050005
    expect (100.0 * number(row[blocking + 1])).to_fixed(7)
      == number(shown[blocking + 1]).to_fixed(7)
    expect row[blocking + 2].contains(approximate) == line.contains("~")
  }

  circuits = read_column(sheet, "circuits").sum(cell => cell.to_int() else panic("it's whole"))
  cost = read_column(sheet, "cost").sum(cell => (Money.read(cell) else panic("it's money")).units)
  expect sections[0].lines()[1..3].map(line => line.words().list().join(" "))
    == ["Circuits {circuits.with_commas()}", "Cost {Money.units(cost).text().with_commas()}"]
}

test "the rows have the report's figures and marks, and add up to its totals" (
  seed: u64,
  links: u8,
  hours: u8,
  has_bursts: Bool,
) {
  expect_report_figures(samples.generated(seed, 1 + links % 14, 1 + hours % 6), has_bursts)
}

test "the rows agree with the report at the greatest cost that's accepted" {
  network = samples.of_rows(["a,b,1000,92233720368547758.06,,1,0", "b,,1,0.01,,0,0"])
  expect_report_figures(network, each(false, true))
}

test "the note says which links have no traffic, and which take overflow" {
  network =
    samples.of_rows(["a,b,1,1,,9,0", "b,c,1,1,,0,0", "c,,1,1,,0,0", "d,e,1,1,,0,0", "e,,1,1,,0,0"])
  (has_bursts, warned) = each(
    (false, "{approximate}; may be far too small without --bursts"),
    (true, "{approximate}; may still block several times its target"),
  )

  expect read_column(sheet_of(network, has_bursts), "note")
    == ["", warned, warned, "no traffic", "no traffic; {approximate}"]
}

test "a link whose load only rounds to nothing has traffic" {
  expect sheet_of(samples.of_rows(["a,,1,1,,1e-300,-0"])).lines()[1]
    == "a,,1,1,1,1.00,am,0.00,0.000000000,0.01,"
}

test "extra has a sign only if it's negative" {
  network = samples.of_rows(["a,b,24,0,0.3,90,0", "b,c,30,0,0.1,6,0", "c,,5000,9000,,4989.9,0"])
  expect read_column(sheet_of(network, true), "extra") == ["0", "30", "-5000"]
}

test "only a comma, a quote or a line break puts a cell in quotes" {
  for name in ["a,b", "a\nb", "a\rb", "a\r\nb"] { expect text_cell(name) == "\"{name}\"" }
  expect text_cell(`"a""`) == `"""a"""""`
  for name in ["a b", "a;b", "a\tb", "'a", "=1+1", "-", "\u{feff}a", "東京", "a\u{1b}[2J"] {
    expect text_cell(name) == name
  }
}

// Gives the name to an hour, and to a link that takes overflow.
fn expect_name_intact(name: Str, has_bursts: Bool) {
  // Only a link may have one of the names for totals.
  hour = if name.lower_ascii() is "total" | "grand total" | "sum" { "{name} 1" } else { "{name}" }
  var given = csv.Writer.for_programs(',')
  given.write_row(["link", "overflow", "module", "price", "target", hour])
  given.write_row(["{name}2", name, "1", "1", "", "1"])
  given.write_row([name, "", "1", "1", "", "1"])

  sheet = sheet_of(input.parse(given.take_text(), 0.01), has_bursts)
  expect read_column(sheet, "link") == ["{name}2", name]
  expect read_column(sheet, "overflow") == [name, ""]
  expect read_column(sheet, "busiest hour") == [hour, hour]
  if has_bursts { expect read_column(sheet, "worst hour") == [hour, hour] }
}

test "any name reads back intact" (name: Text, has_bursts: Bool) {
  // A blank name is refused.
  if not name.trim().is_empty() { expect_name_intact(name.trim(), has_bursts) }
}

test "a link's name that an hour can't have reads back intact" {
  expect_name_intact(each("total", "Grand Total", "SUM"), true)
}

test "a name with any two awkward characters reads back intact" {
  awkward = [",", "\"", "\n", "\r", "\u{feff}", "\u{0}", "=", "\\", " "]
  for first in awkward {
    for second in awkward {
      for name in ["{first}a{second}", "a{first}{second}b"] {
        expect_name_intact(name.trim(), true)
      }
    }
  }
}
