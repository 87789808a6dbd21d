import random

const header = "link,overflow,module,price,target,am,pm\n"

fn refusal(text: Str) -> Text {
  _ = parse(text, 0.01) catch e { return "{e.line}: {e.message}" }
  "accepted"
}

fn row_refusal(rows: Str) -> Text { refusal(header + rows) }

// All that a network says of a link.
data Listed {
  name: Text,
  overflow: Size?,
  module_size: ModuleSize,
  price: Price,
  target: Target,
  traffic: List<F64>,
}

fn listed(read: Network) -> List<Listed> {
  List.filled_by(read.links.size, i => {
    Link { overflow, module_size, price, target, .. } = read.links[i]
    Listed {
      name: read.names.get(i),
      overflow,
      module_size,
      price,
      target,
      traffic: read.traffic(i),
    }
  })
}

test "every column is read, and a link may overflow onto a later one" {
  read = parse(header + "a,\"b, east\",24,99.5,0.1,1.5,2e1\n\"b, east\",,30,0,,0,7\n", 0.02)
  expect read.hours == ["am", "pm"]
  expect listed(read) == [
    Listed {
      name: "a",
      overflow: 1,
      module_size: 24,
      price: 99.5,
      target: 0.1,
      traffic: [1.5, 20.0],
    },
    Listed {
      name: "b, east",
      overflow: none,
      module_size: 30,
      price: 0,
      target: 0.02,
      traffic: [0.0, 7.0],
    },
  ]
}

test "a byte-order mark, CR LF, blank lines and spaces around cells change nothing" {
  untidy =
    "\u{feff}link, overflow, module, price, target, am , pm\r\n\r\n a , , 1 , 2 , , 3 , 4 \r\n"
  expect listed(parse(untidy, 0.01)) == listed(parse(header + "a,,1,2,,3,4", 0.01))
  expect parse(untidy, 0.01).hours == ["am", "pm"]
}

expect parse(header + "a,,1,1,,-0,0", 0.01).traffic(0)[0].bits() == 0
expect first_hour == Column.all.size

// Its claims would still hold if it turned down every row.
test "the fast reader takes a usual row itself, even with spaces around the link's cells" {
  cells = each("north,,24,99.50,0.1", " north , , 24 , 99.50 , 0.1 ")
  layout = Layout { hours: ["am", "pm"], default_target: 0.01 }
  var rows = Rows.after_header(layout), scanner = Scanner.new(2)
  expect rows.add_usual("{header}{cells},38.5,1046.25", header.size, 2, layout, edit scanner)
  expect listed(rows.connect(layout.hours)) == [
    Listed {
      name: "north",
      overflow: none,
      module_size: 24,
      price: 99.5,
      target: 0.1,
      traffic: [38.5, 1046.25],
    },
  ]
}

expect decode(['a', '\n', 0xe9, '\n']) fails Invalid { line: 2, message: "the text isn't UTF-8" }

test refusal {
  ""                                        => "1: there's no header"
  "link,overflow,module,price,target\n"     => "1: the header has to be link,overflow,module,price,target and then a name for each hour"
  "link,overflow,price,module,target,am\n"  => "1: the header has to be link,overflow,module,price,target and then a name for each hour"
  "link,overflow,module,price,target,am,\n" => "1: an hour has no name"
  "link,overflow,module,price,target,am, am\n" => "1: two hours are named 'am'"
}

test "just the three names for totals are refused, in any column and any capitals" (seed: u64) {
  (word, is_refused) = each(
    ("total", true),
    ("grand total", true),
    ("sum", true),
    ("totals", false),
    ("subtotal", false),
    ("grand  total", false),
    ("\u{17f}um", false),  // Unicode's capital for this long s is S.
  )

  var rng = random.new(seed), name = ""
  for letter in word.upper_ascii().chars {
    name.push_char(if rng.below(2) == 0 { letter } else { letter.lower_ascii() })
  }

  var hours = List.filled_by(rng.below(4), hour => ["h{hour}", "\"h\n{hour}\""][rng.below(2)])
  hours.insert(rng.below(hours.size + 1), ["{name}", "  {name} ", "\" {name}\""][rng.below(3)])
  (line, heading) = (1 + rng.below(3), "link,overflow,module,price,target,{hours.join(",")}")
  text = "{"\n".repeat(line - 1)}{heading}\n{name},,1,1,{",1".repeat(hours.size)}\n"

  reason = "'{name}' looks like a column of totals, but every column after target must be an hour"
  expect refusal(text) == if is_refused { "{line}: {reason}" } else { "accepted" }
  expect (Layout.of_header(heading, 0.01) is none) == is_refused
}

test row_refusal {
  ""                                         => "1: there are no links"
  "a,,1,1,,1"                                => "2: expected 7 cells, but found 6"
  "a"                                        => "2: expected 7 cells, but found 1"
  "a,,1,1,,1,1,1"                            => "2: expected 7 cells, but found 8"
  " ,,1,1,,1,1"                              => "2: the link has no name"
  "a,,1,1,,1,1\n\na,,1,1,,1,1"               => "4: 'a' is already on line 2"
  "a,b,1,1,,1,1"                             => "2: there's no link named 'b' to overflow onto"
  "a,a,1,1,,1,1"                             => "2: overflow routes loop: a -> a"
  "a,b,1,1,,1,1\nb,c,1,1,,0,0\nc,b,1,1,,0,0" => "3: overflow routes loop: b -> c -> b"
  "a,,1000000000,0,0.000000001,0,1e9"        => "accepted"
}

expect row_refusal("\"a,,1,1,,1,1").starts_with("2: ")

test "a module that isn't a whole number of circuits is refused" {
  cell = each("", "0", "-30", "1.5", "1000000001", "E1")
  expect row_refusal("a,,{cell},1,,1,1")
    == "2: module has to be a number of circuits from 1 to 1,000,000,000, not '{cell}'"
}

test "a price that isn't an amount of money is refused" {
  cell = each("", "-1", "0.001", "$5")
  expect row_refusal("a,,1,{cell},,1,1")
    == "2: price has to be an amount of 0 or more, with up to 2 decimal places, not '{cell}'"
}

test "a target that isn't a share is refused" {
  cell = each("0", "1", "2", "-0.1", "1%", "1e-10")
  expect row_refusal("a,,1,1,{cell},1,1")
    == "2: target has to be a share above 0 and below 1, with up to 9 decimal places, not '{cell}'"
}

test "traffic that's missing, negative or endless is refused" {
  cell = each("", "-0.1", "nan", "inf", "1000000001", "1e999")
  expect row_refusal("a,,1,1,,1,{cell}")
    == "2: traffic for pm has to be from 0 to 1,000,000,000 erlangs, not '{cell}'"
}
