// Reads a network from CSV, with a row for each link and a column for each hour.
import csv
import ./erlang { Share, Target }
import ./network { Link, ModuleSize, Money, Network, Price, max_erlangs, max_module_size }

const link_columns: List<Text> = ["link", "overflow", "module", "price", "target"]

// Says what's wrong with the input, and on which line.
pub data Invalid { line: Size, message: Text }

// Where a link was found, and the name of its overflow link, which may be on a later line.
data Source { line: Size, overflow: Text }

pub fn decode(bytes: [u8]) -> Str {
  bytes.utf8() else {
    good_lines = bytes.split('\n').list().find_where(line => line.utf8() is none)
      else panic("no character spans two lines")
    fail Invalid { line: good_lines + 1, message: "the text isn't UTF-8" }
  }
}

// A link whose target is blank gets `default_target`.
pub fn parse(text: Str, default_target: Target) -> Network {
  parse_rows(text, default_target) catch csv.ParseError(e) {
    fail Invalid { line: e.line, message: "{e.kind.message()}" }
  }
}

fn parse_rows(text: Str, default_target: Target) -> Network {
  var reader = csv.reader(text, ',')
  if not reader.next() { fail Invalid { line: 1, message: "there's no header" } }
  hours = parse_header(reader.row, reader.line)

  var links = List<Link>(), sources = List<Source>()
  while reader.next() {
    links.push(parse_link(reader.row, reader.line, hours, default_target))
    sources.push(Source { line: reader.line, overflow: reader.row[1].trim() })
  }

  if links.is_empty() {
    fail Invalid { line: reader.line, message: "there are no links" }
  }

  connect(edit links, sources)

  names = links.map(link => link.name)
  Network.new(hours, links) catch found {
    path = found.links.map(link => names[link]).join(" -> ")
    fail Invalid {
      line: sources[found.links[0]].line,
      message: "overflow routes loop: {path} -> {names[found.links[0]]}",
    }
  }
}

// Returns the names of the hours.
fn parse_header(cells: [Text], line: Size) -> List<Text> {
  names = cells.map(cell => copy cell.trim())
  if names.size <= link_columns.size or names[..link_columns.size] != link_columns {
    fail Invalid {
      line,
      message: "the header has to be {link_columns.join(",")} and then a name for each hour",
    }
  }

  var hours = Set<Text>()
  for hour in names[link_columns.size..] {
    if hour.is_empty() { fail Invalid { line, message: "an hour has no name" } }
    if hours.has(hour) {
      fail Invalid { line, message: "two hours are named '{hour}'" }
    }

    hours.add(hour)
  }

  hours.keys()
}

fn parse_link(cells: [Text], line: Size, hours: [Text], default_target: Target) -> Link {
  expected = link_columns.size + hours.size
  if cells.size != expected {
    fail Invalid { line, message: "expected {expected} cells, but found {cells.size}" }
  }

  name = cells[0].trim()
  if name.is_empty() { fail Invalid { line, message: "the link has no name" } }

  module_size = parse_module_size(cells[2].trim()) else fail bad_cell(
    line,
    "module",
    cells[2],
    "a number of circuits from 1 to {max_module_size.with_commas()}",
  )
  price = parse_price(cells[3].trim()) else fail bad_cell(
    line,
    "price",
    cells[3],
    "an amount of 0 or more, with up to 2 decimal places",
  )
  target = parse_target(cells[4].trim(), default_target) else fail bad_cell(
    line,
    "target",
    cells[4],
    "a share above 0 and below 1, with up to 9 decimal places",
  )

  var traffic = List<F64>()
  for hour, cell in cells[link_columns.size..] {
    traffic.push(
      parse_erlangs(cell.trim()) else fail bad_cell(
        line,
        "traffic for {hours[hour]}",
        cell,
        "from 0 to {max_erlangs.with_commas()} erlangs",
      )
    )
  }

  Link { name, overflow: none, module_size, price, target, traffic }
}

fn bad_cell(line: Size, column: Str, cell: Str, expected: Str) -> Invalid {
  Invalid { line, message: "{column} has to be {expected}, not '{cell.trim()}'" }
}

fn parse_module_size(text: Str) -> ModuleSize? { ModuleSize.of(try text.to_int()) }
fn parse_price(text: Str) -> Price? { Price.of(try Money.read(text)) }

fn parse_target(text: Str, default_target: Target) -> Target? {
  if text.is_empty() { default_target } else { Target.of(try Share.read(text)) }
}

fn parse_erlangs(text: Str) -> F64? {
  erlangs = try text.to_float()
  if 0.0 <= erlangs <= F64(max_erlangs) { erlangs.abs() } else { none }  // abs turns -0 into 0.
}

// Gives each link the number of the overflow link that its row names.
fn connect(edit links: [Link], sources: [Source]) {
  var numbers = Map<Text, Size>()
  for number, link in links {
    if numbers.get(link.name) is some(first) {
      fail Invalid {
        line: sources[number].line,
        message: "'{link.name}' is already on line {sources[first].line}",
      }
    }

    numbers[link.name] = number
  }

  for number, source in sources {
    if source.overflow.is_empty() { continue }
    onto = numbers.get(source.overflow) else fail Invalid {
      line: source.line,
      message: "there's no link named '{source.overflow}' to overflow onto",
    }

    links[number].overflow = onto
  }
}
