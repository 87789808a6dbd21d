// Reads a network from CSV, with a row for each link and a column for each hour.
import csv
import ./hundredths { Scanner, cell_start, plain_value }
import ./names { Index, Names }
import ./network { Link, ModuleSize, Money, Network, Price, max_erlangs, max_module_size }
import ./targets { Share, Target }
import ./traffic { Location, Traffic, from_hundredths }

// The columns that come before the hours, in order.
type Column = link | overflow | module | price | target

const link_columns: List<Text> = Column.all.map(column => copy column.name)
const first_hour = 5  // This sizes an array, so it has to be written as a number.

// What a spreadsheet calls a column of each row's sum, which would be sized as the busiest hour.
const total_names: List<Text> = ["total", "grand total", "sum"]

const csv_marks = ascii_set(",\"\r")

// How many links' overflow links a thread looks up at a time.
const links_per_lookup = 2048

// Says what's wrong with the input, and on which line.
pub data Invalid { line: Size, message: Text }

// The links that have been read. They aren't connected yet, since an overflow link may come later.
pub type Rows {
  links: List<Link> = [],
  lines: List<Size> = [],
  names: Names = Names.new(),
  overflow_names: Names = Names.new(),
  traffic: Traffic,
  line_count: Size = 0,  // Including blank lines, if the text is read in pieces.
}

// What's needed to read a row.
pub data Layout { hours: List<Text>, default_target: Target }

pub fn decode(bytes: [u8]) -> Str {
  bytes.utf8() else {
    good_lines = bytes.split('\n').list().find_where(line => line.utf8() is none)
      else panic("no character spans two lines")
    fail Invalid { line: good_lines + 1, message: "the text isn't UTF-8" }
  }
}

// A link whose target is blank gets `default_target`.
pub fn parse(text: Str, default_target: Target) -> Network {
  parse_rows(text, default_target) catch csv.ParseError(e) {
    fail Invalid { line: e.line, message: "{e.kind.message()}" }
  }
}

fn parse_rows(text: Str, default_target: Target) -> Network {
  var reader = csv.reader(text, ',')
  if not reader.next() { fail Invalid { line: 1, message: "there's no header" } }
  layout = Layout { hours: parse_header(reader.row, reader.line), default_target }

  var rows = Rows { traffic: Traffic.new(layout.hours.size) }
  while reader.next() { rows.add(reader.row, reader.line, layout) }
  if rows.links.is_empty() {
    fail Invalid { line: reader.line, message: "there are no links" }
  }

  rows.connect(layout.hours)
}

// Returns none unless the line is a valid header.
pub fn Layout.of_header(line: [u8], default_target: Target) -> Layout? {
  var reader = csv.reader(try line.utf8(), ',')
  has_row = reader.next() catch _ { return none }
  if not has_row { return none }
  hours = parse_header(reader.row, 1) catch _ { return none }
  Layout { hours, default_target }
}

pub fn Rows.after_header(layout: Layout) -> Rows {
  Rows { traffic: Traffic.new(layout.hours.size), line_count: 1 }
}

// Returns none unless every line is blank or a valid row.
pub fn Rows.of_lines(text: [u8], layout: Layout) -> Rows? {
  lines = text.split_inclusive('\n')
  room = min(lines.size * layout.hours.size, text.size)
  var rows = Rows { traffic: Traffic.new(layout.hours.size, room), line_count: lines.size }
  var scanner = Scanner.new(layout.hours.size), start: Size = 0
  for at, line in lines {
    // A reader would drop this mark, though it's part of a name here.
    if line.starts_with("\u{feff}") { return none }

    cells = line.strip_suffix("\r\n") else line.strip_suffix("\n") else line
    if not rows.add_usual(text[..start + cells.size], start, at + 1, layout, edit scanner) {
      rows.add_line(try line.utf8(), at + 1, layout) catch _ { return none }
    }

    start += line.size
  }

  rows
}

// Adds the row from `start` to the end of the text, if it's valid, has no quotes and has traffic
// that the scanner can read. Returns whether it did.
fn Rows.add_usual(
  edit self,
  text: [u8],
  start: Size,
  line: Size,
  layout: Layout,
  edit scanner: Scanner,
) -> Bool {
  claim @traffic.keeps(old @traffic), (old @links).is_prefix_of(@links)
  claim @links.size == old @links.size + Int(result)
  claim if result {
    has_row(@traffic, @links[old @links.size].traffic, text, start)
  }

  // Where each cell starts in the row, up to the first hour's.
  var starts = [0; first_hour + 1], size = 0
  for column in 0..first_hour {
    invariant start + size == cell_start(text, start, column)

    end = size + text[start + size..].find_in_or_end(csv_marks)
    if text.get(start + end) != ',' { return false }
    size = end + 1
    starts[column + 1] = size
  }

  cells = LinkCells { text: text[start..start + size].utf8() else return false, starts }
  name = cells.get(:link)
  module_size = parse_module_size(cells.get(:module)) else return false
  price = parse_price(cells.get(:price)) else return false
  target = parse_target(cells.get(:target), layout.default_target) else return false
  if name.is_empty() or not scanner.scan(text, start + size) { return false }

  location = @traffic.add_hundredths(scanner.cells())
  prove every hour in 0..@traffic.hour_count + 1 {
    cell_start(text, start, first_hour + hour) == cell_start(text, start + size, hour)
  }

  link = Link { overflow: none, module_size, price, target, traffic: location }
  @push(link, name, cells.get(:overflow), line)
  true
}

// The start of a row that has no quotes, with a comma after each of its cells.
data LinkCells { text: Str, starts: [Int; first_hour + 1] }

// Spaces around a cell's text are ignored.
inline fn LinkCells.get(self, column: Column) -> Str {
  @text[@starts[Int(column)]..@starts[Int(column) + 1] - 1].trim()
}

// Whether the hours that are kept at `at` are the cells after the first five of the row at `start`.
// It doesn't use `first_hour`, so that a slip there fails a proof.
spec fn has_row(kept: Traffic, at: Location, text: [u8], start: Int) -> Bool {
  kept.has(at)
    and cell_start(text, start, 5 + kept.hour_count) == text.size + 1
    and every hour in 0..kept.hour_count {
      plain_value(text, cell_start(text, start, 5 + hour)) is some(count)
        and 0 <= count <= u32.max_value()
        and identical(kept.erlangs(at, hour), from_hundredths(u32(count), at))
    }
}

fn Rows.add_line(edit self, text: Str, line: Size, layout: Layout) {
  var reader = csv.reader(text, ',')
  if reader.next() { @add(reader.row, line, layout) }
}

pub fn Rows.is_empty(self) -> Bool { @links.is_empty() }

pub fn Rows.append(edit self, take later: Rows) {
  claim @traffic.keeps(old @traffic), (old @links).is_prefix_of(@links)
  claim @links.size == old @links.size + old later.links.size
  claim every at, link in old later.links {
    @traffic.has_same(@links[old @links.size + at].traffic, old later.traffic, link.traffic)
      or not (old later.traffic).has(link.traffic)
  }

  spec moved = later
  pages_before = @traffic.append(take later.traffic)
  for at, link in later.links {
    invariant @links.size == old @links.size + at, (old @links).is_prefix_of(@links)
    invariant every i in 0..at {
      @traffic.has_same(@links[old @links.size + i].traffic, moved.traffic, moved.links[i].traffic)
        or not moved.traffic.has(moved.links[i].traffic)
    }

    @links.push(Link { ..link, traffic: link.traffic.after(pages_before) })
  }

  for line in later.lines { @lines.push(@line_count + line) }
  @names.extend(later.names)
  @overflow_names.extend(later.overflow_names)
  @line_count += later.line_count
}

// Returns the names of the hours.
fn parse_header(cells: [Text], line: Size) -> List<Text> {
  names = cells.map(cell => copy cell.trim())
  if names.size <= first_hour or names[..first_hour] != link_columns {
    fail Invalid {
      line,
      message: "the header has to be {link_columns.join(",")} and then a name for each hour",
    }
  }

  var hours = Set<Text>()
  for hour in names[first_hour..] {
    if hour.is_empty() { fail Invalid { line, message: "an hour has no name" } }
    if total_names.any(name => hour.equals_no_case_ascii(name)) {
      fail Invalid {
        line,
        message: "'{hour}' looks like a column of totals, "
          + "but every column after target must be an hour",
      }
    }

    if hours.has(hour) {
      fail Invalid { line, message: "two hours are named '{hour}'" }
    }

    hours.add(hour)
  }

  hours.keys()
}

fn Rows.add(edit self, cells: [Text], line: Size, layout: Layout) {
  expected = first_hour + layout.hours.size
  if cells.size != expected {
    fail Invalid { line, message: "expected {expected} cells, but found {cells.size}" }
  }

  name = cell_in(cells, :link)
  if name.is_empty() { fail Invalid { line, message: "the link has no name" } }

  module_size = parse_module_size(cell_in(cells, :module)) else fail bad_cell(
    line,
    "module",
    cell_in(cells, :module),
    "a number of circuits from 1 to {max_module_size.with_commas()}",
  )
  price = parse_price(cell_in(cells, :price)) else fail bad_cell(
    line,
    "price",
    cell_in(cells, :price),
    "an amount of 0 or more, with up to 2 decimal places",
  )
  target = parse_target(cell_in(cells, :target), layout.default_target) else fail bad_cell(
    line,
    "target",
    cell_in(cells, :target),
    "a share above 0 and below 1, with up to 9 decimal places",
  )

  var erlangs = List<F64>()
  for hour, cell in cells[first_hour..] {
    erlangs.push(
      parse_erlangs(cell.trim()) else fail bad_cell(
        line,
        "traffic for {layout.hours[hour]}",
        cell,
        "from 0 to {max_erlangs.with_commas()} erlangs",
      )
    )
  }

  link = Link { overflow: none, module_size, price, target, traffic: @traffic.add(erlangs) }
  @push(link, name, cell_in(cells, :overflow), line)
}

fn cell_in(cells: [Text], column: Column) -> Str { cells[Int(column)].trim() }

fn Rows.push(edit self, link: Link, name: Str, overflow_name: Str, line: Size) {
  @links.push(link)
  @names.push(name)
  @overflow_names.push(overflow_name)
  @lines.push(line)
}

fn bad_cell(line: Size, column: Str, cell: Str, expected: Str) -> Invalid {
  Invalid { line, message: "{column} has to be {expected}, not '{cell.trim()}'" }
}

fn parse_module_size(text: Str) -> ModuleSize? { ModuleSize.of(try text.to_int()) }
fn parse_price(text: Str) -> Price? { Price.of(try Money.read(text)) }

fn parse_target(text: Str, default_target: Target) -> Target? {
  if text.is_empty() { default_target } else { Target.of(try Share.read(text)) }
}

fn parse_erlangs(text: Str) -> F64? {
  erlangs = try text.to_float()
  if 0.0 <= erlangs <= F64(max_erlangs) { erlangs.abs() } else { none }  // abs turns -0 into 0.
}

// Gives each link the number of the overflow link that its row names.
pub fn Rows.connect(take self, hours: [Text]) -> Network {
  Rows { links: unconnected, lines, names: link_names, overflow_names, traffic: own_traffic, .. } =
    take self
  index = Index.new(link_names) catch repeated {
    fail Invalid {
      line: lines[repeated.again],
      message: "'{link_names.get(repeated.again)}' is already on line {lines[repeated.first]}",
    }
  }

  var links = unconnected
  links.parallel_chunks(links_per_lookup, (first, edit chunk) => {
    for at, edit link in chunk {
      name = overflow_names.get(first + at)
      if name.is_empty() { continue }
      link.overflow = index.find(link_names, name) else fail Invalid {
        line: lines[first + at],
        message: "there's no link named '{name}' to overflow onto",
      }
    }
  })

  Network.new(hours, links, link_names, own_traffic) catch found {
    fail Invalid {
      line: lines[found.first_link],
      message: "overflow routes loop: {found.names.join(" -> ")} -> {found.names[0]}",
    }
  }
}
