// Words a plan for the engineer, in pieces that can be written on any core.
import parallel
import unicode
import ./columns { Cells, Ruler, Writer, to_units }
import ./network { Network }
import ./outage { Outages }
import ./peaks { first_peak }
import ./sizes { Sizes, Totals }
import ./targets { Target }

const rows_per_piece = 1024

// Hours whose cells add up to the same total can differ by up to this share as floats.
const total_rounding = 1e-15

const approximation_note =
  "~ Overflow figures are approximate, and so are the sizes and costs that follow from them."

const random_note = """
  Overflow is treated as random traffic, but it comes in bursts, so expect more blocking on
    the links that take it.
  """

const bursts_note = """
  Bursts of overflow are allowed for by the equivalent random method.
    A link that takes overflow may still block several times its target.
  """

// In each list of headings, one that starts with > is aligned right.
const random_headings =
  "link,overflow,>modules,>circuits,>cost,busiest hour,>erlangs,>blocking,>target"

const bursts_headings: Text = "link,overflow,>modules,>circuits,>extra,>cost,"
  + "busiest hour,worst hour,>erlangs,>peakedness,>blocking,>target"

const losses_headings =
  "link,>erlang-hours,worst hour,>erlangs,>links over target,worst hit,>blocking"

// What depends on how the plan treats overflow.
table Wording | hour: Str | size_headings: Str | note: Str {
  random      | "busiest" | random_headings    | random_note
  bursts      | "worst"   | bursts_headings    | bursts_note
}

const losses_title =
  "Losing a link: the extra traffic that's lost, and the other links that then miss their targets"

// Each table has a row for every link.
pub type Table = sizes | losses

pub type Piece = words(Text) | part(TablePart)

// Some of a table's rows, after its headings if they're the first.
pub data TablePart { of: Table, widths: List<Int>, start: Size, end: Size }

pub type Report {
  network: read Network,
  offered: List<F64>,  // The network's total traffic in each hour.
  sizes: read Sizes,
  outages: Outages,
  wording: Wording,
  percent_places: Size,
  has_plain_names: Bool,
  has_plain_hours: Bool,
}

pub fn Report.new(network: Network, sizes: Sizes) -> Report {
  // The total has to be added up in order, on one core, so the others get on with the outages.
  (offered, outages) =
    parallel.both_complete(() => network.total_traffic(), () => sizes.outages(network))

  // With fewer places than a target has, blocking that meets it could be rounded to above it.
  percent_places = parallel.reduce(
    network.links,
    Size(3),
    (most, link) => max(most, percent(link.target).1),
    (a, b) => max(a, b),
  )

  Report {
    network,
    offered,
    sizes,
    outages,
    wording: if sizes.has_bursts() { :bursts } else { :random },
    percent_places,
    has_plain_names: columns.is_printable_ascii(network.names.text),
    has_plain_hours: network.hours.all(hour => columns.is_printable_ascii(hour)),
  }
}

pub fn Report.pieces(self) -> List<Piece> {
  sizes_title = "Sizes, with each link's load and blocking in its {@wording.hour} hour"
  var pieces: List<Piece> = [
    :words("{summary(@network, @offered, @sizes.totals())}\n{sizes_title}\n"),
  ]
  pieces.append(@table_pieces(:sizes))
  pieces.push(:words("\n{losses_title}\n"))
  pieces.append(@table_pieces(:losses))
  pieces.push(:words("\n{approximation_note}\n  {@wording.note}\n"))
  pieces
}

pub fn Report.bytes(self, piece: Piece) -> List<u8> {
  match piece {
    :words(text) => copy text.bytes
    :part(part) => {
      var writer = Writer.new(part.widths, part.end - part.start + Int(part.start == 0))
      @add_rows(part.of, part.start, part.end, edit writer)
      writer.into_bytes()
    }
  }
}

fn summary(network: Network, offered: [F64], totals: Totals) -> Text {
  var rows: List<List<Text>> = [
    ["Links", network.links.size.with_commas()],
    ["Circuits", totals.needed.circuits.with_commas()],
    ["Cost", totals.needed.cost.text().with_commas()],
  ]

  if totals.extra is some(extra) {
    circuits = with_sign(extra.circuits.with_commas())
    cost = with_sign(extra.cost.text().with_commas())
    rows.push(["For bursts", "{circuits} circuits, {cost}"])
  }

  busiest = busiest_total(offered)
  rows.push([
    "Busiest hour",
    "{network.hours[busiest]}, with {offered[busiest].to_fixed(2)} erlangs",
  ])
  unicode.format_table(rows, [])
}

fn with_sign(number: Str) -> Text {
  if number.starts_with("-") { number } else { "+{number}" }
}

// Returns the first hour whose total is the greatest, but for rounding.
fn busiest_total(offered: [F64]) -> Size {
  least_tie = offered[first_peak(offered)] * (1.0 - total_rounding)
  offered.find_where(total => total >= least_tie) else panic("the greatest ties with itself")
}

fn Report.headings(self, of: Table) -> Str {
  match of {
    :sizes => @wording.size_headings
    :losses => losses_headings
  }
}

// Measures a table, and cuts it into pieces.
fn Report.table_pieces(self, of: Table) -> List<Piece> {
  count = @network.links.size
  ranges = List<(Size, Size)>.filled_by(count.ceil_div(rows_per_piece), piece => {
    (piece * rows_per_piece, min((piece + 1) * rows_per_piece, count))
  })

  ruler = parallel.fold(
    ranges.size,
    ranges.size,
    Ruler.new(@headings(of).split(',').count()),
    (edit part, piece) => @add_rows(of, ranges[piece].0, ranges[piece].1, edit part),
    (edit part, take later) => part.include(later),
  )

  ranges.map(((start, end)) => Piece.part(TablePart { of, widths: ruler.widths, start, end }))
}

fn Report.add_rows<C: Cells>(self, of: Table, start: Size, end: Size, edit cells: C) {
  if start == 0 { @add_headings(of, edit cells) }
  match of {
    :sizes => {
      @prefetch_sizes(start, end)
      for number in start..end { @add_size(number, edit cells) }
    }
    :losses => {
      places = @outages.worst_first[start..end]
      @prefetch_losses(places)
      for place in places { @add_loss(place, edit cells) }
    }
  }
}

// A row's facts are scattered in memory, so those of many rows are fetched at once.
fn Report.prefetch_sizes(self, start: Size, end: Size) {
  @sizes.prefetch(@network, start, end)
  @network.names.prefetch(@network.links[start..end].filter_map(link => link.overflow))
}

fn Report.prefetch_losses(self, places: [Size]) {
  for place in places { @outages.by_place.prefetch(place) }

  @network.names.prefetch(places.map(place => Size(@outages.by_place[place].lost_link)))
  @network.names.prefetch(
    places.filter_map(place => @outages.by_place[place].worst_hit.map(link => Size(link)))
  )
}

fn Report.add_headings<C: Cells>(self, of: Table, edit cells: C) {
  for heading in @headings(of).split(',') {
    if heading.strip_prefix(">") is some(text) {
      cells.right()
      cells.prepend(text)
    } else {
      add_text(heading, true, edit cells)
    }
  }

  cells.end_row()
}

fn Report.add_size<C: Cells>(self, number: Size, edit cells: C) {
  row = @sizes.row(@network, number)
  (bought, has_burst_columns) = (row.equipment, @wording is :bursts)

  @add_name(number, edit cells)
  @add_name(@network.links[number].overflow, edit cells)
  add_decimal(bought.module_size, 0, edit cells)
  cells.prepend(" x ")
  cells.prepend_decimal(bought.modules, 0)
  add_decimal(bought.circuits, 0, edit cells)
  if has_burst_columns { add_signed(row.extra_circuits, edit cells) }
  add_decimal(bought.cost.units, 2, edit cells)
  @add_hour(row.busiest_hour, edit cells)
  if has_burst_columns { @add_hour(row.worst_hour, edit cells) }
  add_figure(row.load.mean, row.is_approximate, edit cells)
  if has_burst_columns {
    add_figure(row.load.peakedness(), row.is_approximate, edit cells)
  }

  @add_blocking(row.blocking, row.is_approximate, edit cells)
  (units, places) = percent(@network.links[number].target)
  add_percent(units, places, edit cells)
  cells.end_row()
}

fn Report.add_loss<C: Cells>(self, place: Size, edit cells: C) {
  outage = @outages.by_place[place]
  is_approximate = not @network.tiers.is_final(place) or @network.tiers.has_feeders(place)

  @add_name(outage.lost_link, edit cells)
  add_figure(outage.total_lost, is_approximate, edit cells)
  @add_hour(if outage.total_lost > 0.0 { Size(outage.worst_hour) } else { none }, edit cells)
  add_figure(outage.worst_hour_lost, is_approximate, edit cells)
  add_decimal(outage.links_over_target, 0, edit cells)
  @add_name(outage.worst_hit.map(link => Size(link)), edit cells)
  if outage.worst_hit is not none {
    @add_blocking(outage.worst_blocking, is_approximate, edit cells)
  } else {
    cells.right()
    cells.prepend("-")
  }

  cells.end_row()
}

inline fn Report.add_name<C: Cells>(self, link: Size?, edit cells: C) {
  name = if link is some(number) { @network.names.get(number) } else { "-" }
  add_text(name, @has_plain_names, edit cells)
}

inline fn Report.add_hour<C: Cells>(self, hour: Size?, edit cells: C) {
  name: Str = if hour is some(at) { @network.hours[at] } else { "-" }
  add_text(name, @has_plain_hours, edit cells)
}

inline fn add_text<C: Cells>(text: Str, is_plain: Bool, edit cells: C) {
  // The check that it fits only loops over a text that has more bytes than its column is wide.
  // allow(slow-guard): Such a text isn't ASCII, so writing it goes through all of it anyway.
  cells.left(text, is_plain)
}

inline fn Report.add_blocking<C: Cells>(self, share: F64, is_approximate: Bool, edit cells: C) {
  add_percent(to_units(100.0 * share, @percent_places), @percent_places, edit cells)
  if is_approximate { cells.prepend("~") }
}

inline fn add_figure<C: Cells>(erlangs: F64, is_approximate: Bool, edit cells: C) {
  add_decimal(to_units(erlangs, 2), 2, edit cells)
  if is_approximate { cells.prepend("~") }
}

inline fn add_percent<C: Cells>(units: Int, places: Size, edit cells: C) {
  cells.right()
  cells.prepend("%")
  cells.prepend_decimal(units, places)
}

inline fn add_signed<C: Cells>(count: Int, edit cells: C) {
  add_decimal(count.abs(), 0, edit cells)
  cells.prepend(if count < 0 { "-" } else { "+" })
}

inline fn add_decimal<C: Cells>(units: Int, places: Size, edit cells: C) {
  cells.right()
  cells.prepend_decimal(units, places)
}

// Returns the units and places of a target as a percentage, with no trailing zeros.
fn percent(target: Target) -> (Int, Size) {
  var units = target.units, places: Size = 7
  if units % 10_000 == 0 { (units, places) = (units / 10_000, places - 4) }
  if units % 100 == 0 { (units, places) = (units / 100, places - 2) }
  if units % 10 == 0 { (units, places) = (units / 10, places - 1) }
  (units, places)
}
