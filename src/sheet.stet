// Writes the table of sizes as CSV, for a spreadsheet.
import ./network { Network }
import ./sizes { Row, Sizes }

const needs_quotes = ascii_set(",\"\r\n")

table Column   | heading: Str   | needs_bursts: Bool {
  link         | "link"         | false
  overflow     | "overflow"     | false
  modules      | "modules"      | false
  module_size  | "module"       | false
  circuits     | "circuits"     | false
  extra        | "extra"        | true
  cost         | "cost"         | false
  busiest_hour | "busiest hour" | false
  worst_hour   | "worst hour"   | true
  erlangs      | "erlangs"      | false
  peakedness   | "peakedness"   | true
  blocking     | "blocking"     | false
  target       | "target"       | false
  note         | "note"         | false
}

pub fn text(network: Network, sizes: Sizes) -> Text {
  has_bursts = sizes.has_bursts()
  columns = Column.all.filter(column => has_bursts or not column.needs_bursts)
  var written = "{columns.map(column => column.heading).join(",")}\n"
  for link in 0..network.links.size {
    row = sizes.row(network, link)
    for at, column in columns {
      if at > 0 { written.push(',') }
      written.add(cell(network, row, column, has_bursts))
    }

    written.push('\n')
  }

  written
}

fn cell(network: Network, row: Row, column: Column, has_bursts: Bool) -> Text {
  link = network.links[row.link]
  match column {
    :link => text_cell(network.names.get(row.link))
    :overflow => if link.overflow is some(onto) { text_cell(network.names.get(onto)) } else { "" }
    :modules => "{row.equipment.modules}"
    :module_size => "{row.equipment.module_size}"
    :circuits => "{row.equipment.circuits}"
    :extra => "{row.extra_circuits}"
    :cost => row.equipment.cost.text()
    :busiest_hour => text_cell(network.hours[row.busiest_hour])
    :worst_hour => text_cell(network.hours[row.worst_hour])
    :erlangs => row.load.mean.to_fixed(2)
    :peakedness => row.load.peakedness().to_fixed(2)
    :blocking => row.blocking.to_fixed(9)
    :target => link.target.text().without_trailing_zeros()
    :note => text_cell(remarks(row, has_bursts).join("; "))
  }
}

fn remarks(row: Row, has_bursts: Bool) -> List<Text> {
  var found = List<Text>()
  if row.equipment.circuits == 0 { found.push("no traffic") }

  // A bare number can't have the report's ~, so this warns in its place.
  if row.is_approximate { found.push("approximate: figures rest on overflow") }
  if row.is_approximate and row.equipment.circuits > 0 { found.push(shortfall_warning(has_bursts)) }
  found
}

table shortfall_warning(has_bursts: Bool) -> Str {
  false => "may be far too small without --bursts"
  true  => "may still block several times its target"
}

// `csv.Writer` won't do, since it also quotes a name that starts with a byte-order mark.
fn text_cell(words: Str) -> Text {
  if words.find_in(needs_quotes) is none { words } else { `"` + words.replace(`"`, `""`) + `"` }
}
