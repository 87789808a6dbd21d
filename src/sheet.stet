// Writes the table of sizes as CSV, for a spreadsheet.
import ./burst_plan { BurstPlan }
import ./equipment { Equipment }
import ./network { Network }
import ./plan { Plan }
import ./wilkinson { Load }

const needs_quotes = ascii_set(",\"\r\n")

table Column   | heading: Str   | needs_bursts: Bool {
  link         | "link"         | false
  overflow     | "overflow"     | false
  modules      | "modules"      | false
  module_size  | "module"       | false
  circuits     | "circuits"     | false
  extra        | "extra"        | true
  cost         | "cost"         | false
  busiest_hour | "busiest hour" | false
  worst_hour   | "worst hour"   | true
  erlangs      | "erlangs"      | false
  peakedness   | "peakedness"   | true
  blocking     | "blocking"     | false
  target       | "target"       | false
  note         | "note"         | false
}

// If there's a plan for bursts, the rows give that, and `plan` is only compared with it.
pub fn text(network: Network, plan: Plan, bursts: BurstPlan? = none) -> Text {
  columns = Column.all.filter(column => bursts is not none or not column.needs_bursts)
  var written = "{columns.map(column => column.heading).join(",")}\n"
  for link in 0..network.links.size {
    row = Row.new(network, plan, bursts, link)
    for at, column in columns {
      if at > 0 { written.push(',') }
      written.add(row.cell(network, column))
    }

    written.push('\n')
  }

  written
}

type Row {
  link: Size,
  equipment: Equipment,
  extra_circuits: Int,
  busiest_hour: Size,
  worst_hour: Size,
  load: Load,     // In its worst hour.
  blocking: F64,  // In its worst hour.
  is_approximate: Bool,
  has_bursts: Bool,
}

// The row has the equipment at this place in the plan that was asked for.
spec fn has_equipment(row: Row, plan: Plan, bursts: BurstPlan?, place: Int) -> Bool {
  plain = plan.links.get(place) else return false
  wanted = if bursts is some(sized) { sized.links.get(place)?.equipment } else { plain.equipment }
  wanted is some(bought)
    and identical(row.equipment, bought)
    and row.extra_circuits == bought.circuits - plain.equipment.circuits
}

fn Row.new(network: Network, plan: Plan, bursts: BurstPlan?, link: Size) -> Row {
  // The plans are in another order than the input, but a row never has another link's equipment.
  claim result.link == link, network.tiers.links.has(link)
  claim every at, planned in network.tiers.links {
    if planned == link { has_equipment(result, plan, bursts, at) }
  }

  // Just the links that take overflow are called approximate.
  claim result.is_approximate == network.links.any(feeder => feeder.overflow == link)

  place = network.tiers.places[link]
  plain = plan.links[place]
  is_approximate = network.tiers.has_feeders(place)
  if bursts is some(allowed_for) {
    sized = allowed_for.links[place]
    return Row {
      link,
      equipment: sized.equipment,
      extra_circuits: sized.equipment.circuits - plain.equipment.circuits,
      busiest_hour: sized.busiest_hour,
      worst_hour: sized.worst_hour,
      load: sized.load,
      blocking: sized.blocking,
      is_approximate,
      has_bursts: true,
    }
  }

  Row {
    link,
    equipment: plain.equipment,
    extra_circuits: 0,
    busiest_hour: plain.busiest_hour,
    worst_hour: plain.busiest_hour,
    load: Load { mean: plain.load },
    blocking: plain.blocking,
    is_approximate,
    has_bursts: false,
  }
}

fn Row.cell(self, network: Network, column: Column) -> Text {
  link = network.links[@link]
  match column {
    :link => text_cell(network.names.get(@link))
    :overflow => if link.overflow is some(onto) { text_cell(network.names.get(onto)) } else { "" }
    :modules => "{@equipment.modules}"
    :module_size => "{@equipment.module_size}"
    :circuits => "{@equipment.circuits}"
    :extra => "{@extra_circuits}"
    :cost => @equipment.cost.text()
    :busiest_hour => text_cell(network.hours[@busiest_hour])
    :worst_hour => text_cell(network.hours[@worst_hour])
    :erlangs => @load.mean.to_fixed(2)
    :peakedness => @load.peakedness().to_fixed(2)
    :blocking => @blocking.to_fixed(9)
    :target => link.target.text().without_trailing_zeros()
    :note => text_cell(@remarks().join("; "))
  }
}

fn Row.remarks(self) -> List<Text> {
  var remarks = List<Text>()
  if @equipment.circuits == 0 { remarks.push("no traffic") }

  // A bare number can't have the report's ~, so this warns in its place.
  if @is_approximate { remarks.push("approximate: figures rest on overflow") }
  if @is_approximate and @equipment.circuits > 0 { remarks.push(shortfall_warning(@has_bursts)) }
  remarks
}

table shortfall_warning(has_bursts: Bool) -> Str {
  false => "may be far too small without --bursts"
  true  => "may still block several times its target"
}

// `csv.Writer` won't do, since it also quotes a name that starts with a byte-order mark.
fn text_cell(words: Str) -> Text {
  if words.find_in(needs_quotes) is none { words } else { `"` + words.replace(`"`, `""`) + `"` }
}
