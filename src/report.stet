// Words a plan for the engineer.
import unicode { Align }
import ./erlang { Target }
import ./network { Network }
import ./outage { Outage }
import ./plan { Plan, busiest_hour }

type Percent = Decimal(7)  // Holds any Target exactly.

const approximation_note = """
  ~ Overflow figures are approximate, and so are the sizes and costs that follow from them.
    Overflow is treated as random traffic, but it comes in bursts, so expect more blocking on
    the links that take it.
  """

pub fn text(network: Network, plan: Plan, outages: [Outage]) -> Text {
  style = Style.of(network)
  [
    summary(network, plan),
    sizes(network, plan, style),
    losses(network, outages, style),
    "{approximation_note}\n",
  ].join("\n")
}

fn summary(network: Network, plan: Plan) -> Text {
  var offered = List.filled(network.hours.size, 0.0)
  for link in 0..network.links.size {
    for hour, erlangs in network.traffic(link) { offered[hour] += erlangs }
  }

  busiest = busiest_hour(offered)
  unicode.format_table(
    [
      ["Links", network.links.size.with_commas()],
      ["Circuits", plan.links.sum(link => Int(link.equipment.circuits)).with_commas()],
      ["Cost", plan.cost.text().with_commas()],
      ["Busiest hour", "{network.hours[busiest]}, with {offered[busiest].to_fixed(2)} erlangs"],
    ],
    [],
  )
}

fn sizes(network: Network, plan: Plan, style: Style) -> Text {
  var rows: List<List<Text>> = [
    [
      "link", "overflow", "modules", "circuits", "cost", "busiest hour", "erlangs", "blocking",
      "target",
    ],
  ]

  for number, link in network.links {
    sized = plan.links[network.tiers.places[number]]
    mark = approximate(style.takes_overflow[number])
    rows.push([
      network.names.get(number),
      if link.overflow is some(onto) { network.names.get(onto) } else { "-" },
      "{sized.equipment.modules} x {sized.equipment.module_size}",
      "{sized.equipment.circuits}",
      "{sized.equipment.cost}",
      network.hours[sized.busiest_hour],
      "{mark}{sized.load.to_fixed(2)}",
      "{mark}{style.percent(sized.blocking)}",
      "{percent(link.target)}%",
    ])
  }

  alignments: List<Align> = [:left, :left, :right, :right, :right, :left, :right, :right, :right]
  "Sizes, with each link's load and blocking in its busiest hour\n"
    + unicode.format_table(rows, alignments)
}

fn losses(network: Network, outages: [Outage], style: Style) -> Text {
  var rows: List<List<Text>> = [
    ["link", "erlang-hours", "worst hour", "erlangs", "links over target", "worst hit", "blocking"],
  ]

  for outage in outages {
    link = network.links[outage.lost_link]
    mark = approximate(link.overflow is not none or style.takes_overflow[outage.lost_link])
    var row: List<Text> = [
      network.names.get(outage.lost_link),
      "{mark}{outage.total_lost.to_fixed(2)}",
      if outage.total_lost > 0.0 { network.hours[outage.worst_hour] } else { "-" },
      "{mark}{outage.worst_hour_lost.to_fixed(2)}",
      "{outage.links_over_target}",
    ]

    if outage.worst_hit is some(hit) {
      row.push(network.names.get(hit.link))
      row.push("{mark}{style.percent(hit.blocking)}")
    } else {
      row.append(["-", "-"])
    }

    rows.push(row)
  }

  alignments: List<Align> = [:left, :right, :left, :right, :right, :left, :right]
  "Losing a link: the extra traffic that's lost, and the other links that then miss their targets\n"
    + unicode.format_table(rows, alignments)
}

// How to show figures, which depends on the whole network.
type Style { takes_overflow: List<Bool>, percent_places: Size }

fn Style.of(network: Network) -> Style {
  // With fewer places than a target has, blocking that meets it could be rounded to above it.
  var takes_overflow = List.filled(network.links.size, false), percent_places: Size = 3
  for link in network.links {
    if link.overflow is some(onto) { takes_overflow[onto] = true }
    if percent(link.target).cut('.').1 is some(digits) {
      percent_places = max(percent_places, digits.size)
    }
  }

  Style { takes_overflow, percent_places }
}

fn Style.percent(self, share: F64) -> Text { "{(100.0 * share).to_fixed(@percent_places)}%" }

fn percent(target: Target) -> Text { Percent.units(target.units).text().without_trailing_zeros() }

fn approximate(is_approximate: Bool) -> Str {
  if is_approximate { "~" } else { "" }
}
