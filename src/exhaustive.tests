// The report with no shortcuts: every link in every hour, from its first circuit, on one thread.
//
// Unlike plain.tests, this rounds as the program does, so the two have to agree to the last bit.
// That matters for tiny losses, whose order in the report can turn on a single rounding.
import math
import unicode
import ./equipment
import ./network { Money, Network }
import ./plan { Plan, SizedLink }
import ./targets { Target }

type Percent = Decimal(7)

// Past this many circuits, a test hasn't time to start from the first.
const many_circuits = 25_000

pub fn blocking(circuits: Int, load: F64) -> F64 {
  if load == 0.0 { 0.0 } else { 1.0 / inverse_at(circuits, load) }
}

// Returns 1/B as it comes from the first circuit. For a huge link it starts later, from a guess
// that's too low and from one that's too high. A step never swaps two values' order, so if the two
// end up equal, so would the true one between them.
fn inverse_at(circuits: Int, load: F64) -> F64 {
  var run_up = 64 + 16 * circuits.isqrt()
  loop {
    start = min(circuits, load.to_int_clamped()) - run_up
    if circuits <= many_circuits or start <= 0 { return follow(1.0, 0, circuits, load) }

    // No link carries more erlangs than it has circuits, so 1/B is at most half of this.
    too_high = 2.0 * load / (load - F64(start))
    low = follow(1.0, start, circuits, load)
    if low == follow(too_high, start, circuits, load) { return low }
    run_up *= 2
  }
}

fn follow(first: F64, start: Int, circuits: Int, load: F64) -> F64 {
  var inverse = first
  for n in start + 1..=circuits {
    inverse = (F64(n) * (1.0 / load)).mul_add(inverse, 1.0)
    if inverse > F64.max_value() { break }
  }

  inverse
}

test "a huge link's two guesses give what a start from the first circuit does" {
  (circuits, load) = (100_000, each(1.0, 90_000.5, 99_500.0, 100_000.0, 100_700.25, 1e9))
  expect inverse_at(circuits, load) == follow(1.0, 0, circuits, load)
}

pub fn overflow(circuits: Int, load: F64) -> F64 {
  if load == 0.0 { 0.0 } else { max(load * blocking(circuits, load), F64.smallest_normal()) }
}

fn inverse_goal(target: Target) -> F64 { (1.0 - 1e-12) / F64(target) }

fn fewest_circuits(load: F64, target: Target) -> Int {
  // A huge link starts just below the erlangs that it has to carry.
  too_few = (load * (1.0 - F64(target))).to_int_clamped() - 2
  var circuits = if too_few > many_circuits { too_few } else { 0 }
  var inverse = inverse_at(circuits, load)
  while load > 0.0 and inverse < inverse_goal(target) {
    circuits += 1
    inverse = (F64(circuits) * (1.0 / load)).mul_add(inverse, 1.0)
  }

  circuits
}

expect fewest_circuits(1e9, 0.01) == 990_000_099

fn peak(erlangs: [F64]) -> F64 { erlangs.max() else panic("there are hours") }
fn peak_hour(erlangs: [F64]) -> Int { erlangs.find(peak(erlangs)) else panic("some hour has it") }

// Each list has an item for each link, and a link's loads have one for each hour.
pub data Settled { circuits: List<Int>, loads: List<List<F64>> }

pub fn dimension(network: Network) -> Settled {
  var loads = List.filled_by(network.links.size, i => network.traffic(i))
  var circuits = List.filled(loads.size, 0)
  for i in List.filled_by(loads.size, i => i).sorted_by(i => -network.hops_to_final[i]) {
    link = network.links[i]
    circuits[i] = fewest_circuits(peak(loads[i]), link.target).round_up(link.module_size)
    onto = link.overflow else continue
    for hour in 0..network.hours.size { loads[onto][hour] += overflow(circuits[i], loads[i][hour]) }
  }

  Settled { circuits, loads }
}

// The same as the program's Plan, for links that are too heavy for it to size in a test.
pub fn Settled.as_plan(self, network: Network) -> Plan {
  links = network.tiers.links.map(i => {
    (link, load) = (network.links[i], peak(@loads[i]))
    SizedLink {
      equipment: equipment.buy(@circuits[i], link.module_size, link.price),
      busiest_hour: peak_hour(@loads[i]),
      load,
      blocking: blocking(@circuits[i], load),
    }
  })

  Plan {
    links,
    settled_loads: network.tiers.links.map(i => copy @loads[i]),
    cost: links.sum(link => link.equipment.cost),
  }
}

pub data Loss { extra: List<F64>, overloads: List<Overload> }

// A link that misses its target, with its worst hour and its blocking then.
pub data Overload { link: Int, hour: Int, blocking: F64 }

pub fn lose(network: Network, usual: Settled, lost: Int) -> Loss {
  var extra = usual.loads[lost].map(load => load * (1.0 - blocking(usual.circuits[lost], load)))
  var overloads = List<Overload>(), next = network.links[lost].overflow
  while next is some(i) {
    (circuits, loads) = (usual.circuits[i], usual.loads[i])
    raised = List.filled_by(loads.size, hour => loads[hour] + extra[hour])
    for hour, load in loads {
      extra[hour] = overflow(circuits, raised[hour]) - overflow(circuits, load)
    }

    worst = blocking(circuits, peak(raised))
    if worst > 1.0 / inverse_goal(network.links[i].target) {
      overloads.push(Overload { link: i, hour: peak_hour(raised), blocking: worst })
    }

    next = network.links[i].overflow
  }

  Loss { extra, overloads }
}

// Returns the summary, the table of sizes and the table of losses.
pub fn tables(network: Network) -> List<Text> {
  usual = dimension(network)
  [summary(network, usual), sizes(network, usual), losses(network, usual)]
}

fn cost(network: Network, usual: Settled, i: Int) -> Money {
  network.links[i].price * (usual.circuits[i] / network.links[i].module_size)
}

fn summary(network: Network, usual: Settled) -> Text {
  var sums = List.filled(network.hours.size, math.ExactSum.new()), total: Money = 0
  for i in 0..network.links.size {
    for hour, erlangs in network.traffic(i) { sums[hour].add(erlangs) }
    total += cost(network, usual, i)
  }

  offered = sums.map(sum => sum.value())
  first = offered.find_where(erlangs => peak(offered) - erlangs <= 1e-15 * peak(offered))
    else panic("some hour has the peak")
  busiest = "{network.hours[first]}, with {offered[first].to_fixed(2)} erlangs"
  unicode.format_table(
    [
      ["Links", network.links.size.with_commas()],
      ["Circuits", usual.circuits.sum().with_commas()],
      ["Cost", total.text().with_commas()],
      ["Busiest hour", busiest],
    ],
    [],
  )
}

fn sizes(network: Network, usual: Settled) -> Text {
  var rows: List<List<Text>> = [
    cells("link,overflow,modules,circuits,cost,busiest hour,erlangs,blocking,target"),
  ]
  places = percent_places(network)
  for i, link in network.links {
    (circuits, load) = (usual.circuits[i], peak(usual.loads[i]))
    mark = if takes_overflow(network, i) { "~" } else { "" }
    rows.push([
      network.names.get(i),
      if link.overflow is some(onto) { network.names.get(onto) } else { "-" },
      "{circuits / link.module_size} x {link.module_size}",
      "{circuits}",
      "{cost(network, usual, i)}",
      network.hours[peak_hour(usual.loads[i])],
      "{mark}{load.to_fixed(2)}",
      "{mark}{(100.0 * blocking(circuits, load)).to_fixed(places)}%",
      "{percent(link.target)}%",
    ])
  }

  unicode.format_table(rows, [:left, :left, :right, :right, :right, :left, :right, :right, :right])
}

fn losses(network: Network, usual: Settled) -> Text {
  var rows: List<List<Text>> = [
    cells("link,erlang-hours,worst hour,erlangs,links over target,worst hit,blocking"),
  ]
  places = percent_places(network)
  all = List.filled_by(network.links.size, i => lose(network, usual, i))
  for i in List.filled_by(all.size, i => i).sorted_by(i => -math.exact_sum(all[i].extra)) {
    (extra, overloads) = (all[i].extra, all[i].overloads)
    mark = if network.links[i].overflow is not none or takes_overflow(network, i) {
      "~"
    } else {
      ""
    }

    worst_first = overloads.sorted_by(hit => -hit.blocking)
    worst = worst_first.first()
    rows.push([
      network.names.get(i),
      "{mark}{math.exact_sum(extra).to_fixed(2)}",
      if peak(extra) > 0.0 { network.hours[peak_hour(extra)] } else { "-" },
      "{mark}{peak(extra).to_fixed(2)}",
      "{overloads.size}",
      if worst is some(hit) { network.names.get(hit.link) } else { "-" },
      if worst is some(hit) { "{mark}{(100.0 * hit.blocking).to_fixed(places)}%" } else { "-" },
    ])
  }

  unicode.format_table(rows, [:left, :right, :left, :right, :right, :left, :right])
}

fn cells(text: Str) -> List<Text> { text.split(',').map(cell => copy cell) }

fn takes_overflow(network: Network, i: Int) -> Bool {
  network.links.any(link => link.overflow == i)
}

fn percent(target: Target) -> Text { Percent.units(target.units).text().without_trailing_zeros() }

fn percent_places(network: Network) -> Int {
  var places = 3
  for link in network.links {
    if percent(link.target).cut('.').1 is some(digits) { places = max(places, digits.size) }
  }

  places
}
