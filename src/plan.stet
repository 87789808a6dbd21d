// Sizes every link of a network, at the loads that its overflow settles on.
import parallel
import ./equipment { Equipment, TooCostly }
import ./erlang { Demand, Span }
import ./network { Money, Network }

// How many links a thread sizes side by side.
const batch_size = 64

// A tier is cut into about this many parts, for the threads to share.
const parts_per_tier = 64

pub data SizedLink {
  equipment: Equipment = Equipment.nothing(),
  busiest_hour: Size = 0,
  load: F64 = 0.0,      // In that hour, with all that overflows onto it.
  blocking: F64 = 0.0,  // In that hour.
}

// The lists are by place in the network's tiers.
pub data Plan {
  links: List<SizedLink>,
  // The hourly loads of each link that has feeders, and so of none in the last tier. Any other
  // link's load is just its own traffic, so its list is empty.
  settled_loads: List<List<F64>>,
  cost: Money,
}

// Writes a link's load in each hour.
pub fn Plan.copy_loads(self, network: Network, link: Size, edit loads: [F64]) {
  copy_loads(network, @settled_loads, network.tiers.places[link], edit loads)
}

fn copy_loads(network: Network, settled_loads: [List<F64>], place: Size, edit loads: [F64]) {
  if network.tiers.has_feeders(place) {
    loads.copy_from(settled_loads[place])
  } else {
    network.copy_traffic(network.tiers.links[place], edit loads)
  }
}

// A link's load has settled once all that overflow onto it are sized. So each round sizes one tier,
// starting with the farthest from the final links, and no link is sized twice.
pub fn dimension(network: Network) -> Plan {
  starts = network.tiers.starts
  var links = parallel.filled_by(network.links.size, _ => SizedLink {})
  var settled_loads = List.filled(network.tiers.feeder_starts.size - 1, List<F64>())
  for tier in reverse 0..starts.size - 1 {
    bounds = cut_between_families(network, starts[tier], starts[tier + 1])
    parts = parallel.map_parts(edit links, bounds, (part, edit sized) => {
      size_part(network, settled_loads, bounds[part], edit sized)
    })

    for part in take parts {
      for fed in take part {
        settled_loads[network.tiers.places[fed.link]] = take fed.loads
      }
    }
  }

  var cost: Money = 0
  for link in links {
    cost = cost.checked_add(link.equipment.cost) else fail TooCostly {}
  }

  Plan { links, settled_loads, cost }
}

// Cuts a tier's places into parts. A link's feeders stay together, so that one thread adds up
// their overflow, always in the same order.
fn cut_between_families(network: Network, start: Size, end: Size) -> List<Int> {
  part_size = max((end - start) / parts_per_tier, batch_size)
  var bounds: List<Int> = [start], at: Int = start
  while at < end {
    at = min(at + part_size, end)
    if network.links[network.tiers.links[at - 1]].overflow is some(onto) {
      at = network.tiers.feeder_starts[network.tiers.places[onto] + 1]
    }

    bounds.push(at)
  }

  bounds
}

// A link's own traffic in each hour, plus the overflow of the feeders that have been sized.
data FedLink { link: Size, loads: List<F64>, least_traffic: F64 }

// Sizes the links from place `first` on, and returns those that they overflow onto.
fn size_part(
  network: Network,
  settled_loads: [List<F64>],
  first: Size,
  edit sized: [SizedLink],
) -> List<FedLink> {
  room = min(sized.size, batch_size) * network.hours.size
  var sizer = Sizer {
    loads: List.filled(room, 0.0),
    hours: List.filled(room, u32(0)),
    shares: List.filled(room, 0.0),
  }

  for start in 0..sized.size by batch_size {
    end = min(start + batch_size, sized.size)
    numbers = network.tiers.links[first + start..first + end]
    network.prefetch_links(numbers)
    for link in numbers {
      network.prefetch_traffic(link)
      if network.links[link].overflow is some(onto) { network.prefetch_traffic(onto) }
    }

    for at in 0..end - start {
      copy_loads(
        network,
        settled_loads,
        first + start + at,
        edit sizer.loads.chunk(at, network.hours.size),
      )
    }

    sizer.buy(network, numbers, edit sized[start..end])
    sizer.pass_overflow(network, numbers, edit sized[start..end])
  }

  take sizer.fed
}

// Sizes a batch of links at a time. `loads` has the hours of each, end to end, until the quiet
// ones are dropped. `hours` then says which are left.
type Sizer { loads: List<F64>, hours: List<u32>, shares: List<F64>, fed: List<FedLink> = [] }

// Blocking rises with load, so the circuits that do for the busiest hour do for every hour.
fn Sizer.buy(self, network: Network, numbers: [Size], edit sized: [SizedLink]) {
  for at, edit link in sized {
    hourly = @loads.chunk(at, network.hours.size)
    link.busiest_hour = busiest_hour(hourly)
    link.load = hourly[link.busiest_hour]
  }

  needed = erlang.fewest_circuits(List.filled_by(numbers.size, at => {
    Demand { load: sized[at].load, target: network.links[numbers[at]].target }
  }))

  for at, number in numbers {
    link = network.links[number]
    sized[at].equipment = equipment.buy(needed[at], link.module_size, link.price)
  }
}

// Works out the links' blocking, and adds what they block to their overflow links' loads.
fn Sizer.pass_overflow(edit self, network: Network, numbers: [Size], edit sized: [SizedLink]) {
  var spans = List<Span>(), fed_positions = List<Size?>(), end: Size = 0
  for at, number in numbers {
    position = network.links[number].overflow.map(onto => @feed(network, onto))
    floor = if position is some(fed) { @fed[fed].least_traffic } else { F64.infinity() }
    circuits = sized[at].equipment.circuits
    quiet = min(erlang.quiet_load(circuits, floor), sized[at].load)

    start = end
    end = drop_quiet_hours(
      edit @loads,
      edit @hours,
      at * network.hours.size,
      network.hours.size,
      start,
      quiet,
    )
    spans.push(Span { circuits, start, end })
    fed_positions.push(position)
  }

  erlang.find_blocking(@loads, spans, edit @shares)
  for at, span in spans {
    (loads, shares) = (@loads[span.start..span.end], @shares[span.start..span.end])
    hours = @hours[span.start..span.end]
    if not erlang.all_meet(shares, network.links[numbers[at]].target) {
      panic("a link misses its target")
    }

    sized[at].blocking = shares[hours.partition_point(hour => hour < sized[at].busiest_hour)]

    fed = fed_positions[at] else continue
    add_overflow(edit @fed[fed].loads, hours, loads, shares)
  }
}

// Returns a link's position in `fed`, adding it for its first feeder.
fn Sizer.feed(edit self, network: Network, link: Size) -> Size {
  if @fed.last()?.link != link {
    loads = network.traffic(link)
    least_traffic = loads.min() else panic("there are hours")
    @fed.push(FedLink { link, loads, least_traffic })
  }

  @fed.size - 1
}

// Moves the loads that are at least `quiet`, of the `count` at `from`, back to `to`. Returns where
// they end. Each is stored before it's tested, so that there's no branch to mispredict.
fn drop_quiet_hours(
  edit loads: [F64],
  edit hours: [u32],
  from: Size,
  count: Size,
  to: Size,
  quiet: F64,
) -> Size {
  require to <= from, from + count <= loads.size, hours.size == loads.size, count <= u32.max_value()

  var end: Int = to
  for hour in 0..count {
    load = loads[from + hour]
    (loads[end], hours[end]) = (load, u32(hour))
    end += Int(load >= quiet)
  }

  end
}

fn add_overflow(edit onto: [F64], hours: [u32], loads: [F64], shares: [F64]) {
  require loads.size == hours.size, shares.size == hours.size

  for at, hour in hours { onto[hour] += erlang.overflow(loads[at], shares[at]) }
}

// Returns the hour with the most erlangs, or the first of several that tie.
pub simd fn busiest_hour(erlangs: [F64]) -> Size {
  require erlangs.size > 0

  var peaks = [erlangs[0]; 8], hour = 0
  while hour + 8 <= erlangs.size {
    for k in 0..8 {
      peaks[k] = if erlangs[hour + k] > peaks[k] { erlangs[hour + k] } else { peaks[k] }
    }

    hour += 8
  }

  var peak = erlangs[0]
  for k in 0..8 {
    peak = if peaks[k] > peak { peaks[k] } else { peak }
  }

  for load in erlangs[hour..] {
    peak = if load > peak { load } else { peak }
  }

  for busiest, load in erlangs {
    if load == peak { return busiest }
  }

  panic("some hour has the peak")
}
