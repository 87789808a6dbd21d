// Sizes every link of a network, at the loads that its overflow settles on.
part proofs/plan

import parallel
import ./equipment { Equipment, TooCostly }
import ./erlang { Demand, Span }
import ./feeding { FedLink, Feeding, Route, are_busy_hours, has_overflow, is_listed }
import ./network { Link, Money, Network }
import ./peaks { first_peak, is_first_peak }
import ./recurrence { is_blocking, is_enough }

// How many links a thread sizes side by side.
const batch_size = 64

// A tier is cut into about this many parts, for the threads to share.
const parts_per_tier = 64

pub data SizedLink {
  equipment: Equipment = Equipment.nothing(),
  busiest_hour: Size = 0,
  load: F64 = 0.0,                                // In that hour, with all that overflows onto it.
  blocking: F64 = 0.0,                            // In that hour.
  hourly: ProofOnly<List<F64>> = proof_only([]),  // Its load in every hour.
}

// The link meets its target in every hour, and would miss it with a module fewer. The modules are
// its own kind, at its own price.
pub spec fn is_sized(link: Link, sized: SizedLink) -> Bool {
  opaque

  bought = sized.equipment
  (every load in sized.hourly { is_enough(bought.circuits, load, link.target) })
    and not is_enough(bought.circuits - link.module_size, sized.load, link.target)
    and has_peak(sized)
    and bought.module_size == link.module_size
    and bought.cost.units == bought.modules * link.price.units
}

spec fn has_peak(sized: SizedLink) -> Bool {
  is_first_peak(sized.hourly, sized.busiest_hour)
    and identical(sized.load, sized.hourly[sized.busiest_hour])
}

// The same, of the link at a place in the network's tiers, whose blocking has been worked out.
pub spec fn is_sized_at(network: Network, place: Int, sized: SizedLink) -> Bool {
  opaque

  0 <= place < network.links.size
    and is_sized(network.links[network.tiers.links[place]], sized)
    and is_blocking(sized.blocking, sized.equipment.circuits, sized.load)
}

// These loads are the own traffic of the link at `place`, plus the overflow of all of its feeders.
pub spec fn is_settled(network: Network, links: [SizedLink], place: Int, loads: [F64]) -> Bool {
  (start, end) = (network.tiers.first_feeder(place), network.tiers.first_feeder(place + 1))
  start <= end <= links.size and has_overflow(network, place, links[start..end], loads)
}

// The lists are by place in the network's tiers.
pub data Plan {
  links: List<SizedLink>,
  // The hourly loads of each link that has feeders, and so of none in the last tier. Any other
  // link's load is just its own traffic, so its list is empty.
  settled_loads: List<List<F64>>,
  cost: Money,
}

// These are the loads that have been saved for a place, or its own traffic if it has no feeders.
pub spec fn are_loads(
  network: Network,
  settled_loads: [List<F64>],
  place: Int,
  loads: [F64],
) -> Bool {
  opaque

  0 <= place < network.links.size
    and if network.tiers.onto.has(place) {
      place < settled_loads.size and identical(loads, settled_loads[place])
    } else {
      network.is_traffic(network.tiers.links[place], loads)
    }
}

// Writes a link's load in each hour.
pub fn Plan.copy_loads(self, network: Network, link: Size, edit loads: [F64]) {
  claim link < network.links.size
    and are_loads(network, @settled_loads, network.tiers.places[link], loads)

  copy_loads(network, @settled_loads, network.tiers.places[link], edit loads)
}

fn copy_loads(network: Network, settled_loads: [List<F64>], place: Size, edit loads: [F64]) {
  claim are_loads(network, settled_loads, place, loads)

  if network.tiers.has_feeders(place) {
    loads.copy_from(settled_loads[place])
  } else {
    network.copy_traffic(network.tiers.links[place], edit loads)
  }
}

// A link's load has settled once all that overflow onto it are sized. So each round sizes one tier,
// starting with the farthest from the final links, and no link is sized twice.
pub fn dimension(network: Network) -> Plan {
  claim if succeeds { result.links.size == network.links.size }
  claim if succeeds {
    every place, sized in result.links { is_sized_at(network, place, sized) }
  }

  // The loads that it's sized for have all the overflow of its feeders, at their sizes in the plan.
  claim if succeeds {
    every place, sized in result.links { is_settled(network, result.links, place, sized.hourly) }
  }

  // Those are the loads that `copy_loads` gives.
  claim if succeeds {
    every place, sized in result.links {
      are_loads(network, result.settled_loads, place, sized.hourly)
    }
  }

  claim if succeeds {
    result.cost.units == result.links.sum(link => link.equipment.cost.units)
  }

  starts = network.tiers.starts
  var links = parallel.filled_by(network.links.size, _ => SizedLink {})
  var settled_loads = List.filled(network.tiers.feeder_starts.size - 1, List<F64>())
  for tier in reverse 0..starts.size - 1 {
    // The later tiers are finished, so this one's loads have settled.
    invariant is_planned_from(network, links, settled_loads, starts[tier])

    spec (links_before, loads_before) = (links, settled_loads)
    fed = size_tier(network, settled_loads, tier, edit links)
    spec saved = fed
    save_loads(fed, edit settled_loads)
    proof tier_is_planned(network, tier, links_before, links, loads_before, settled_loads, saved)
  }

  cost = total_cost(links)
  Plan { links, settled_loads, cost }
}

fn save_loads(take fed: List<FedLink>, edit settled_loads: [List<F64>]) {
  claim are_saved(old fed, old settled_loads, settled_loads)

  for link in take fed { settled_loads[link.place] = take link.loads }
}

fn total_cost(links: [SizedLink]) -> Money {
  claim if succeeds { result.units == links.sum(link => link.equipment.cost.units) }
  claim fails == (links.sum(link => link.equipment.cost.units) > Int.max_value())

  var cost: Money = 0
  for link in links {
    cost = cost.checked_add(link.equipment.cost) else fail TooCostly {}
  }

  cost
}

// Sizes a tier on all cores. Returns the links that each of its parts overflows onto.
fn size_tier(
  network: Network,
  settled_loads: [List<F64>],
  tier: Size,
  edit links: [SizedLink],
) -> List<FedLink> {
  require tier + 1 < network.tiers.starts.size, links.size == network.links.size

  spec start = network.tiers.starts[tier]
  spec end = network.tiers.starts[tier + 1]
  claim if succeeds {
    is_range_done(network, settled_loads, links, start, end, result)
  }

  claim every place in end..links.size { identical(links[place], (old links)[place]) }

  // The prover can't follow a pass that fails, so a part that costs too much is none.
  bounds = cut_between_families(network, tier)
  parts = parallel.map_parts(edit links, bounds, (part, edit sized) => {
    some(size_part(network, settled_loads, bounds[part], edit sized)) catch TooCostly(_) { none }
  })

  spec results = parts
  prove every part, found in results {
    if found is some(its_fed) {
      are_done(network, settled_loads, bounds[part], links[bounds[part]..bounds[part + 1]])
        and are_fed(network, bounds[part], links[bounds[part]..bounds[part + 1]], its_fed)
    }
  }

  var fed = List<FedLink>()
  for part, found in take parts {
    invariant is_range_done(network, settled_loads, links, start, bounds[part], fed)

    fed.append(take found else fail TooCostly {})
  }

  fed
}

// Cuts a tier's places into parts. A link's feeders stay together, so that one thread adds up
// their overflow, always in the same order.
fn cut_between_families(network: Network, tier: Size) -> List<Int> {
  require tier + 1 < network.tiers.starts.size

  claim result.first() == network.tiers.starts[tier],
    result.last() == network.tiers.starts[tier + 1]
  claim every bound in result { is_cut(network, bound) }

  (start, end) = (network.tiers.starts[tier], network.tiers.starts[tier + 1])
  part_size = max((end - start) / parts_per_tier, batch_size)
  var bounds: List<Int> = [start], at: Int = start
  while at < end {
    invariant start <= at <= end, bounds.first() == start, bounds.last() == at

    at = min(at + part_size, end)
    if network.links[network.tiers.links[at - 1]].overflow is some(onto) {
      at = network.tiers.feeder_starts[network.tiers.places[onto] + 1]
    }

    bounds.push(at)
  }

  bounds
}

// Sizes the links from place `first` on, and returns those that they overflow onto.
fn size_part(
  network: Network,
  settled_loads: [List<F64>],
  first: Size,
  edit sized: [SizedLink],
) -> List<FedLink> {
  require first + sized.size <= network.links.size

  claim if succeeds { are_done(network, settled_loads, first, sized) }
  claim if succeeds and is_cut(network, first) and is_cut(network, first + sized.size) {
    are_fed(network, first, sized, result)
  }

  hour_count = network.hours.size
  var sizer = Sizer.new(min(sized.size, batch_size) * hour_count), overflow = Feeding.new(first)
  var start: Size = 0
  while start < sized.size {
    invariant overflow.next == first + start, identical(overflow.added, sized[..start])

    end = min(start + batch_size, sized.size)
    numbers = network.tiers.links[first + start..first + end]
    network.prefetch_links(numbers)
    for link in numbers {
      network.prefetch_traffic(link)
      if network.links[link].overflow is some(onto) { network.prefetch_traffic(onto) }
    }

    sizer.load(network, settled_loads, first + start, end - start)
    sizer.buy(network, numbers, edit sized[start..end])
    spec (earlier, bought) = (overflow.added, sized[start..end])
    sizer.pass_overflow(network, numbers, edit sized[start..end], edit overflow)
    proof batch_is_done(network, settled_loads, first, earlier, bought, sized[start..end])
    start = end
  }

  proof if is_cut(network, first) and is_cut(network, first + sized.size) {
    part_is_fed(network, overflow)
  }

  overflow.finish()
}

// Sizes a batch of links at a time. `loads` has the hours of each, end to end, until the quiet
// ones are dropped. `hours` then says which are left.
type Sizer { loads: List<F64>, hours: List<u32>, shares: List<F64> }

fn Sizer.new(room: Size) -> Sizer {
  Sizer {
    loads: List.filled(room, 0.0),
    hours: List.filled(room, u32(0)),
    shares: List.filled(room, 0.0),
  }
}

// Starts a batch of `count` links, from place `first` on.
fn Sizer.load(edit self, network: Network, settled_loads: [List<F64>], first: Size, count: Size) {
  claim every at in 0..count {
    are_loads(network, settled_loads, first + at, row(@loads, at, network.hours.size))
  }

  hour_count = network.hours.size
  for at in 0..count {
    invariant every i in 0..at {
      are_loads(network, settled_loads, first + i, row(@loads, i, hour_count))
    }

    spec before = @loads
    copy_loads(network, settled_loads, first + at, edit @loads.chunk(at, hour_count))
    proof earlier_rows_are_kept(before, @loads, at, hour_count)
  }
}

// Blocking rises with load, so the circuits that do for the busiest hour do for every hour.
fn Sizer.buy(self, network: Network, numbers: [Size], edit sized: [SizedLink]) {
  require numbers.size == sized.size

  claim if succeeds { are_rows(@loads, network.hours.size, sized, 0) }
  claim if succeeds {
    every at, number in numbers {
      number < network.links.size and is_sized(network.links[number], sized[at])
    }
  }

  for at in 0..sized.size {
    invariant every earlier in 0..at { has_peak(sized[earlier]) }
    invariant are_rows(@loads, network.hours.size, sized[..at], 0)

    hourly = @loads.chunk(at, network.hours.size)
    busiest = first_peak(hourly)
    sized[at] = SizedLink {
      busiest_hour: busiest,
      load: hourly[busiest],
      hourly: proof_only(hourly),
    }
  }

  needed = erlang.fewest_circuits(List.filled_by(numbers.size, at => {
    Demand { load: sized[at].load, target: network.links[numbers[at]].target }
  }))

  for at, number in numbers {
    invariant every done in 0..at {
      numbers[done] < network.links.size and is_sized(network.links[numbers[done]], sized[done])
    }

    link = network.links[number]
    sized[at].equipment = equipment.buy(needed[at], link.module_size, link.price)
    proof modules_are_fewest(link, sized[at], needed[at])
  }
}

// Works out the links' blocking, and adds what they block to their overflow links' loads.
fn Sizer.pass_overflow(
  edit self,
  network: Network,
  numbers: [Size],
  edit sized: [SizedLink],
  edit overflow: Feeding,
) {
  proved require overflow.is_valid(network), overflow.next == overflow.first + overflow.added.size
  proved require are_rows(@loads, network.hours.size, sized, 0),
    every link in sized { has_peak(link) }

  claim every at, link in sized { has_blocking(link, (old sized)[at]) }
  claim overflow.is_valid(network), identical(overflow.added, old overflow.added + sized)
  claim overflow.first == old overflow.first, overflow.next == old overflow.next + sized.size

  spec first = overflow.next
  var routes = List<Route>()
  for at in 0..sized.size {
    invariant routes.size == at, are_routes(network, overflow, first, routes)

    routes.push(overflow.next_route(network))
  }

  spans = @find_blocking(sized, routes, network.hours.size)
  for at, span in spans {
    invariant every done in 0..at { has_blocking(sized[done], (old sized)[done]) }
    invariant identical(overflow.added, old overflow.added + sized[..at])

    (loads, shares) = (@loads[span.start..span.end], @shares[span.start..span.end])
    hours = @hours[span.start..span.end]

    // The proof of the target is about the whole recurrence, but these shares had a late start.
    if not erlang.all_meet(shares, network.links[numbers[at]].target) {
      panic("a link misses its target")
    }

    busiest = find_hour(hours, sized[at].busiest_hour)
    sized[at].blocking = shares[busiest]
    overflow.add(network, routes[at], sized[at], hours, loads, shares)
  }
}

fn find_hour(hours: [u32], wanted: Size) -> Size {
  claim result < hours.size and hours[result] == wanted

  at = hours.partition_point(hour => hour < wanted)
  if hours[at] != wanted { panic("the busiest hour is never dropped") }
  at
}

// Drops each link's quiet hours, and works out its blocking in the rest. Returns where those are.
fn Sizer.find_blocking(
  edit self,
  sized: [SizedLink],
  routes: [Route],
  hour_count: Size,
) -> List<Span> {
  proved require routes.size == sized.size, are_rows(@loads, hour_count, sized, 0)

  claim result.size == sized.size
  claim every at, span in result {
    is_span(span, @hours, @loads, sized[at], routes[at].floor)
      and erlang.is_found(span, @loads, @shares)
  }

  var spans = List<Span>(), end: Size = 0
  for at, link in sized {
    invariant spans.size == at, are_rows(@loads, hour_count, sized, at), erlang.are_in_order(spans)
    invariant every i, span in spans {
      span.end <= end and is_span(span, @hours, @loads, sized[i], routes[i].floor)
    }

    spec before = self
    (start, quiet) = (end, feeding.quiet_load(link, routes[at].floor))
    end = drop_quiet_hours(edit @loads, edit @hours, at * hour_count, hour_count, start, quiet)
    prove identical(link.hourly, before.loads[at * hour_count..at * hour_count + hour_count])

    spans.push(Span { circuits: link.equipment.circuits, start, end })
  }

  erlang.find_blocking(@loads, spans, edit @shares)
  spans
}

// Moves the loads that are at least `quiet`, of the `count` at `from`, back to `to`. Returns where
// they end. Each is stored before it's tested, so that there's no branch to mispredict.
fn drop_quiet_hours(
  edit loads: [F64],
  edit hours: [u32],
  from: Size,
  count: Size,
  to: Size,
  quiet: F64,
) -> Size {
  require to <= from, from + count <= loads.size, hours.size == loads.size, count <= u32.max_value()

  spec hourly = (old loads)[from..from + count]
  claim to <= result <= to + count,
    are_busy_hours(hours[to..result], loads[to..result], hourly, quiet)
  claim every i in 0..to {
    identical(loads[i], (old loads)[i]) and hours[i] == (old hours)[i]
  }

  claim every i in from + count..loads.size { identical(loads[i], (old loads)[i]) }

  var end: Int = to
  for hour in 0..count {
    // So no load is overwritten before it's read.
    invariant to <= end <= to + hour

    load = loads[from + hour]
    (loads[end], hours[end]) = (load, u32(hour))
    end += Int(load >= quiet)
  }

  end
}
