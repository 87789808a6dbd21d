// For the proof that each link of a part is sized, and that all of its overflow is passed on.
part of sizer

proof fn modules_are_fewest(link: Link, sized: SizedLink, needed: Size) {
  spec bought = sized.equipment

  require has_peak(sized), recurrence.is_fewest(needed, sized.load, link.target)
  require bought.circuits - link.module_size < needed <= bought.circuits
  require bought.module_size == link.module_size,
    bought.cost.units == bought.modules * link.price.units

  claim is_sized(link, sized)

  recurrence.more_circuits_are_enough(needed, bought.circuits, sized.load, link.target)
  prove every load in sized.hourly { is_enough(bought.circuits, load, link.target) } by {
    recurrence.lighter_load_is_served(bought.circuits, load, sized.load, link.target)
  }
}

// One link's hours, in a list that has several end to end.
spec fn row(loads: [F64], at: Int, hour_count: Int) -> [F64] {
  opaque

  start = at * hour_count
  if 0 <= start <= start + hour_count <= loads.size { loads[start..start + hour_count] } else { [] }
}

spec fn are_rows(loads: [F64], hour_count: Int, sized: [SizedLink], first: Int) -> Bool {
  every at, link in sized {
    link.hourly.size == hour_count
      and (at < first or identical(link.hourly, row(loads, at, hour_count)))
  }
}

spec fn are_bought(
  network: Network,
  settled_loads: [List<F64>],
  first: Size,
  sized: [SizedLink],
) -> Bool {
  first + sized.size <= network.links.size and every at, link in sized {
    is_sized(network.links[network.tiers.links[first + at]], link)
      and are_loads(network, settled_loads, first + at, link.hourly)
  }
}

pub spec fn is_done(
  network: Network,
  settled_loads: [List<F64>],
  place: Int,
  link: SizedLink,
) -> Bool {
  is_sized_at(network, place, link) and are_loads(network, settled_loads, place, link.hourly)
}

pub spec fn are_done(
  network: Network,
  settled_loads: [List<F64>],
  first: Int,
  sized: [SizedLink],
) -> Bool {
  every at, link in sized { is_done(network, settled_loads, first + at, link) }
}

spec fn has_blocking(link: SizedLink, bought: SizedLink) -> Bool {
  identical(link, SizedLink { ..bought, blocking: link.blocking })
    and is_blocking(link.blocking, link.equipment.circuits, link.load)
}

spec fn are_routes(network: Network, overflow: Feeding, first: Int, routes: [Route]) -> Bool {
  overflow.is_valid(network)
    and overflow.next == first + routes.size
    and every at, route in routes { overflow.has_route(network, first + at, route) }
}

spec fn is_span(span: Span, hours: [u32], loads: [F64], link: SizedLink, floor: F64) -> Bool {
  span.start <= span.end <= min(hours.size, loads.size)
    and span.circuits == link.equipment.circuits
    and are_busy_hours(
      hours[span.start..span.end],
      loads[span.start..span.end],
      link.hourly,
      feeding.least_kept_load(link, floor),
    )
}

// No link has feeders on both sides of this place.
pub spec fn is_cut(network: Network, at: Int) -> Bool {
  onto = network.tiers.onto
  at <= 0 or at >= onto.size or onto[at - 1] == -1 or onto[at - 1] < onto[at]
}

// `fed` has just the links that these overflow onto, each with all of its overflow.
pub spec fn are_fed(network: Network, first: Int, sized: [SizedLink], fed: [FedLink]) -> Bool {
  opaque

  are_listed(network, first, first + sized.size, fed)
    and every link in fed { is_fed(network, first, sized, link) }
}

pub spec fn are_listed(network: Network, start: Int, end: Int, fed: [FedLink]) -> Bool {
  0 <= start
    and end <= network.links.size
    and every feeder in start..end { is_listed(fed, network.tiers.onto[feeder]) }
}

spec fn is_fed(network: Network, first: Int, sized: [SizedLink], link: FedLink) -> Bool {
  start = network.tiers.first_feeder(link.place) - first
  end = network.tiers.first_feeder(link.place + 1) - first
  0 <= start < end <= sized.size
    and has_overflow(network, link.place, sized[start..end], link.loads)
}

proof fn earlier_rows_are_kept(before: [F64], after: [F64], at: Size, hour_count: Size) {
  require at * hour_count <= before.size, after.size == before.size
  require every i in 0..at * hour_count { identical(after[i], before[i]) }

  claim every i in 0..at {
    identical(row(after, i, hour_count), row(before, i, hour_count))
  }
}

proof fn batch_is_done(
  network: Network,
  settled_loads: [List<F64>],
  first: Size,
  earlier: [SizedLink],
  bought: [SizedLink],
  batch: [SizedLink],
) {
  require first + earlier.size <= network.links.size,
    are_done(network, settled_loads, first, earlier)
  require are_bought(network, settled_loads, first + earlier.size, bought)
  require batch.size == bought.size, every at, link in batch { has_blocking(link, bought[at]) }

  claim are_done(network, settled_loads, first, earlier + batch)
}

proof fn part_is_fed(network: Network, overflow: Feeding) {
  require overflow.is_valid(network), overflow.next == overflow.first + overflow.added.size
  require is_cut(network, overflow.first), is_cut(network, overflow.next)

  claim are_fed(network, overflow.first, overflow.added, overflow.fed)
}
