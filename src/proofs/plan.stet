// For the proof that every link is sized for the load that it settles on.
part of plan

// The places from `start` up to `end` are sized, and `fed` has all that they overflow onto.
spec fn is_range_done(
  network: Network,
  settled_loads: [List<F64>],
  links: [SizedLink],
  start: Int,
  end: Int,
  fed: [FedLink],
) -> Bool {
  0 <= start <= end <= links.size
    and (every place in start..end { is_done(network, settled_loads, place, links[place]) })
    and are_listed(network, start, end, fed)
    and every link in fed { is_fed_from(network, links, start, end, link) }
}

spec fn is_fed_from(
  network: Network,
  links: [SizedLink],
  start: Int,
  end: Int,
  link: FedLink,
) -> Bool {
  start <= network.tiers.first_feeder(link.place) < end
    and is_settled(network, links, link.place, link.loads)
}

// Each place in `fed` has the loads that it has there, and the others have what they had.
spec fn are_saved(fed: [FedLink], before: [List<F64>], after: [List<F64>]) -> Bool {
  after.size == before.size and every place, loads in after {
    if is_listed(fed, place) {
      any link in fed { link.place == place and identical(link.loads, loads) }
    } else {
      identical(loads, before[place])
    }
  }
}

// The places from `start` on are finished, and the loads of those that they overflow onto are
// saved.
spec fn is_planned_from(
  network: Network,
  links: [SizedLink],
  settled_loads: [List<F64>],
  start: Size,
) -> Bool {
  links.size == network.links.size
    and (every place in start..links.size { is_planned(network, links, settled_loads, place) })
    and every place, loads in settled_loads { is_saved_from(network, links, start, place, loads) }
}

spec fn is_planned(
  network: Network,
  links: [SizedLink],
  settled_loads: [List<F64>],
  place: Int,
) -> Bool {
  links.get(place) is some(link)
    and is_done(network, settled_loads, place, link)
    and is_settled(network, links, place, link.hourly)
}

spec fn is_saved_from(
  network: Network,
  links: [SizedLink],
  start: Int,
  place: Int,
  loads: [F64],
) -> Bool {
  if start <= network.tiers.first_feeder(place) < network.tiers.first_feeder(place + 1) {
    is_settled(network, links, place, loads)
  }
}

proof fn settled_is_kept(
  network: Network,
  before: [SizedLink],
  after: [SizedLink],
  from: Size,
  place: Int,
  loads: [F64],
) {
  require after.size == before.size,
    every at in from..after.size { identical(after[at], before[at]) }

  spec start = network.tiers.first_feeder(place)
  claim if from <= start and is_settled(network, before, place, loads) {
    is_settled(network, after, place, loads)
  }
}

proof fn own_traffic_is_settled(network: Network, links: [SizedLink], place: Int, loads: [F64]) {
  require links.size == network.links.size, 0 <= place < links.size

  claim network.tiers.onto.has(place)
    == (network.tiers.first_feeder(place) < network.tiers.first_feeder(place + 1))
  claim if not network.tiers.onto.has(place)
      and network.is_traffic(network.tiers.links[place], loads) {
    is_settled(network, links, place, loads)
  }

  (start, end) = (network.tiers.first_feeder(place), network.tiers.first_feeder(place + 1))
  prove if end < start { network.tiers.onto[end] > place }
}

proof fn tier_is_planned(
  network: Network,
  tier: Size,
  links_before: [SizedLink],
  links: [SizedLink],
  loads_before: [List<F64>],
  settled_loads: [List<F64>],
  fed: [FedLink],
) {
  require tier + 1 < network.tiers.starts.size

  spec start = network.tiers.starts[tier]
  spec end = network.tiers.starts[tier + 1]

  require is_planned_from(network, links_before, loads_before, end), links.size == links_before.size
  require every place in end..links.size { identical(links[place], links_before[place]) }
  require is_range_done(network, loads_before, links, start, end, fed)
  require are_saved(fed, loads_before, settled_loads)

  claim is_planned_from(network, links, settled_loads, start)

  // This tier's feeders were finished before it, and it only overflows onto earlier places.
  prove every place in start..links.size { network.tiers.first_feeder(place) >= end }
  prove every link in fed { link.place < start }

  prove every place in start..links.size { is_planned(network, links, settled_loads, place) } by {
    own_traffic_is_settled(network, links, place, links[place].hourly)
    settled_is_kept(network, links_before, links, end, place, links[place].hourly)
    unfold are_loads(network, loads_before, place, links[place].hourly)
    unfold are_loads(network, settled_loads, place, links[place].hourly)
  }

  prove every place, loads in settled_loads {
    is_saved_from(network, links, start, place, loads)
  } by {
    feeder = network.tiers.first_feeder(place)
    prove if feeder < network.tiers.first_feeder(place + 1) { network.tiers.onto[feeder] == place }
    settled_is_kept(network, links_before, links, end, place, loads)
  }
}
