// For the proof that every link is sized for the bursty load that it settles on.
part of burst_plan

// No hour before `end` is worse than `worst`.
spec fn is_worst(loads: [Load], outcomes: [Outcome], worst: Size, end: Int) -> Bool {
  worst < loads.size
    and end <= loads.size
    and outcomes.size == loads.size
    and every hour in 0..end {
      not is_worse(
        outcomes[hour].blocking,
        loads[hour],
        hour,
        outcomes[worst].blocking,
        loads[worst],
        worst,
      )
    }
}

spec fn is_added(before: [Load], after: [Load], offered: [Load], circuits: Size) -> Bool {
  after.size == before.size and offered.size == before.size and every hour, load in after {
    identical(load, before[hour].plus(outcome_of(offered[hour], circuits).overflow))
  }
}

spec fn are_feeders_ready(network: Network, links: [BurstLink], place: Int) -> Bool {
  links.size == network.links.size
    and every feeder in network.tiers.first_feeder(place)..links.size {
      has_loads(network, feeder, links[feeder])
    }
}

spec fn is_planned(
  network: Network,
  plan: Plan,
  links: [BurstLink],
  place: Int,
  sized: BurstLink,
) -> Bool {
  is_sized_at(network, plan, place, sized)
    and has_figures(sized)
    and has_loads(network, place, sized)
    and is_settled(network, links, place, sized.hourly)
}

spec fn is_planned_from(network: Network, plan: Plan, links: [BurstLink], start: Size) -> Bool {
  links.size == network.links.size
    and every place in start..links.size { is_planned(network, plan, links, place, links[place]) }
}

// The places from `start` up to `end` are planned from the links as they were before, and the later
// places haven't changed.
spec fn is_range_done(
  network: Network,
  plan: Plan,
  before: [BurstLink],
  links: [BurstLink],
  start: Size,
  end: Size,
) -> Bool {
  links.size == before.size
    and end <= links.size
    and (every place in start..end { is_planned(network, plan, before, place, links[place]) })
    and every place in end..links.size { identical(links[place], before[place]) }
}

proof fn feeders_are_found(network: Network, place: Size) {
  spec (start, end) = (network.tiers.first_feeder(place), network.tiers.first_feeder(place + 1))
  claim if not network.tiers.onto.has(place) { start == end }
}

proof fn tier_is_planned(
  network: Network,
  plan: Plan,
  tier: Size,
  before: [BurstLink],
  links: [BurstLink],
) {
  require tier + 1 < network.tiers.starts.size

  spec start = network.tiers.starts[tier]
  spec end = network.tiers.starts[tier + 1]

  require is_planned_from(network, plan, before, end)
  require is_range_done(network, plan, before, links, start, end)

  claim is_planned_from(network, plan, links, start)

  // All these links' feeders were finished before this tier, and haven't changed.
  prove every place in start..links.size {
    is_planned(network, plan, links, place, links[place])
  } by {
    (first, last) = (network.tiers.first_feeder(place), network.tiers.first_feeder(place + 1))
    prove first >= end
  }
}
