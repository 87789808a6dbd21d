// Sizes every link of a network, at the loads that its overflow settles on.
part proofs/plan

import parallel
import ./equipment { Equipment, TooCostly }
import ./feeding { FedLink, has_overflow, is_listed }
import ./network { Link, Money, Network }
import ./peaks { is_first_peak }
import ./recurrence { is_blocking, is_enough }
import ./sizer { are_done, are_fed, are_listed, batch_size, is_cut, is_done, size_part }

// A tier is cut into about this many parts, for the threads to share.
const parts_per_tier = 64

pub data SizedLink {
  equipment: Equipment = Equipment.nothing(),
  busiest_hour: Size = 0,
  load: F64 = 0.0,                                // In that hour, with all that overflows onto it.
  blocking: F64 = 0.0,                            // In that hour.
  hourly: ProofOnly<List<F64>> = proof_only([]),  // Its load in every hour.
}

// The link meets its target in every hour, and would miss it with a module fewer. The modules are
// its own kind, at its own price.
pub spec fn is_sized(link: Link, sized: SizedLink) -> Bool {
  opaque

  bought = sized.equipment
  (every load in sized.hourly { is_enough(bought.circuits, load, link.target) })
    and not is_enough(bought.circuits - link.module_size, sized.load, link.target)
    and has_peak(sized)
    and bought.module_size == link.module_size
    and bought.cost.units == bought.modules * link.price.units
}

pub spec fn has_peak(sized: SizedLink) -> Bool {
  is_first_peak(sized.hourly, sized.busiest_hour)
    and identical(sized.load, sized.hourly[sized.busiest_hour])
}

// The same, of the link at a place in the network's tiers, whose blocking has been worked out.
pub spec fn is_sized_at(network: Network, place: Int, sized: SizedLink) -> Bool {
  opaque

  0 <= place < network.links.size
    and is_sized(network.links[network.tiers.links[place]], sized)
    and is_blocking(sized.blocking, sized.equipment.circuits, sized.load)
}

// These loads are the own traffic of the link at `place`, plus the overflow of all of its feeders.
pub spec fn is_settled(network: Network, links: [SizedLink], place: Int, loads: [F64]) -> Bool {
  (start, end) = (network.tiers.first_feeder(place), network.tiers.first_feeder(place + 1))
  start <= end <= links.size and has_overflow(network, place, links[start..end], loads)
}

// The lists are by place in the network's tiers.
pub data Plan {
  links: List<SizedLink>,
  // The hourly loads of each link that has feeders, and so of none in the last tier. Any other
  // link's load is just its own traffic, so its list is empty.
  settled_loads: List<List<F64>>,
  cost: Money,
}

// These are the loads that have been saved for a place, or its own traffic if it has no feeders.
pub spec fn are_loads(
  network: Network,
  settled_loads: [List<F64>],
  place: Int,
  loads: [F64],
) -> Bool {
  opaque

  0 <= place < network.links.size
    and if network.tiers.onto.has(place) {
      place < settled_loads.size and identical(loads, settled_loads[place])
    } else {
      network.is_traffic(network.tiers.links[place], loads)
    }
}

// Writes a link's load in each hour.
pub fn Plan.copy_loads(self, network: Network, link: Size, edit loads: [F64]) {
  claim link < network.links.size
    and are_loads(network, @settled_loads, network.tiers.places[link], loads)

  copy_loads_at(network, @settled_loads, network.tiers.places[link], edit loads)
}

// The same for the link at `place`, while the plan is still being made.
pub fn copy_loads_at(network: Network, settled_loads: [List<F64>], place: Size, edit loads: [F64]) {
  claim are_loads(network, settled_loads, place, loads)

  if network.tiers.has_feeders(place) {
    loads.copy_from(settled_loads[place])
  } else {
    network.copy_traffic(network.tiers.links[place], edit loads)
  }
}

// A link's load has settled once all that overflow onto it are sized. So each round sizes one tier,
// starting with the farthest from the final links, and no link is sized twice.
pub fn dimension(network: Network) -> Plan {
  claim if succeeds { result.links.size == network.links.size }
  claim if succeeds {
    every place, sized in result.links { is_sized_at(network, place, sized) }
  }

  // The loads that it's sized for have all the overflow of its feeders, at their sizes in the plan.
  claim if succeeds {
    every place, sized in result.links { is_settled(network, result.links, place, sized.hourly) }
  }

  // Those are the loads that `copy_loads` gives.
  claim if succeeds {
    every place, sized in result.links {
      are_loads(network, result.settled_loads, place, sized.hourly)
    }
  }

  claim if succeeds {
    result.cost.units == result.links.sum(link => link.equipment.cost.units)
  }

  starts = network.tiers.starts
  var links = parallel.filled_by(network.links.size, _ => SizedLink {})
  var settled_loads = List.filled(network.tiers.feeder_starts.size - 1, List<F64>())
  for tier in reverse 0..starts.size - 1 {
    // The later tiers are finished, so this one's loads have settled.
    invariant is_planned_from(network, links, settled_loads, starts[tier])

    spec (links_before, loads_before) = (links, settled_loads)
    fed = size_tier(network, settled_loads, tier, edit links)
    spec saved = fed
    save_loads(fed, edit settled_loads)
    proof tier_is_planned(network, tier, links_before, links, loads_before, settled_loads, saved)
  }

  cost = equipment.total_cost(links, link => link.equipment.cost)
  Plan { links, settled_loads, cost }
}

fn save_loads(take fed: List<FedLink>, edit settled_loads: [List<F64>]) {
  claim are_saved(old fed, old settled_loads, settled_loads)

  for link in take fed { settled_loads[link.place] = take link.loads }
}

// Sizes a tier on all cores. Returns the links that each of its parts overflows onto.
fn size_tier(
  network: Network,
  settled_loads: [List<F64>],
  tier: Size,
  edit links: [SizedLink],
) -> List<FedLink> {
  require tier + 1 < network.tiers.starts.size, links.size == network.links.size

  spec start = network.tiers.starts[tier]
  spec end = network.tiers.starts[tier + 1]
  claim if succeeds {
    is_range_done(network, settled_loads, links, start, end, result)
  }

  claim every place in end..links.size { identical(links[place], (old links)[place]) }

  // The prover can't follow a pass that fails, so a part that costs too much is none.
  bounds = cut_between_families(network, tier)
  parts = parallel.map_parts(edit links, bounds, (part, edit sized) => {
    some(size_part(network, settled_loads, bounds[part], edit sized)) catch TooCostly(_) { none }
  })

  spec results = parts
  prove every part, found in results {
    if found is some(its_fed) {
      are_done(network, settled_loads, bounds[part], links[bounds[part]..bounds[part + 1]])
        and are_fed(network, bounds[part], links[bounds[part]..bounds[part + 1]], its_fed)
    }
  }

  var fed = List<FedLink>()
  for part, found in take parts {
    invariant is_range_done(network, settled_loads, links, start, bounds[part], fed)

    fed.append(take found else fail TooCostly {})
  }

  fed
}

// Cuts a tier's places into parts. A link's feeders stay together, so that one thread adds up
// their overflow, always in the same order.
fn cut_between_families(network: Network, tier: Size) -> List<Int> {
  require tier + 1 < network.tiers.starts.size

  claim result.first() == network.tiers.starts[tier],
    result.last() == network.tiers.starts[tier + 1]
  claim every bound in result { is_cut(network, bound) }

  (start, end) = (network.tiers.starts[tier], network.tiers.starts[tier + 1])
  part_size = max((end - start) / parts_per_tier, batch_size)
  var bounds: List<Int> = [start], at: Int = start
  while at < end {
    invariant start <= at <= end, bounds.first() == start, bounds.last() == at

    at = min(at + part_size, end)
    if network.links[network.tiers.links[at - 1]].overflow is some(onto) {
      at = network.tiers.feeder_starts[network.tiers.places[onto] + 1]
    }

    bounds.push(at)
  }

  bounds
}
