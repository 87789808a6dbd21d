// Sizes every link of a network, allowing for the bursts in the overflow that it takes.
part proofs/burst_plan

import parallel
import ./equipment { Equipment, TooCostly }
import ./network { Link, Money, Network }
import ./peaks { first_peak, is_first_peak }
import ./plan { Plan }
import ./recurrence
import ./targets
import ./wilkinson { Load, Outcome, outcome_of }

pub data BurstLink {
  equipment: Equipment = Equipment.nothing(),
  busiest_hour: Size = 0,
  worst_hour: Size = 0,
  load: Load = Load {},  // In its worst hour.
  blocking: F64 = 0.0,   // In its worst hour.
  // Its load in each hour. That's just its own traffic if it has no feeders, and then this is
  // empty.
  settled_loads: List<Load> = [],
  hourly: ProofOnly<List<Load>> = proof_only([]),  // Its load in each hour, either way.
}

// Whether these circuits meet the target in every hour, to within one part in 10^12.
spec fn is_enough(circuits: Int, loads: [Load], link: Link) -> Bool {
  opaque

  Size.of(circuits) is some(count) and every load in loads {
    outcome_of(load, count).blocking <= 1.0 / recurrence.goal(link.target)
  }
}

// The link meets its target in every hour, and would miss it in some hour with a module fewer. The
// modules are its own kind, at its own price.
spec fn is_sized(link: Link, bought: Equipment, loads: [Load]) -> Bool {
  is_enough(bought.circuits, loads, link)
    and not is_enough(bought.circuits - link.module_size, loads, link)
    and bought.module_size == link.module_size
    and bought.cost.units == bought.modules * link.price.units
}

// Whether some link that overflows onto `place` is ever offered a call.
spec fn is_offered_overflow(network: Network, plan: Plan, place: Int) -> Bool {
  any feeder, onto in network.tiers.onto {
    onto == place and feeder < plan.links.size and plan.links[feeder].load > 0.0
  }
}

// A link that's offered overflow is sized for its bursts. One that has no feeders, or only idle
// ones, has the equipment that it has without bursts.
pub spec fn is_sized_at(network: Network, plan: Plan, place: Int, sized: BurstLink) -> Bool {
  opaque

  0 <= place < min(network.links.size, plan.links.size)
    and if is_offered_overflow(network, plan, place) {
      is_sized(network.links[network.tiers.links[place]], sized.equipment, sized.hourly)
    } else {
      identical(sized.equipment, plan.links[place].equipment)
    }
}

// These loads are the own traffic of the link at `place`, plus the overflow of all of its feeders.
pub spec fn is_settled(network: Network, links: [BurstLink], place: Int, loads: [Load]) -> Bool {
  (start, end) = (network.tiers.first_feeder(place), network.tiers.first_feeder(place + 1))
  start <= end <= links.size and has_overflow(network, place, links[start..end], loads)
}

spec fn has_overflow(network: Network, place: Int, feeders: [BurstLink], loads: [Load]) -> Bool {
  opaque

  network.tiers.links.get(place) is some(link)
    and loads.size == network.hours.size
    and every hour, load in loads {
      identical(load, with_overflow(network.erlangs(link, hour), feeders, hour))
    }
}

spec fn with_overflow(own: F64, feeders: [BurstLink], hour: Int) -> Load {
  last = feeders.last() else return Load { mean: own, excess: 0.0 }
  before = with_overflow(own, feeders[..feeders.size - 1], hour)
  added = outcome_of(last.hourly.get(hour) else Load {}, last.equipment.circuits).overflow
  Load { mean: before.mean + added.mean, excess: before.excess + added.excess }
}

// The link names its busiest and worst hours, and has the worst one's figures.
pub spec fn has_figures(sized: BurstLink) -> Bool {
  opaque

  (loads, circuits) = (sized.hourly, sized.equipment.circuits)
  is_first_peak(loads.map(load => load.mean), sized.busiest_hour)
    and sized.worst_hour < loads.size
    and identical(sized.load, loads[sized.worst_hour])
    and identical(sized.blocking, outcome_of(sized.load, circuits).blocking)
    and every hour, load in loads {
      not is_worse(
        outcome_of(load, circuits).blocking,
        load,
        hour,
        sized.blocking,
        sized.load,
        sized.worst_hour,
      )
    }
}

spec fn is_worse(
  blocking: F64,
  load: Load,
  hour: Int,
  other_blocking: F64,
  other_load: Load,
  other_hour: Int,
) -> Bool {
  if blocking != other_blocking { return blocking > other_blocking }
  if load.mean != other_load.mean { load.mean > other_load.mean } else { hour < other_hour }
}

// The links are by place in the network's tiers.
pub data BurstPlan { links: List<BurstLink>, cost: Money }

// `BurstLink.loads` gives the loads that this link was sized for.
pub spec fn has_loads(network: Network, place: Int, sized: BurstLink) -> Bool {
  opaque

  if network.tiers.onto.has(place) {
    identical(sized.settled_loads, sized.hourly)
  } else {
    has_overflow(network, place, [], sized.hourly)
  }
}

// Returns the load in each hour of this link, which is at `place`.
pub fn BurstLink.loads(self, network: Network, place: Size) -> List<Load> {
  claim if has_loads(network, place, self) { identical(result, @hourly) }

  if network.tiers.has_feeders(place) { @settled_loads } else { own_loads(network, place) }
}

fn own_loads(network: Network, place: Size) -> List<Load> {
  claim has_overflow(network, place, [], result)

  network.traffic(network.tiers.links[place]).map(mean => Load { mean })
}

// `plan` is the one that doesn't allow for bursts. As there, each round sizes one tier, starting
// with the farthest from the final links.
pub fn dimension(network: Network, plan: Plan) -> BurstPlan {
  claim if succeeds { result.links.size == network.links.size }
  claim if succeeds {
    every place, sized in result.links {
      is_sized_at(network, plan, place, sized) and has_figures(sized)
    }
  }

  // The loads that it's sized for have all the overflow of its feeders, at their sizes in this
  // plan.
  claim if succeeds {
    every place, sized in result.links { is_settled(network, result.links, place, sized.hourly) }
  }

  claim if succeeds {
    every place, sized in result.links { has_loads(network, place, sized) }
  }

  claim if succeeds {
    result.cost.units == result.links.sum(link => link.equipment.cost.units)
  }

  starts = network.tiers.starts
  var links = List.filled(network.links.size, BurstLink {})
  for tier in reverse 0..starts.size - 1 {
    // The later tiers are finished, so this one's loads have settled.
    invariant is_planned_from(network, plan, links, starts[tier])

    spec before = links
    size_tier(network, plan, tier, edit links)
    proof tier_is_planned(network, plan, tier, before, links)
  }

  cost = equipment.total_cost(links, link => link.equipment.cost)
  BurstPlan { links, cost }
}

// Sizes a tier on all cores, once the later ones are finished.
fn size_tier(network: Network, plan: Plan, tier: Size, edit links: [BurstLink]) {
  require tier + 1 < network.tiers.starts.size
  proved require is_planned_from(network, plan, links, network.tiers.starts[tier + 1])

  spec bounds = network.tiers.starts
  claim if succeeds {
    is_range_done(network, plan, old links, links, bounds[tier], bounds[tier + 1])
  }

  (start, end) = (network.tiers.starts[tier], network.tiers.starts[tier + 1])

  // The prover can't follow a pass that fails, so a link that costs too much is none.
  sized = parallel.filled_by(end - start, at => {
    some(size_link(network, plan, links, start + at)) catch TooCostly(_) { none }
  })

  spec found = sized
  prove every at, made in found {
    if made is some(link) { is_planned(network, plan, old links, start + at, link) }
  }

  for at, link in take sized {
    invariant is_range_done(network, plan, old links, links, start, start + at)

    links[start + at] = take link else fail TooCostly {}
  }
}

// Sizes the link at `place`, whose feeders are among `links` already.
fn size_link(network: Network, plan: Plan, links: [BurstLink], place: Size) -> BurstLink {
  claim if succeeds { is_sized_at(network, plan, place, result) }
  claim if succeeds { has_figures(result) }
  claim if succeeds and are_feeders_ready(network, links, place) {
    has_loads(network, place, result) and is_settled(network, links, place, result.hourly)
  }

  link = network.links[network.tiers.links[place]]
  loads = settle(network, links, place)

  // For random traffic the method is Erlang B, so a link that's offered no overflow keeps its size
  // in `plan`. Sizing it again could round the other way.
  var bought = plan.links[place].equipment
  if has_busy_feeder(network, plan, place) {
    modules = fewest_modules(link, loads, bought.modules)
    bought = equipment.buy(modules * link.module_size, link.module_size, link.price)
  }

  outcomes = wilkinson.offer(loads, bought.circuits)
  worst = worst_hour(loads, outcomes)
  BurstLink {
    equipment: bought,
    busiest_hour: first_peak(loads.map(load => load.mean)),
    worst_hour: worst,
    load: loads[worst],
    blocking: outcomes[worst].blocking,
    hourly: proof_only(loads),
    settled_loads: if network.tiers.has_feeders(place) { loads } else { [] },
  }
}

fn has_busy_feeder(network: Network, plan: Plan, place: Size) -> Bool {
  claim result == is_offered_overflow(network, plan, place)

  starts = network.tiers.feeder_starts
  network.tiers.has_feeders(place)
    and plan.links[starts[place]..starts[place + 1]].any(feeder => feeder.load > 0.0)
}

// Returns a link's own traffic in each hour, plus the overflow of its feeders among `links`.
fn settle(network: Network, links: [BurstLink], place: Size) -> List<Load> {
  claim if are_feeders_ready(network, links, place) { is_settled(network, links, place, result) }
  claim if not network.tiers.onto.has(place) { has_overflow(network, place, [], result) }

  proof feeders_are_found(network, place)
  var loads = own_loads(network, place)
  if not network.tiers.has_feeders(place) { return loads }

  first = network.tiers.feeder_starts[place]
  feeders = links[first..network.tiers.feeder_starts[place + 1]]
  for at, feeder in feeders {
    invariant if are_feeders_ready(network, links, place) {
      has_overflow(network, place, feeders[..at], loads)
    }

    add_overflow(feeder.loads(network, first + at), feeder.equipment.circuits, edit loads)
  }

  loads
}

fn add_overflow(offered: [Load], circuits: Size, edit onto: [Load]) {
  require offered.size == onto.size

  claim is_added(old onto, onto, offered, circuits)

  for hour, outcome in wilkinson.offer(offered, circuits) {
    onto[hour] = onto[hour].plus(outcome.overflow)
  }
}

// Any hour may be the one that decides, so each try takes them all. The search steps away from the
// guess, ever farther, until it has passed the answer, and then halves the gap.
fn fewest_modules(link: Link, loads: [Load], guess: Size) -> Size {
  claim is_enough(result * link.module_size, loads, link)
  claim not is_enough((result - 1) * link.module_size, loads, link)

  var too_few = guess - 1, enough = guess, step: Size = 1
  while not are_enough(enough, link, loads) {
    (too_few, enough, step) = (enough, enough + step, 2 * step)
  }

  while too_few >= 0 and are_enough(too_few, link, loads) {
    invariant too_few < enough, step > 0, is_enough(enough * link.module_size, loads, link)

    (too_few, enough, step) = (max(too_few - step, -1), too_few, 2 * step)
  }

  while enough - too_few > 1 {
    // So the proof needn't show that blocking falls with every circuit, even in floats.
    invariant too_few < enough, is_enough(enough * link.module_size, loads, link)
    invariant not is_enough(too_few * link.module_size, loads, link)

    middle = (too_few + enough) / 2
    if are_enough(middle, link, loads) { enough = middle } else { too_few = middle }
  }

  enough
}

fn are_enough(modules: Size, link: Link, loads: [Load]) -> Bool {
  claim result == is_enough(modules * link.module_size, loads, link)

  outcomes = wilkinson.offer(loads, modules * link.module_size)
  outcomes.all(outcome => targets.meets(outcome.blocking, link.target))
}

// Returns the hour with the most blocking, then the most load, and then the first.
fn worst_hour(loads: [Load], outcomes: [Outcome]) -> Size {
  require loads.size > 0, outcomes.size == loads.size

  claim is_worst(loads, outcomes, result, loads.size)

  var worst: Size = 0
  for hour, outcome in outcomes {
    invariant worst <= hour, is_worst(loads, outcomes, worst, hour)

    most = outcomes[worst].blocking
    is_heavier = loads[hour].mean > loads[worst].mean
    if outcome.blocking > most or (outcome.blocking == most and is_heavier) { worst = hour }
  }

  worst
}
