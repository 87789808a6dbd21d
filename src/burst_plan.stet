// Sizes every link of a network, allowing for the bursts in the overflow that it takes.
import parallel
import ./equipment { Equipment, TooCostly }
import ./erlang
import ./network { Link, Money, Network }
import ./plan { Plan }
import ./wilkinson { Load, Outcome }

pub data BurstLink {
  equipment: Equipment = Equipment.nothing(),
  busiest_hour: Size = 0,
  worst_hour: Size = 0,
  load: Load = Load {},  // In its worst hour.
  blocking: F64 = 0.0,   // In its worst hour.
  // Its load in each hour. That's just its own traffic if it has no feeders, and then this is
  // empty.
  settled_loads: List<Load> = [],
}

// The links are by place in the network's tiers.
pub data BurstPlan { links: List<BurstLink>, cost: Money }

// Returns the load in each hour of this link, which is at `place`.
pub fn BurstLink.loads(self, network: Network, place: Size) -> List<Load> {
  if network.tiers.has_feeders(place) { @settled_loads } else { own_loads(network, place) }
}

fn own_loads(network: Network, place: Size) -> List<Load> {
  network.traffic(network.tiers.links[place]).map(mean => Load { mean })
}

// `usual` is the plan that doesn't allow for bursts. As there, each round sizes one tier, starting
// with the farthest from the final links.
pub fn dimension(network: Network, usual: Plan) -> BurstPlan {
  starts = network.tiers.starts
  var links = List.filled(network.links.size, BurstLink {})
  for tier in reverse 0..starts.size - 1 {
    start = starts[tier]

    // The prover can't follow a pass that fails, so a link that costs too much is none.
    sized = parallel.filled_by(starts[tier + 1] - start, at => {
      some(size_link(network, usual, links, start + at)) catch TooCostly(_) { none }
    })

    for at, link in take sized { links[start + at] = take link else fail TooCostly {} }
  }

  var cost: Money = 0
  for link in links {
    cost = cost.checked_add(link.equipment.cost) else fail TooCostly {}
  }

  BurstPlan { links, cost }
}

// Sizes the link at `place`, whose feeders are among `links` already.
fn size_link(network: Network, usual: Plan, links: [BurstLink], place: Size) -> BurstLink {
  link = network.links[network.tiers.links[place]]
  has_feeders = network.tiers.has_feeders(place)
  var loads = own_loads(network, place), bought = usual.links[place].equipment

  // For random traffic the method is Erlang B, so any other link keeps its usual size.
  if has_feeders {
    for feeder in network.tiers.feeder_starts[place]..network.tiers.feeder_starts[place + 1] {
      add_overflow(links[feeder].loads(network, feeder), links[feeder].equipment, edit loads)
    }

    modules = fewest_modules(link, loads, bought.modules)
    bought = equipment.buy(modules * link.module_size, link.module_size, link.price)
  }

  outcomes = wilkinson.offer(loads, bought.circuits)
  worst = worst_hour(loads, outcomes)
  BurstLink {
    equipment: bought,
    busiest_hour: plan.busiest_hour(loads.map(load => load.mean)),
    worst_hour: worst,
    load: loads[worst],
    blocking: outcomes[worst].blocking,
    settled_loads: if has_feeders { loads } else { [] },
  }
}

fn add_overflow(offered: [Load], feeder: Equipment, edit onto: [Load]) {
  for hour, outcome in wilkinson.offer(offered, feeder.circuits) {
    onto[hour] = onto[hour].plus(outcome.overflow)
  }
}

// Any hour may be the one that decides, so each try takes them all. The search steps away from the
// guess, ever farther, until it has passed the answer, and then halves the gap.
fn fewest_modules(link: Link, loads: [Load], guess: Size) -> Size {
  var too_few = guess - 1, enough = guess, step: Size = 1
  while not are_enough(enough, link, loads) {
    (too_few, enough, step) = (enough, enough + step, 2 * step)
  }

  while too_few >= 0 and are_enough(too_few, link, loads) {
    (too_few, enough, step) = (max(too_few - step, -1), too_few, 2 * step)
  }

  while enough - too_few > 1 {
    middle = (too_few + enough) / 2
    if are_enough(middle, link, loads) { enough = middle } else { too_few = middle }
  }

  enough
}

fn are_enough(modules: Size, link: Link, loads: [Load]) -> Bool {
  outcomes = wilkinson.offer(loads, modules * link.module_size)
  outcomes.all(outcome => erlang.meets(outcome.blocking, link.target))
}

// Returns the hour with the most blocking, then the most load, and then the first.
fn worst_hour(loads: [Load], outcomes: [Outcome]) -> Size {
  var worst: Size = 0
  for hour, outcome in outcomes {
    most = outcomes[worst].blocking
    is_heavier = loads[hour].mean > loads[worst].mean
    if outcome.blocking > most or (outcome.blocking == most and is_heavier) { worst = hour }
  }

  worst
}
