// Sizes every link of a network, at the loads that its overflow settles on.
import ./equipment { Equipment, TooCostly }
import ./erlang { Demand, TrunkGroup }
import ./network { Money, Network }

// The lists have an item for each hour.
pub data SizedLink {
  equipment: Equipment,
  loads: List<F64>,  // Its own traffic and all that overflows onto it.
  blocking: List<F64>,
  busiest_hour: Size,
}

// The links are in the network's order.
pub data Plan { links: List<SizedLink>, cost: Money }

// A link's load has settled once all that overflow onto it are sized. So each round sizes the links
// that are equally far from a final link, starting with the farthest, and none is sized twice.
pub fn dimension(network: Network) -> Plan {
  var loads = network.links.map(link => link.traffic)
  var sized = List<SizedLink?>.filled(network.links.size, none)
  for round in rounds(network) {
    round_loads = round.map(number => replace(edit loads[number], []))
    for at, link in take size_links(network, round, round_loads) {
      if network.links[round[at]].overflow is some(onto) {
        for hour, edit load in loads[onto] { load += link.overflow(hour) }
      }

      sized[round[at]] = link
    }
  }

  var links = List<SizedLink>(), cost: Money = 0
  for slot in take sized {
    link = take slot else panic("every link is in a round")
    cost = cost.checked_add(link.equipment.cost) else fail TooCostly {}
    links.push(link)
  }

  Plan { links, cost }
}

fn rounds(network: Network) -> List<List<Size>> {
  farthest = network.hops_to_final.max() else return []
  var numbers = List.filled(farthest + 1, List<Size>())
  for number, hops in network.hops_to_final { numbers[farthest - hops].push(number) }
  numbers
}

// Sizes the links that have these numbers, for the settled load that's given for each.
fn size_links(network: Network, numbers: [Size], take loads: List<List<F64>>) -> List<SizedLink> {
  // Blocking rises with load, so the circuits that do for the busiest hour do for every hour.
  busiest = loads.map(hourly => busiest_hour(hourly))
  needed = erlang.fewest_circuits(List.filled_by(numbers.size, at => {
    Demand { load: loads[at][busiest[at]], target: network.links[numbers[at]].target }
  }))

  var bought = List<Equipment>(), groups = List<TrunkGroup>()
  for at, hourly in take loads {
    link = network.links[numbers[at]]
    bought.push(equipment.buy(needed[at], link.module_size, link.price))
    groups.push(TrunkGroup { circuits: bought[at].circuits, loads: hourly })
  }

  var sized = List<SizedLink>()
  for at, blocking in take erlang.blocking(groups) {
    target = network.links[numbers[at]].target
    if not blocking.all(share => erlang.meets(share, target)) { panic("a link misses its target") }
    sized.push(SizedLink {
      equipment: bought[at],
      loads: replace(edit groups[at].loads, []),
      blocking,
      busiest_hour: busiest[at],
    })
  }

  sized
}

// Returns the hour with the most erlangs, or the first of several that tie.
pub fn busiest_hour(erlangs: [F64]) -> Size {
  require erlangs.size > 0

  var busiest: Size = 0
  for hour, load in erlangs {
    if load > erlangs[busiest] { busiest = hour }
  }

  busiest
}

// The erlangs that the link blocks in an hour.
pub fn SizedLink.overflow(self, hour: Size) -> F64 {
  erlang.overflow(@loads[hour], @blocking[hour])
}
