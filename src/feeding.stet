// Adds what links block to the loads of the links that they overflow onto.
part proofs/feeding

import ./erlang
import ./network { Network }
import ./plan { SizedLink }
import ./recurrence { is_blocking }
import ./shortcuts

// Whether the link at `place` has these hourly loads, once these feeders have overflowed onto it.
pub spec fn has_overflow(network: Network, place: Int, feeders: [SizedLink], loads: [F64]) -> Bool {
  opaque

  network.tiers.links.get(place) is some(link)
    and loads.size == network.hours.size
    and every hour, load in loads { is_sum(load, network.erlangs(link, hour), feeders, hour) }
}

// Whether `load` is a link's own traffic plus each feeder's overflow in turn, to the last bit.
spec fn is_sum(load: F64, own: F64, feeders: [SizedLink], hour: Int) -> Bool {
  last = feeders.last() else return identical(load, own)
  any before: F64 {
    is_sum(before, own, feeders[..feeders.size - 1], hour) and is_added(before, load, last, hour)
  }
}

// The feeder's overflow in this hour is added, unless `quiet_load` says that it would change
// nothing.
spec fn is_added(before: F64, after: F64, feeder: SizedLink, hour: Int) -> Bool {
  opaque

  load = feeder.hourly.get(hour) else return false
  circuits = feeder.equipment.circuits
  is_quiet = any floor: F64 {
    not (before < floor) and not (load >= shortcuts.quiet_load(circuits, floor))
  }

  (is_quiet and identical(after, before)) or any share: F64 {
    is_blocking(share, circuits, load) and identical(after, before + erlang.overflow(load, share))
  }
}

// Whether these are some of a link's hours, in order, with their loads, and have all that aren't
// quiet.
pub spec fn are_busy_hours(hours: [u32], loads: [F64], hourly: [F64], quiet: F64) -> Bool {
  opaque

  loads.size == hours.size
    and (every at, hour in hours {
      hour < hourly.size
        and identical(loads[at], hourly[hour])
        and every i in 0..at { hours[i] < hour }
    })
    and every hour, load in hourly {
      if load >= quiet {
        any kept in hours { kept == hour }
      }
    }
}

pub spec fn are_blocking(shares: [F64], circuits: Int, loads: [F64]) -> Bool {
  shares.size == loads.size and every at, load in loads { is_blocking(shares[at], circuits, load) }
}

// A link's own traffic in each hour, plus the overflow of the feeders that have been added.
pub data FedLink { place: Size, loads: List<F64>, least_traffic: F64 }

// Takes each place from `first` on in turn: first to find its route, and later to add its overflow.
pub type Feeding {
  pub readonly fed: List<FedLink> = [],
  pub readonly first: Size,
  pub readonly next: Size,  // The first place that has no route yet.
  pub readonly added: ProofOnly<List<SizedLink>> = proof_only([]),
}

// Where a feeder's overflow link is in `fed`, if it has one, and a floor under that link's loads.
pub data Route { position: Size?, floor: F64 }

pub fn Feeding.new(first: Size) -> Feeding { Feeding { first, next: first } }
pub fn Feeding.finish(take self) -> List<FedLink> { take @fed }

// Returns the next place's route. A link is put in `fed` for its first feeder.
pub fn Feeding.next_route(edit self, network: Network) -> Route {
  proved require @is_valid(network)

  claim @is_valid(network), @keeps_routes(old self), @has_route(network, old @next, result)
  claim @next == old @next + 1, identical(@added, old @added)

  feeder = network.links[network.tiers.links[@next]]
  spec onto = network.tiers.onto[@next]
  @next += 1
  link = feeder.overflow else return Route { position: none, floor: F64.infinity() }
  place = network.tiers.places[link]
  prove place == onto
  if @fed.last()?.place != place {
    loads = network.traffic(link)
    proof new_link_is_fed(old self, network, place, loads)
    least_traffic = least(loads)
    @fed.push(FedLink { place, loads, least_traffic })
  }

  Route { position: @fed.size - 1, floor: @fed[@fed.size - 1].least_traffic }
}

fn least(loads: [F64]) -> F64 {
  claim every load in loads { not (load < result) }

  var found = loads[0]
  for load in loads {
    found = if load < found { load } else { found }
  }

  found
}

// Adds the next feeder's overflow, in the hours that aren't quiet. Only the proof reads `_network`.
pub fn Feeding.add(
  edit self,
  _network: Network,
  route: Route,
  feeder: SizedLink,
  hours: [u32],
  loads: [F64],
  shares: [F64],
) {
  proved require @is_valid(_network), @has_route(_network, @first + @added.size, route)
  proved require feeder.hourly.size == _network.hours.size, not feeder.load.is_nan()
  proved require are_busy_hours(hours, loads, feeder.hourly, least_kept_load(feeder, route.floor))
  proved require are_blocking(shares, feeder.equipment.circuits, loads)

  claim @is_valid(_network), @keeps_routes(old self)
  claim @next == old @next, identical(@added, old @added + [feeder])

  if route.position is some(position) {
    add_overflow(edit @fed[position].loads, hours, loads, shares)
    proof feeder_is_added(
      _network,
      (old @fed)[position],
      (old self).feeders(_network, @fed[position].place),
      @fed[position].loads,
      feeder,
      hours,
      loads,
      shares,
    )
  }

  @added = proof_only(@added + [feeder])
  prove every at, link in @fed { @is_fed(_network, link) } by {
    prove (old self).is_fed(_network, (old @fed)[at])
    feeders_grow(old self, self, _network, link.place, feeder)
  }
}

// The load below which a feeder's hours are skipped. Its busiest never is.
pub fn least_kept_load(feeder: SizedLink, floor: F64) -> F64 {
  min(shortcuts.quiet_load(feeder.equipment.circuits, floor), feeder.load)
}

fn add_overflow(edit onto: [F64], hours: [u32], loads: [F64], shares: [F64]) {
  require loads.size == hours.size, shares.size == hours.size

  claim if are_rising(hours) { has_added(old onto, onto, hours, loads, shares, hours.size) }

  for at, hour in hours { onto[hour] += erlang.overflow(loads[at], shares[at]) }
}
