// For the proof that each feeder's overflow reaches the right link and hour, just once.
part of feeding

// Each link that the places so far overflow onto is in `fed` once, with all that's been added.
pub spec fn Feeding.is_valid(self, network: Network) -> Bool {
  @first + @added.size <= @next <= network.links.size
    and (every at, link in @fed {
      @is_fed(network, link) and every earlier in 0..at { @fed[earlier].place < link.place }
    })
    and every feeder in @first..@next { is_listed(@fed, network.tiers.onto[feeder]) }
}

pub spec fn is_listed(fed: [FedLink], place: Int) -> Bool {
  place == -1 or any link in fed { link.place == place }
}

pub spec fn Feeding.is_fed(self, network: Network, link: FedLink) -> Bool {
  max(network.tiers.first_feeder(link.place), @first)
      < min(network.tiers.first_feeder(link.place + 1), @next)
    and has_overflow(network, link.place, @feeders(network, link.place), link.loads)
    and is_floor(link.least_traffic, link.loads)
}

spec fn is_floor(floor: F64, loads: [F64]) -> Bool {
  opaque

  every load in loads { not (load < floor) }
}

// Those of a place's feeders that have been added.
pub spec fn Feeding.feeders(self, network: Network, place: Int) -> [SizedLink] {
  opaque

  start = min(max(network.tiers.first_feeder(place) - @first, 0), @added.size)
  @added[start..min(max(network.tiers.first_feeder(place + 1) - @first, start), @added.size)]
}

pub spec fn Feeding.has_route(self, network: Network, place: Int, route: Route) -> Bool {
  onto = network.tiers.onto.get(place) else return false
  if place >= @next { return false }
  position = route.position else return onto == -1
  position < @fed.size
    and @fed[position].place == onto
    and identical(@fed[position].least_traffic, route.floor)
}

pub spec fn Feeding.keeps_routes(self, before: Feeding) -> Bool {
  @first == before.first and @fed.size >= before.fed.size and every at, link in before.fed {
    @fed[at].place == link.place and identical(@fed[at].least_traffic, link.least_traffic)
  }
}

spec fn are_rising(hours: [u32]) -> Bool {
  every at, hour in hours {
    every i in 0..at { hours[i] < hour }
  }
}

// The overflow of the first `count` hours has been added, and the other hours are as they were.
spec fn has_added(
  before: [F64],
  after: [F64],
  hours: [u32],
  loads: [F64],
  shares: [F64],
  count: Int,
) -> Bool {
  0 <= count <= min(hours.size, min(loads.size, shares.size))
    and after.size == before.size
    and (every at in 0..count {
      hours[at] < after.size
        and identical(after[hours[at]], before[hours[at]] + erlang.overflow(loads[at], shares[at]))
    })
    and every hour, load in after {
      identical(load, before[hour]) or any at in 0..count { hours[at] == hour }
    }
}

proof fn new_link_is_fed(feeding: Feeding, network: Network, place: Size, loads: [F64]) {
  require feeding.is_valid(network), not is_listed(feeding.fed, place)
  require place < network.links.size, network.is_traffic(network.tiers.links[place], loads)

  claim has_overflow(network, place, feeding.feeders(network, place), loads)

  feeder = max(network.tiers.first_feeder(place), feeding.first)
  prove feeder >= feeding.next or network.tiers.onto[feeder] != place
}

proof fn feeders_grow(
  before: Feeding,
  after: Feeding,
  network: Network,
  place: Size,
  feeder: SizedLink,
) {
  spec at = before.first + before.added.size

  require at < network.links.size,
    after.first == before.first,
    identical(after.added, before.added + [feeder])

  claim if network.tiers.onto[at] == place {
    identical(after.feeders(network, place), before.feeders(network, place) + [feeder])
  } else {
    identical(after.feeders(network, place), before.feeders(network, place))
  }
}

proof fn feeder_is_added(
  network: Network,
  link: FedLink,
  earlier: [SizedLink],
  after: [F64],
  feeder: SizedLink,
  hours: [u32],
  loads: [F64],
  shares: [F64],
) {
  require has_overflow(network, link.place, earlier, link.loads),
    is_floor(link.least_traffic, link.loads)
  require feeder.hourly.size == network.hours.size, not feeder.load.is_nan()
  require are_busy_hours(hours, loads, feeder.hourly, least_kept_load(feeder, link.least_traffic))
  require are_blocking(shares, feeder.equipment.circuits, loads)
  require has_added(link.loads, after, hours, loads, shares, hours.size)

  claim has_overflow(network, link.place, earlier + [feeder], after),
    is_floor(link.least_traffic, after)

  prove every hour, load in after {
    is_added(link.loads[hour], load, feeder, hour) and not (load < link.least_traffic)
  } by {
    if hours.find_where(kept => kept == hour) is some(at) {
      hour_is_added(link.loads[hour], link.least_traffic, feeder, hour, shares[at])
    }
  }
}

proof fn hour_is_added(before: F64, floor: F64, feeder: SizedLink, hour: Int, share: F64) {
  require 0 <= hour < feeder.hourly.size, not (before < floor)
  require is_blocking(share, feeder.equipment.circuits, feeder.hourly[hour])

  spec after = before + erlang.overflow(feeder.hourly[hour], share)
  claim is_added(before, after, feeder, hour), not (after < floor)
}
