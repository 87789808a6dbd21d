// Lays the links out by how far they are from a final link, so that the ones that share an overflow
// route are side by side. A link's position in that order is its *place*, and the links that
// overflow onto it are its *feeders*.
part proofs/tiers

pub type Tiers {
  // The final links, and then the feeders of each link in turn, in the network's order.
  pub readonly links: List<Size>,
  pub readonly places: List<Size>,  // Each link's.
  pub readonly starts: List<Size>,  // Where each tier starts, and then where the last one ends.
  // Likewise, for the feeders of each place before the last tier.
  pub readonly feeder_starts: List<Size>,
  // The place that each place overflows onto, or -1 for a final link.
  pub readonly onto: ProofOnly<List<Int>>,
}
  // Every link has just one place.
  claim @places.size == @links.size, @onto.size == @links.size
  claim are_inverse(@links, @places), are_inverse(@places, @links)
  // Every place is in just one tier, and overflows onto the tier before its own.
  claim @starts.first() == 0, @starts.last() == @links.size, are_rising(@starts)
  claim are_tiers(@starts, @onto)
  claim every place, fed in @onto { -1 <= fed < place }
  // A link's feeders are side by side, with no other link among them.
  claim @feeder_starts.last() == @links.size, are_families(@feeder_starts, @onto)

spec fn are_inverse(there: [Size], back: [Size]) -> Bool {
  every i, j in there { j < back.size and back[j] == i }
}

spec fn are_rising(numbers: [Size]) -> Bool {
  every j in 0..numbers.size {
    every i in 0..j { numbers[i] < numbers[j] }
  }
}

spec fn are_tiers(starts: [Size], onto: [Int]) -> Bool {
  every tier in 1..starts.size { feeders_start_at(starts[tier], starts[tier - 1], onto) }
}

spec fn are_families(feeder_starts: [Size], onto: [Int]) -> Bool {
  every place, start in feeder_starts { feeders_start_at(start, place, onto) }
}

// The places from `start` on are just those that overflow onto `place` or a later one.
spec fn feeders_start_at(start: Int, place: Int, onto: [Int]) -> Bool {
  start <= onto.size and every feeder, fed in onto { (feeder >= start) == (fed >= place) }
}

// Whether the link at `place` has this route.
pub spec fn has_route(links: [Size], onto: [Int], place: Int, route: Size?) -> Bool {
  0 <= place < onto.size
    and if route is some(link) {
      0 <= onto[place] < links.size and links[onto[place]] == link
    } else {
      onto[place] == -1
    }
}

// `routes[link]` is the link that it overflows onto. They mustn't loop.
pub fn Tiers.new(routes: [Size?]) -> Tiers {
  require routes.all(route => route is not some(link) or link < routes.size)

  claim result.links.size == routes.size, follow_routes(result.links, result.onto, routes)

  // Chain each link's feeders together. The final links are chained as the feeders of `end`.
  end = routes.size
  var first_feeder = List<Size>.filled(end + 1, end), next_feeder = List<Size>.filled(end, end)
  for link in reverse 0..end {
    invariant every fed, first in first_feeder { first >= link and may_feed(routes, first, fed) }

    next_feeder[link] = replace(edit first_feeder[routes[link] else end], link)
  }

  var links = List<Size>(), feeder_starts = List<Size>(), starts: List<Size> = [0]
  links.reserve_exact(end)
  add_chain(edit links, first_feeder[end], next_feeder, routes, end)
  spec var onto = extended([], links.size, -1)
  for place in 0..end {
    invariant onto.size == links.size, follow_routes(links, onto, routes), are_distinct(links)
    invariant every feeder, fed in onto { -1 <= fed < min(feeder, place) }
    invariant feeder_starts.size == place, are_families(feeder_starts, onto)
    invariant starts.size > 0, starts[0] == 0, place <= starts[starts.size - 1] <= links.size
    invariant every tier in 0..starts.size - 1 { starts[tier] < place }

    // Each tier so far is just the feeders of the one before.
    invariant are_rising(starts), are_tiers(starts, onto)

    if place == starts[starts.size - 1] { starts.push(links.size) }
    if starts[starts.size - 1] == end { break }
    feeder_starts.push(links.size)
    add_chain(edit links, first_feeder[links[place]], next_feeder, routes, links[place])
    spec onto = extended(onto, links.size, place)
  }

  feeder_starts.push(end)
  proof has_every_link(links, end)

  var places = next_feeder
  for place, link in links {
    invariant every earlier in 0..place { places[links[earlier]] == earlier }

    places[link] = place
  }

  Tiers { links, places, starts, feeder_starts, onto: proof_only(onto) }
}

// Only the proof reads `_routes`, and `_fed`, which is the link whose feeders these are.
fn add_chain(edit links: List<Size>, first: Size, next: [Size], _routes: [Size?], _fed: Size) {
  proved require are_chained(_routes, next), may_feed(_routes, first, _fed)

  claim adds_feeders(_routes, old links, links, _fed)

  var link = first
  while link < next.size {
    invariant adds_feeders(_routes, old links, links, _fed), may_feed(_routes, link, _fed)

    links.push(link)
    link = next[link]
  }
}

// Where a place's feeders start. They end where the next place's do.
pub spec fn Tiers.first_feeder(self, place: Int) -> Int {
  opaque

  claim result >= 0, feeders_start_at(result, place, @onto)

  if place < 0 { 0 } else { @feeder_starts.get(place) else @links.size }
}

pub fn Tiers.has_feeders(self, place: Size) -> Bool {
  claim result == @onto.has(place)

  place + 1 < @feeder_starts.size and @feeder_starts[place] < @feeder_starts[place + 1]
}

pub fn Tiers.is_final(self, place: Size) -> Bool {
  claim if place < @onto.size { result == (@onto[place] == -1) }

  place < @starts[1]
}
