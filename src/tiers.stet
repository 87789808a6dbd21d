// Lays the links out by how far they are from a final link, so that the ones that share an overflow
// route are side by side. A link's position in that order is its *place*, and the links that
// overflow onto it are its *feeders*.

pub type Tiers {
  // The final links, and then the feeders of each link in turn, in the network's order.
  pub readonly links: List<Size>,
  pub readonly places: List<Size>,  // Each link's.
  pub readonly starts: List<Size>,  // Where each tier starts, and then where the last one ends.
  // Likewise, for the feeders of each place before the last tier.
  pub readonly feeder_starts: List<Size>,
}

// `routes[link]` is the link that it overflows onto. They mustn't loop.
pub fn Tiers.new(routes: [Size?]) -> Tiers {
  // Chain each link's feeders together. The final links are chained as the feeders of `end`.
  end = routes.size
  var first_feeder = List<Size>.filled(end + 1, end), next_feeder = List<Size>.filled(end, end)
  for link in reverse 0..end {
    next_feeder[link] = replace(edit first_feeder[routes[link] else end], link)
  }

  var links = List<Size>(), feeder_starts = List<Size>(), starts: List<Size> = [0]
  links.reserve_exact(end)
  add_chain(edit links, first_feeder[end], next_feeder)
  for place in 0..end {
    if place == starts[starts.size - 1] { starts.push(links.size) }
    if starts[starts.size - 1] == end { break }
    feeder_starts.push(links.size)
    add_chain(edit links, first_feeder[links[place]], next_feeder)
  }

  feeder_starts.push(end)

  var places = next_feeder
  for place, link in links { places[link] = place }
  Tiers { links, places, starts, feeder_starts }
}

fn add_chain(edit links: List<Size>, first: Size, next: [Size]) {
  var link = first
  while link < next.size {
    links.push(link)
    link = next[link]
  }
}

pub fn Tiers.has_feeders(self, place: Size) -> Bool {
  place + 1 < @feeder_starts.size and @feeder_starts[place] < @feeder_starts[place + 1]
}

pub fn Tiers.is_final(self, place: Size) -> Bool { place < @starts[1] }
