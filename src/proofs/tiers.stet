// For the proof that the tiers have every link once, after the one that it overflows onto.
part of tiers

spec fn follow_routes(links: [Size], onto: [Int], routes: [Size?]) -> Bool {
  every place, link in links {
    link < routes.size and has_route(links, onto, place, routes[link])
  }
}

// Whether `link` is a feeder of `fed`, or else the end of a chain.
spec fn may_feed(routes: [Size?], link: Size, fed: Int) -> Bool {
  link >= routes.size or (routes[link] else routes.size) == fed
}

spec fn are_chained(routes: [Size?], next: [Size]) -> Bool {
  next.size == routes.size and every link, later in next {
    later > link and may_feed(routes, later, routes[link] else routes.size)
  }
}

spec fn are_distinct(links: [Size]) -> Bool {
  every j in 0..links.size {
    every i in 0..j { links[i] != links[j] }
  }
}

spec fn adds_feeders(routes: [Size?], before: [Size], after: [Size], fed: Int) -> Bool {
  before.size <= after.size
    and (every place, link in before { after[place] == link })
    and every j in before.size..after.size {
      after[j] < routes.size
        and may_feed(routes, after[j], fed)
        and every i in before.size..j { after[i] < after[j] }
    }
}

spec fn extended(onto: [Int], size: Int, fed: Int) -> [Int] {
  opaque

  require size >= onto.size

  claim result.size == size
  claim every i in 0..size {
    result[i] == if i < onto.size { onto[i] } else { fed }
  }

  range_list(0, size).map(i => onto.get(i) else fed)
}

proof fn has_every_link(links: [Size], count: Size) {
  require are_distinct(links), links.size >= count, every link in links { link < count }

  claim links.size == count
  claim every link in 0..count {
    any found in links { found == link }
  }

  pigeonhole_in_range(links, link => link, 0, count)
}
