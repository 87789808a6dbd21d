// The links that are to be sized, as the engineer describes them.
import ./names { Names }
import ./routes
import ./targets { Target }
import ./tiers { Tiers, has_route }
import ./traffic { Location, Traffic }

// The recurrence takes a step for each circuit, so a slip such as 1e30 would never finish. This is
// far more than any real link carries, and takes a few seconds.
pub const max_erlangs = 1_000_000_000
pub const max_module_size = max_erlangs

pub type Money = Decimal(2)
pub type Price = Money where it >= 0
pub type ModuleSize = u32 where 1 <= it <= max_module_size

pub data Link {
  overflow: Size?,  // The number of the link that takes its blocked calls.
  module_size: ModuleSize,
  price: Price,  // For one module.
  target: Target,
  traffic: Location,
}

pub type Network {
  pub readonly hours: List<Text>,
  pub readonly links: List<Link>,
  pub readonly hops_to_final: List<Size>,
  pub readonly tiers: Tiers,
  pub readonly names: Names,  // The links'.
  own_traffic: Traffic,
}
  claim @own_traffic.hour_count == @hours.size
  // Overflow always gets nearer to a final link, so it can't loop.
  claim @hops_to_final.size == @links.size
  claim every i, link in @links {
    if link.overflow is some(onto) {
      onto < @links.size and @hops_to_final[onto] < @hops_to_final[i]
    }
  }
  // The tiers are those of these links and their routes.
  claim @tiers.links.size == @links.size
  claim every place, link in @tiers.links {
    has_route(@tiers.links, @tiers.onto, place, @links[link].overflow)
  }

// The names of the links in a loop, and the number of the first.
pub data NamedLoop { first_link: Size, names: List<Text> }

// Fails with a NamedLoop if the overflow routes have one.
pub fn Network.new(
  take hours: List<Text>,
  take links: List<Link>,
  take link_names: Names,
  take own_traffic: Traffic,
) -> Network {
  require hours.size > 0, own_traffic.hour_count == hours.size, link_names.count() == links.size

  overflows = links.map(link => link.overflow)
  hops_to_final = routes.hops_to_final(overflows) catch found {
    fail NamedLoop {
      first_link: found.links[0],
      names: found.links.map(link => copy link_names.get(link)),
    }
  }

  Network {
    hours,
    links,
    hops_to_final,
    tiers: Tiers.new(overflows),
    names: link_names,
    own_traffic,
  }
}

// A link's own traffic in one hour.
pub spec fn Network.erlangs(self, link: Int, hour: Int) -> F64 {
  opaque

  if @links.get(link) is some(found) { @own_traffic.erlangs(found.traffic, hour) } else { 0.0 }
}

pub spec fn Network.is_traffic(self, link: Int, loads: [F64]) -> Bool {
  loads.size == @hours.size and every hour, load in loads { identical(load, @erlangs(link, hour)) }
}

// Writes a link's own traffic in each hour, in erlangs.
pub fn Network.copy_traffic(self, link: Size, edit erlangs: [F64]) {
  claim @is_traffic(link, erlangs)

  @own_traffic.copy_to(@links[link].traffic, edit erlangs)
}

// Starts fetching these links from memory. They're usually scattered, and waiting for each in turn
// would take longer than the arithmetic.
pub fn Network.prefetch_links(self, numbers: [Size]) {
  for link in numbers { @links.prefetch(link) }
}

pub fn Network.prefetch_traffic(self, link: Size) { @own_traffic.prefetch(@links[link].traffic) }

pub fn Network.traffic(self, link: Size) -> List<F64> {
  claim @is_traffic(link, result)

  var erlangs = List.filled(@hours.size, 0.0)
  @copy_traffic(link, edit erlangs)
  erlangs
}

// All the links' own traffic in each hour. This is Kahan's sum, so however many links there are, a
// total is within 4 parts in 10^16 of what the cells add up to.
pub simd fn Network.total_traffic(self) -> List<F64> {
  var total = List.filled(@hours.size, 0.0), erlangs = List.filled(@hours.size, 0.0)
  var excess = List.filled(@hours.size, 0.0)
  for link in 0..@links.size {
    @copy_traffic(link, edit erlangs)
    for hour, edit sum in total {
      more = erlangs[hour] - excess[hour]
      rounded = sum + more
      (sum, excess[hour]) = (rounded, (rounded - sum) - more)
    }
  }

  total
}
