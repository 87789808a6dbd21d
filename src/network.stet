// The links that are to be sized, as the engineer describes them.
import ./erlang { Target }
import ./routes
import ./tiers { Tiers }

// The recurrence takes a step for each circuit, so a slip such as 1e30 would never finish. This is
// far more than any real link carries, and takes a few seconds.
pub const max_erlangs = 1_000_000_000
pub const max_module_size = max_erlangs

pub type Money = Decimal(2)
pub type Price = Money where it >= 0
pub type ModuleSize = Int where 1 <= it <= max_module_size

pub data Link {
  name: Text,
  overflow: Size?,  // The number of the link that takes its blocked calls.
  module_size: ModuleSize,
  price: Price,  // For one module.
  target: Target,
  traffic: List<F64>,  // Its own, in erlangs, for each hour.
}

pub type Network {
  pub readonly hours: List<Text>,
  pub readonly links: List<Link>,
  pub readonly hops_to_final: List<Size>,
  pub readonly tiers: Tiers,
}
  // Overflow always gets nearer to a final link, so it can't loop.
  claim @hops_to_final.size == @links.size
  claim every i, link in @links {
    if link.overflow is some(onto) {
      onto < @links.size and @hops_to_final[onto] < @hops_to_final[i]
    }
  }

// Fails with a routes.Loop if the overflow routes have one.
pub fn Network.new(take hours: List<Text>, take links: List<Link>) -> Network {
  require hours.size > 0, links.all(link => link.traffic.size == hours.size)

  overflows = links.map(link => link.overflow)
  hops_to_final = routes.hops_to_final(overflows)
  Network { hours, links, hops_to_final, tiers: Tiers.new(overflows) }
}

// Writes a link's own traffic in each hour, in erlangs.
pub fn Network.copy_traffic(self, link: Size, edit erlangs: [F64]) {
  erlangs.copy_from(@links[link].traffic)
}

pub fn Network.traffic(self, link: Size) -> List<F64> {
  var erlangs = List.filled(@hours.size, 0.0)
  @copy_traffic(link, edit erlangs)
  erlangs
}
