// What has to be bought for a link.
import ./network { ModuleSize, Money, Price }

pub type Equipment {
  pub readonly module_size: ModuleSize,
  pub readonly modules: Size,
  pub readonly circuits: Size,
  pub readonly cost: Money,
}
  claim @circuits == @modules * @module_size, @cost >= 0

pub fn Equipment.nothing() -> Equipment {
  Equipment { module_size: 1, modules: 0, circuits: 0, cost: 0 }
}

pub data TooCostly {}

// Returns the fewest whole modules that have `needed` circuits.
pub fn buy(needed: Size, module_size: ModuleSize, price: Price) -> Equipment {
  claim if succeeds {
    result.module_size == module_size and result.circuits >= needed
  }

  claim if succeeds { result.circuits - module_size < needed }
  claim if succeeds { result.cost.units == result.modules * price.units }
  claim fails == (needed.ceil_div(module_size) * price.units > Int.max_value())

  modules = needed.ceil_div(module_size)
  cost = Money.units(price.units.checked_mul(modules) else fail TooCostly {})
  Equipment { module_size, modules, circuits: modules * module_size, cost }
}

pub fn total_cost<T>(links: [T], cost_of: pure fn(T) -> Price) -> Money {
  claim if succeeds { result.units == links.sum(link => cost_of(link).units) }
  claim fails == (links.sum(link => cost_of(link).units) > Int.max_value())

  var cost: Money = 0
  for link in links {
    cost = cost.checked_add(cost_of(link)) else fail TooCostly {}
  }

  cost
}
