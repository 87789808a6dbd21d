// The plan that the user asked for, as the figures that both the report and the CSV show.
import ./burst_outage
import ./burst_plan { BurstPlan }
import ./equipment { Equipment }
import ./network { Money, Network }
import ./outage { Outages }
import ./plan { Plan, dimension }
import ./wilkinson { Load }

// If there's a plan for bursts, that's the one that's shown, and `plan` is only compared with it.
pub type Sizes { plan: Plan, bursts: BurstPlan? }

pub fn Sizes.new(network: Network, has_bursts: Bool) -> Sizes {
  plan = dimension(network)
  bursts: BurstPlan? = if has_bursts { burst_plan.dimension(network, plan) } else { none }
  Sizes { plan, bursts }
}

pub fn Sizes.has_bursts(self) -> Bool { @bursts is not none }

pub fn Sizes.outages(self, network: Network) -> Outages {
  bursts = @bursts else return outage.each_link(network, @plan)
  burst_outage.each_link(network, bursts)
}

// One link's figures.
pub data Row {
  link: Size,
  equipment: Equipment,
  extra_circuits: Int,  // Beyond those of the plan without bursts.
  busiest_hour: Size,
  worst_hour: Size,
  load: Load,     // In its worst hour.
  blocking: F64,  // In its worst hour.
  is_approximate: Bool,
}

// The row has the equipment at this place in the plan that was asked for.
spec fn has_equipment(row: Row, plan: Plan, bursts: BurstPlan?, place: Int) -> Bool {
  base = plan.links.get(place) else return false
  wanted = if bursts is some(shown) { shown.links.get(place)?.equipment } else { base.equipment }
  wanted is some(bought)
    and identical(row.equipment, bought)
    and row.extra_circuits == bought.circuits - base.equipment.circuits
}

pub inline fn Sizes.row(self, network: Network, link: Size) -> Row {
  // The plans are in another order than the input, but a row never has another link's equipment.
  claim result.link == link, network.tiers.links.has(link)
  claim every at, planned in network.tiers.links {
    if planned == link { has_equipment(result, @plan, @bursts, at) }
  }

  // Just the links that take overflow are called approximate.
  claim result.is_approximate == network.links.any(feeder => feeder.overflow == link)

  place = network.tiers.places[link]
  base = @plan.links[place]
  row = Row {
    link,
    equipment: base.equipment,
    extra_circuits: 0,
    busiest_hour: base.busiest_hour,
    worst_hour: base.busiest_hour,  // Random traffic is blocked most when there's most of it.
    load: Load { mean: base.load },
    blocking: base.blocking,
    is_approximate: network.tiers.has_feeders(place),
  }

  bursts = @bursts else return row
  shown = bursts.links[place]
  Row {
    ..row,
    equipment: shown.equipment,
    extra_circuits: shown.equipment.circuits - base.equipment.circuits,
    busiest_hour: shown.busiest_hour,
    worst_hour: shown.worst_hour,
    load: shown.load,
    blocking: shown.blocking,
  }
}

// Starts fetching the rows of the links from `start` up to `end` from memory.
pub fn Sizes.prefetch(self, network: Network, start: Size, end: Size) {
  for place in network.tiers.places[start..end] {
    @plan.links.prefetch(place)
    if @bursts is some(bursts) { bursts.links.prefetch(place) }
  }
}

// What all the links need, and with bursts, how much of that is beyond the plan without them.
pub data Totals { needed: Amount, extra: Amount? = none }
pub data Amount { circuits: Int, cost: Money }

pub fn Sizes.totals(self) -> Totals {
  base = Amount {
    circuits: @plan.links.sum(link => Int(link.equipment.circuits)),
    cost: @plan.cost,
  }

  bursts = @bursts else return Totals { needed: base }
  circuits = bursts.links.sum(link => Int(link.equipment.circuits))
  Totals {
    needed: Amount { circuits, cost: bursts.cost },
    extra: Amount { circuits: circuits - base.circuits, cost: bursts.cost - base.cost },
  }
}
