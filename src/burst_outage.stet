// Works out the effect of losing each link, allowing for bursts, while the others keep their sizes.
//
// As in outage.stet, only the change is followed down the lost link's route. Here it has a variance
// too, and either part may be negative. The screen's bounds are for random traffic, so every hour
// is followed until it changes nothing.
import math
import parallel
import ./burst_plan { BurstPlan }
import ./network { Network }
import ./outage { Outage, Outages }
import ./peaks { first_peak }
import ./targets
import ./wilkinson { Load, Outcome }

pub fn each_link(network: Network, bursts: BurstPlan) -> Outages {
  usual =
    parallel.map(bursts.links, link => wilkinson.offer(link.settled_loads, link.equipment.circuits))
  by_place = parallel.map(network.tiers.links, link => {
    var outage = Outage { lost_link: u32(link) }
    lost = follow(network, bursts, usual, edit outage)
    worst = first_peak(lost)
    Outage {
      ..outage,
      total_lost: math.exact_sum(lost),
      worst_hour: u32(worst),
      worst_hour_lost: lost[worst],
    }
  })

  worst_first = network.tiers.places.sorted_by(place => -by_place[place].total_lost)
  Outages { by_place, worst_first }
}

// How much more than usual a link passes on in one hour.
data Surge { hour: Size, change: Load }

// Adds the overloads to a blank outage, and returns the extra erlangs that are lost in each hour.
// `usual` has the outcomes of each place that has feeders, when no link is lost.
fn follow(
  network: Network,
  bursts: BurstPlan,
  usual: [List<Outcome>],
  edit outage: Outage,
) -> List<F64> {
  claim result.size == network.hours.size, every erlangs in result { erlangs >= 0.0 }

  var surges = first_surges(network, bursts, network.tiers.places[outage.lost_link])
  var next = network.links[outage.lost_link].overflow
  while next is some(link) and not surges.is_empty() {
    place = network.tiers.places[link]
    hourly = bursts.links[place].settled_loads
    surges.retain(surge => hourly[surge.hour].plus(surge.change) != hourly[surge.hour])
    loads = surges.map(surge => hourly[surge.hour].plus(surge.change))

    var worst = 0.0
    for at, outcome in wilkinson.offer(loads, bursts.links[place].equipment.circuits) {
      surges[at].change = outcome.overflow.minus(usual[place][surges[at].hour].overflow)
      worst = max(worst, outcome.blocking)
    }

    if not targets.meets(worst, network.links[link].target) { outage.add_overload(link, worst) }
    next = network.links[link].overflow
  }

  // The method can say that less is lost without the link than with it, which counts as 0.
  var lost = List.filled(network.hours.size, 0.0)
  for surge in surges {
    if surge.change.mean > 0.0 { lost[surge.hour] = surge.change.mean }
  }

  lost
}

// The lost link at `place` passes on all of its load, in place of its usual overflow.
fn first_surges(network: Network, bursts: BurstPlan, place: Size) -> List<Surge> {
  loads = bursts.links[place].loads(network, place)
  usual = wilkinson.offer(loads, bursts.links[place].equipment.circuits)
  List.filled_by(loads.size, hour => {
    excess = if loads[hour].counts_as_random() { 0.0 } else { loads[hour].excess }
    change = Load {
      mean: loads[hour].mean * (1.0 - usual[hour].blocking),
      excess: excess - usual[hour].overflow.excess,
    }

    Surge { hour, change }
  })
}
