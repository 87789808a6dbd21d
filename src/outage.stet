// Works out the effect of losing each link, while the others keep their sizes.
//
// Only the links along the lost one's overflow route can be affected. So what it would have carried
// is followed down that route as a surge, and each link passes on the part that it can't carry.
import math
import parallel
import ./erlang { TrunkGroup }
import ./network { Network }
import ./plan { Plan, SizedLink, busiest_hour }

// How many outages a thread follows side by side.
const batch_size = 64

pub data Outage {
  lost_link: Size,
  extra_lost: List<F64>,  // The erlangs that the network loses in each hour, beyond the usual.
  links_over_target: Size = 0,
  worst_hit: Overload? = none,  // The one of those that blocks most, or the first if they tie.
}

// The extra traffic that's lost in all hours, in erlang-hours.
pub fn Outage.total_lost(self) -> F64 { math.sum(@extra_lost) }

// A link that misses its target, with its blocking in its worst hour.
pub data Overload { link: Size, blocking: F64 }

// Returns an outage for each link, in the network's order.
pub fn each_link(network: Network, plan: Plan) -> List<Outage> {
  // Surges that take the same route meet the same circuit counts, so no lane waits for another.
  var order = List<Size>.filled_by(network.links.size, number => number)
  order.sort_by(number => network.links[number].overflow else number)

  var outages = List<Outage>()
  for batch in take parallel.map(
    order.chunks(batch_size).list(),
    lost => follow(network, plan, lost),
  ) {
    outages.append(batch)
  }

  outages.sort_by_int(outage => outage.lost_link)
  outages
}

// An outage's extra traffic, on its way to `link`.
data Surge { outage: Size, link: Size }

// Moves the surges from these lost links a hop at a time. Until a surge has passed its last link,
// its outage's `extra_lost` is the extra traffic that no link has carried yet.
fn follow(network: Network, plan: Plan, lost_links: [Size]) -> List<Outage> {
  var outages = List<Outage>(), surges = List<Surge>()
  for at, lost_link in lost_links {
    outages.push(Outage { lost_link, extra_lost: carried(plan.links[lost_link]) })
    if network.links[lost_link].overflow is some(link) { surges.push(Surge { outage: at, link }) }
  }

  while not surges.is_empty() {
    groups =
      surges.map(surge => with_extra(plan.links[surge.link], outages[surge.outage].extra_lost))

    var onward = List<Surge>()
    for at, blocking in erlang.blocking(groups) {
      surge = surges[at]
      (link, usual) = (network.links[surge.link], plan.links[surge.link])
      edit outage = outages[surge.outage]
      for hour, edit extra in outage.extra_lost {
        extra = erlang.overflow(groups[at].loads[hour], blocking[hour]) - usual.overflow(hour)
      }

      worst = blocking[busiest_hour(groups[at].loads)]
      if not erlang.meets(worst, link.target) {
        outage.add_overload(Overload { link: surge.link, blocking: worst })
      }

      // A surge that has died away changes nothing further on.
      if link.overflow is some(onto) and outage.extra_lost.any(extra => extra > 0.0) {
        onward.push(Surge { ..surge, link: onto })
      }
    }

    surges = onward
  }

  outages
}

fn carried(link: SizedLink) -> List<F64> {
  List.filled_by(link.loads.size, hour => link.loads[hour] * (1.0 - link.blocking[hour]))
}

fn with_extra(link: SizedLink, extra: [F64]) -> TrunkGroup {
  TrunkGroup {
    circuits: link.equipment.circuits,
    loads: List.filled_by(link.loads.size, hour => link.loads[hour] + extra[hour]),
  }
}

fn Outage.add_overload(edit self, overload: Overload) {
  @links_over_target += 1
  if @worst_hit is not some(worst) or overload.blocking > worst.blocking { @worst_hit = overload }
}
