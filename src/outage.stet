// Works out the effect of losing each link, while the others keep their sizes.
//
// Only the links along the lost one's overflow route can be affected. So what it would have carried
// is followed down that route as a surge, and each link passes on the part that it can't carry.
import math
import parallel
import ./erlang { Span }
import ./network { Network }
import ./plan { Plan }

// How many outages a thread follows side by side.
const batch_size = 256

pub data Outage {
  lost_link: Size,
  total_lost: F64 = 0.0,  // The erlang-hours that the network loses, beyond the usual.
  worst_hour: Size = 0,   // The one that loses most of those, or the first if they tie.
  worst_hour_lost: F64 = 0.0,
  links_over_target: Size = 0,
  worst_hit: Overload? = none,  // The one of those that blocks most, or the first if they tie.
}

// A link that misses its target, with its blocking in its worst hour.
pub data Overload { link: Size, blocking: F64 }

// Returns an outage for each link, with the greatest loss first. Ties are in the network's order.
pub fn worst_first(network: Network, plan: Plan) -> List<Outage> {
  // In this order, the surges in a batch meet the same few links, so no lane waits for another.
  var outages = parallel.map(network.tiers.links, lost_link => Outage { lost_link })
  outages.parallel_chunks(batch_size, (_, edit batch) => { follow(network, plan, edit batch) })

  outages.sort_by(outage => (-outage.total_lost, outage.lost_link))
  outages
}

// An outage's surges, from `start` up to `end` in a list of them, on their way to `link`.
data Wave { outage: Size, link: Size, start: Size, end: Size }

// The extra traffic in one hour that no link has carried yet.
data Surge { hour: Size, erlangs: F64 }

// Fills in a batch of blank outages, by moving all their surges a hop at a time.
fn follow(network: Network, plan: Plan, edit outages: [Outage]) {
  var waves = List<Wave>(), surges = List<Surge>(), loads = List.filled(network.hours.size, 0.0)
  for at, outage in outages {
    start = surges.size
    plan.copy_loads(network, outage.lost_link, edit loads)
    for hour, erlangs in loads { surges.push(Surge { hour, erlangs }) }
    waves.push(Wave { outage: at, link: outage.lost_link, start, end: surges.size })
  }

  keep_carried(network, plan, waves, edit surges)
  loop {
    move_on(network, edit waves, edit surges, edit outages)
    if waves.is_empty() { return }
    pass_links(network, plan, waves, edit surges, edit outages)
  }
}

// Reduces each lost link's load to the part that it carried, since the rest overflowed anyway.
fn keep_carried(network: Network, plan: Plan, waves: [Wave], edit surges: [Surge]) {
  var shares = List.filled(surges.size, 0.0)
  spans = waves.map(wave => {
    circuits = plan.links[network.tiers.places[wave.link]].equipment.circuits
    Span { circuits, start: wave.start, end: wave.end }
  })

  erlang.find_blocking(surges.map(surge => surge.erlangs), spans, edit shares)
  for at, edit surge in surges { surge.erlangs *= 1.0 - shares[at] }
}

// Sends each wave to its next link, or counts it as lost if there's none. A surge that has died
// away changes nothing further on, so it's dropped.
fn move_on(
  network: Network,
  edit waves: List<Wave>,
  edit surges: List<Surge>,
  edit outages: [Outage],
) {
  var hourly = List.filled(network.hours.size, 0.0), waves_kept = 0, surges_kept: Size = 0
  for at in 0..waves.size {
    wave = waves[at]
    link = network.links[wave.link].overflow else {
      outages[wave.outage].lose(surges[wave.start..wave.end], edit hourly)
      continue
    }

    start = surges_kept
    for from in wave.start..wave.end {
      surge = surges[from]
      surges[surges_kept] = surge
      surges_kept += Int(surge.erlangs > 0.0)
    }

    waves[waves_kept] = Wave { outage: wave.outage, link, start, end: surges_kept }
    waves_kept += Int(start < surges_kept)
  }

  waves.truncate(waves_kept)
  surges.truncate(surges_kept)
}

// Offers each wave to its link, and leaves the part of each surge that the link can't carry.
fn pass_links(
  network: Network,
  plan: Plan,
  waves: [Wave],
  edit surges: [Surge],
  edit outages: [Outage],
) {
  // A link's span has its load with each surge, and then its usual load in each of their hours.
  var loads = List.filled(2 * surges.size, 0.0), spans = List<Span>(), end: Size = 0
  var usual_lanes = List<Size>.filled(surges.size, 0)
  var lane_of_hour = List<Size>.filled(network.hours.size, 0)
  groups = waves.chunks_by(wave => wave.link)
  for group in groups {
    place = network.tiers.places[group[0].link]
    hourly = plan.settled_loads[place]
    (start, first) = (end, group[0].start)
    arriving = surges[first..group[group.size - 1].end]
    end += arriving.size
    for at, surge in arriving {
      usual = hourly[surge.hour]
      loads[start + at] = usual + surge.erlangs

      is_new = lane_of_hour[surge.hour] <= start
      lane = if is_new { end } else { lane_of_hour[surge.hour] }
      (loads[lane], lane_of_hour[surge.hour], usual_lanes[first + at]) = (usual, lane, lane)
      end += Int(is_new)
    }

    spans.push(Span { circuits: plan.links[place].equipment.circuits, start, end })
  }

  var shares = List.filled(end, 0.0)
  erlang.find_blocking(loads, spans, edit shares)
  for at, group in groups {
    link = group[0].link
    var lane = spans[at].start
    for wave in group {
      var worst = 0.0
      for surge in wave.start..wave.end {
        usual = usual_lanes[surge]
        surges[surge].erlangs =
          erlang.overflow(loads[lane], shares[lane]) - erlang.overflow(loads[usual], shares[usual])
        worst = if shares[lane] > worst { shares[lane] } else { worst }
        lane += 1
      }

      if not erlang.meets(worst, network.links[link].target) {
        outages[wave.outage].add_overload(Overload { link, blocking: worst })
      }
    }
  }
}

// Counts these surges as lost. `hourly` has a 0 for each hour, before and after. Adding up in it
// gives the same total whichever empty hours are left out.
fn Outage.lose(edit self, surges: [Surge], edit hourly: [F64]) {
  for surge in surges {
    hourly[surge.hour] = surge.erlangs
    if surge.erlangs > @worst_hour_lost {
      (@worst_hour, @worst_hour_lost) = (surge.hour, surge.erlangs)
    }
  }

  @total_lost = math.sum(hourly)
  for surge in surges { hourly[surge.hour] = 0.0 }
}

fn Outage.add_overload(edit self, overload: Overload) {
  @links_over_target += 1
  if @worst_hit is not some(worst) or overload.blocking > worst.blocking { @worst_hit = overload }
}
