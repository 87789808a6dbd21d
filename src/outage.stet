// Works out the effect of losing each link, while the others keep their sizes.
//
// Only the links along the lost one's overflow route can be affected. So what it would have carried
// is followed down that route as a surge, and each link passes on the part that it can't carry.
//
// Only the hours that a screen picks are followed, so a total may be a little short. Wherever that
// could show in the report, the outage is followed again in more hours, and if need be in all.
import math
import parallel
import ./erlang { Span }
import ./network { Network }
import ./plan { Plan }
import ./screen { Precision, Screen }
import ./targets

// How many outages a thread follows side by side, unless they'd have too many hours in all.
const batch_size = 128
const max_batch_hours = 65_536

// Bounds loosen with each hop, so on a long route they'd go on long after the surge had died away.
const max_screened_hops = 8

// A total that may be short by more than this share would leave the order of many others in doubt.
const max_shortfall = 1e-4

// There's one for every link, so its numbers are narrow.
pub data Outage {
  lost_link: u32,
  total_lost: F64 = 0.0,  // The erlang-hours that the network loses, beyond the usual.
  shortfall: F64 = 0.0,   // The most that the hours which weren't followed would add to that.
  worst_hour: u32 = 0,    // The one that loses most, or the first if they tie.
  worst_hour_lost: F64 = 0.0,
  links_over_target: u32 = 0,
  worst_hit: u32? = none,     // The one of those that blocks most, or the first if they tie.
  worst_blocking: F64 = 0.0,  // That link's, in its worst hour.
}

// Has an outage for each place in the network's tiers.
pub data Outages {
  by_place: List<Outage>,
  worst_first: List<Size>,  // The places, by their losses. Ties are in the network's order.
}

pub fn each_link(network: Network, plan: Plan) -> Outages {
  // In this order, the surges in a batch meet the same few links, so no lane waits for another.
  var by_place = parallel.map(network.tiers.links, link => Outage { lost_link: u32(link) })
  work_out(network, plan, edit by_place, :rough)

  var ranks = parallel.map(network.tiers.places, place => Rank.of(by_place, place))
  parallel.sort_by_int(edit ranks, rank => -Int(rank.least.bits()))
  for precision in [Precision.fine, Precision.exact] {
    runs = close_calls(ranks)
    places = runs.flat_map(((start, end)) => {
      ranks[start..end].filter(rank => rank.least < rank.most).map(rank => rank.place)
    })

    redo(network, plan, edit by_place, places, precision)
    for (start, end) in runs {
      for edit rank in ranks[start..end] { rank = Rank.of(by_place, rank.place) }
      ranks[start..end].sort_by(rank => (-rank.least, by_place[rank.place].lost_link))
    }
  }

  Outages { by_place, worst_first: ranks.map(rank => rank.place) }
}

// The range that an outage's total loss is known to be in.
data Rank { place: Size, least: F64, most: F64 }

fn Rank.of(outages: [Outage], place: Size) -> Rank {
  Rank { place, least: outages[place].total_lost, most: outages[place].most_lost() }
}

// Returns the start and end of each run of these sorted ranks whose order is in doubt.
fn close_calls(ranks: [Rank]) -> List<(Int, Int)> {
  var runs = List<(Int, Int)>(), end: Int = ranks.size, most = 0.0, is_exact = true
  for at, rank in reverse ranks {
    (most, is_exact) = (max(most, rank.most), is_exact & (rank.least == rank.most))
    if at > 0 and most >= ranks[at - 1].least { continue }
    if end - at > 1 and not is_exact { runs.push((at, end)) }
    (end, is_exact) = (at, true)
  }

  runs
}

// Fills in blank outages, with at least this precision, and enough that their figures are clear.
fn work_out(network: Network, plan: Plan, edit outages: [Outage], precision: Precision) {
  size = min(batch_size, max_batch_hours.ceil_div(network.hours.size))
  outages.parallel_chunks(size, (_, edit batch) => {
    follow(network, plan, edit batch, precision)
    unclear = List<Size>.filled_by(batch.size, at => at).filter(at => not batch[at].is_clear())
    redo(network, plan, edit batch, unclear, if precision is :rough { :fine } else { :exact })
  })
}

fn redo(
  network: Network,
  plan: Plan,
  edit outages: [Outage],
  take positions: List<Size>,
  precision: Precision,
) {
  if positions.is_empty() { return }
  positions.sort_by_int(at => at)
  var redone = positions.map(at => Outage { lost_link: outages[at].lost_link })
  work_out(network, plan, edit redone, precision)
  for i, at in positions { outages[at] = redone[i] }
}

// Whether the hours that weren't followed could change none of the outage's own figures.
fn Outage.is_clear(self) -> Bool {
  @shortfall == 0.0
    or (@shortfall < max_shortfall * @worst_hour_lost
      and (100.0 * @total_lost * (1.0 - 1e-15)).round() == (100.0 * @most_lost()).round())
}

fn Outage.most_lost(self) -> F64 { @total_lost + @shortfall }

// An outage's surges, from `start` up to `end` in a list of them, on their way to `link`.
data Wave { outage: Size, link: Size, start: Size, end: Size }

// The extra traffic in one hour that no link has carried yet, and the links that it's still to be
// followed through.
data Surge { hour: Size, erlangs: F64, hops: Size }

spec fn none_is_negative(surges: [Surge]) -> Bool {
  every surge in surges { not (surge.erlangs < 0.0) }
}

// Fills in a batch of blank outages, by moving all their surges a hop at a time.
fn follow(network: Network, plan: Plan, edit outages: [Outage], precision: Precision) {
  var waves = List<Wave>(), surges = List<Surge>()
  start_waves(network, plan, precision, edit waves, edit surges, edit outages)
  loop {
    move_on(network, edit waves, edit surges, edit outages)
    if waves.is_empty() { return }
    pass_links(network, plan, waves, edit surges, edit outages)
  }
}

// Adds a wave at each lost link, with what it carried in the hours that the screen picks.
fn start_waves(
  network: Network,
  plan: Plan,
  precision: Precision,
  edit waves: List<Wave>,
  edit surges: List<Surge>,
  edit outages: [Outage],
) {
  hour_count = network.hours.size
  var hours = Screen.new(hour_count), loads = List.filled(screen.padded(hour_count), 0.0)
  lost_links = outages.map(outage => Size(outage.lost_link))
  network.prefetch_links(lost_links)
  for link in lost_links {
    network.tiers.places.prefetch(link)
    network.hops_to_final.prefetch(link)
  }

  for at, edit outage in outages {
    if lost_links.get(at + 2) is some(soon) { network.prefetch_traffic(soon) }
    (start, hops) = (surges.size, network.hops_to_final[outage.lost_link])
    plan.copy_loads(network, outage.lost_link, edit loads[..hour_count])
    if 0 < hops <= max_screened_hops {
      outage.shortfall = hours.pick(network, plan, outage.lost_link, loads, precision)
      for pick in hours.picks {
        surges.push(Surge { hour: pick.hour, erlangs: loads[pick.hour], hops: pick.hops })
      }
    } else {
      for hour in 0..hour_count { surges.push(Surge { hour, erlangs: loads[hour], hops }) }
    }

    waves.push(Wave { outage: at, link: outage.lost_link, start, end: surges.size })
  }

  keep_carried(network, plan, waves, edit surges)
}

// Reduces each lost link's load to the part that it carried, since the rest overflowed anyway.
fn keep_carried(network: Network, plan: Plan, waves: [Wave], edit surges: [Surge]) {
  spans = waves.map(wave => {
    circuits = plan.links[network.tiers.places[wave.link]].equipment.circuits
    Span { circuits, start: wave.start, end: wave.end }
  })

  shares = shares_blocked(surges.map(surge => surge.erlangs), spans)
  for at, edit surge in surges { surge.erlangs *= 1.0 - shares[at] }
}

// Sends each wave to its next link, or counts it as lost if there's none. A surge that has died
// away changes nothing further on, so it's dropped.
fn move_on(
  network: Network,
  edit waves: List<Wave>,
  edit surges: List<Surge>,
  edit outages: [Outage],
) {
  var waves_kept = 0, surges_kept: Size = 0
  for at in 0..waves.size {
    wave = waves[at]
    link = network.links[wave.link].overflow else {
      outages[wave.outage].lose(surges[wave.start..wave.end])
      continue
    }

    start = surges_kept
    for from in wave.start..wave.end {
      surge = surges[from]
      surges[surges_kept] = surge
      surges_kept += Int((surge.erlangs > 0.0) & (surge.hops > 0))
    }

    waves[waves_kept] = Wave { outage: wave.outage, link, start, end: surges_kept }
    waves_kept += Int(start < surges_kept)
  }

  waves.truncate(waves_kept)
  surges.truncate(surges_kept)
}

// Offers each wave to its link, and leaves the part of each surge that the link can't carry.
// It takes a few percent fewer instructions inside `follow`, but the compiler may not put it there.
inline fn pass_links(
  network: Network,
  plan: Plan,
  waves: [Wave],
  edit surges: [Surge],
  edit outages: [Outage],
) {
  // More traffic never makes a link overflow less.
  claim if none_is_negative(old surges) { none_is_negative(surges) }

  // A link's span has its load with each surge, and then its usual load in each of their hours.
  var loads = List.filled(2 * surges.size, 0.0), spans = List<Span>(), end: Size = 0
  var usual_lanes = List<Size>.filled(surges.size, 0)
  var lane_of_hour = List<Size>.filled(network.hours.size, 0)
  groups = waves.chunks_by(wave => wave.link)
  for group in groups {
    place = network.tiers.places[group[0].link]
    hourly = plan.settled_loads[place]
    (start, first) = (end, group[0].start)
    arriving = surges[first..group[group.size - 1].end]
    end += arriving.size
    for at, surge in arriving {
      usual = hourly[surge.hour]
      loads[start + at] = usual + surge.erlangs

      is_new = lane_of_hour[surge.hour] <= start
      lane = if is_new { end } else { lane_of_hour[surge.hour] }
      (loads[lane], lane_of_hour[surge.hour], usual_lanes[first + at]) = (usual, lane, lane)
      end += Int(is_new)
    }

    spans.push(Span { circuits: plan.links[place].equipment.circuits, start, end })
  }

  shares = shares_blocked(loads[..end], spans)
  for at, group in groups {
    link = group[0].link
    var lane = spans[at].start
    for wave in group {
      var worst = 0.0
      for surge in wave.start..wave.end {
        usual = usual_lanes[surge]
        extra =
          erlang.overflow(loads[lane], shares[lane]) - erlang.overflow(loads[usual], shares[usual])

        // The two lanes may have had different late starts, which can change a share's last bit.
        surges[surge].erlangs = max(extra, 0.0)
        surges[surge].hops -= 1
        worst = if shares[lane] > worst { shares[lane] } else { worst }
        lane += 1
      }

      if not targets.meets(worst, network.links[link].target) {
        outages[wave.outage].add_overload(link, worst)
      }
    }
  }
}

fn shares_blocked(loads: [F64], spans: [Span]) -> List<F64> {
  var shares = List.filled(loads.size, 0.0)
  erlang.find_blocking(loads, spans, edit shares)
  shares
}

// Counts these surges as lost. The total is rounded once, so the order of the hours can't change
// it.
fn Outage.lose(edit self, surges: [Surge]) {
  var total = math.ExactSum.new()
  for surge in surges {
    total.add(surge.erlangs)
    if surge.erlangs > @worst_hour_lost {
      (@worst_hour, @worst_hour_lost) = (u32(surge.hour), surge.erlangs)
    }
  }

  @total_lost = total.value()

  // However small the other hours are, they could tip the sum's rounding.
  if @shortfall > 0.0 { @shortfall += 2.0 * F64.epsilon() * @total_lost }
}

pub fn Outage.add_overload(edit self, link: Size, blocking: F64) {
  @links_over_target += 1
  if blocking > @worst_blocking { (@worst_hit, @worst_blocking) = (u32(link), blocking) }
}
