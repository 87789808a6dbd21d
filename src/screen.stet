// Picks the hours of an outage that are worth working out.
//
// In most hours a surge is all but absorbed, and what's lost is many powers of ten below the worst
// hour's. So each hour's surge is first followed with cheap bounds, which are in F32 to fill more
// lanes. They only choose hours. Every figure in the report comes from the recurrence.
//
// For a load A on N circuits, where A = (1 - d) N and d >= 0, the bounds rest on these facts:
//
//     B <= 0.8 / sqrt(N) * e^(-N (d^2/2 + d^3/3 + ...))
//     The overflow A B rises ever faster with A, at a slope of B (1 + N - A + A B), which is below 1.
import masks
import cpu/simd512
import ./network { Network }
import ./plan { Plan }

const lanes = 16
type Row = [F32; lanes]

// More than the rounding of a few F32 operations.
const round_up: F32 = 1.000001
const round_down: F32 = 0.999999

// As shares of a load: a surge that leaves its F64 unchanged, and the most surge that the
// recurrence's rounding can amount to.
const absorbed: F32 = 5.5e-17
const rounding_noise: F32 = 1e-15

// A *level* is a power of two. Factors are raised to the least level, so that no product
// underflows.
const least_level: F32 = -60.0
const least_factor: F32 = 1e-18
const underflow_level: F32 = -940.0  // Below this, the recurrence's own figures may underflow.
const no_loss_level: F32 = -2000.0

// A surge whose bound is below this share of a load may well turn out to be absorbed.
const barely_felt: F32 = 4e-15

// An hour's loss is left out if its bound is this many levels below the worst hour's.
pub table Precision | levels: F32 {
  rough             | 22.0
  fine              | 44.0
  exact             | 2000.0
}

// An hour whose surge has to be followed through this many links.
pub data Pick { hour: Size, hops: Size }

pub type Screen {
  pub readonly picks: List<Pick> = [],  // In order of hour.
  gauges: List<Gauge> = [],  // By hops to a final link. The next outage usually has the same route.
  rows: List<Bounds>,
}

// What's known of the surges in a row of hours, after some hop.
type Bounds {
  least: Row = [0.0; lanes],
  most: Row = [0.0; lanes],
  levels_over: Row = [0.0; lanes],  // How far `most` was raised, to keep it from underflowing.
  felt_margin: Row = [0.0; lanes],  // Above 0 if the link very likely felt the surge.
  risky_load: Row = [0.0; lanes],   // The link's greatest load if that may miss its target, or 0.
  hops: [u32; lanes] = [0; lanes],
}

// A link on the route, with its usual load in each hour.
type Gauge { link: Size? = none, loads: List<F32> }

pub fn Screen.new(hour_count: Size) -> Screen {
  Screen { rows: List.filled(hour_count.ceil_div(lanes), Bounds {}) }
}

// How long a list of hours has to be made, with zeros, to fill its last row.
pub fn padded(hour_count: Size) -> Size { hour_count.round_up(lanes) }

// Picks every hour that may be the worst for a link that misses its target, and those that lose
// the most. Returns the most that the others lose in all, which is 0 if the precision is exact.
// `loads` are the lost link's, padded. It has to have an overflow link.
pub fn Screen.pick(
  edit self,
  network: Network,
  plan: Plan,
  lost_link: Size,
  loads: [F64],
  precision: Precision,
) -> F64 {
  lost = plan.links[network.tiers.places[lost_link]]
  start(edit @rows, loads, F32(1.0 - lost.blocking), F32(lost.load))

  var link = lost_link, hops: u32 = 0
  while network.links[link].overflow is some(onto) {
    (link, hops) = (onto, hops + 1)
    (place, tier) = (network.tiers.places[link], network.hops_to_final[link])
    while @gauges.size <= tier {
      @gauges.push(Gauge { loads: List.filled(loads.size, F32(0)) })
    }

    edit gauge = @gauges[tier]
    if gauge.link != link {
      gauge.link = link
      narrow(plan.settled_loads[place], edit gauge.loads)
    }

    sized = plan.links[place]
    hop = Hop {
      number: hops,
      circuits: F32(sized.equipment.circuits),
      worst_blocking: F32(max(sized.blocking, F64(least_factor))),
      target: F32(F64(network.links[link].target)),
    }

    pass(edit @rows, gauge.loads, hop)
  }

  left_out = pick_losses(edit @rows, hops, precision.levels)
  list_picks(@rows, edit @picks)
  left_out
}

simd fn narrow(loads: [F64], edit narrowed: [F32]) {
  require loads.size <= narrowed.size

  for hour, load in loads { narrowed[hour] = F32(load) }
}

// Bounds what the lost link carried. It carried the most, and the least share, at its peak.
simd fn start(edit rows: [Bounds], loads: [F64], least_share: F32, peak: F32) {
  most_carried = carried_above(peak, least_share)
  for at, edit row in rows {
    hourly = loads[at * lanes..at * lanes + lanes]
    for k in 0..lanes {
      load = if hourly[k] > 0.0 { F32(hourly[k]) } else { -1.0 }
      row.least[k] = carried_below(load, least_share)
      row.most[k] = if load < 0.0 { 0.0 } else { lesser(load_above(load), most_carried) }

      row.hops[k] = 0
    }
  }
}

// The link that a surge meets, counting from 1, with its blocking in its busiest hour.
data Hop { number: u32, circuits: F32, worst_blocking: F32, target: F32 }

// Moves the bounds past a link, and picks the hours in which it may be worst hit.
simd fn pass(edit rows: [Bounds], loads: [F32], hop: Hop) {
  simd512.enable()
  (circuits, target, number) = (hop.circuits, hop.target, hop.number)
  blocking_when_full = 0.8 / circuits.sqrt()
  least_steepness = 1.0 + 1.25 * circuits.sqrt()  // Makes the slope 1 for a link that's full.
  levels_per_decay = circuits * -1.442695

  var least_peak: Row = [0.0; lanes]
  for at, edit row in rows {
    usual = loads[at * lanes..at * lanes + lanes]
    for k in 0..lanes {
      is_felt = row.most[k] > usual[k] * absorbed
      row.felt_margin[k] = usual[k].mul_add(-barely_felt, row.most[k])
      load = usual[k] + row.most[k]
      spare = spare_below(load, circuits)
      level = levels_per_decay * decay(spare)
      kept_level = greater(level, least_level)
      blocking = blocking_when_full * power_above(kept_level)
      slope = lesser(blocking * circuits.mul_add(spare, least_steepness), 1.0)

      surge = surge_above(row.most[k], load)
      overflow = circuits.mul_add(blocking, excess_above(load, circuits))
      row.most[k] = if is_felt { lesser(surge * slope, overflow) } else { 0.0 }
      row.levels_over[k] = kept_level - level
      row.risky_load[k] = if is_felt & ((blocking > target) | (spare == 0.0)) { load } else { 0.0 }

      // The link can't take more of a surge than it has idle circuits.
      least_peak[k] = greater(usual[k] + row.least[k], least_peak[k])
      most_idle = idle_above(usual[k], circuits, hop.worst_blocking)
      row.least[k] = rest_below(row.least[k], most_idle)
    }
  }

  peak = greatest(least_peak) * round_down
  for edit row in rows {
    for k in 0..lanes {
      row.hops[k] = if row.risky_load[k] > peak { number } else { row.hops[k] }
    }
  }
}

// Each of these rounds to the safe side, even though its arguments may be off by `error` already.
// That's more than two roundings to an F32.
spec fn error() -> F64 { 2e-7 }
spec fn raised(x: F32) -> F64 { F64(x) * (1.0 + error()) }
spec fn lowered(x: F32) -> F64 { F64(x) * (1.0 - error()) }

// This is more than 2^32 links of a billion erlangs each could add up to.
spec fn is_amount(x: F32) -> Bool { 0.0 <= x <= 1e19 }

inline fn load_above(load: F32) -> F32 {
  claim if is_amount(load) { F64(result) >= raised(load) }

  load * round_up + least_factor
}

inline fn carried_above(load: F32, share: F32) -> F32 {
  claim if is_amount(load) and 0.0 <= share <= 1.0 { F64(result) >= raised(load) * raised(share) }

  greater(load * (share * round_up + rounding_noise), least_factor)
}

inline fn carried_below(load: F32, share: F32) -> F32 {
  claim if is_amount(load) and 0.0 <= share <= 1.0 { F64(result) <= lowered(load) * lowered(share) }

  greater(load * (share * round_down - rounding_noise) - least_factor, 0.0)
}

// This is d. Where it's over a half, `decay` leaves out far more than its rounding could add.
inline fn spare_below(load: F32, circuits: F32) -> F32 {
  claim if is_amount(load) and is_amount(circuits) and circuits >= 1.0 and 0.0 < result <= 0.5 {
    F64(result) <= 1.0 - raised(load) / lowered(circuits)
  }

  greater(load.mul_add(-(round_up / circuits), 1.0), 0.0)
}

inline fn surge_above(surge: F32, load: F32) -> F32 {
  claim if is_amount(surge) and is_amount(load) { F64(result) >= raised(surge) + 9e-16 * F64(load) }

  surge.mul_add(round_up, load.mul_add(rounding_noise, least_factor))
}

inline fn excess_above(load: F32, circuits: F32) -> F32 {
  claim if is_amount(load) and is_amount(circuits) and circuits >= 1.0 {
    F64(result) >= raised(load) - lowered(circuits)
  }

  greater(load.mul_add(round_up, -circuits), 0.0)
}

inline fn idle_above(load: F32, circuits: F32, blocking: F32) -> F32 {
  claim if is_amount(load) and is_amount(circuits) and circuits >= 1.0 and 0.0 <= blocking <= 1.0 {
    F64(result) >= raised(circuits) - lowered(load) * (1.0 - raised(blocking))
  }

  load.mul_add(-(round_down - blocking), circuits * round_up)
}

inline fn rest_below(surge: F32, idle: F32) -> F32 {
  claim if is_amount(surge) and is_amount(idle) and result > least_factor {
    F64(result) <= lowered(surge) - F64(idle)
  }

  greater(surge.mul_add(round_down, -idle), 0.0)
}

// Picks the hours whose bounds are within `levels` of the greatest, and bounds the sum of the rest.
// An hour that may lose nothing after all doesn't count as the greatest.
simd fn pick_losses(edit rows: [Bounds], hops: u32, levels: F32) -> F64 {
  var highest: Row = [no_loss_level; lanes]
  for row in rows {
    for k in 0..lanes {
      level = loss_level(row.most[k], row.levels_over[k])
      highest[k] = if row.felt_margin[k] > 0.0 { greater(level, highest[k]) } else { highest[k] }
    }
  }

  top = greatest(highest)
  cutoff = greater(top - levels, no_loss_level)
  var left_out: Row = [0.0; lanes]
  for edit row in rows {
    for k in 0..lanes {
      level = loss_level(row.most[k], row.levels_over[k])
      row.hops[k] = if level > cutoff { hops } else { row.hops[k] }
      share_of_top = power_above(greater(lesser(level - top, 0.0), least_level))
      left_out[k] += if (row.hops[k] != hops) & (level > no_loss_level) {
        share_of_top
      } else {
        0.0
      }
    }
  }

  var sum = 0.0
  for k in 0..lanes { sum += F64(left_out[k]) }
  1.01 * sum * F64(top).exp2()
}

simd fn list_picks(rows: [Bounds], edit picks: List<Pick>) {
  picks.clear()
  for at, row in rows {
    var picked = u64(masks.bitmask_x16(k => row.hops[k] > 0))
    while picked != 0 {
      k = masks.first_set_bit(picked)
      picks.push(Pick { hour: at * lanes + k, hops: row.hops[k] })
      picked = masks.clear_first_set_bit(picked)
    }
  }
}

inline fn loss_level(most: F32, levels_over: F32) -> F32 {
  level = greater(level_above(most) - levels_over, underflow_level)
  if most > 0.0 { level } else { no_loss_level }
}

// The first terms of d^2/2 + d^3/3 + ...
inline fn decay(d: F32) -> F32 {
  high = d.mul_add(1.0 / 8.0, 1.0 / 7.0).mul_add(d, 1.0 / 6.0).mul_add(d, 1.0 / 5.0)
  high.mul_add(d, 1.0 / 4.0).mul_add(d, 1.0 / 3.0).mul_add(d, 1.0 / 2.0) * (d * d)
}

// A float's bits are nearly its logarithm: they join the powers of two with straight lines.
const bits_per_level: F32 = 8_388_608.0
const level_bias: F32 = 127.0

// At least 2 to the power `level`, which is from `least_level` to 0.
inline fn power_above(level: F32) -> F32 {
  bits = level.mul_add(bits_per_level, level_bias * bits_per_level)
  F32.from_bits(u32(bits.to_int_clamped(0, 1 << 30)))
}

inline fn level_above(x: F32) -> F32 {
  F32(i32.wrap(x.bits())).mul_add(1.0 / bits_per_level, 0.09 - level_bias)
}

// Unlike max and min, these take one instruction, as they needn't look for NaN.
inline fn greater(a: F32, b: F32) -> F32 {
  if a > b { a } else { b }
}

inline fn lesser(a: F32, b: F32) -> F32 {
  if a < b { a } else { b }
}

inline fn greatest(row: Row) -> F32 {
  var half = [F32(0); 8], quarter = [F32(0); 4]
  for k in 0..8 { half[k] = greater(row[k], row[k + 8]) }
  for k in 0..4 { quarter[k] = greater(half[k], half[k + 4]) }
  greater(greater(quarter[0], quarter[1]), greater(quarter[2], quarter[3]))
}
