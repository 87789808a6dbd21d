// Wilkinson's equivalent random method, worked out for many of a link's hours side by side.
//
// It takes a bursty load of mean M to be what overflows when A random erlangs are offered to N
// circuits, and adds the link's circuits to those. NOTES.md has the formulas. As they're written
// there, the variance is a small difference between terms of up to M^2, so none of its digits is
// left at a billion erlangs. This module follows three sums instead, which subtract nothing:
//
//     S(k) = r S(k-1) + M/A,    T(k) = r T(k-1) + S(k),    U(k) = r U(k-1) + T(k)
//
// Here r is (N + k) / A. If j is one more than the idle circuits of the N + k, then T/S is the mean
// of j, and U/S is that of j (j + 1) / 2. The blocking is 1/S, and the overflow's peakedness comes
// to 2U/T - T/S. For a random load, S is just what erlang.stet follows.
import ./erlang
import ./shortcuts

const lanes = 16

// A load of fewer erlangs than this counts as random.
const least_bursty = 0.001

// The traffic in one hour, or a change in it. Its variance is `mean + excess`.
pub data Load { mean: F64 = 0.0, excess: F64 = 0.0 }

pub fn Load.plus(self, other: Load) -> Load {
  Load { mean: @mean + other.mean, excess: @excess + other.excess }
}

pub fn Load.minus(self, other: Load) -> Load {
  Load { mean: @mean - other.mean, excess: @excess - other.excess }
}

pub fn Load.peakedness(self) -> F64 { 1.0 + @excess_per_erlang() }

fn Load.excess_per_erlang(self) -> F64 {
  if @counts_as_random() { 0.0 } else { @excess / @mean }
}

pub fn Load.counts_as_random(self) -> Bool { @mean < least_bursty }

// What some circuits make of a load.
pub data Outcome { blocking: F64, overflow: Load }

// The method for one load, a circuit at a time.
pub spec fn outcome_of(load: Load, circuits: Size) -> Outcome {
  opaque

  group = equivalent_group(load, circuits)
  sums_after(group, group.steps).outcome(load)
}

spec fn sums_after(group: Group, steps: Size) -> Sums {
  if steps == 0 { return group.sums }
  before = sums_after(group, steps - 1)
  ratio = (group.circuits + F64(steps)) * group.per_erlang
  s = ratio.mul_add(before.s, group.share)
  t = ratio.mul_add(before.t, s)
  Sums { s, t, u: ratio.mul_add(before.u, t) }
}

// Offers each load to this many circuits.
pub fn offer(loads: [Load], circuits: Size) -> List<Outcome> {
  // So no outcome depends on the loads beside it, even in its last bit.
  claim result.size == loads.size
  claim every at, load in loads { identical(result[at], outcome_of(load, circuits)) }

  var outcomes = List<Outcome>()
  outcomes.reserve(loads.size)
  while outcomes.size < loads.size {
    start = outcomes.size
    offer_block(loads[start..min(start + lanes, loads.size)], circuits, edit outcomes)
  }

  outcomes
}

data Sums { s: F64, t: F64, u: F64 }

// A load's equivalent group, where its recurrence starts.
data Group {
  sums: Sums,
  circuits: F64 = 0.0,    // N, and those of the link's that a late start skips.
  steps: Size = 0,        // The rest of the link's.
  per_erlang: F64 = 0.0,  // 1/A
  share: F64 = 0.0,       // M/A
}

inline fn equivalent_group(load: Load, circuits: Size) -> Group {
  peaked = load.excess_per_erlang()                      // z - 1
  carried = peaked * (load.mean + 3.0 * (1.0 + peaked))  // A - M
  erlangs = load.mean + carried                          // A
  if load.mean == 0.0 or erlangs < shortcuts.unblocked_load(circuits, carried) {
    return Group { sums: Sums { s: F64.infinity(), t: F64.infinity(), u: F64.infinity() } }
  }

  idle = (carried - peaked) / (load.mean + peaked)  // N - (A - M)
  skipped = shortcuts.late_start(erlangs, circuits, carried + idle)
  Group {
    sums: Sums { s: 1.0, t: 1.0 + idle, u: (1.0 + idle) * (2.0 + idle + peaked) / 2.0 },
    circuits: carried + idle + F64(skipped),
    steps: circuits - skipped,
    per_erlang: 1.0 / erlangs,
    share: load.mean / erlangs,
  }
}

// Adds the outcomes of a block of loads. Each lane stops after its own steps.
simd fn offer_block(loads: [Load], circuits: Size, edit outcomes: List<Outcome>) {
  require loads.size <= lanes

  spec had = (old outcomes).size
  claim outcomes.size == had + loads.size, identical(outcomes[..had], old outcomes)
  claim every k, load in loads { identical(outcomes[had + k], outcome_of(load, circuits)) }

  var s = [0.0; lanes], t = [0.0; lanes], u = [0.0; lanes]
  var first = [0.0; lanes], per_erlang = [0.0; lanes], share = [0.0; lanes]
  var steps: [Size; lanes] = [0; lanes], most_steps: Size = 0
  for k, load in loads {
    invariant every j in 0..k {
      steps[j] <= most_steps and identical(equivalent_group(loads[j], circuits), Group {
        sums: Sums { s: s[j], t: t[j], u: u[j] },
        circuits: first[j],
        steps: steps[j],
        per_erlang: per_erlang[j],
        share: share[j],
      })
    }

    group = equivalent_group(load, circuits)
    (s[k], t[k], u[k]) = (group.sums.s, group.sums.t, group.sums.u)
    (first[k], per_erlang[k], share[k]) = (group.circuits, group.per_erlang, group.share)
    (steps[k], most_steps) = (group.steps, max(most_steps, group.steps))
  }

  for done in 0..most_steps {
    invariant every k, load in loads {
      identical(
        Sums { s: s[k], t: t[k], u: u[k] },
        sums_after(equivalent_group(load, circuits), min(done, steps[k])),
      )
    }

    for k in 0..lanes {
      ratio = (first[k] + F64(done + 1)) * per_erlang[k]
      s[k] = if done < steps[k] { ratio.mul_add(s[k], share[k]) } else { s[k] }
      t[k] = if done < steps[k] { ratio.mul_add(t[k], s[k]) } else { t[k] }
      u[k] = if done < steps[k] { ratio.mul_add(u[k], t[k]) } else { u[k] }
    }
  }

  for k, load in loads {
    outcomes.push(Sums { s: s[k], t: t[k], u: u[k] }.outcome(load))
  }
}

inline fn Sums.outcome(self, load: Load) -> Outcome {
  // Overflow is never negative, nor smoother than random traffic, and some of any load overflows.
  claim result.overflow.mean >= 0.0, result.overflow.excess >= 0.0
  claim if load.mean > 0.0 { result.overflow.mean > 0.0 }

  blocking = 1.0 / @s
  mean = erlang.overflow(load.mean, blocking)
  peaked = 2.0 * (@u / @t) - @t / @s - 1.0

  // Only rounding takes that below 0. And where a sum is too large for a float, the overflow is far
  // too small for its bursts to count.
  excess = if 0.0 < peaked < F64.infinity() { mean * peaked } else { 0.0 }
  Outcome { blocking, overflow: Load { mean, excess } }
}
