// The Erlang B recurrence for one link and one hour, which the claims compare the SIMD code with.
// None of this is compiled.
import ./shortcuts
import ./targets { Target }

// Whether these circuits meet the target at this load, to within one part in 10^12.
pub spec fn is_enough(circuits: Int, load: F64, target: Target) -> Bool {
  opaque

  circuits >= 0 and (not (load > 0.0) or inverse_blocking(circuits, load) >= goal(target))
}

pub spec fn is_fewest(circuits: Int, load: F64, target: Target) -> Bool {
  is_enough(circuits, load, target) and not is_enough(circuits - 1, load, target)
}

// The least 1/B that meets a target.
pub spec fn goal(target: Target) -> F64 {
  claim 1.0 < result <= 2e9

  (1.0 - 1e-12) / F64(target)
}

// 1/B, from the first circuit. It stops at 10^12, a thousand times what any target asks for, since
// the prover can't follow floats that grow without limit.
pub spec fn inverse_blocking(circuits: Int, load: F64) -> F64 {
  claim 1.0 <= result <= 1e12

  if circuits <= 0 { return 1.0 }
  before = inverse_blocking(circuits - 1, load)
  if circuits > 1 << 56 { return before }  // No Size is that large.
  step(F64(circuits) * per_erlang(load), before)
}

// 1/A. For the same reason, a load below 10^-12 is rounded up to that.
pub spec fn per_erlang(load: F64) -> F64 {
  claim 0.0 <= result <= 2e12

  1.0 / rounded_up(load)
}

spec fn rounded_up(load: F64) -> F64 {
  if load > 1e-12 { load } else { 1e-12 }
}

spec fn step(circuits_per_erlang: F64, inverse: F64) -> F64 {
  limited(circuits_per_erlang.mul_add(inverse, 1.0))
}

pub spec fn limited(inverse: F64) -> F64 {
  if inverse < 1e12 { inverse } else { 1e12 }
}

// Whether this share is blocked. It comes from the recurrence, unless it's too small for a float.
pub spec fn is_blocking(share: F64, circuits: Size, load: F64) -> Bool {
  opaque

  if is_unblocked(circuits, load) { return identical(share, 0.0) }
  is_from_recurrence(share, circuits, load)
}

// Whether the load is so far below the circuits that 1/B is too large for a float. The bound is
// written out here, and not taken from shortcuts.stet, so that a slip there fails a proof. That the
// recurrence gives 0 below it is only tested, since the prover can't follow a float past 10^60.
pub spec fn is_unblocked(circuits: Size, load: F64) -> Bool {
  opaque

  light = F64(circuits) - 38.0 * F64(circuits).sqrt()
  light > 0.0 and load < light
}

// Whether the recurrence gives this share as blocked, to the last bit. It may start late, but no
// later than `late_start` allows for some load and circuits that are at most these.
pub spec fn is_from_recurrence(share: F64, circuits: Int, load: F64) -> Bool {
  opaque

  any lighter: F64 {
    any fewer: Size {
      not (load < lighter)
        and fewer <= circuits
        and identical(share, blocking_from(shortcuts.late_start(lighter, fewer), circuits, load))
    }
  }
}

pub spec fn blocking_from(start: Int, circuits: Int, load: F64) -> F64 {
  if load > 0.0 { 1.0 / inverse_from(start, circuits, load) } else { 0.0 }
}

// 1/B with no limit, if it's taken to be 1 at `start` circuits.
pub spec fn inverse_from(start: Int, circuits: Int, load: F64) -> F64 {
  if circuits <= max(start, 0) or circuits > 1 << 56 { return 1.0 }
  (F64(circuits) * (1.0 / load)).mul_add(inverse_from(start, circuits - 1, load), 1.0)
}

// Even with rounding, another circuit never makes a link miss its target.
pub proof fn more_circuits_are_enough(few: Int, many: Int, load: F64, target: Target) {
  require few <= many

  claim if is_enough(few, load, target) { is_enough(many, load, target) }

  rises_with_circuits(few, many, load)
}

// Nor does a lighter load.
pub proof fn lighter_load_is_served(circuits: Int, light: F64, heavy: F64, target: Target) {
  require not (light > heavy), not heavy.is_nan()

  claim if is_enough(circuits, heavy, target) { is_enough(circuits, light, target) }

  if light > 0.0 { falls_with_load(circuits, light, heavy) }
}

proof fn rises_with_circuits(few: Int, many: Int, load: F64) {
  require few <= many
  decreases many - few

  claim inverse_blocking(few, load) <= inverse_blocking(many, load)

  if few < many {
    rises_with_circuits(few, many - 1, load)
    rises_with_a_circuit(many, load)
  }
}

proof fn rises_with_a_circuit(n: Int, load: F64) {
  claim inverse_blocking(n - 1, load) <= inverse_blocking(n, load)

  if 1 < n <= 1 << 56 {
    rises_with_a_circuit(n - 1, load)
    step_rises(
      F64(n - 1) * per_erlang(load),
      F64(n) * per_erlang(load),
      inverse_blocking(n - 2, load),
      inverse_blocking(n - 1, load),
    )
  }
}

proof fn falls_with_load(n: Int, light: F64, heavy: F64) {
  require light <= heavy

  claim inverse_blocking(n, heavy) <= inverse_blocking(n, light)

  if n > 0 { falls_with_load(n - 1, light, heavy) }
  if 0 < n <= 1 << 56 {
    reciprocal_falls(rounded_up(light), rounded_up(heavy))
    step_rises(
      F64(n) * per_erlang(heavy),
      F64(n) * per_erlang(light),
      inverse_blocking(n - 1, heavy),
      inverse_blocking(n - 1, light),
    )
  }
}

proof fn step_rises(ratio: F64, larger_ratio: F64, inverse: F64, larger_inverse: F64) {
  require 0.0 <= ratio <= larger_ratio <= 1e30, 1.0 <= inverse <= larger_inverse <= 1e12

  claim step(ratio, inverse) <= step(larger_ratio, larger_inverse)
}

proof fn reciprocal_falls(small: F64, large: F64) {
  require 0.0 < small <= large

  claim 1.0 / large <= 1.0 / small
}
