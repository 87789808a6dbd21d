// The bounds that say which steps of the Erlang B recurrence, and which loads, can be skipped.

// A late start changes 1/B by less than e to the minus this, as a share of it. That's 1e-24.
const fade = 55.0

// Returns a number of circuits at which the recurrence may start, as if it were 0, for this load or
// more on these circuits or more. The load may be offered to some others `ahead` of them.
//
// A step multiplies any error by n / A, so while there are fewer circuits than erlangs, the start
// is forgotten. Between n = A - x and n = A - y an error shrinks by about e^((x^2 - y^2) / 2A).
pub fn late_start(load: F64, circuits: Size, ahead: F64 = 0.0) -> Size {
  claim result <= circuits

  if load <= 2.0 * fade { return 0 }
  excess = max(load - ahead - F64(circuits), 0.0)
  (load - ahead - (excess * excess + 2.0 * fade * load).sqrt()).to_int_clamped(0, circuits)
}

// Returns a load below which these circuits' overflow is so small that adding it to `floor` erlangs
// or more changes no bit of the sum. Such a load also meets any target.
//
// A load of r N on N circuits overflows by at most 0.8 sqrt(N) e^(-N (r - 1 - ln r)), if r <= 1.
pub fn quiet_load(circuits: Size, floor: F64) -> F64 {
  if circuits == 0 or floor < 1e-200 { return 0.0 }
  n = F64(circuits)
  unnoticed = min(floor, 1e3) * F64.epsilon() / 8.0
  decay = (0.8 * n.sqrt() / unnoticed).ln() / n
  n * F64(decays.partition_point(step => step >= decay)) / F64(decay_steps)
}

// r - 1 - ln r, as r rises in even steps to 1.
const decay_steps = 256

const decays: List<F64> = List.filled_by(decay_steps, step => {
  r = F64(step + 1) / F64(decay_steps)
  r - 1.0 - r.ln()
})

// Returns a load below which these circuits' blocking is too small for a float, and so is 0. It's
// negative unless they're many, with any that are `ahead` of them.
//
// With x circuits more than erlangs, 1/B is over e^(x^2 / 2N), and no float reaches e^(38^2 / 2).
pub fn unblocked_load(circuits: Size, ahead: F64 = 0.0) -> F64 {
  all = ahead + F64(circuits)
  all - 38.0 * all.sqrt()
}
