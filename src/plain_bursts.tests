// The plain version of --bursts. It's written from the ticket's words, a link and an hour at a
// time, and calls none of the program's calculations. Its variance loses digits on a heavy load.

pub data Traffic { mean: F64, variance: F64 }

pub fn Traffic.counted(self) -> Traffic {
  if @mean < 0.001 { Traffic { mean: @mean, variance: @mean } } else { self }
}

pub fn overflow(circuits: Int, load: Traffic) -> Traffic {
  if load.mean == 0.0 or circuits == 0 { return load.counted() }
  Traffic { mean, variance } = load.counted()
  z = variance / mean
  a = variance + 3.0 * z * (z - 1.0)
  n = if z == 1.0 { 0.0 } else { a * (mean + z) / (mean + z - 1.0) - mean - 1.0 }
  var m = mean
  for k in 1..=circuits { m = a * m / (n + F64(k) + m) }
  Traffic { mean: m, variance: m * (1.0 - m + a / (n + F64(circuits) + 1.0 + m - a)) }
}

pub fn blocking(circuits: Int, load: Traffic) -> F64 {
  if load.mean == 0.0 { 0.0 } else { overflow(circuits, load).mean / load.mean }
}

// A light load's overflow is too small for a float before its blocking is.
pub fn agrees(a: F64, b: F64) -> Bool { (a - b).abs() <= 1e-8 * b.abs() + 1e-150 }
