// The plain version of --bursts. It's written from the formulas in NOTES.md, a link and an hour at
// a time, and calls none of the program's calculations. Its variance loses digits on a heavy load.
import ./network { Network }

pub data Traffic { mean: F64, variance: F64 }

pub fn Traffic.counted(self) -> Traffic {
  if @mean < 0.001 { Traffic { mean: @mean, variance: @mean } } else { self }
}

pub fn overflow(circuits: Int, load: Traffic) -> Traffic {
  if load.mean == 0.0 or circuits == 0 { return load.counted() }
  Traffic { mean, variance } = load.counted()
  z = variance / mean
  a = variance + 3.0 * z * (z - 1.0)
  n = if z == 1.0 { 0.0 } else { a * (mean + z) / (mean + z - 1.0) - mean - 1.0 }
  var m = mean
  for k in 1..=circuits { m = a * m / (n + F64(k) + m) }
  Traffic { mean: m, variance: m * (1.0 - m + a / (n + F64(circuits) + 1.0 + m - a)) }
}

pub fn blocking(circuits: Int, load: Traffic) -> F64 {
  if load.mean == 0.0 { 0.0 } else { overflow(circuits, load).mean / load.mean }
}

// Blocking that equals the target, but for rounding, meets it.
pub fn meets(circuits: Int, loads: [Traffic], target: F64) -> Bool {
  loads.all(load => blocking(circuits, load) <= target * (1.0 + 1e-12))
}

// Returns each link's circuits. It tries one module after another, once a link's feeders are sized.
pub fn dimension(network: Network) -> List<Int> {
  var circuits = List.filled(network.links.size, 0)
  for i in List.filled_by(circuits.size, i => i).sorted_by(i => -network.hops_to_final[i]) {
    (link, loads) = (network.links[i], loads_on(network, circuits, i))
    while not meets(circuits[i], loads, F64(link.target)) { circuits[i] += link.module_size }
  }

  circuits
}

// A link's load in each hour, if the network has these circuits.
pub fn loads_on(network: Network, circuits: [Int], link: Int) -> List<Traffic> {
  var loads = network.traffic(link).map(own => Traffic { mean: own, variance: own })
  for i, feeder in network.links {
    if feeder.overflow != link { continue }
    for hour, load in loads_on(network, circuits, i) {
      if load.mean == 0.0 { continue }

      // No number of circuits blocks nothing at all, whatever a float makes of it.
      passed = overflow(circuits[i], load)
      loads[hour].mean += max(passed.mean, 1e-305)
      loads[hour].variance += max(passed.variance, 1e-305)
    }
  }

  loads
}

// A light load's overflow is too small for a float before its blocking is.
pub fn agrees(a: F64, b: F64) -> Bool { (a - b).abs() <= 1e-8 * b.abs() + 1e-150 }
