// The plain version, which the tests compare the program with. It's written from the spec and the
// textbook, a link and an hour at a time, and calls none of the program's calculations.
import ./network { Network }

pub fn blocking(circuits: Int, load: F64) -> F64 {
  if load == 0.0 { return 0.0 }
  var share = 1.0
  for n in 1..=circuits { share = load * share / (F64(n) + load * share) }
  share
}

// Blocking that equals the target, but for rounding, meets it.
pub fn meets(circuits: Int, load: F64, target: F64) -> Bool {
  blocking(circuits, load) <= target * (1.0 + 1e-12)
}

// Tries one module after another, in every hour.
pub fn circuits_for(loads: [F64], target: F64, module: Int) -> Int {
  var circuits = 0
  while not loads.all(load => meets(circuits, load, target)) { circuits += module }
  circuits
}

// Each list has an item for each link, and a link's loads have one for each hour.
pub data Settled { circuits: List<Int>, loads: List<List<F64>> }

// Sizes every link, passes on its overflow, and repeats until no load changes.
pub fn dimension(network: Network) -> Settled {
  var loads = own_traffic(network)
  loop {
    circuits = List.filled_by(network.links.size, i => {
      circuits_for(loads[i], F64(network.links[i].target), network.links[i].module_size)
    })

    next = with_overflow(network, circuits, loads)
    if next == loads { return Settled { circuits, loads } }
    loads = next
  }
}

// The loads that the whole network settles on if it has these circuits.
pub fn loads_with(network: Network, circuits: [Int]) -> List<List<F64>> {
  var loads = own_traffic(network)
  loop {
    next = with_overflow(network, circuits, loads)
    if next == loads { return loads }
    loads = next
  }
}

fn own_traffic(network: Network) -> List<List<F64>> {
  List.filled_by(network.links.size, i => network.traffic(i))
}

fn with_overflow(network: Network, circuits: [Int], loads: [List<F64>]) -> List<List<F64>> {
  var next = own_traffic(network)
  for i, link in network.links {
    onto = link.overflow else continue
    for hour, load in loads[i] {
      // No number of circuits blocks nothing at all, whatever a float makes of it.
      if load > 0.0 {
        next[onto][hour] += max(load * blocking(circuits[i], load), 1e-305)
      }
    }
  }

  next
}

// The two versions round differently, and the program's reaches 0 a little sooner.
pub fn agrees(a: F64, b: F64) -> Bool { (a - b).abs() <= 1e-11 * b.abs() + 1e-300 }
