// The plain version, which the tests compare the program with. It's written from the spec and the
// textbook, a link and an hour at a time, and calls none of the program's calculations.

pub fn blocking(circuits: Int, load: F64) -> F64 {
  if load == 0.0 { return 0.0 }
  var share = 1.0
  for n in 1..=circuits { share = load * share / (F64(n) + load * share) }
  share
}

// Blocking that equals the target, but for rounding, meets it.
pub fn meets(circuits: Int, load: F64, target: F64) -> Bool {
  blocking(circuits, load) <= target * (1.0 + 1e-12)
}

// Tries one module after another, in every hour.
pub fn circuits_for(loads: [F64], target: F64, module: Int) -> Int {
  var circuits = 0
  while not loads.all(load => meets(circuits, load, target)) { circuits += module }
  circuits
}

// The two versions round differently, and the program's reaches 0 a little sooner.
pub fn agrees(a: F64, b: F64) -> Bool { (a - b).abs() <= 1e-11 * b.abs() + 1e-300 }
