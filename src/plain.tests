// The plain version, which the tests compare the program with. It's written from the spec and the
// textbook, a link and an hour at a time, and calls none of the program's calculations.

pub fn blocking(circuits: Int, load: F64) -> F64 {
  if load == 0.0 { return 0.0 }
  var share = 1.0
  for n in 1..=circuits { share = load * share / (F64(n) + load * share) }
  share
}

// The two versions round differently, and the program's reaches 0 a little sooner.
pub fn agrees(a: F64, b: F64) -> Bool { (a - b).abs() <= 1e-11 * b.abs() + 1e-300 }
