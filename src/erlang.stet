// The Erlang B formula, worked out for many links and hours side by side.
//
// The textbook recurrence, B(n) = A B(n-1) / (n + A B(n-1)), has a division in every step. This
// module follows its reciprocal instead, which takes a multiplication and a multiply-add:
//
//     1/B(0) = 1,    1/B(n) = 1 + (n / A) / B(n-1)
//
// Where blocking is too small for a float, the reciprocal becomes infinite and stays so. That reads
// back as a blocking of 0.
import parallel

// Enough vectors that a step never waits for the one before it.
const lanes = 32

// How many groups a thread takes at a time.
const batch_size = 32

// How many circuits a search adds before it looks whether it's done.
const steps_per_test = 8

// The largest share of calls that may be blocked.
pub type Target = Share where 0 < it < 1
pub type Share = Decimal(9)

// A link's circuits, and the load that they're offered in each hour, in erlangs.
pub data TrunkGroup { circuits: Size, loads: List<F64> }

// Returns the share of calls that each group blocks in each hour. An hour with no load blocks none.
pub fn blocking(groups: [TrunkGroup]) -> List<List<F64>> {
  // A block of lanes runs until its largest group is done, so groups of like size go together.
  var order = List.filled_by(groups.size, i => i)
  order.sort_by_int(i => groups[i].circuits)
  batches = parallel.map(order.chunks(batch_size).list(), batch => batch_blocking(groups, batch))

  var shares = List.filled(groups.size, List<F64>()), done = 0
  for batch in take batches {
    for hours in take batch {
      shares[order[done]] = hours
      done += 1
    }
  }

  shares
}

// Lays the hours of the chosen groups end to end, so that no lane is idle however many hours there
// are. The groups have to be in order of size.
fn batch_blocking(groups: [TrunkGroup], chosen: [Int]) -> List<List<F64>> {
  var values = List<F64>(), circuits = List<Int>(), largest = 0
  for i in chosen {
    largest = groups[i].circuits
    values.extend(groups[i].loads)
    circuits.grow_to(values.size, largest)
  }

  values.grow_to(values.size.round_up(lanes), 0.0)
  circuits.grow_to(values.size, largest)
  for at in 0..values.size by lanes {
    loads_to_blocking(edit values[at..at + lanes], circuits[at..at + lanes])
  }

  var shares = List<List<F64>>(), at = 0
  for i in chosen {
    end = at + groups[i].loads.size
    shares.push(copy values[at..end])
    at = end
  }

  shares
}

// Replaces each lane's load with its blocking. The circuit counts have to be in ascending order.
simd fn loads_to_blocking(edit values: [F64], circuits: [Int]) {
  require values.size == lanes, circuits.size == lanes

  var per_erlang = [0.0; lanes], inverse = [1.0; lanes], last = [0.0; lanes], n = 0.0
  for k in 0..lanes { per_erlang[k] = 1.0 / values[k] }
  for k in 0..lanes { last[k] = F64(circuits[k]) }

  // Every lane has these circuits, so there's nothing to test.
  for _ in 0..circuits[0] {
    n += 1.0
    for k in 0..lanes { inverse[k] = add_circuit(inverse[k], n, per_erlang[k]) }
  }

  for _ in circuits[0]..circuits[lanes - 1] {
    n += 1.0
    for k in 0..lanes {
      next = add_circuit(inverse[k], n, per_erlang[k])
      inverse[k] = if n <= last[k] { next } else { inverse[k] }
    }
  }

  for k in 0..lanes {
    values[k] = if values[k] > 0.0 { 1.0 / inverse[k] } else { 0.0 }
  }
}

// One step of the recurrence: from 1/B(n-1) and 1/A to 1/B(n).
inline fn add_circuit(inverse: F64, n: F64, per_erlang: F64) -> F64 {
  (n * per_erlang).mul_add(inverse, 1.0)
}

// The erlangs that are blocked. Some of any load always is, so too little for a float is rounded
// up. Otherwise a link that only takes overflow would seem unused, and get no circuits.
pub fn overflow(load: F64, share_blocked: F64) -> F64 {
  if load > 0.0 { max(load * share_blocked, F64.smallest_normal()) } else { 0.0 }
}

// A load in erlangs, and the blocking that's acceptable at it.
pub data Demand { load: F64, target: Target }

// Returns the fewest circuits that meet each demand's target, which is 0 only if it has no load.
pub fn fewest_circuits(demands: [Demand]) -> List<Size> {
  // A block of lanes runs until its slowest demand is met, so like loads go together.
  var order = List.filled_by(demands.size, i => i)
  order.sort_by(i => demands[i].load)
  blocks = parallel.map(order.chunks(lanes).list(), block => count_circuits(demands, block))

  var circuits = List<Size>.filled(demands.size, 0)
  for at, i in order {
    circuits[i] = blocks[at / lanes][at % lanes].to_int() else panic("a count is a whole number")
  }

  circuits
}

// Adds circuits to every lane until all have met their targets, and counts those that each needed.
simd fn count_circuits(demands: [Demand], chosen: [Int]) -> [F64; lanes] {
  require chosen.size <= lanes

  // A lane that has no load needs nothing, so it has met its goal from the start.
  var per_erlang = [0.0; lanes], goal = [0.0; lanes]
  for k, i in chosen {
    if demands[i].load > 0.0 {
      per_erlang[k] = 1.0 / demands[i].load
      goal[k] = inverse_goal(demands[i].target)
    }
  }

  var inverse = [1.0; lanes], count = [0.0; lanes], n = 0.0
  loop {
    // The reciprocal never falls, so steps past the goal are harmless, and one test serves several.
    for _ in 0..steps_per_test {
      n += 1.0
      for k in 0..lanes {
        count[k] = if inverse[k] < goal[k] { n } else { count[k] }
        inverse[k] = add_circuit(inverse[k], n, per_erlang[k])
      }
    }

    var unmet: u64 = 0
    for k in 0..lanes {
      unmet |= if inverse[k] < goal[k] { 1 } else { 0 }
    }

    if unmet == 0 { return count }
  }
}

pub fn meets(share_blocked: F64, target: Target) -> Bool {
  share_blocked <= 1.0 / inverse_goal(target)
}

// The least 1/B that meets a target. The slack keeps a rounding error from buying a module where
// blocking equals the target exactly, as it does for 3 erlangs on one circuit at 0.75.
fn inverse_goal(target: Target) -> F64 { (1.0 - 1e-12) / F64(target) }
