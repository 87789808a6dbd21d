// Finds the fewest circuits that meet a target, for many loads side by side.
part proofs/search

import ./erlang { add_circuit }
import ./recurrence { inverse_blocking, is_enough, is_fewest }
import ./targets { Target, inverse_goal }

// A search has more to keep in registers, so it takes fewer lanes than erlang.stet does.
const lanes = 16

// How many circuits a search adds before it looks whether it's done.
const steps_per_test = 8

// One circuit meets any target at this load, so a search needn't tell lighter ones apart.
const lightest_load = 1e-12

// A load in erlangs, and the blocking that's acceptable at it.
pub data Demand { load: F64, target: Target }

// Returns the fewest circuits that meet each demand's target, which is 0 only if it has no load.
pub fn fewest_circuits(demands: [Demand]) -> List<Size> {
  claim result.size == demands.size
  claim every i, demand in demands { is_fewest(result[i], demand.load, demand.target) }

  // A block of lanes runs until its slowest demand is met, so like loads go together.
  var order = List.filled_by(demands.size, i => i)
  order.sort_by(i => demands[i].load)

  var circuits = List<Size>.filled(demands.size, 0), start: Size = 0
  while start < order.size {
    invariant every at in 0..start { is_answered(demands, circuits, order[at]) }

    end = min(start + lanes, order.size)
    counts = count_circuits(demands, order[start..end])
    for done in start..end {
      invariant every at in 0..done { is_answered(demands, circuits, order[at]) }

      circuits[order[done]] = counts[done - start]
    }

    start = end
  }

  circuits
}

// Adds circuits to every lane until all have met their targets, and counts those that each needed.
simd fn count_circuits(demands: [Demand], chosen: [Int]) -> [Int; lanes] {
  require chosen.size <= lanes

  claim every k, i in chosen {
    0 <= i < demands.size and is_fewest(result[k], demands[i].load, demands[i].target)
  }

  // A lane that has no load needs nothing, so it has met its goal from the start.
  var per_erlang = [0.0; lanes], goal = [0.0; lanes]
  for k, i in chosen {
    invariant every j in 0..k {
      0 <= chosen[j] < demands.size and is_set_up(demands[chosen[j]], per_erlang[j], goal[j])
    }

    Demand { load, target } = demands[i]
    per_erlang[k] = 1.0 / (if load > lightest_load { load } else { lightest_load })
    goal[k] = if load > 0.0 { inverse_goal(target) } else { 0.0 }
  }

  // `unmet` is 1 in a lane until it has met its goal.
  var inverse = [1.0; lanes], unmet = [1; lanes], count = [0; lanes]
  var n: Size = 0
  loop {
    invariant every k, i in chosen { has_searched(demands[i], n, inverse[k], unmet[k], count[k]) }

    // Steps past a lane's goal aren't counted, so one test serves several.
    for _ in 0..steps_per_test {
      n += 1
      count_circuit(F64(n), per_erlang, goal, edit inverse, edit unmet, edit count)
    }

    var any_unmet: u64 = 0
    for k in 0..lanes {
      invariant if any_unmet == 0 {
        every j in 0..k { unmet[j] == 0 }
      }

      any_unmet |= u64.wrap(unmet[k])
    }

    if any_unmet == 0 { return count }
  }
}

// Adds circuit `n` to every lane, and counts it in those that haven't met their goals.
inline fn count_circuit(
  n: F64,
  per_erlang: [F64; lanes],
  goal: [F64; lanes],
  edit inverse: [F64; lanes],
  edit unmet: [Int; lanes],
  edit count: [Int; lanes],
) {
  claim every k in 0..lanes {
    unmet[k] == (if (old inverse)[k] < goal[k] { (old unmet)[k] } else { 0 })
      and count[k] == (old count)[k] +% unmet[k]
      and identical(inverse[k], add_circuit((old inverse)[k], n, per_erlang[k]))
  }

  for k in 0..lanes {
    unmet[k] = if inverse[k] < goal[k] { unmet[k] } else { 0 }
    count[k] +%= unmet[k]
    inverse[k] = add_circuit(inverse[k], n, per_erlang[k])
  }
}
