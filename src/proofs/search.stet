// For the proof that the search finds the fewest circuits.
part of search

spec fn is_answered(demands: [Demand], circuits: [Size], i: Int) -> Bool {
  0 <= i < demands.size
    and i < circuits.size
    and is_fewest(circuits[i], demands[i].load, demands[i].target)
}

spec fn lane_goal(demand: Demand) -> F64 {
  if demand.load > 0.0 { recurrence.goal(demand.target) } else { 0.0 }
}

spec fn is_set_up(demand: Demand, per_erlang: F64, goal: F64) -> Bool {
  identical(per_erlang, recurrence.per_erlang(demand.load)) and identical(goal, lane_goal(demand))
}

// After `n` steps, a lane has either found its answer, or followed the plain recurrence all the
// way.
spec fn has_searched(demand: Demand, n: Int, inverse: F64, unmet: Int, count: Int) -> Bool {
  if unmet == 0 { return is_fewest(count, demand.load, demand.target) }
  unmet == 1
    and count == n
    and identical(recurrence.limited(inverse), inverse_blocking(n, demand.load))
    and not is_enough(n - 1, demand.load, demand.target)
}
