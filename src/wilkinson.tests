import random
import ./exhaustive
import ./plain_bursts { Traffic, agrees }
import ./samples

test "the overflow of 100 erlangs on 97 circuits needs 32 more for 1%" {
  overflow = offer([Load { mean: 100.0 }], 97)[0].overflow
  expect overflow.mean.to_fixed(2) == "9.49" and overflow.peakedness().to_fixed(2) == "4.85"
  expect offer([overflow], 17)[0].blocking.to_fixed(2) == "0.17"
  expect offer([overflow], 32)[0].blocking <= 0.01 < offer([overflow], 31)[0].blocking
}

test "no load has no blocking, and a peakedness of 1" {
  expect offer([Load {}], each(0, 1, 5000)) == [Outcome { blocking: 0.0, overflow: Load {} }]
  expect Load {}.peakedness() == 1.0
}

test "a load counts as random only if it's under 0.001 erlangs" {
  expect offer([Load { mean: 0.00099, excess: 0.002 }], 3) == offer([Load { mean: 0.00099 }], 3)
  expect Load { mean: 0.00099, excess: 0.002 }.peakedness() == 1.0
  expect Load { mean: 0.001, excess: 0.002 }.peakedness() == 3.0
}

test "some of any load overflows, however light it is" {
  load = Load { mean: each(5e-324, 1e-300, 1e-100) }
  expect offer([load], each(3, 1000, 1_000_000_000))[0].overflow.mean == F64.smallest_normal()
}

test "each lane matches the plain version" (seed: u64, count: u8, circuits: u8) {
  var rng = random.new(seed)
  loads = List.filled_by(count % 40, _ => {
    mean = samples.of_any_scale(edit rng, -4.0, 3.0)
    Load { mean, excess: mean * [0.0, 0.01, 10.0][rng.below(3)] * rng.float() }
  })

  outcomes = offer(loads, circuits)
  expect outcomes.size == loads.size
  for at, load in loads {
    traffic = Traffic { mean: load.mean, variance: load.mean + load.excess }
    (found, expected) = (outcomes[at].overflow, plain_bursts.overflow(circuits, traffic))
    expect agrees(outcomes[at].blocking, plain_bursts.blocking(circuits, traffic))
    expect agrees(found.mean, expected.mean)
      and agrees(found.mean + found.excess, expected.variance)
  }
}

test "a random load gets Erlang B, to the last bit" {
  mean = each(0.0005, 3.0, 250.0, 40_000.5, 1e8)
  circuits = (mean * each(0.001, 0.9, 1.0, 2.0)).ceil().to_int_clamped()
  expect offer([Load { mean }], circuits)[0].blocking == exhaustive.blocking(circuits, mean)
}

test "a billion erlangs keep the digits of their overflow's variance" {
  // The circuits are all but always full, so the overflow has all the variance and half the mean.
  overflow = offer([Load { mean: 1e9 }], 500_000_000)[0].overflow
  expect overflow.peakedness().is_near(2.0, 1e-7)
}

test "skipping circuits changes no more than rounding does" (seed: u64) {
  var rng = random.new(seed)
  mean = samples.of_any_scale(edit rng, [-3.0, 3.0][rng.below(2)], 4.5)
  load = Load { mean, excess: mean * samples.of_any_scale(edit rng, -3.0, 2.0) }
  group = equivalent_group(load, 0)
  spare = (80.0 * rng.float() - 20.0) * (1.0 / group.per_erlang + 1000.0).sqrt()
  circuits = (mean + spare).abs().ceil().to_int_clamped()

  var sums = copy group.sums
  for k in 1..=circuits {
    ratio = (group.circuits + F64(k)) * group.per_erlang
    sums.s = ratio * sums.s + group.share
    sums.t = ratio * sums.t + sums.s
    sums.u = ratio * sums.u + sums.t
  }

  (found, expected) = (offer([load], circuits)[0], sums.outcome(load))
  expect found.blocking.is_near(expected.blocking, 1e-10 * expected.blocking)
  expect agrees(found.overflow.excess, expected.overflow.excess)
}
