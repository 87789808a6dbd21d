import random
import ./exhaustive
import ./plain
import ./samples

data TrunkGroup { circuits: Size, loads: List<F64> }

// Returns the share of calls that each group blocks at each of its loads.
fn blocking(groups: [TrunkGroup]) -> List<List<F64>> {
  var loads = List<F64>(), spans = List<Span>()
  for group in groups {
    spans.push(Span {
      circuits: group.circuits,
      start: loads.size,
      end: loads.size + group.loads.size,
    })

    loads.extend(group.loads)
  }

  var shares = List.filled(loads.size, -1.0)
  find_blocking(loads, spans, edit shares)
  spans.map(span => copy shares[span.start..span.end])
}

fn one_blocking(circuits: Size, load: F64) -> F64 {
  blocking([TrunkGroup { circuits, loads: [load] }])[0][0]
}

test "blocking that can be worked out by hand" {
  expect one_blocking(1, 1.0) == 0.5
  expect one_blocking(2, 1.0) == 0.2
  expect one_blocking(2, 2.0) == 0.4
  expect one_blocking(0, 7.0) == 1.0
}

test "the loads that published tables give for 1% blocking" {
  (circuits, load) = each((5, 1.361), (10, 4.461), (30, 20.337), (100, 84.064), (1000, 971.2))
  expect one_blocking(circuits, load).is_near(0.01, 0.00002)
}

test "an hour with no load blocks nothing" { expect one_blocking(each(0, 1, 30), 0.0) == 0.0 }

test "blocking that's too small for a float is 0" {
  expect one_blocking(2000, each(1.0, 1e-200, 5e-324)) == 0.0
}

test "light loads among heavy ones have none blocked, and change no bit of the others" (seed: u64) {
  var rng = random.new(seed)
  groups = List.filled_by(3, _ => {
    circuits = 1000 + rng.below(4000)
    scales = [0.0, 2.0 * unblocked_load(circuits).abs(), F64(circuits)]
    loads = List.filled_by(rng.below(2 * lanes), _ => scales[rng.below(3)] * rng.float())
    TrunkGroup { circuits, loads }
  })

  expect blocking(groups)
    == groups.map(group => group.loads.map(load => exhaustive.blocking(group.circuits, load)))
}

fn expect_plain_blocking(groups: [TrunkGroup]) {
  shares = blocking(groups)
  expect shares.size == groups.size
  for i, group in groups {
    expect shares[i].size == group.loads.size
    for hour, load in group.loads {
      expect plain.agrees(shares[i][hour], plain.blocking(group.circuits, load))
    }
  }
}

test "blocking matches the plain version" (groups: List<(u8, List<u16>)>) {
  expect_plain_blocking(groups.map(((circuits, loads)) => {
    TrunkGroup { circuits, loads: loads.map(load => F64(load) / 100.0) }
  }))
}

test "groups keep their own answers across blocks of lanes" {
  hours = each(1, 24, lanes, lanes + 1)
  expect_plain_blocking(List.filled_by(67, i => {
    TrunkGroup { circuits: i * 37 % 61, loads: List.filled_by(hours, hour => F64(i + hour) / 2.0) }
  }))
}

test "a late start changes no bit of the answer" (circuits: u16, percent: u8) {
  load = F64(circuits % 8000) * F64(percent) / 100.0 + 0.37
  expect one_blocking(circuits % 8000, load) == exhaustive.blocking(circuits % 8000, load)
}

test "nor does it for a link that's swamped" {
  (circuits, load) = (each(1, 54, 57, 120, 5000), each(110.5, 6000.0, 1e9, 1e15))
  expect one_blocking(circuits, load) == exhaustive.blocking(circuits, load)
}

// Several feeders' overflow can bring a link more than the billion erlangs that a cell may have.
test "a late start is forgotten to 24 digits, on links of up to ten billion erlangs" (seed: u64) {
  var rng = random.new(seed)
  load = samples.of_any_scale(edit rng, 2.0, 10.0)
  shortage = [0.0, 3.0 * load.sqrt(), -3.0 * load.sqrt(), load][rng.below(4)] * rng.float()
  circuits = (load - shortage).to_int_clamped()

  // The start's error is followed by itself, since it's far too small to show in a difference.
  start = late_start(load, circuits)
  var inverse = 1.0, error = 1.0 / exhaustive.blocking(start, load) - 1.0
  for n in start + 1..=circuits {
    inverse = add_circuit(inverse, F64(n), 1.0 / load)
    error *= F64(n) / load
  }

  expect error < 1.3e-24 * inverse
  expect 1.0 / inverse == exhaustive.blocking(circuits, load)
}

test "a block of lanes gets every bit right at a billion erlangs" {
  (circuits, loads) = (999_950_000, [999_900_000.5, 999_950_000.0, 1e9])
  expect blocking([TrunkGroup { circuits, loads }])[0]
    == loads.map(load => exhaustive.blocking(circuits, load))
}

expect late_start(4400.0, 4500) == 3704

test "a quiet load's overflow changes no bit of the floor, and meets the strictest target" {
  (circuits, floor) =
    (each(1, 7, 8, 24, 90, 600, 20_000), each(0.0, 1e-300, 1e-100, 0.01, 1.999, 1e12))
  load = quiet_load(circuits, floor)
  expect floor + exhaustive.overflow(circuits, load) == floor
  expect plain.meets(circuits, load, 1e-9)
}

test "so does a quiet load on links of up to ten billion circuits" (seed: u64) {
  var rng = random.new(seed)
  for high in [1.0, 2.0, 3.0, 4.0, 6.0, 10.0] {
    circuits = samples.of_any_scale(edit rng, 0.0, high).to_int_clamped()
    floor = samples.of_any_scale(edit rng, [-200.0, -3.0][rng.below(2)], 9.0)
    load = quiet_load(circuits, floor)

    // That's half of the last bit, of a floor that's just below a power of two.
    expect exhaustive.overflow(circuits, load) < floor * F64.epsilon() / 4.0
    expect exhaustive.blocking(circuits, load) < 1e-9
  }
}

expect 400.0 < quiet_load(600, 20.0) < 430.0

test "the recurrence gives 0 for an unblocked load, on links of up to ten billion circuits" (
  seed: u64,
) {
  var rng = random.new(seed)
  for high in [4.0, 10.0] {
    circuits = samples.of_any_scale(edit rng, 3.0, high).to_int_clamped()
    expect exhaustive.blocking(circuits, max(unblocked_load(circuits), 0.0)) == 0.0
  }
}
