import random
import ./erlang { add_circuit }
import ./exhaustive
import ./plain
import ./samples

// Several feeders' overflow can bring a link more than the billion erlangs that a cell may have.
test "a late start is forgotten to 24 digits, on links of up to ten billion erlangs" (seed: u64) {
  var rng = random.new(seed)
  load = samples.of_any_scale(edit rng, 2.0, 10.0)
  shortage = [0.0, 3.0 * load.sqrt(), -3.0 * load.sqrt(), load][rng.below(4)] * rng.float()
  circuits = (load - shortage).to_int_clamped()

  // The start's error is followed by itself, since it's far too small to show in a difference.
  start = late_start(load, circuits)
  var inverse = 1.0, error = 1.0 / exhaustive.blocking(start, load) - 1.0
  for n in start + 1..=circuits {
    inverse = add_circuit(inverse, F64(n), 1.0 / load)
    error *= F64(n) / load
  }

  expect error < 1.3e-24 * inverse
  expect 1.0 / inverse == exhaustive.blocking(circuits, load)
}

expect late_start(4400.0, 4500) == 3704

test "a quiet load's overflow changes no bit of the floor, and meets the strictest target" {
  (circuits, floor) =
    (each(1, 7, 8, 24, 90, 600, 20_000), each(0.0, 1e-300, 1e-100, 0.01, 1.999, 1e12))
  load = quiet_load(circuits, floor)
  expect floor + exhaustive.overflow(circuits, load) == floor
  expect plain.meets(circuits, load, 1e-9)
}

test "a quiet load is unnoticed on links of up to ten billion circuits" (seed: u64) {
  var rng = random.new(seed)
  for high in [1.0, 2.0, 3.0, 4.0, 6.0, 10.0] {
    circuits = samples.of_any_scale(edit rng, 0.0, high).to_int_clamped()
    floor = samples.of_any_scale(edit rng, [-200.0, -3.0][rng.below(2)], 9.0)
    load = quiet_load(circuits, floor)

    // That's half of the last bit, of a floor that's just below a power of two.
    expect exhaustive.overflow(circuits, load) < floor * F64.epsilon() / 4.0
    expect exhaustive.blocking(circuits, load) < 1e-9
  }
}

expect 400.0 < quiet_load(600, 20.0) < 430.0

test "the recurrence gives 0 for an unblocked load, on links of up to ten billion circuits" (
  seed: u64,
) {
  var rng = random.new(seed)
  for high in [4.0, 10.0] {
    circuits = samples.of_any_scale(edit rng, 3.0, high).to_int_clamped()
    expect exhaustive.blocking(circuits, max(unblocked_load(circuits), 0.0)) == 0.0
  }
}
