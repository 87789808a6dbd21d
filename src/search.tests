import ./plain
import ./targets { Share, meets }

// What one circuit blocks, as the lanes work it out.
fn on_one_circuit(load: F64) -> F64 {
  var shares = [-1.0]
  erlang.find_blocking([load], [erlang.Span { circuits: 1, start: 0, end: 1 }], edit shares)
  shares[0]
}

fn circuits_for(load: F64, target: Target) -> Size { fewest_circuits([Demand { load, target }])[0] }

test circuits_for {
  -0.0, 0.01          => 0
  0.0, 0.01           => 0
  5e-324, 0.01        => 1
  1e-13, 0.000000001  => 1
  1e-9, 0.000000001   => 1
  1.1e-9, 0.000000001 => 2
  1.0, 0.999999999    => 1
  1.0, 0.000000001    => 12
  4.46, 0.01          => 10
  4.47, 0.01          => 11
  100.0, 0.01         => 117
  1000.0, 0.01        => 1029
  10000.0, 0.01       => 9970
}

test "blocking that equals the target exactly meets it" {
  // One circuit blocks A / (1 + A).
  for load in [1, 3, 4, 7, 9, 15, 19, 24, 39, 49, 99] {
    target: Target = Share.units(1_000_000_000 * load / (1 + load))
    expect circuits_for(F64(load), target) == 1
    expect meets(on_one_circuit(F64(load)), target)
    expect circuits_for(F64(load), target - 0.000000001) == 2
    expect not meets(on_one_circuit(F64(load)), target - 0.000000001)
  }
}

test "the slack on a target is one part in 10^12, and no more" {
  // One circuit blocks half of an erlang, and a share that's higher by x at 1 + 2x erlangs.
  (within, beyond) = (1.0 + 2.0 * 0.99e-12, 1.0 + 2.0 * 1.01e-12)
  expect circuits_for(within, 0.5) == 1 and meets(on_one_circuit(within), 0.5)
  expect circuits_for(beyond, 0.5) == 2 and not meets(on_one_circuit(beyond), 0.5)
}

fn expect_plain_circuits(demands: [Demand]) {
  expect fewest_circuits(demands)
    == demands.map(demand => plain.circuits_for([demand.load], F64(demand.target), 1))
}

test "circuit counts match the plain version" (demands: List<(u16, Target)>) {
  expect_plain_circuits(demands.map(((load, target)) => Demand { load: F64(load) / 500.0, target }))
}

test "demands keep their own answers across blocks of lanes" {
  targets: [Target; 3] = [0.001, 0.02, 0.5]
  expect_plain_circuits(List.filled_by(12 * lanes + 5, i => {
    Demand { load: F64(i * 37 % 61), target: targets[i % 3] }
  }))
}
