import random
import ./exhaustive
import ./plain

data TrunkGroup { circuits: Size, loads: List<F64> }

// Returns the share of calls that each group blocks at each of its loads.
fn blocking(groups: [TrunkGroup]) -> List<List<F64>> {
  var loads = List<F64>(), spans = List<Span>()
  for group in groups {
    spans.push(Span {
      circuits: group.circuits,
      start: loads.size,
      end: loads.size + group.loads.size,
    })

    loads.extend(group.loads)
  }

  var shares = List.filled(loads.size, -1.0)
  find_blocking(loads, spans, edit shares)
  spans.map(span => copy shares[span.start..span.end])
}

fn one_blocking(circuits: Size, load: F64) -> F64 {
  blocking([TrunkGroup { circuits, loads: [load] }])[0][0]
}

test "blocking that can be worked out by hand" {
  expect one_blocking(1, 1.0) == 0.5
  expect one_blocking(2, 1.0) == 0.2
  expect one_blocking(2, 2.0) == 0.4
  expect one_blocking(0, 7.0) == 1.0
}

test "the loads that published tables give for 1% blocking" {
  (circuits, load) = each((5, 1.361), (10, 4.461), (30, 20.337), (100, 84.064), (1000, 971.2))
  expect one_blocking(circuits, load).is_near(0.01, 0.00002)
}

test "an hour with no load blocks nothing" { expect one_blocking(each(0, 1, 30), 0.0) == 0.0 }

test "blocking that's too small for a float is 0" {
  expect one_blocking(2000, each(1.0, 1e-200, 5e-324)) == 0.0
}

test "light loads among heavy ones have none blocked, and change no bit of the others" (seed: u64) {
  var rng = random.new(seed)
  groups = List.filled_by(3, _ => {
    circuits = 1000 + rng.below(4000)
    scales = [0.0, 2.0 * unblocked_load(circuits).abs(), F64(circuits)]
    loads = List.filled_by(rng.below(2 * lanes), _ => scales[rng.below(3)] * rng.float())
    TrunkGroup { circuits, loads }
  })

  expect blocking(groups)
    == groups.map(group => group.loads.map(load => exhaustive.blocking(group.circuits, load)))
}

test "loads keep their own blocking when the lightest get no lane" (percents: List<u8>, cut: u8) {
  loads = percents.map(percent => 30.0 * F64(percent / 2))
  middle = min(Int(cut % 8), loads.size)
  spans = [
    Span { circuits: 3000, start: 0, end: middle },
    Span { circuits: 4000, start: middle, end: loads.size },
  ]

  var shares = List.filled(loads.size, -1.0)
  find_blocking(loads, spans, edit shares)
  expect shares == spans.flat_map(span => {
    loads[span.start..span.end].map(load => exhaustive.blocking(span.circuits, load))
  })
}

fn expect_plain_blocking(groups: [TrunkGroup]) {
  shares = blocking(groups)
  expect shares.size == groups.size
  for i, group in groups {
    expect shares[i].size == group.loads.size
    for hour, load in group.loads {
      expect plain.agrees(shares[i][hour], plain.blocking(group.circuits, load))
    }
  }
}

test "blocking matches the plain version" (groups: List<(u8, List<u16>)>) {
  expect_plain_blocking(groups.map(((circuits, loads)) => {
    TrunkGroup { circuits, loads: loads.map(load => F64(load) / 100.0) }
  }))
}

test "groups keep their own answers across blocks of lanes" {
  hours = each(1, 24, lanes, lanes + 1)
  expect_plain_blocking(List.filled_by(67, i => {
    TrunkGroup { circuits: i * 37 % 61, loads: List.filled_by(hours, hour => F64(i + hour) / 2.0) }
  }))
}

test "a late start changes no bit of the answer" (circuits: u16, percent: u8) {
  load = F64(circuits % 8000) * F64(percent) / 100.0 + 0.37
  expect one_blocking(circuits % 8000, load) == exhaustive.blocking(circuits % 8000, load)
}

test "a late start changes no bit for a link that's swamped" {
  (circuits, load) = (each(1, 54, 57, 120, 5000), each(110.5, 6000.0, 1e9, 1e15))
  expect one_blocking(circuits, load) == exhaustive.blocking(circuits, load)
}

test "a block of lanes gets every bit right at a billion erlangs" {
  (circuits, loads) = (999_950_000, [999_900_000.5, 999_950_000.0, 1e9])
  expect blocking([TrunkGroup { circuits, loads }])[0]
    == loads.map(load => exhaustive.blocking(circuits, load))
}
