import ./plain

fn one_blocking(circuits: Size, load: F64) -> F64 {
  blocking([TrunkGroup { circuits, loads: [load] }])[0][0]
}

test "blocking that can be worked out by hand" {
  expect one_blocking(1, 1.0) == 0.5
  expect one_blocking(2, 1.0) == 0.2
  expect one_blocking(2, 2.0) == 0.4
  expect one_blocking(0, 7.0) == 1.0
}

test "the loads that published tables give for 1% blocking" {
  (circuits, load) = each((5, 1.361), (10, 4.461), (30, 20.337), (100, 84.064), (1000, 971.2))
  expect one_blocking(circuits, load).is_near(0.01, 0.00002)
}

test "an hour with no load blocks nothing" { expect one_blocking(each(0, 1, 30), 0.0) == 0.0 }

test "blocking that's too small for a float is 0" {
  expect one_blocking(2000, each(1.0, 1e-200, 5e-324)) == 0.0
}

fn expect_plain_blocking(groups: [TrunkGroup]) {
  shares = blocking(groups)
  expect shares.size == groups.size
  for i, group in groups {
    expect shares[i].size == group.loads.size
    for hour, load in group.loads {
      expect plain.agrees(shares[i][hour], plain.blocking(group.circuits, load))
    }
  }
}

test "blocking matches the plain version" (groups: List<(u8, List<u16>)>) {
  expect_plain_blocking(groups.map(((circuits, loads)) => {
    TrunkGroup { circuits, loads: loads.map(load => F64(load) / 100.0) }
  }))
}

test "groups keep their own answers across blocks of lanes and batches" {
  hours = each(1, 24, lanes, lanes + 1)
  expect_plain_blocking(List.filled_by(2 * batch_size + 3, i => {
    TrunkGroup { circuits: i * 37 % 61, loads: List.filled_by(hours, hour => F64(i + hour) / 2.0) }
  }))
}
