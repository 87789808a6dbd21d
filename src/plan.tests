import ./plain
import ./samples

fn circuits(rows: [Str]) -> List<Int> {
  dimension(samples.of_rows(rows)).links.map(link => link.equipment.circuits)
}

test "a link is sized for its busiest hour, in whole modules" {
  plan = dimension(samples.of_rows(["a,,1,2,,100,20", "b,,30,1000.50,,20,100"]))
  expect plan.links.map(link => link.equipment.circuits) == [117, 120]
  expect plan.links.map(link => link.busiest_hour) == [0, 1]
  expect plan.cost == 4236
}

test "overflow passes down a chain, and can move the busiest hour" {
  // a blocks half of its erlang, and b then blocks half of the erlang that it's offered.
  plan = dimension(samples.of_rows(["c,,1,1,,0.25,0", "b,c,1,1,0.5,0,0.5", "a,b,1,1,0.5,0,1"]))
  expect plan.links[1].loads == [0.0, 1.0]
  expect plan.links[0].loads == [0.25, 0.5]
  expect plan.links[0].busiest_hour == 1
}

test "a link that's never offered a call gets no circuits" {
  expect circuits(["a,b,30,1,,0,0", "b,,30,1,,0,0"]) == [0, 0]
}

test "a link that's offered any overflow, however little, gets a module" {
  expect circuits(["a,b,480,1,,0.001,0", "b,c,30,1,,0,0", "c,,24,1,,0,0"]) == [480, 30, 24]
}

test "a total that's too large for money is refused" {
  price = "50000000000000000"
  expect circuits(["a,,30,{price},,1,1", "b,,30,{price},,1,1"]) fails TooCostly {}
}

expect busiest_hour([1.0, 3.0, 3.0, 2.0]) == 1

fn expect_plain_plan(network: Network) {
  plan = dimension(network)
  expected = plain.dimension(network.links)
  expect plan.links.map(link => link.equipment.circuits) == expected.circuits
  for i, link in plan.links {
    for hour, load in expected.loads[i] {
      expect plain.agrees(link.loads[hour], load)
      expect plain.agrees(link.blocking[hour], plain.blocking(expected.circuits[i], load))
    }
  }
}

test "small networks match the plain version" (seed: u64, links: u8, hours: u8) {
  expect_plain_plan(samples.generated(seed, 1 + links % 12, 1 + hours % 5))
}

test "a network that fills many blocks of lanes matches the plain version" {
  expect_plain_plan(samples.generated(1, 300, 7))
}

test "no hour misses the target, and no module could be spared" (seed: u64) {
  network = samples.generated(seed, 10, 4)
  for i, sized in dimension(network).links {
    (link, circuits) = (network.links[i], sized.equipment.circuits)
    expect circuits % link.module_size == 0
    expect sized.loads.all(load => plain.meets(circuits, load, F64(link.target)))
    expect circuits == 0
      or sized.loads.any(
        load => not plain.meets(circuits - link.module_size, load, F64(link.target))
      )
  }
}

test "all that's offered is carried, or lost at a final link" (seed: u64) {
  network = samples.generated(seed, 10, 1)
  var offered = 0.0, carried = 0.0, lost = 0.0
  for i, sized in dimension(network).links {
    offered += network.links[i].traffic[0]
    carried += sized.loads[0] * (1.0 - sized.blocking[0])
    if network.links[i].overflow is none { lost += sized.overflow(0) }
  }

  expect plain.agrees(carried + lost, offered)
}
