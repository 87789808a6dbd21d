import ./erlang
import ./exhaustive
import ./plain
import ./samples

// A plan in the network's order, with every link's hourly loads.
data Listed { links: List<SizedLink>, loads: List<List<F64>>, cost: Money }

fn listed(network: Network) -> Listed {
  plan = dimension(network)
  var loads = List.filled(network.links.size, List.filled(network.hours.size, 0.0))
  for link, edit hourly in loads { plan.copy_loads(network, link, edit hourly) }
  Listed { links: network.tiers.places.map(place => plan.links[place]), loads, cost: plan.cost }
}

fn circuits(rows: [Str]) -> List<Int> {
  listed(samples.of_rows(rows)).links.map(link => link.equipment.circuits)
}

test "a link is sized for its busiest hour, in whole modules" {
  plan = listed(samples.of_rows(["a,,1,2,,100,20", "b,,30,1000.50,,20,100"]))
  expect plan.links.map(link => link.equipment.circuits) == [117, 120]
  expect plan.links.map(link => link.busiest_hour) == [0, 1]
  expect plan.cost == 4236
}

test "overflow passes down a chain, and can move the busiest hour" {
  // a blocks half of its erlang, and b then blocks half of the erlang that it's offered.
  plan = listed(samples.of_rows(["c,,1,1,,0.25,0", "b,c,1,1,0.5,0,0.5", "a,b,1,1,0.5,0,1"]))
  expect plan.loads[1] == [0.0, 1.0]
  expect plan.loads[0] == [0.25, 0.5]
  expect plan.links[0].busiest_hour == 1
}

test "a link that's never offered a call gets no circuits" {
  expect circuits(["a,b,30,1,,0,0", "b,,30,1,,0,0"]) == [0, 0]
}

test "a link that's offered any overflow, however little, gets a module" {
  expect circuits(["a,b,480,1,,0.001,0", "b,c,30,1,,0,0", "c,,24,1,,0,0"]) == [480, 30, 24]
}

test "a large link's rare overflow isn't skipped as too light to count" {
  // Its own 5 erlangs would give the final link 11 circuits.
  expect circuits(["direct,final,24,900,0.01,300,0", "final,,1,50,0.01,5,0"]) == [336, 12]
}

test "a total that's too large for money is refused" {
  price = "50000000000000000"
  expect circuits(["a,,30,{price},,1,1", "b,,30,{price},,1,1"]) fails TooCostly {}
}

fn expect_plain_plan(network: Network) {
  plan = listed(network)
  expected = plain.dimension(network)
  expect plan.links.map(link => link.equipment.circuits) == expected.circuits
  for i, link in plan.links {
    for hour, load in expected.loads[i] { expect plain.agrees(plan.loads[i][hour], load) }

    expect link.load == plan.loads[i][link.busiest_hour] and link.load == plan.loads[i].max()
    expect plain.agrees(
      link.blocking,
      plain.blocking(expected.circuits[i], expected.loads[i][link.busiest_hour]),
    )
  }
}

test "small networks match the plain version" (seed: u64, links: u8, hours: u8) {
  expect_plain_plan(samples.generated(seed, 1 + links % 12, 1 + hours % 5))
}

test "a network that fills many blocks of lanes matches the plain version" {
  expect_plain_plan(samples.generated(1, 300, 7))
}

test "no hour misses the target, and no module could be spared" (seed: u64) {
  network = samples.generated(seed, 10, 4)
  plan = listed(network)
  for i, sized in plan.links {
    (link, circuits) = (network.links[i], sized.equipment.circuits)
    expect circuits % link.module_size == 0
    expect plan.loads[i].all(load => plain.meets(circuits, load, F64(link.target)))
    expect circuits == 0
      or plan.loads[i].any(
        load => not plain.meets(circuits - link.module_size, load, F64(link.target))
      )
  }
}

test "all that's offered is carried, or lost at a final link" (seed: u64) {
  network = samples.generated(seed, 10, 1)
  var offered = 0.0, carried = 0.0, lost = 0.0
  for i, sized in listed(network).links {
    offered += network.traffic(i)[0]
    carried += sized.load * (1.0 - sized.blocking)
    if network.links[i].overflow is none { lost += erlang.overflow(sized.load, sized.blocking) }
  }

  expect plain.agrees(carried + lost, offered)
}

fn expect_exhaustive_plan(network: Network) {
  (plan, expected) = (listed(network), exhaustive.dimension(network))
  expect plan.links.map(link => link.equipment.circuits) == expected.circuits
  expect plan.loads == expected.loads
}

test "no shortcut changes a bit of any load" (seed: u64, peak: u8, hours: u8) {
  expect_exhaustive_plan(samples.national(seed, 24, 4.0 * F64(peak)))
  expect_exhaustive_plan(samples.generated(seed, 10, 1 + hours % 80))
}

test "cutting a tier into parts and batches changes no bit of any load" {
  expect_exhaustive_plan(samples.generated(3, 2000, 3))
  feeders = List.filled_by(2 * batch_size + 5, i => "{i},hub,1,1,0.3,{i % 7}.25,{i % 11}")
  expect_exhaustive_plan(samples.of_rows([feeders.join("\n"), "hub,,1,1,,1,2"]))
}
