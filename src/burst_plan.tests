import ./plain_bursts { agrees }
import ./samples

fn without_bursts(network: Network) -> Plan { plan.dimension(network) }

// The plan's links, in the network's order.
fn planned(network: Network) -> List<BurstLink> {
  links = dimension(network, without_bursts(network)).links
  network.tiers.places.map(place => links[place])
}

fn circuits(rows: [Str]) -> List<Int> {
  planned(samples.of_rows(rows)).map(link => link.equipment.circuits)
}

test "a quieter but burstier hour can decide a size" {
  final = planned(samples.of_rows(["homes,final,24,900,0.25,40,110", "final,,1,50,,30,4"]))[1]
  expect final.equipment.circuits == 45 and final.busiest_hour == 0 and final.worst_hour == 1
}

test "of hours that tie, the worst has the most load, and is then the first" {
  links = planned(samples.of_rows(["a,,5000,1,,1,2", "b,,1,1,,2,2", "idle,,1,1,,0,0"]))
  expect links.map(link => link.worst_hour) == [1, 0, 0]
}

test "a link gets a module for any overflow, however little, and none for none" {
  expect circuits(["a,b,480,1,,0.001,0", "b,c,30,1,,0,0", "c,,24,1,,0,0"]) == [480, 30, 24]
  expect circuits(["a,b,30,1,,0,0", "b,,30,1,,0,0"]) == [0, 0]
}

test "blocking that equals the target meets it, with or without an idle feeder" {
  expect circuits(["idle,a,1,1,,0,0", "a,,1,1,0.75,3,0", "b,,1,1,0.75,3,0"]) == [0, 1, 1]
}

test "idle feeders change no size, even where a load's last bit decides it" (percent: u8) {
  // One circuit blocks A / (1 + A), so this load is at the edge of the target's allowance.
  target = 1 + percent % 99
  allowed = F64(target) / 100.0 / (1.0 - 1e-12)
  edge = (allowed / (1.0 - allowed)).bits()
  for bits in edge - 8..edge + 8 {
    link = "a,,1,1,0.{target.zero_pad(2)},{F64.from_bits(bits)},0"
    network = samples.of_rows([link, "b,a,1,1,,0,0", "c,a,30,1,,0,0", "d,c,1,1,,0,0"])
    expect planned(network)[0].equipment == without_bursts(network).links[0].equipment
  }
}

test "a feeder isn't idle if it takes overflow itself" {
  network = samples.of_rows([
    "a,b,1,1,0.1,0,100", "b,final,1,1,0.5,0,0", "idle,final,1,1,,0,0", "final,,1,1,,0,0",
  ])
  expect_plain_plan(network)
}

test "a cost or a total that bursts make too large for money is refused" {
  // The final link has 17 circuits without bursts, and 32 with them.
  (direct, final) = each(("0", "5000000000000000"), ("500000000000000", "2000000000000000"))
  network = samples.of_rows(["direct,final,1,{direct},0.1,100,0", "final,,1,{final},,0,0"])
  plan = without_bursts(network)
  expect dimension(network, plan) fails TooCostly {}
}

test "the search finds the same size from any guess" {
  link = samples.of_rows(["a,,1,1,,0,0"]).links[0]
  guess = each(0, 1, 116, 117, 118, 5000)
  expect fewest_modules(link, [Load { mean: 100.0 }], guess) == 117
  expect fewest_modules(link, [Load {}], guess) == 0
}

fn expect_plain_plan(network: Network) {
  (links, expected) = (planned(network), plain_bursts.dimension(network))
  expect links.map(link => link.equipment.circuits) == expected
  for i, link in links {
    loads = link.loads(network, network.tiers.places[i])
    traffic = plain_bursts.loads_on(network, expected, i)
    expect loads.size == traffic.size and link.load == loads[link.worst_hour]
    expect agrees(link.blocking, plain_bursts.blocking(expected[i], traffic[link.worst_hour]))
    for hour, load in loads {
      expect agrees(load.mean, traffic[hour].mean)
      expect agrees(load.mean + load.excess, traffic[hour].variance)
      expect load.mean <= loads[link.busiest_hour].mean

      blocking = plain_bursts.blocking(expected[i], traffic[hour])
      expect blocking < link.blocking or agrees(link.blocking, blocking)
    }
  }
}

test "small networks match the plain version" (seed: u64, links: u8, hours: u8) {
  expect_plain_plan(samples.generated(seed, 1 + links % 12, 1 + hours % 5))
}

test "a national network's day matches the plain version" {
  expect_plain_plan(samples.national(1, 24, 400.0))
}

test "a link that takes no overflow has the equipment that it has without bursts" (seed: u64) {
  network = samples.generated(seed, 10, 2)
  (links, plan) = (planned(network), without_bursts(network))
  for i, sized in links {
    feeders = List.filled_by(links.size, at => at).filter(at => network.links[at].overflow == i)
    if feeders.all(feeder => links[feeder].equipment.circuits == 0) {
      expect sized.equipment == plan.links[network.tiers.places[i]].equipment
    }
  }
}
