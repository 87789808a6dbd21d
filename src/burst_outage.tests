import ./outage_checks { expect_losses, expect_overloads }
import ./plain_bursts { agrees }
import ./plan
import ./samples

// The outages, in the network's order.
fn outages_of(network: Network) -> List<Outage> {
  bursts = burst_plan.dimension(network, plan.dimension(network))
  each_link(network, bursts).by_place.sorted_by(outage => outage.lost_link)
}

// What the final links lose in each hour, by the plain version.
fn lost_by_all(network: Network, circuits: [Int]) -> List<F64> {
  var lost = List.filled(network.hours.size, 0.0)
  for i, link in network.links {
    if link.overflow is not none { continue }
    for hour, load in plain_bursts.loads_on(network, circuits, i) {
      lost[hour] += plain_bursts.overflow(circuits[i], load).mean
    }
  }

  lost
}

// The plain version takes each link's circuits away, and works out the whole network again.
fn expect_plain_outages(network: Network) {
  usual = plain_bursts.dimension(network)
  before = lost_by_all(network, usual)
  for lost_link, outage in outages_of(network) {
    var circuits = copy usual
    circuits[lost_link] = 0
    after = lost_by_all(network, circuits)
    lost = List.filled_by(after.size, hour => max(after[hour] - before[hour], 0.0))
    expect outage.lost_link == lost_link
    expect_losses(outage, lost)
    expect_overloads(network, outage, agrees, 1e-9, i => {
      loads = plain_bursts.loads_on(network, circuits, i)
      if plain_bursts.meets(circuits[i], loads, F64(network.links[i].target)) { return none }
      loads.map(load => plain_bursts.blocking(circuits[i], load)).max()
    })
  }
}

test "outages in small networks match the plain version" (seed: u64, links: u8, hours: u8) {
  expect_plain_outages(samples.generated(seed, 1 + links % 10, 1 + hours % 3))
}

test "outages in a national network's day match the plain version" {
  expect_plain_outages(samples.national(1, 24, 400.0))
}

test "an hour that loses less without the link counts as 0, and takes nothing from the others" {
  network = samples.of_rows([
    "big,final,205,1,,183,0", "small,final,2,1,0.2,0.5,0.5", "final,,14,1,0.2,0,12",
  ])

  (before, after) = (lost_by_all(network, [205, 2, 14]), lost_by_all(network, [205, 0, 14]))
  expect after[0] < before[0] and after[1] > before[1]
  expect agrees(outages_of(network)[1].total_lost, after[1] - before[1])
}

test "a trace of overflow is passed on as random, but its bursts count once a surge joins it" {
  // `light` overflows by 0.0008 erlangs.
  expect_plain_outages(samples.of_rows([
    "light,trace,120,1,,81,0",
    "other,trace,30,1,,0.0005,0",
    "trace,final,1,1,,0,0",
    "final,,1,1,,0.002,0",
  ]))
}

test "a link with circuits to spare absorbs the surge" {
  network = samples.of_rows(["a,b,1,1,,1,1", "b,c,120,1,,0,0", "c,,1,1,,5,5"])
  expect outages_of(network)[0] == Outage { lost_link: 0 }
}

test "losses that tie keep the input's order, and name the first of their worst hours" {
  network = samples.of_rows(["a,d,1,1,,4,4", "b,c,1,1,,4,4", "c,,1,1,,9,9", "d,,1,1,,9,9"])
  outages = each_link(network, burst_plan.dimension(network, plan.dimension(network)))
  expect outages.worst_first.map(place => Int(outages.by_place[place].lost_link)) == [2, 3, 0, 1]
  expect outages.by_place.all(outage => outage.worst_hour == 0)
}
