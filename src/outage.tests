import ./exhaustive
import ./input
import ./outage_checks { expect_losses, expect_overloads }
import ./plain
import ./plan { dimension }
import ./samples

fn outages_of(rows: [Str]) -> List<Outage> {
  network = samples.of_rows(rows)
  each_link(network, dimension(network)).by_place.sorted_by(outage => outage.lost_link)
}

test "losing a final link loses all that it carried, and troubles no other link" {
  expect outages_of(["a,,1,1,0.5,1,0"])
    == [Outage { lost_link: 0, total_lost: 0.5, worst_hour_lost: 0.5 }]
}

test "a lost link's traffic goes to its overflow link, which keeps its size" {
  // b's one circuit is offered 1.5 erlangs in place of 1, and loses 0.9 in place of 0.5.
  outage = outages_of(["a,b,1,1,0.5,1,0", "b,,1,1,0.5,0.5,0.25"])[0]
  expect plain.agrees(outage.total_lost, 0.4)
  expect outage.worst_hour == 0 and outage.worst_hour_lost == outage.total_lost
  expect outage.links_over_target == 1
  expect outage.worst_hit is some(hit) and hit == 1 and plain.agrees(outage.worst_blocking, 0.6)
}

test "the worst hit is the first link on the route, of those that tie" {
  // Without a, the one circuit of b and the one of c are each offered an erlang.
  (a, b, c) = ("a,b,1,1,0.5,1,0", "b,c,1,1,0.4,0,0", "c,,1,1,0.45,0.5,0")
  network = samples.of_rows(each([a, b, c], [a, c, b]))
  overloads = exhaustive.lose(network, exhaustive.dimension(network), 0).overloads
  expect overloads.map(overload => overload.blocking) == [0.5, 0.5]

  outage = each_link(network, dimension(network)).by_place[network.tiers.places[0]]
  expect outage.links_over_target == 2 and outage.worst_blocking == 0.5
  expect outage.worst_hit is some(hit) and network.names.get(hit) == "b"
}

test "the worst hour is the first of those that tie" {
  outages = outages_of(["a,b,1,1,0.5,1,1", "b,,1,1,0.5,0.5,0.5"])
  expect outages.all(outage => outage.worst_hour == 0 and outage.worst_hour_lost > 0.0)
}

test "links with the same traffic in different hours tie, and keep the input's order" {
  orders = ["1,4,5", "1,5,4", "4,1,5", "4,5,1", "5,1,4", "5,4,1"]
  rows = List.filled_by(orders.size, i => "{i},,1,1,,{orders[i]}").join("\n")
  network = input.parse("link,overflow,module,price,target,x,y,z\n{rows}", 0.01)
  outages = each_link(network, dimension(network))
  listed = outages.worst_first.map(place => Int(outages.by_place[place].lost_link))
  expect listed == [0, 1, 2, 3, 4, 5]
}

test "a link with circuits to spare absorbs the surge" {
  expect outages_of(["a,b,1,1,,1,1", "b,c,120,1,,0,0", "c,,1,1,,5,5"])[0] == Outage { lost_link: 0 }
}

test "losing an unused link changes nothing" {
  expect outages_of(["a,b,1,1,,0,0", "b,,1,1,,0,0"])
    .all(outage => { outage.total_lost == 0.0 and outage.links_over_target == 0 })
}

test "a surge that's smaller than the recurrence's rounding loses nothing" {
  // On these circuits, a late start leaves the last bit of the heavier load's blocking too high.
  // With the surge, that load shares a block of lanes with lighter ones, and so starts earlier.
  hours = List.filled_by(33, hour => "h{hour}").join(",")
  rows = "a,hub,1,1,{",2e-11".repeat(33)}\nhub,,298400,1,0.05{",300000".repeat(31)}"
  network =
    input.parse("link,overflow,module,price,target,{hours}\n{rows},307222.7941,307222.7941", 0.01)

  expect each_link(network, dimension(network)).by_place[1] == Outage { lost_link: 0 }
}

fn carried_by_all(circuits: [Int], loads: [List<F64>], hour: Size) -> F64 {
  var total = 0.0
  for i, hourly in loads {
    total += hourly[hour] * (1.0 - plain.blocking(circuits[i], hourly[hour]))
  }

  total
}

// Returns what each link's outage loses in each hour. An Outage keeps only their total and the
// worst, so this takes the steps that `follow` does, and notes the surges that leave a final link.
fn hourly_losses(network: Network, precision: Precision) -> List<List<F64>> {
  plan = dimension(network)
  var outages = network.tiers.links.map(link => Outage { lost_link: u32(link) })
  var lost = List.filled(outages.size, List.filled(network.hours.size, 0.0))
  var waves = List<Wave>(), surges = List<Surge>()
  start_waves(network, plan, precision, edit waves, edit surges, edit outages)
  while not waves.is_empty() {
    for wave in waves.filter(wave => network.links[wave.link].overflow is none) {
      for surge in surges[wave.start..wave.end] {
        lost[outages[wave.outage].lost_link][surge.hour] = surge.erlangs
      }
    }

    move_on(network, edit waves, edit surges, edit outages)
    pass_links(network, plan, waves, edit surges, edit outages)
  }

  lost
}

// The plain version takes the link's circuits away, and works out the whole network again. It
// counts what's carried and not what's lost, so they agree only if no traffic vanishes.
fn expect_plain_outage(network: Network, usual: plain.Settled, outage: Outage, hourly: [F64]) {
  var circuits = copy usual.circuits
  circuits[outage.lost_link] = 0
  loads = plain.loads_with(network, circuits)
  lost = List.filled_by(network.hours.size, hour => {
    carried_by_all(usual.circuits, usual.loads, hour) - carried_by_all(circuits, loads, hour)
  })

  for hour, erlangs in lost {
    expect hourly[hour] >= 0.0 and hourly[hour].is_near(erlangs, 1e-9)
  }

  expect outage.total_lost == math.exact_sum(hourly)
    and outage.worst_hour_lost == hourly[outage.worst_hour]
  expect 0.0 <= outage.worst_hour_lost <= outage.total_lost
  expect_losses(outage, lost)
  expect_overloads(network, outage, plain.agrees, 1e-11, i => {
    target = F64(network.links[i].target)
    if loads[i].all(load => plain.meets(circuits[i], load, target)) { return none }
    loads[i].map(load => plain.blocking(circuits[i], load)).max()
  })
}

fn expect_plain_outages(network: Network) {
  outages = each_link(network, dimension(network)).by_place.sorted_by(outage => outage.lost_link)
  expect outages.map(outage => Int(outage.lost_link)) == List.filled_by(network.links.size, i => i)
  usual = plain.dimension(network)
  var exact = outages.map(outage => Outage { lost_link: outage.lost_link })
  follow(network, dimension(network), edit exact, :exact)
  hourly = hourly_losses(network, :exact)
  for at, outage in outages {
    expect_plain_outage(network, usual, exact[at], hourly[at])

    // Screening changes nothing but the total, and that by no more than it says.
    expect outage.total_lost <= exact[at].total_lost <= outage.most_lost()
    expect Outage { ..outage, total_lost: exact[at].total_lost, shortfall: 0.0 } == exact[at]
  }
}

test "outages in small networks match the plain version" (seed: u64, links: u8, hours: u8) {
  expect_plain_outages(samples.generated(seed, 1 + links % 10, 1 + hours % 3))
}

test "outages in several batches match the plain version" {
  expect_plain_outages(samples.generated(2, batch_size + 5, 2))
}

test "no traffic vanishes on a route that's too long to screen" {
  chain = List.filled_by(max_screened_hops + 4, i => "{i},{i + 1},1,1,0.5,{10 + i},{20 - i}")
  expect_plain_outages(samples.of_rows([chain.join("\n"), "{chain.size},,1,1,0.5,3,4"]))
}

test "each hour that's followed loses what it does with no shortcuts" (
  seed: u64,
  peak: u8,
  precision: Precision,
) {
  network = samples.national(seed, 20, 2.0 * F64(peak))
  usual = exhaustive.dimension(network)
  for link, hourly in hourly_losses(network, precision) {
    for hour, erlangs in exhaustive.lose(network, usual, link).extra {
      is_left_out = precision is not :exact and hourly[hour] == 0.0
      expect hourly[hour] == erlangs or is_left_out
    }
  }
}

fn losing(total_lost: F64, shortfall: F64) -> Outage {
  Outage { lost_link: 0, total_lost, shortfall, worst_hour_lost: total_lost }
}

test "a total isn't clear if its shortfall is large, or could change how it's rounded" {
  expect losing(1.004, 1e-6).is_clear() and losing(1.005, 0.0).is_clear()
  expect not losing(1.0049999, 1e-6).is_clear()
  expect not losing(0.0, 1e-200).is_clear()
}

test "a shortfall allows for a tiny hour that would tip the total's rounding" {
  (big, half_bit) = (each(0..3), F64.epsilon() / 2.0)
  small = (big + each(1, 2)) % 3
  var outage = Outage { lost_link: 0, shortfall: 1e-25 }, all = [1e-25; 3]
  (all[big], all[small]) = (1.0, half_bit)
  outage.lose([big, small].map(hour => Surge { hour, erlangs: all[hour], hops: 0 }))
  expect outage.total_lost <= math.exact_sum(all) <= outage.most_lost()
}

test "totals that could overtake or be overtaken are close calls, unless all are exact" {
  ranges = [
    (9.0, 9.5),
    (5.0, 5.1),
    (4.8, 4.8),
    (4.5, 5.0),
    (3.0, 3.0),
    (3.0, 3.0),
    (1.0, 2.0),
    (1.0, 1.0),
  ]
  expect close_calls(ranges.map(((least, most)) => Rank { place: 0, least, most }))
    == [(6, 8), (1, 4)]
}
