import runtime
import sim
import tasks
import ./plain
import ./plan { dimension }
import ./samples

test "a link that's a circuit short stops the run" {
  network = samples.of_rows(["a,,1,1,,3,4", "b,,1,1,0.001,20,100", "c,,1,1,0.1,7,2"])
  short = each(0..3)
  sim.allow_panics(1)
  expect tasks.isolated(() => {
    var sizer = Sizer.new(6), sized = List.filled(3, SizedLink {}), overflow = Feeding.new(0)
    sizer.load(network, [], 0, 3)
    sizer.buy(network, network.tiers.links, edit sized)
    sized[short].equipment = equipment.buy(sized[short].equipment.circuits - 1, 1, 1)
    sizer.pass_overflow(network, network.tiers.links, edit sized, edit overflow)
  }) fails tasks.StopReport { .. }

  expect runtime.last_stop()?.message == "a link misses its target"
}

// Returns the blocking that sizing works out for each link and hour, or none if it skips the hour.
// It takes each overflow link's load to be at least `floor`, so with a floor of 0 it skips none.
fn hourly_blocking(network: Network, floor: F64) -> List<List<F64?>> {
  (plan, count, hour_count) = (dimension(network), network.links.size, network.hours.size)
  var sizer = Sizer.new(count * hour_count)
  sizer.load(network, plan.settled_loads, 0, count)
  spans =
    sizer.find_blocking(plan.links, List.filled(count, Route { position: none, floor }), hour_count)

  var shares = List.filled(count, List<F64?>.filled(hour_count, none))
  for place, span in spans {
    for at in span.start..span.end {
      shares[network.tiers.links[place]][sizer.hours[at]] = sizer.shares[at]
    }
  }

  shares
}

fn expect_plain_blocking(network: Network) {
  expected = plain.dimension(network)
  (every_hour, busy_hours) = (hourly_blocking(network, 0.0), hourly_blocking(network, 1.0))
  for i, loads in expected.loads {
    for hour, load in loads {
      blocking = plain.blocking(expected.circuits[i], load)
      expect every_hour[i][hour] is some(share) and plain.agrees(share, blocking)
      if busy_hours[i][hour] is some(share) {
        expect plain.agrees(share, blocking)
      } else {
        expect 1.0 + load * blocking == 1.0
      }
    }
  }
}

test "each hour's blocking matches the plain version" (seed: u64, links: u8, hours: u8) {
  expect_plain_blocking(samples.generated(seed, 1 + links % 12, 1 + hours % 5))
}

test "each hour's blocking matches the plain version across many blocks of lanes" {
  expect_plain_blocking(samples.generated(1, 300, 7))
}
