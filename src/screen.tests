import ./exhaustive
import ./plan { dimension }
import ./samples

// Returns how many hours were picked for all the outages.
fn expect_safe_picks(network: Network, precision: Precision) -> Int {
  (plan, usual, hours) = (dimension(network), exhaustive.dimension(network), network.hours.size)
  var screen = Screen.new(hours), picked = 0
  for link, hops in network.hops_to_final {
    if hops == 0 { continue }
    var loads = copy usual.loads[link]
    loads.grow_to(padded(hours), 0.0)
    bound = screen.pick(network, plan, link, loads, precision)
    picked += screen.picks.size

    loss = exhaustive.lose(network, usual, link)
    var left_out = copy loss.extra
    for pick in screen.picks {
      if pick.hops == hops { left_out[pick.hour] = 0.0 }
    }

    expect left_out.sum() <= bound
    expect bound == 0.0 or precision is not :exact
    for overload in loss.overloads {
      needed = hops - network.hops_to_final[overload.link]
      expect screen.picks.any(pick => pick.hour == overload.hour and pick.hops >= needed)
    }
  }

  picked
}

test "the hours left out lose no more than the bound, and none is a link's worst" (
  seed: u64,
  size: u8,
  precision: Precision,
) {
  _ = expect_safe_picks(samples.generated(seed, 12, 1 + size % 40), precision)
  _ = expect_safe_picks(samples.national(seed, 20, 2.0 * F64(size)), precision)
}

test "few of a week's hours are picked" {
  network = samples.national(2, 168, 3000.0)
  expect expect_safe_picks(network, :rough) < 20 * network.links.size
}
