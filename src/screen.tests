import ./exhaustive
import ./plan { dimension }
import ./samples

fn expect_within_bounds(row: Bounds, k: Size, surge: F64) {
  most = F64(row.most[k]) * F64(-row.levels_over[k]).exp2()
  expect surge <= most or (row.most[k] > 0.0 and surge < F64(underflow_level).exp2())
  expect F64(row.least[k]) <= max(surge, 0.0)
}

// Returns how many hours were picked for all the outages.
fn expect_safe_picks(network: Network, precision: Precision) -> Int {
  expect_safe_picks_in(network, dimension(network), exhaustive.dimension(network), precision)
}

fn expect_safe_picks_in(
  network: Network,
  plan: Plan,
  usual: exhaustive.Settled,
  precision: Precision,
) -> Int {
  hours = network.hours.size
  var screen = Screen.new(hours), picked = 0
  for link, hops in network.hops_to_final {
    if hops == 0 { continue }
    var loads = copy usual.loads[link]
    loads.grow_to(padded(hours), 0.0)
    bound = screen.pick(network, plan, link, loads, precision)
    picked += screen.picks.size

    loss = exhaustive.lose(network, usual, link)
    for hour, lost in loss.extra {
      expect_within_bounds(screen.rows[hour / lanes], hour % lanes, lost)
    }

    var left_out = copy loss.extra
    for pick in screen.picks {
      if pick.hops == hops { left_out[pick.hour] = 0.0 }
    }

    expect left_out.sum() <= bound
    expect bound == 0.0 or precision is not :exact
    for overload in loss.overloads {
      needed = hops - network.hops_to_final[overload.link]
      expect screen.picks.any(pick => pick.hour == overload.hour and pick.hops >= needed)
    }
  }

  picked
}

test "the hours left out lose no more than the bound, and none is a link's worst" (
  seed: u64,
  size: u8,
  precision: Precision,
) {
  _ = expect_safe_picks(samples.generated(seed, 12, 1 + size % 40), precision)
  _ = expect_safe_picks(samples.national(seed, 20, 2.0 * F64(size)), precision)
}

test "the picks are safe on links of up to a billion erlangs" (seed: u64, precision: Precision) {
  network = samples.heavy(seed)
  usual = exhaustive.dimension(network)
  _ = expect_safe_picks_in(network, usual.as_plan(network), usual, precision)
}

test "few of a week's hours are picked" {
  network = samples.national(2, 168, 3000.0)
  expect expect_safe_picks(network, :rough) < 20 * network.links.size
}

test "a power of two and a logarithm that come from bits are never too low" {
  for step in 0..=60 * 256 {
    level = F32(-step) / 256.0
    power = F64(level).exp2()
    expect power <= F64(power_above(level)) < 1.07 * power
    for x in [F32(power), F32(1.0 / power)] {
      expect F64(x).log2() <= F64(level_above(x)) < F64(x).log2() + 0.1
    }
  }
}

test "the first terms of the decay are below the whole, but for rounding" {
  for step in 1..1024 {
    d = F64(step) / 1024.0
    expect F64(decay(F32(d))) <= (-d - (1.0 - d).ln()) * (1.0 + 2e-7)
  }
}
