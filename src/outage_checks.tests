// Compares an outage with what a plain version found, with or without bursts.
import ./network { Network }
import ./outage { Outage }

// `lost` has the extra erlangs that are lost in each hour.
pub fn expect_losses(outage: Outage, lost: [F64]) {
  expect outage.total_lost.is_near(lost.sum(), 1e-9)
  expect outage.worst_hour_lost.is_near(lost[outage.worst_hour], 1e-9)
  expect lost.all(erlangs => erlangs <= outage.worst_hour_lost + 1e-9)
}

// `overload_of` gives a link's most blocking, if it misses its target. The worst hit link may block
// less than another by `slack`, since the two versions round differently.
pub fn expect_overloads(
  network: Network,
  outage: Outage,
  agrees: fn(F64, F64) -> Bool,
  slack: F64,
  overload_of: fn(Size) -> F64?,
) {
  var overloads = Map<Int, F64>()
  for link in 0..network.links.size {
    if link != outage.lost_link and overload_of(link) is some(share) { overloads[link] = share }
  }

  expect outage.links_over_target == overloads.size
  expect (outage.worst_hit is none) == overloads.is_empty()
  if outage.worst_hit is some(hit) {
    expect overloads.get(hit) is some(share) and agrees(outage.worst_blocking, share)
    expect overloads.all((_, share) => share <= outage.worst_blocking + slack)
  }
}
