import ./routes

test "final links come first, and each link's feeders are together and in order" {
  tiers = Tiers.new([2, 4, 3, none, none, 2])
  expect tiers.links == [3, 4, 2, 1, 0, 5]
  expect tiers.places == [4, 3, 2, 0, 1, 5]
  expect tiers.starts == [0, 2, 4, 6]
  expect tiers.feeder_starts == [2, 3, 4, 6, 6]
  expect tiers.has_feeders(2) and not tiers.has_feeders(3) and not tiers.has_feeders(4)
}

expect Tiers.new([]).starts == [0]

// The claims only cover calls that return.
test "every way to route five links with no loop gets a tier for each number of hops" {
  for code in 0..6.pow(5) {
    overflows = List<Size?>.filled_by(5, link => {
      onto = code / 6.pow(link) % 6
      if onto < 5 { onto } else { none }
    })

    hops = routes.hops_to_final(overflows) catch _ { continue }
    tiers = Tiers.new(overflows)
    for link, tier in hops {
      expect tiers.starts[tier] <= tiers.places[link] < tiers.starts[tier + 1]
    }
  }
}
