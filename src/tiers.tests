test "final links come first, and each link's feeders are together and in order" {
  tiers = Tiers.new([2, 4, 3, none, none, 2])
  expect tiers.links == [3, 4, 2, 1, 0, 5]
  expect tiers.places == [4, 3, 2, 0, 1, 5]
  expect tiers.starts == [0, 2, 4, 6]
  expect tiers.feeder_starts == [2, 3, 4, 6, 6]
  expect tiers.has_feeders(2) and not tiers.has_feeders(3) and not tiers.has_feeders(4)
}

expect Tiers.new([]).starts == [0]
