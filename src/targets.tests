test "one hour that misses the target is noticed, wherever it is" {
  (hours, miss) = (each(1, 8, 37), each(0.01 * (1.0 + 1.01e-12), 1.0, F64.nan()))
  passing = List.filled(hours, 0.01 * (1.0 + 0.99e-12))
  expect all_meet(passing, 0.01)
  for hour in 0..hours {
    var shares = copy passing
    shares[hour] = miss
    expect not all_meet(shares, 0.01)
  }
}
