test "circuits are rounded up to whole modules" {
  (needed, modules) = each((0, 0), (1, 1), (30, 1), (31, 2), (60, 2))
  bought = buy(needed, 30, 99.95)
  expect bought.modules == modules and bought.circuits == 30 * modules
  expect bought.cost.units == 9995 * modules
}

expect buy(2, 1, 50_000_000_000_000_000) fails TooCostly {}
