expect hops_to_final([]) == []
expect hops_to_final([2, 2, 3, none, none]) == [2, 2, 1, 0, 0]
expect hops_to_final([0]) fails Loop { links: [0] }

test "a loop is named without the links that only lead into it" {
  expect hops_to_final([none, 2, 3, 4, 2]) fails Loop { links: [2, 3, 4] }
}

test "a long chain is no loop until its end is joined to its start" {
  var routes = List<Size?>.filled_by(20_000, link => if link < 19_999 { link + 1 } else { none })
  expect hops_to_final(routes)[0] == 19_999
  routes[19_999] = 0
  expect hops_to_final(routes) fails Loop { .. }
}

test "every way to route four links is refused just if a call could go on forever" {
  for code in 0..5.pow(4) {
    routes = List<Size?>.filled_by(4, link => {
      onto = code / 5.pow(link) % 5
      if onto < 4 { onto } else { none }
    })

    var calls: List<Size> = [0, 1, 2, 3]
    for _ in 0..4 { calls = calls.filter_map(link => routes[link]) }
    if calls.is_empty() {
      expect hops_to_final(routes) succeeds
    } else {
      expect hops_to_final(routes) fails Loop { .. }
    }
  }
}
