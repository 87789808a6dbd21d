test "every packed value reads back as the float that its decimal does" {
  for count in 0..=65_535 {
    erlangs = F64(count) / 100.0
    expect to_erlangs(u16(count)).bits() == erlangs.bits() and to_hundredths(erlangs) == u32(count)
  }
}

test "traffic reads back exactly, whether or not it can be packed" {
  links = [[0.07, 655.35], [1.0, 655.36], [0.0, 3.5], [0.001, 2.0], [5e-324, 1e9]]
  var kept = Traffic.new(2), locations = List<Location>(), erlangs = [0.0; 2]
  for hours in links { locations.push(kept.add(hours)) }
  expect locations.map(at => at.is_packed) == [true, false, true, false, false]
  for link, at in locations {
    kept.copy_to(at, edit erlangs)
    expect erlangs == links[link]
  }
}
