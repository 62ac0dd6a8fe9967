fn coast_for(seed: u32) -> Coast {
  var rng = random.new(seed)
  Coast.new(edit rng)
}

test "the docks are in the water, and every home and vent has dry land to itself" (seed: u32) {
  coast = coast_for(seed)
  expect coast.docks.size == 3 and coast.docks.all(dock => coast.heights[dock] < 0)
  expect coast.homes.size == home_count
  expect Set.of(coast.homes + coast.vents).size == home_count + vent_count
  expect (coast.homes + coast.vents).all(tile => coast.heights[tile] > 0)
}

test "a seed always gives the same coast, and another seed a different one" {
  expect coast_for(7) == coast_for(7)
  expect coast_for(7).heights != coast_for(8).heights
}

test "some harbors open to the east, and some to the west" {
  expect 5
    <= List
      .filled_by(20, seed => coast_for(u32(seed)))
      .count(coast => column_of(coast.docks[0]) < 20)
    <= 15
}
