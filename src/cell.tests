const pool = Cell { bedrock: 10 * meter, lava: 2 * meter, heat: max_heat }

fn ground(meters: Int) -> Cell { Cell { bedrock: meters * meter } }

fn ticks_to_harden(start: Cell, jets: Jets) -> Int {
  var cell = start, ticks = 0
  while cell.lava > 0 {
    cell = cell.cooled(jets)
    ticks += 1
  }

  ticks
}

test "lava runs faster down a steeper slope, and not at all up one" {
  expect outflow(pool, ground(8)) > outflow(pool, ground(10)) > 0
  expect outflow(pool, ground(each(12, 13))) == 0
}

test "a barrier and hardened rock hold lava as a hill does" {
  expect outflow(pool, Cell { ..ground(10), earth: 2 * meter }) == 0
  expect outflow(pool, Cell { ..ground(10), rock: 2 * meter }) == 0
}

test "cooling lava slows, and stalls while it's still molten" {
  warm = Cell { ..pool, heat: max_heat / 2 }
  expect 0 < outflow(warm, ground(9)) < outflow(pool, ground(9))
  expect outflow(Cell { ..pool, heat: max_heat / 10 }, ground(10)) == 0
}

test "mixed lava takes the average heat" {
  var cell = Cell { bedrock: 0, lava: 3000, heat: 2000 }
  cell.add_lava(1000, 10_000)
  expect cell == Cell { bedrock: 0, lava: 4000, heat: 4000 }
}

test "spray, the sea and a thin flow all harden lava sooner" {
  in_air = ticks_to_harden(pool, 0)
  expect ticks_to_harden(pool, 2) < ticks_to_harden(pool, 1) < in_air / 4
  expect ticks_to_harden(Cell { ..pool, bedrock: -5 * meter }, 0) < in_air
  expect ticks_to_harden(Cell { ..pool, lava: meter }, 0) < in_air
}

test "every jet adds to the chill, and the sea stops chilling once rock has filled it" {
  expect ticks_to_harden(pool, 3) < ticks_to_harden(pool, 2)
  on_new_land = Cell { ..pool, bedrock: -5 * meter, rock: 5 * meter }
  expect ticks_to_harden(on_new_land, 0) == ticks_to_harden(pool, 0)
}

test "lava hardens into ground of the same height" {
  expect Cell { ..pool, heat: 1 }.cooled(0) == Cell { bedrock: 10 * meter, rock: 2 * meter }
}

test "water is open until lava reaches its surface" {
  expect Cell { bedrock: -3000, rock: 1000, lava: 1999 }.is_open_water()
  expect not Cell { bedrock: -3000, rock: 1000, lava: 2000 }.is_open_water()
}
