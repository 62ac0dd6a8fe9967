import ./eruption { ticks_per_second }
import ./grid { tile_at }

// Flat land, with the sea along the top row.
fn shore() -> Land {
  Land.new(List.filled_by(tile_count, tile => if row_of(tile) == 0 { -1000 } else { 0 }))
}

fn Hoses.work_for(edit self, land: Land, ticks: Int) -> List<Setback> {
  var setbacks = List<Setback>()
  for _ in 0..ticks { _ = @work(land, edit setbacks) }
  setbacks
}

fn Hoses.take_up_at(edit self, tile: Tile) {
  @take_up(@index_at(tile) else panic("there's no hose on tile {tile}"))
}

// A hose from the sea down to column 5 of row 4, which is already spraying.
fn one_jet() -> Hoses {
  var hoses = Hoses.new()
  hoses.lay(shore(), tile_at(5, 4))
  hoses.switch_pump(tile_at(5, 4))
  _ = hoses.work_for(shore(), 4 * ticks_per_length)
  hoses
}

test "a hose runs from the nearest water, and sprays once it's laid and has a pump" {
  var hoses = Hoses.new()
  hoses.lay(shore(), tile_at(5, 2))
  expect hoses.lines[0].path == [5, 45, 85] and hoses.free_length() == hose_stock - 2
  hoses.switch_pump(45)
  _ = hoses.work_for(shore(), 2 * ticks_per_length - 1)
  expect hoses.spray().sum() == 0
  _ = hoses.work_for(shore(), 1)
  expect hoses.spray().sum() == 21
  expect hoses.spray()[tile_at(7, 3)] == 1 and hoses.spray()[tile_at(7, 4)] == 0
  hoses.switch_pump(85)
  expect hoses.spray().sum() == 0 and hoses.free_pumps() == 3
}

test "a hose draws from a pool that's cut off from the sea" {
  pool = tile_at(20, 10)
  land = Land.new(List.filled_by(tile_count, tile => if tile == pool { -1000 } else { 0 }))
  var hoses = Hoses.new()
  hoses.lay(land, pool + 1)
  hoses.switch_pump(pool + 1)
  expect hoses.work_for(land, 100).is_empty() and hoses.spray().sum() == 21
}

test "a hose goes around lava, if it can" {
  var land = shore(), hoses = Hoses.new()
  for tile in [45, 44] { land.erupt(tile, 1) }
  hoses.lay(land, 85)
  expect hoses.lines[0].path == [6, 46, 86, 85]

  for tile in [360, 401, 440] { land.erupt(tile, 1) }
  expect hoses.lay(land, 400) fails :no_way_to_shore
  expect hoses.lay(land, 45) fails :on_lava
  expect hoses.lay(land, 5) fails :in_water
  expect hoses.lay(land, 85) fails :has_nozzle
}

test "the stock of hose runs out, until some is taken up" {
  var hoses = Hoses.new()
  for column in [1, 2] { hoses.lay(shore(), tile_at(column, hose_stock / 2)) }
  expect hoses.lay(shore(), 45) fails :out_of_hose
  hoses.take_up_at(41)
  hoses.lay(shore(), 45)
  expect hoses.lines.map(hose => hose.path[0]) == [2, 5]
}

test "a fourth hose has to wait for a pump to be freed, and jets add up" {
  var hoses = Hoses.new()
  for tile in 41..=44 { hoses.lay(shore(), tile) }
  for tile in 41..=43 { hoses.switch_pump(tile) }
  expect hoses.switch_pump(44) fails :out_of_pumps
  expect hoses.switch_pump(400) fails :no_hose
  for tile in [41, 44] { hoses.switch_pump(tile) }
  _ = hoses.work_for(shore(), 4 * ticks_per_length)
  expect hoses.spray()[40..=47] == [1, 2, 3, 3, 3, 2, 1, 0]
}

test "an order goes to the hose that ends on the tile" {
  var hoses = one_jet()
  hoses.lay(shore(), tile_at(5, 2))
  hoses.take_up_at(tile_at(5, 2))
  expect hoses.lines == one_jet().lines
}

test "where two hoses pass, an order goes to the one that has a pump" {
  var hoses = Hoses.new()
  for row in [3, 4] { hoses.lay(shore(), tile_at(5, row)) }
  (pumped, idle) = each((3, 4), (4, 3))
  hoses.switch_pump(tile_at(5, pumped))
  hoses.take_up_at(tile_at(5, 1))
  expect hoses.lines.map(hose => hose.nozzle()) == [tile_at(5, idle)]
}

test "one crew lays the hoses in turn, at two tiles a second" {
  var hoses = Hoses.new()
  for column in [5, 9] { hoses.lay(shore(), tile_at(column, 4)) }
  for lengths in [[2, 0], [4, 0], [4, 2], [4, 4]] {
    _ = hoses.work_for(shore(), ticks_per_second)
    expect hoses.lines.map(hose => hose.laid - 1) == lengths
  }
}

test "lava cuts a hose short, and it sprays on from there" {
  var land = shore(), hoses = one_jet()
  land.erupt(tile_at(5, 3), 1)
  expect hoses.work_for(land, 2) == [:hose_burned]
  expect hoses.lines == [Hose { path: [5, 45, 85], laid: 3, has_pump: true }]
}

test "a hose that's cut back to another's nozzle falls back further, or is lost if it can't" {
  other = each(1..=3)
  var land = shore(), hoses = Hoses.new()
  for row in each([other, 5], [5, other]) { hoses.lay(land, tile_at(5, row)) }
  land.erupt(tile_at(5, other + 1), 1)
  _ = hoses.work_for(land, 1)
  expect hoses.lines.map(hose => row_of(hose.nozzle())).sorted()
    == if other == 1 { [1][..] } else { [other - 1, other][..] }
}

test "a hose is lost with its intake or its first length, and its pump is freed" {
  var land = shore(), hoses = one_jet()
  land.erupt(each(5, 45), 1000)
  expect hoses.work_for(land, 2) == [:pump_freed]
  expect hoses.free_pumps() == 3 and hoses.free_length() == hose_stock
}
