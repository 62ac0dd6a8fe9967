import ./eruption { ticks_per_second }
import ./grid { tile_count }

// Only tile 0 is water.
fn field() -> Land {
  Land.new(List.filled_by(tile_count, tile => if tile == 0 { -1 } else { 0 }))
}

fn Bulldozer.work_for(edit self, edit land: Land, ticks: Int) -> List<Setback> {
  var setbacks = List<Setback>()
  for _ in 0..ticks { @work(edit land, edit setbacks) }
  setbacks
}

test "barriers go up one at a time, in order" {
  var land = field(), bulldozer = Bulldozer.new()
  for tile in [9, 5] { bulldozer.order(land, tile) }
  _ = bulldozer.work_for(edit land, ticks_per_lift - 1)
  expect land == field()
  _ = bulldozer.work_for(edit land, 1)
  expect land.cells[9].earth == 3000 and land.cells[5].earth == 0
  _ = bulldozer.work_for(edit land, ticks_per_lift)
  expect land.cells[5].earth == 3000 and bulldozer.sites.is_empty()
}

test "a barrier takes three lifts at most, whether they're built or only ordered" {
  var land = field(), bulldozer = Bulldozer.new()
  for _ in 0..3 { bulldozer.order(land, 5) }
  _ = bulldozer.work_for(edit land, each(0..=3) * ticks_per_lift)
  expect bulldozer.order(land, 5) fails :high_enough
}

test "it won't work in water or on lava" {
  var land = field(), bulldozer = Bulldozer.new()
  land.erupt(5, 1)
  expect bulldozer.order(land, 0) fails :in_water
  expect bulldozer.order(land, 5) fails :on_lava
  expect bulldozer.sites.is_empty()
}

test "a site that lava reaches is given up, and the work on it doesn't carry over" {
  var land = field(), bulldozer = Bulldozer.new()
  for tile in [5, 6] { bulldozer.order(land, tile) }
  _ = bulldozer.work_for(edit land, ticks_per_lift - 1)
  land.erupt(5, 1)
  expect bulldozer.work_for(edit land, ticks_per_lift - 1) == [:site_overrun]
  expect bulldozer.sites == [6] and land.cells.all(cell => cell.earth == 0)
}

test "a barrier that lava has buried can be built on again" {
  var land = field(), bulldozer = Bulldozer.new()
  land.pile_earth(5, max_barrier)
  land.erupt(5, 4000)
  while land.has_molten_lava() { land.cool(List.filled(tile_count, u8(0))) }
  bulldozer.order(land, 5)
  _ = bulldozer.work_for(edit land, ticks_per_lift)
  expect land.cells[5].barrier == 3000 and land.cells[5].floor() == 16_000
}

test "an order takes 6 seconds, and canceling a later one doesn't set it back" {
  var land = field(), bulldozer = Bulldozer.new()
  for tile in [5, 6] { bulldozer.order(land, tile) }
  _ = bulldozer.work_for(edit land, 6 * ticks_per_second - 1)
  bulldozer.cancel(6)
  expect land == field()
  _ = bulldozer.work_for(edit land, 1)
  expect land.cells[5].earth == 3000 and bulldozer.sites.is_empty()
}

test "it can build on new land that lava has made in the sea" {
  var land = field(), bulldozer = Bulldozer.new()
  land.erupt(0, 1)
  while land.has_molten_lava() { land.cool(List.filled(tile_count, u8(0))) }
  bulldozer.order(land, 0)
  expect bulldozer.sites == [0]
}
