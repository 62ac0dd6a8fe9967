import random
import ./cell { meter }
import ./grid { column_of, columns, row_of, tile_at }

const vent = tile_at(20, 2)
const no_spray = List.filled(tile_count, Jets(0))

fn shaped(height: fn(Int, Int) -> Int) -> Land {
  Land.new(List.filled_by(tile_count, tile => height(column_of(tile), row_of(tile))))
}

// A hillside that falls toward the bottom of the map.
fn hillside() -> Land { shaped((_, row) => (30 - row) * meter) }

// The same, with a gorge that's one tile wide.
fn gorge() -> Land {
  shaped((column, row) => ((if column == 20 { 30 } else { 90 }) - row) * meter)
}

fn Land.pour(edit self, ticks: Int, amount: Size, spray: [Jets] = no_spray) {
  for _ in 0..ticks {
    @erupt(vent, amount)
    @flow()
    @cool(spray)
  }
}

fn Land.settle(edit self, spray: [Jets] = no_spray) {
  while @has_molten_lava() { @pour(1, 0, spray) }
}

// How much lava, molten or not, is in the tiles that `is_counted` picks by column and row.
fn Land.amount_where(self, is_counted: fn(Int, Int) -> Bool) -> Int {
  var total = 0
  for tile, cell in @cells {
    if is_counted(column_of(tile), row_of(tile)) { total += cell.lava + cell.rock }
  }

  total
}

test "lava follows the slope, whichever way it falls" {
  (across, down) = each((1, 0), (-1, 0), (0, 1))
  var land = shaped((column, row) => (99 - 2 * column * across - 2 * row * down) * meter)
  land.pour(150, 300)
  expect land.amount_where((column, row) => (column - 20) * across + (row - 2) * down > 3) > 0
  expect land.amount_where((column, row) => (column - 20) * across + (row - 2) * down < -1) == 0
}

test "it runs out of a heap alike on all four sides, and not across corners" {
  var land = shaped((_, _) => 0)
  land.erupt(vent, 8 * meter)
  land.flow()
  share = land.cells[vent + 1].lava
  expect share > 0 and land.cells[vent].lava == 8 * meter - 4 * share
  for tile in [vent - columns, vent - 1, vent + 1, vent + columns] {
    expect land.cells[tile] == Cell { bedrock: 0, lava: share, heat: max_heat }
  }
}

test "it doesn't run off one side of the map and onto the other" {
  (source, across) = each((tile_at(39, 5), tile_at(0, 6)), (tile_at(0, 6), tile_at(39, 5)))
  var land = shaped((_, _) => 0)
  land.erupt(source, 8 * meter)
  land.flow()
  expect land.cells[across].lava == 0 and land.cells.count(cell => cell.lava > 0) == 4
}

test "on an even slope, it spreads as much to the left as to the right" {
  var land = hillside()
  land.pour(200, 500)
  left = land.amount_where((column, _) => column < 20)
  right = land.amount_where((column, _) => column > 20)
  expect left > 0 and left == right
}

// A walled square of rough ground in the top left corner, with pools of several ages on it.
// `place` says where each column and row of the square goes.
fn rough_corner(seed: u32, place: fn(Int, Int) -> Tile) -> Land {
  var rng = random.new(seed), heights = List.filled(tile_count, 900 * meter)
  spots = List.filled_by(36, spot => place(spot % 6, spot / 6))
  for spot in spots { heights[spot] = rng.between(-3 * meter, 3 * meter) }

  var land = Land.new(heights)
  for _ in 0..4 {
    for _ in 0..10 { land.erupt(spots[rng.below(36)], rng.below(9 * meter)) }
    for _ in 0..3 { land.cool(List.filled(tile_count, Jets(3))) }
  }

  land
}

test "it runs the same way on any land, however that's turned or flipped" (seed: u32) {
  var land = rough_corner(seed, (column, row) => tile_at(column, row))
  var turned = rough_corner(seed, (column, row) => tile_at(5 - row, column))
  var flipped = rough_corner(seed, (column, row) => tile_at(5 - column, row))
  for _ in 0..3 {
    land.flow()
    turned.flow()
    flipped.flow()
  }

  for spot in 0..36 {
    (column, row) = (spot % 6, spot / 6)
    expect turned.cells[tile_at(5 - row, column)] == land.cells[tile_at(column, row)]
    expect flipped.cells[tile_at(5 - column, row)] == land.cells[tile_at(column, row)]
  }
}

test "it piles up behind a barrier, and spills over only when it's higher" {
  (pond, barrier) = (tile_at(20, 5), tile_at(20, 6))
  var land = gorge()
  land.pile_earth(barrier, 6 * meter)
  while land.cells[pond].surface() <= land.cells[barrier].floor() {
    expect land.amount_where((_, row) => row >= 6) == 0
    land.pour(1, 300)
  }

  land.pour(100, 300)
  expect land.amount_where((_, row) => row > 6) > 0
}

test "it finds a way around a short barrier" {
  var land = hillside()
  for column in 19..=21 { land.pile_earth(tile_at(column, 5), 20 * meter) }
  land.pour(300, 500)
  expect land.amount_where((column, row) => row == 5 and 19 <= column <= 21) == 0
  expect land.amount_where((_, row) => row > 5) > 0
}

test "it doesn't leak through a diagonal barrier" {
  var land = hillside()
  for column in 4..=23 { land.pile_earth(tile_at(column, 23 - column), 30 * meter) }
  for column in 24..columns { land.pile_earth(tile_at(column, 0), 30 * meter) }
  land.pour(200, 500)
  expect land.amount_where((column, row) => column + row >= 23) == 0
}

test "sprayed lava hardens into a ridge, which holds back the next flow" {
  spray = List.filled_by(tile_count, tile => Jets(if row_of(tile) == 6 { 2 } else { 0 }))
  var sprayed = gorge(), left_alone = gorge()
  sprayed.pour(150, 200, spray)
  left_alone.pour(150, 200)
  sprayed.settle(spray)
  left_alone.settle()
  ridge = tile_at(20, 6)
  expect sprayed.cells[ridge].rock > left_alone.cells[ridge].rock + meter

  var bare = gorge()
  already_past = sprayed.amount_where((_, row) => row > 6)
  sprayed.pour(60, 200)
  bare.pour(60, 200)
  expect sprayed.amount_where((_, row) => row > 6) - already_past
    < bare.amount_where((_, row) => row > 6)
}

test "in the end, all that erupted is rock" {
  var land = hillside()
  land.pour(100, 700)
  land.settle()
  expect land.cells.sum(cell => cell.rock) == 70_000
}
