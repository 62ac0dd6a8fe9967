import random
import ./coast { Coast }
import ./grid { columns, tile_at, tile_count }
import ./test_helpers/terrain { harden }

const docks = [tile_at(2, 1), tile_at(2, 3)]

// Draws the top left of a map, with `~` for water. The rest is land.
fn land_from(sketch: [Str]) -> Land {
  var heights = List.filled(tile_count, 1000)
  for row, line in sketch {
    for column, byte in line.bytes {
      if byte == '~' { heights[tile_at(column, row)] = -1000 }
    }
  }

  Land.new(heights)
}

test "one winding thread of water from any dock is enough" {
  land = land_from(["#####~", "##~#~~", "####~#", "##~~~#"])
  expect passage(land, docks) == :open([122, 123, 124, 84, 44, 45, 5])
}

test "a boat can't squeeze between two corners" {
  expect passage(land_from(["###~", "##~#"]), docks) == :sealed
}

test "a buried dock is no use" {
  expect passage(land_from(["~~~~", "~~#~"]), docks) == :sealed
}

test "lava blocks the channel once it breaks the surface, and seals it once it hardens" {
  var land = land_from(["####", "~~~#"])
  land.erupt(tile_at(1, 1), 999)
  expect passage(land, docks) is :open(_)
  land.erupt(tile_at(1, 1), 1)
  expect passage(land, docks) == :blocked
  harden(edit land)
  expect passage(land, docks) == :sealed
}

test "every harbor starts open, and its only way out is past the cliffs" (seed: u32) {
  var rng = random.new(seed)
  coast = Coast.new(edit rng)
  var land = Land.new(coast.heights)
  expect passage(land, coast.docks) is :open(_)

  for row in 10..20 { land.pile_earth(tile_at(columns / 2, row), 20_000) }
  expect passage(land, coast.docks) == :sealed
}
