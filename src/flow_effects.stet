// What a player can count on after any tick of flow. These are worded without the law's formula or
// its list of sides, so a slip that's in both the law and the code would still break one of them.
import ./cell { Cell, Heat, law_of_flow, max_heat }
import ./flow_law { Lava, after_turn, after_turns, has_flowed, lava_on, mixed, sent }
import ./grid { Tile, are_adjacent, columns, rows, tile_count }

spec fn top_of(cell: Cell) -> Int { cell.bedrock + cell.earth + cell.rock + cell.lava }

// **Lava only runs downhill.** A tile gains none unless some stands higher next to it.
pub proof fn nothing_runs_uphill(before: [Cell], after: [Cell], tile: Tile) {
  require before.size == tile_count and after.size == tile_count and has_flowed(before, after)
  require every other: Tile {
    if are_adjacent(other, tile) and before[other].lava > 0 {
      top_of(before[other]) <= top_of(before[tile])
    }
  }

  claim after[tile].lava <= before[tile].lava

  prove every other: Tile { sent(before, other, tile) == 0 }
}

// **Lava spills over, in any direction.** If it's fresh and a meter and a half deep, and stands
// that far above a bare tile next to it, some runs onto that tile.
pub proof fn fresh_lava_spills_on_every_side(before: [Cell], after: [Cell], from: Tile, to: Tile) {
  require before.size == tile_count and after.size == tile_count and has_flowed(before, after)
  require are_adjacent(from, to) and before[to].lava == 0
  require before[from].heat == max_heat and before[from].lava >= 1500
  require top_of(before[from]) >= top_of(before[to]) + 1500
  claim after[to].lava > 0

  drop = top_of(before[from]) - top_of(before[to])
  product_grows(1500, 1500, min(before[from].lava, drop), drop)
  prove law_of_flow(before[from], before[to]) > 0
  prove sent(before, from, to) > 0
  prove from == to - columns or from == to - 1 or from == to + 1 or from == to + columns
  prove every other: Int { sent(before, to, other) == 0 }
}

pub spec data Mirror { swaps_columns: Bool, swaps_rows: Bool }

spec fn Mirror.image_of(self, tile: Tile) -> Tile {
  (column, row) = (tile % columns, tile / columns)
  (if @swaps_rows { rows - 1 - row } else { row }) * columns
    + if @swaps_columns { columns - 1 - column } else { column }
}

// **No direction is favored.** In a mirror image of the land, the lava does the mirror image of
// what it did, in both depth and heat.
pub proof fn mirror_images_flow_alike(
  before: [Cell],
  after: [Cell],
  image_before: [Cell],
  image_after: [Cell],
  mirror: Mirror,
  tile: Tile,
) {
  require before.size == tile_count and after.size == tile_count and has_flowed(before, after)
  require image_before.size == tile_count and image_after.size == tile_count
  require has_flowed(image_before, image_after)
  require every other: Tile { image_before[mirror.image_of(other)] == before[other] }
  claim image_after[mirror.image_of(tile)] == after[tile]
}

// **Lava carries its heat with it.** What's on a tile afterward is no hotter than the hottest lava
// that was on it or next to it, and no cooler than the coolest.
pub proof fn heat_only_mixes(before: [Cell], after: [Cell], tile: Tile, low: Heat, high: Heat) {
  require before.size == tile_count and after.size == tile_count and has_flowed(before, after)
  require every other: Tile {
    if (other == tile or are_adjacent(other, tile)) and before[other].lava > 0 {
      low <= before[other].heat <= high
    }
  }

  claim if after[tile].lava > 0 { low <= after[tile].heat <= high }

  spec start = lava_on(before[tile])
  spec north = after_turn(start, before, tile, tile - columns)
  spec west = after_turn(north, before, tile, tile - 1)
  spec drained = after_turn(west, before, tile, tile)
  spec east = after_turn(drained, before, tile, tile + 1)
  prove every from: Tile {
    if sent(before, from, tile) > 0 { low <= before[from].heat <= high }
  }

  // Each of the four inflows leaves the heat within bounds, and draining doesn't change it.
  inflow_stays_within(start, before, tile, tile - columns, low, high)
  inflow_stays_within(north, before, tile, tile - 1, low, high)
  inflow_stays_within(drained, before, tile, tile + 1, low, high)
  inflow_stays_within(east, before, tile, tile + columns, low, high)
}

spec fn is_within(lava: Lava, low: Int, high: Int) -> Bool {
  lava.depth == 0 or (lava.depth > 0 and low <= lava.heat <= high)
}

proof fn inflow_stays_within(
  lava: Lava,
  cells: [Cell],
  tile: Tile,
  from: Int,
  low: Heat,
  high: Heat,
) {
  require cells.size == tile_count and from != tile and is_within(lava, low, high)
  require every other: Tile {
    if sent(cells, other, tile) > 0 { low <= cells[other].heat <= high }
  }

  claim is_within(after_turn(lava, cells, tile, from), low, high)
  claim after_turn(lava, cells, tile, from).depth >= lava.depth
}
