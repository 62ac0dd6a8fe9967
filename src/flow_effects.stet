// What a player can count on after any tick of flow. These are worded without the law's formula or
// its list of sides, so a slip that's in both the law and the code would still break one of them.
import ./cell { Cell, Heat, is_piled_up, piled_lava_spills }
import ./flow_law { Lava, after_trading, has_flowed, sent }
import ./grid { Tile, are_adjacent, columns, rows, tile_count }

spec fn top_of(cell: Cell) -> Int { cell.bedrock + cell.earth + cell.rock + cell.lava }

// **Lava only runs downhill.** A tile gains none unless some stands higher next to it. So **high
// ground holds,** whether it's a hill, a barrier or hardened rock.
pub proof fn nothing_runs_uphill(before: [Cell], after: [Cell], tile: Tile) {
  require before.size == tile_count and after.size == tile_count and has_flowed(before, after)
  require every other: Tile {
    if are_adjacent(other, tile) and before[other].lava > 0 {
      top_of(before[other]) <= top_of(before[tile])
    }
  }

  claim after[tile].lava <= before[tile].lava

  prove every other: Tile { sent(before, other, tile).depth == 0 }
}

// **Lava spills over, in any direction.** If it's deep enough for its heat, and stands that far
// above a bare tile next to it, some runs onto that tile.
pub proof fn piled_lava_spills_on_every_side(before: [Cell], after: [Cell], from: Tile, to: Tile) {
  require before.size == tile_count and after.size == tile_count and has_flowed(before, after)
  require are_adjacent(from, to) and before[to].lava == 0

  spec drop = top_of(before[from]) - top_of(before[to])

  require is_piled_up(min(before[from].lava, drop), before[from].heat)

  claim after[to].lava > 0

  piled_lava_spills(before[from], before[to])
}

pub spec data Mirror { swaps_columns: Bool, swaps_rows: Bool }

spec fn Mirror.image_of(self, tile: Tile) -> Tile {
  (column, row) = (tile % columns, tile / columns)
  (if @swaps_rows { rows - 1 - row } else { row }) * columns
    + if @swaps_columns { columns - 1 - column } else { column }
}

// **No direction is favored.** In a mirror image of the land, the lava does the mirror image of
// what it did, in both depth and heat.
pub proof fn mirror_images_flow_alike(
  before: [Cell],
  after: [Cell],
  image_before: [Cell],
  image_after: [Cell],
  mirror: Mirror,
  tile: Tile,
) {
  require before.size == tile_count and after.size == tile_count and has_flowed(before, after)
  require image_before.size == tile_count and image_after.size == tile_count
  require has_flowed(image_before, image_after)
  require every other: Tile { image_before[mirror.image_of(other)] == before[other] }
  claim image_after[mirror.image_of(tile)] == after[tile]

  side_trades_alike(before, image_before, mirror, tile, 0, -1)
  side_trades_alike(before, image_before, mirror, tile, -1, 0)
  side_trades_alike(before, image_before, mirror, tile, 1, 0)
  side_trades_alike(before, image_before, mirror, tile, 0, 1)
}

// What crosses the side of a tile that faces this way also crosses that side's image.
proof fn side_trades_alike(
  cells: [Cell],
  image: [Cell],
  mirror: Mirror,
  tile: Tile,
  across: Int,
  down: Int,
) {
  require cells.size == tile_count and image.size == tile_count and across.abs() + down.abs() == 1
  require every other: Tile { image[mirror.image_of(other)] == cells[other] }

  spec side = tile + across + down * columns
  spec twin = mirror.image_of(tile)
  spec twin_side = twin
    + (if mirror.swaps_columns { -across } else { across })
    + (if mirror.swaps_rows { -down } else { down }) * columns
  claim sent(image, twin, twin_side) == sent(cells, tile, side)
  claim sent(image, twin_side, twin) == sent(cells, side, tile)

  if 0 <= tile % columns + across < columns and 0 <= tile / columns + down < rows {
    prove 0 <= side < tile_count and are_adjacent(tile, side)
    prove mirror.image_of(side) == twin_side and are_adjacent(twin, twin_side)
  }
}

// **Lava carries its heat with it.** What's on a tile afterward is no hotter than the hottest lava
// that was on it or next to it, and no cooler than the coolest.
pub proof fn heat_only_mixes(before: [Cell], after: [Cell], tile: Tile, low: Heat, high: Heat) {
  require before.size == tile_count and after.size == tile_count and has_flowed(before, after)
  require every other: Tile {
    if (other == tile or are_adjacent(other, tile)) and before[other].lava > 0 {
      low <= before[other].heat <= high
    }
  }

  claim if after[tile].lava > 0 { low <= after[tile].heat <= high }

  // What stays is within bounds, and so is each of the four inflows. So their sum is too.
  stays_within(before, tile, low, high)
  inflow_is_within(before, tile - columns, tile, low, high)
  inflow_is_within(before, tile - 1, tile, low, high)
  inflow_is_within(before, tile + 1, tile, low, high)
  inflow_is_within(before, tile + columns, tile, low, high)
  prove is_within(after_trading(before, tile), low, high)
}

spec fn is_within(lava: Lava, low: Int, high: Int) -> Bool {
  lava.depth >= 0 and low * lava.depth <= lava.warmth <= high * lava.depth
}

proof fn inflow_is_within(cells: [Cell], from: Int, to: Tile, low: Heat, high: Heat) {
  require cells.size == tile_count
  require if 0 <= from < tile_count and are_adjacent(from, to) and cells[from].lava > 0 {
    low <= cells[from].heat <= high
  }

  claim is_within(sent(cells, from, to), low, high)
}

proof fn stays_within(cells: [Cell], tile: Tile, low: Heat, high: Heat) {
  require cells.size == tile_count
  require if cells[tile].lava > 0 { low <= cells[tile].heat <= high }

  spec (north, south) = (sent(cells, tile, tile - columns), sent(cells, tile, tile + columns))
  spec (west, east) = (sent(cells, tile, tile - 1), sent(cells, tile, tile + 1))
  spec left = Lava {
    depth: cells[tile].lava - north.depth - west.depth - east.depth - south.depth,
    warmth: cells[tile].lava * cells[tile].heat
      - north.warmth
      - west.warmth
      - east.warmth
      - south.warmth,
  }

  claim is_within(left, low, high)

  prove left.depth >= 0 and left.warmth == left.depth * cells[tile].heat
}
