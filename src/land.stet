// The ground and the lava of the whole map. Nothing outside this module can change either.
import ./cell { Cell, Jets, max_heat, outflow }
import ./grid { Tile, are_adjacent, neighbors, tile_count }

pub type Cells = List<Cell> where it.size == tile_count

pub type Land { pub readonly cells: Cells, pub readonly erupted: Int = 0 }
  // **No lava is lost.** All that has erupted is still molten or has become rock.
  claim @cells.sum(cell => cell.lava + cell.rock) == @erupted
  // **Rock stays,** and so do barriers and the ground below them.
  claim every method {
    every tile in 0..tile_count { keeps_ground(old @cells[tile], @cells[tile]) }
  }

spec fn keeps_ground(before: Cell, after: Cell) -> Bool {
  after.bedrock == before.bedrock and after.earth >= before.earth and after.rock >= before.rock
}

// Returns bare land, given the height of each tile.
pub fn Land.new(heights: [Int]) -> Land {
  require heights.size == tile_count

  Land { cells: heights.map(bedrock => Cell { bedrock }) }
}

pub fn Land.has_molten_lava(self) -> Bool { @cells.any(cell => cell.lava > 0) }

pub fn Land.erupt(edit self, vent: Tile, amount: Size) {
  claim @erupted == old @erupted + amount

  @cells[vent].add_lava(amount, max_heat)
  @erupted += amount
}

pub fn Land.pile_earth(edit self, tile: Tile, height: Size) {
  @cells[tile].earth += height
  @cells[tile].barrier += height
}

// Whether the ground of this tile is at least as high as the top of any lava next to it.
spec fn is_above_the_lava(cells: [Cell], tile: Tile) -> Bool {
  every other: Tile {
    if are_adjacent(other, tile) and cells[other].lava > 0 {
      cells[other].surface() <= cells[tile].floor()
    }
  }
}

// Lets the lava run for a tick. Every flow is worked out from how things stood at the start of the
// tick, so the order of the tiles gives no direction a head start.
pub fn Land.flow(edit self) {
  claim @erupted == old @erupted

  // **High ground holds,** whether it's a hill, a barrier or hardened rock.
  claim every tile: Tile {
    if is_above_the_lava(old @cells, tile) { @cells[tile].lava <= old @cells[tile].lava }
  }

  before = copy @cells
  for from in 0..tile_count {
    if before[from].lava == 0 { continue }
    for to in neighbors(from) {
      amount = outflow(before[from], before[to])
      @cells[from].lava -= amount
      @cells[to].add_lava(amount, before[from].heat)
    }
  }
}

// Lets the lava cool for a tick, given how many hoses are spraying each tile.
pub fn Land.cool(edit self, spray: [Jets]) {
  require spray.size == tile_count
  claim @erupted == old @erupted

  for tile in 0..tile_count { @cells[tile] = @cells[tile].cooled(spray[tile]) }
}
