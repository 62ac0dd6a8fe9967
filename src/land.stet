// The ground and the lava of the whole map. Nothing outside this module can change either.
import ./cell { Cell, Jets, max_heat, outflow }
import ./flow_law { Lava, has_flowed, has_same_ground, sent, so_far }
import ./grid { Tile, neighbors, tile_count }

pub type Cells = List<Cell> where it.size == tile_count

pub type Land { pub readonly cells: Cells, pub readonly erupted: Int = 0 }
  // **No lava is lost.** All that has erupted is still molten or has become rock.
  claim @cells.sum(cell => cell.lava + cell.rock) == @erupted
  // **Rock stays,** and so does the ground below it.
  claim every method {
    every tile in 0..tile_count { keeps_rock(old @cells[tile], @cells[tile]) }
  }
  // **Barriers stay** until they're leveled.
  claim every method except [level] {
    every tile in 0..tile_count { keeps_ground(old @cells[tile], @cells[tile]) }
  }

// No rock is gone, and neither is any of the earth that it lies on.
pub spec fn keeps_rock(before: Cell, after: Cell) -> Bool {
  after.bedrock == before.bedrock
    and after.earth - after.barrier >= before.earth - before.barrier
    and after.rock >= before.rock
}

spec fn keeps_ground(before: Cell, after: Cell) -> Bool {
  after.bedrock == before.bedrock and after.earth >= before.earth and after.rock >= before.rock
}

// Returns bare land, given the height of each tile.
pub fn Land.new(heights: [Int]) -> Land {
  require heights.size == tile_count

  Land { cells: heights.map(bedrock => Cell { bedrock }) }
}

pub fn Land.has_molten_lava(self) -> Bool { @cells.any(cell => cell.lava > 0) }

// The vent has this much more lava, which came at full heat, and nothing else has changed.
pub spec fn has_erupted(before: [Cell], after: [Cell], vent: Tile, amount: Int) -> Bool {
  has_same_ground(before, after) and every tile: Tile {
    (was, now) = (before[tile], after[tile])
    if tile == vent and amount > 0 {
      now.lava == was.lava + amount
        and now.heat == (was.heat * was.lava + max_heat * amount) / (was.lava + amount)
    } else {
      now == was
    }
  }
}

pub fn Land.erupt(edit self, vent: Tile, amount: Size) {
  claim @erupted == old @erupted + amount
  claim has_erupted(old @cells, @cells, vent, amount)

  @cells[vent].add_lava(amount, max_heat)
  @erupted += amount
}

pub fn Land.pile_earth(edit self, tile: Tile, height: Size) {
  @cells[tile].earth += height
  @cells[tile].barrier += height
}

// Takes away the barrier that stands on this tile. Earth that lava has hardened over stays, or the
// rock on it would sink.
pub fn Land.level(edit self, tile: Tile) {
  edit cell = @cells[tile]
  cell.earth -= cell.barrier
  cell.barrier = 0
}

// Lets the lava run for a tick. Every flow is worked out from how things stood at the start of the
// tick, so the order of the tiles gives no direction a head start.
pub fn Land.flow(edit self) {
  claim @erupted == old @erupted

  // **The law of flow is applied to every tile,** on all four sides. flow_effects.stet says what
  // follows from that.
  claim has_flowed(old @cells, @cells)

  // Heat is carried as warmth, which is depth times heat, and averaged only once all has moved.
  before = copy @cells
  var warmth = before.map(cell => cell.lava * cell.heat)
  proof flow_law.first_and_last_turns(before)
  for from in 0..tile_count {
    invariant has_moved(before, @cells, warmth, from, [])

    if before[from].lava == 0 {
      proof flow_law.dry_turn_is_idle(before, from)
      continue
    }

    around = neighbors(from)
    for at, to in around {
      invariant has_moved(before, @cells, warmth, from, around[..at])

      proof flow_law.one_more_neighbor(before, from, around, at)
      amount = outflow(before[from], before[to])
      carried = amount * before[from].heat
      prove sent(before, from, to) == Lava { depth: amount, warmth: carried }
      @cells[from].lava -= amount
      @cells[to].lava += amount
      warmth[from] -= carried
      warmth[to] += carried
    }

    proof flow_law.turn_is_over(before, from, around)
  }

  for tile, edit cell in @cells {
    if cell.lava > 0 { cell.heat = warmth[tile] / cell.lava }
  }
}

// Each tile has the depth and the warmth that it should at this point of the flow, and its old
// heat.
spec fn has_moved(before: [Cell], cells: [Cell], warmth: [Int], turn: Int, served: [Tile]) -> Bool {
  warmth.size == tile_count and every tile: Tile {
    cells[tile] == Cell { ..before[tile], lava: cells[tile].lava }
      and Lava { depth: cells[tile].lava, warmth: warmth[tile] }
        == so_far(before, tile, turn, served)
  }
}

spec fn is_no_less_solid(before: Cell, after: Cell) -> Bool {
  after.bedrock == before.bedrock
    and after.earth == before.earth
    and after.rock + after.lava == before.rock + before.lava
    and after.lava <= before.lava
}

// Lets the lava cool for a tick, given how many hoses are spraying each tile.
pub fn Land.cool(edit self, spray: [Jets]) {
  require spray.size == tile_count
  claim @erupted == old @erupted

  // **The law of cooling is applied to every tile.**
  claim every tile: Tile { @cells[tile] == (old @cells[tile]).cooled(spray[tile]) }

  // It moves no surface and melts nothing, so a hose that was sound still is.
  claim every tile: Tile { is_no_less_solid(old @cells[tile], @cells[tile]) }

  for tile in 0..tile_count { @cells[tile] = @cells[tile].cooled(spray[tile]) }
}
