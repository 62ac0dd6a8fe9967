// What a tick of the law of flow does to the whole map. None of this is built into the program.
// `Land.flow` and `Game.advance` claim `has_flowed`, and flow_effects.stet says what that implies.
import ./cell { Cell, law_of_flow }
import ./grid { Tile, are_adjacent, columns, tile_count }

// Every tile has traded lava with each tile that shares a side with it, and nothing else has
// changed. What a tile keeps and what it gains take their average heat, by depth.
pub spec fn has_flowed(before: [Cell], after: [Cell]) -> Bool {
  has_same_ground(before, after) and every tile: Tile {
    lava = after_trading(before, tile)
    after[tile].lava == lava.depth
      and after[tile].heat
        == if lava.depth > 0 { lava.warmth / lava.depth } else { before[tile].heat }
  }
}

pub spec fn has_same_ground(before: [Cell], after: [Cell]) -> Bool {
  every tile: Tile {
    after[tile] == Cell { ..before[tile], lava: after[tile].lava, heat: after[tile].heat }
  }
}

// Warmth is depth times heat, so it adds up when lava runs together.
pub spec data Lava { depth: Int, warmth: Int }

pub spec fn lava_on(cell: Cell) -> Lava { Lava { depth: cell.lava, warmth: cell.lava * cell.heat } }

spec fn no_lava() -> Lava { Lava { depth: 0, warmth: 0 } }

spec fn Lava.traded(self, gained: Lava, lost: Lava) -> Lava {
  Lava { depth: @depth + gained.depth - lost.depth, warmth: @warmth + gained.warmth - lost.warmth }
}

// The lava that runs from one position to another. Either may be off the map.
pub spec fn sent(cells: [Cell], from: Int, to: Int) -> Lava {
  opaque
  if cells.size == tile_count
      and 0 <= from < tile_count
      and 0 <= to < tile_count
      and are_adjacent(from, to) {
    depth = law_of_flow(cells[from], cells[to])
    Lava { depth, warmth: depth * cells[from].heat }
  } else {
    no_lava()
  }
}

// The lava on a tile once it has traded with the north, the west, the east and the south.
pub spec fn after_trading(cells: [Cell], tile: Tile) -> Lava {
  opaque
  lava_on(cells[tile])
    .traded(sent(cells, tile - columns, tile), sent(cells, tile, tile - columns))
    .traded(sent(cells, tile - 1, tile), sent(cells, tile, tile - 1))
    .traded(sent(cells, tile + 1, tile), sent(cells, tile, tile + 1))
    .traded(sent(cells, tile + columns, tile), sent(cells, tile, tile + columns))
}

// The rest of this file is for the loops of `Land.flow`. The tiles before `turn` have sent all that
// they will, and that one has sent to those in `served`.

spec fn sent_so_far(cells: [Cell], from: Int, to: Int, turn: Int, served: [Tile]) -> Lava {
  is_done = from < turn or (from == turn and 0 <= to < tile_count and served.has(to))
  if is_done { sent(cells, from, to) } else { no_lava() }
}

spec fn Lava.traded_so_far(
  self,
  cells: [Cell],
  tile: Tile,
  side: Int,
  turn: Int,
  served: [Tile],
) -> Lava {
  @traded(
    sent_so_far(cells, side, tile, turn, served),
    sent_so_far(cells, tile, side, turn, served),
  )
}

pub spec fn so_far(cells: [Cell], tile: Tile, turn: Int, served: [Tile]) -> Lava {
  opaque
  lava_on(cells[tile])
    .traded_so_far(cells, tile, tile - columns, turn, served)
    .traded_so_far(cells, tile, tile - 1, turn, served)
    .traded_so_far(cells, tile, tile + 1, turn, served)
    .traded_so_far(cells, tile, tile + columns, turn, served)
}

pub proof fn first_and_last_turns(cells: [Cell]) {
  require cells.size == tile_count
  claim every tile: Tile { so_far(cells, tile, 0, []) == lava_on(cells[tile]) }
  claim every tile: Tile {
    so_far(cells, tile, tile_count, []) == after_trading(cells, tile)
  }
}

pub proof fn dry_turn_is_idle(cells: [Cell], from: Tile) {
  require cells.size == tile_count and cells[from].lava == 0
  claim every tile: Tile {
    so_far(cells, tile, from + 1, []) == so_far(cells, tile, from, [])
  }
}

pub proof fn one_more_neighbor(cells: [Cell], from: Tile, around: [Tile], at: Int) {
  require cells.size == tile_count and 0 <= at < around.size
  require are_adjacent(from, around[at]) and not around[..at].has(around[at])
  claim every tile: Tile {
    moved = sent(cells, from, around[at])
    so_far(cells, tile, from, around[..at + 1]) == so_far(cells, tile, from, around[..at]).traded(
      if tile == around[at] { moved } else { no_lava() },
      if tile == from { moved } else { no_lava() },
    )
  }
}

pub proof fn turn_is_over(cells: [Cell], from: Tile, around: [Tile]) {
  require cells.size == tile_count
  require every other: Tile { around.has(other) == are_adjacent(from, other) }
  claim every tile: Tile {
    so_far(cells, tile, from, around) == so_far(cells, tile, from + 1, [])
  }
}
