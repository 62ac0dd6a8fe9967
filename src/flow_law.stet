// What a tick of the law of flow does to the whole map. None of this is built into the program.
// `Land.flow` and `Game.advance` claim `has_flowed`, and flow_effects.stet says what that implies.
import ./cell { Cell, law_of_flow }
import ./grid { Tile, are_adjacent, columns, tile_count }

// Every tile has traded lava with each tile that shares a side with it, and nothing else has
// changed.
pub spec fn has_flowed(before: [Cell], after: [Cell]) -> Bool {
  has_same_ground(before, after) and every tile: Tile {
    lava_on(after[tile]) == after_turns(before, tile, tile_count)
  }
}

pub spec fn has_same_ground(before: [Cell], after: [Cell]) -> Bool {
  every tile: Tile {
    after[tile] == Cell { ..before[tile], lava: after[tile].lava, heat: after[tile].heat }
  }
}

pub spec data Lava { depth: Int, heat: Int }

pub spec fn lava_on(cell: Cell) -> Lava { Lava { depth: cell.lava, heat: cell.heat } }

// How much lava runs from a tile to a position, which may be off the map.
pub spec fn sent(cells: [Cell], from: Tile, to: Int) -> Int {
  opaque

  claim if cells.size == tile_count { 0 <= 4 * result <= cells[from].lava }

  if cells.size == tile_count and 0 <= to < tile_count and are_adjacent(from, to) {
    law_of_flow(cells[from], cells[to])
  } else {
    0
  }
}

// Lava that runs together takes the average heat, by depth.
pub spec fn mixed(lava: Lava, amount: Int, heat: Int) -> Lava {
  opaque
  if amount <= 0 or lava.depth < 0 { return lava }
  depth = lava.depth + amount
  Lava { depth, heat: (lava.heat * lava.depth + heat * amount) / depth }
}

// What becomes of the lava on `tile` when `from` has its turn to send.
pub spec fn after_turn(lava: Lava, cells: [Cell], tile: Tile, from: Int) -> Lava {
  opaque
  if from == tile {
    sent_away = sent(cells, tile, tile - columns)
      + sent(cells, tile, tile - 1)
      + sent(cells, tile, tile + 1)
      + sent(cells, tile, tile + columns)
    Lava { ..lava, depth: lava.depth - sent_away }
  } else if 0 <= from < tile_count {
    mixed(lava, sent(cells, from, tile), cells[from].heat)
  } else {
    lava
  }
}

// The lava on a tile once this many tiles have had their turn, in reading order. The order changes
// no depth, but it has a slight effect on how heat is mixed.
pub spec fn after_turns(cells: [Cell], tile: Tile, turns: Int) -> Lava {
  opaque
  var lava = lava_on(cells[tile])
  if tile - columns < turns { lava = after_turn(lava, cells, tile, tile - columns) }
  if tile - 1 < turns { lava = after_turn(lava, cells, tile, tile - 1) }
  if tile < turns { lava = after_turn(lava, cells, tile, tile) }
  if tile + 1 < turns { lava = after_turn(lava, cells, tile, tile + 1) }
  if tile + columns < turns { lava = after_turn(lava, cells, tile, tile + columns) }
  lava
}

// The rest of this file is for the loops of `Land.flow`.

spec fn sent_if_served(cells: [Cell], from: Tile, to: Int, served: [Tile]) -> Int {
  if 0 <= to < tile_count and served.has(to) { sent(cells, from, to) } else { 0 }
}

// The lava on a tile in the middle of the turn of `from`, which has sent to those in `served`.
pub spec fn in_turn(cells: [Cell], tile: Tile, from: Tile, served: [Tile]) -> Lava {
  opaque
  lava = after_turns(cells, tile, from)
  if tile == from {
    sent_away = sent_if_served(cells, from, from - columns, served)
      + sent_if_served(cells, from, from - 1, served)
      + sent_if_served(cells, from, from + 1, served)
      + sent_if_served(cells, from, from + columns, served)
    Lava { ..lava, depth: lava.depth - sent_away }
  } else if served.has(tile) {
    mixed(lava, sent(cells, from, tile), cells[from].heat)
  } else {
    lava
  }
}

pub proof fn dry_turn_is_idle(cells: [Cell], from: Tile) {
  require cells.size == tile_count and cells[from].lava == 0
  claim every tile: Tile {
    after_turns(cells, tile, from + 1) == after_turns(cells, tile, from)
  }
}

pub proof fn one_more_neighbor(cells: [Cell], from: Tile, around: [Tile], at: Int) {
  require cells.size == tile_count and 0 <= at < around.size
  require are_adjacent(from, around[at]) and not around[..at].has(around[at])
  claim every tile: Tile {
    lava = in_turn(cells, tile, from, around[..at])
    amount = law_of_flow(cells[from], cells[around[at]])
    in_turn(cells, tile, from, around[..at + 1])
      == if tile == from {
        Lava { ..lava, depth: lava.depth - amount }
      } else if tile == around[at] {
        mixed(lava, amount, cells[from].heat)
      } else {
        lava
      }
  }
}

pub proof fn turn_is_over(cells: [Cell], from: Tile, around: [Tile]) {
  require cells.size == tile_count
  require every other: Tile { around.has(other) == are_adjacent(from, other) }
  claim every tile: Tile {
    in_turn(cells, tile, from, around) == after_turns(cells, tile, from + 1)
  }
}
