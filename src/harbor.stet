// Judges whether boats can get from the docks to the sea, which is any water on the map's edge.
import ./cell { Cell }
import ./grid { Tile, are_adjacent, is_on_edge }
import ./land { Land }
import ./paths

pub type Passage =
  | open(route: List<Tile>)
  // Molten lava is in the way, and may yet drain.
  | blocked
  // Hardened rock is in the way.
  | sealed

// Whether the path leads from a dock to the edge of the map, a tile at a time.
spec fn leads_to_sea(path: [Tile], docks: [Tile]) -> Bool {
  path.size > 0
    and docks.has(path[0])
    and is_on_edge(path[path.size - 1])
    and every i in 1..path.size { are_adjacent(path[i - 1], path[i]) }
}

// Whether a boat could sail this path to the sea, over ground and lava that are all below sea
// level.
pub spec fn is_sailable(path: [Tile], land: Land, docks: [Tile]) -> Bool {
  leads_to_sea(path, docks) and every i in 0..path.size { land.cells[path[i]].surface() < 0 }
}

// Whether it could, if the molten lava were gone.
pub spec fn is_free_of_rock(path: [Tile], land: Land, docks: [Tile]) -> Bool {
  leads_to_sea(path, docks) and every i in 0..path.size { land.cells[path[i]].floor() < 0 }
}

// What a boat finds on a tile: water, molten lava over the seabed, or solid ground.
pub type Sounding = afloat | molten | aground

fn sounding(cell: Cell) -> Sounding {
  if cell.floor() >= 0 { :aground } else if cell.is_open_water() { :afloat } else { :molten }
}

// The passage depends on nothing else in the land, so it holds for as long as these do.
pub fn soundings(land: Land) -> List<Sounding> { land.cells.map(sounding) }

pub fn passage(land: Land, docks: [Tile]) -> Passage {
  claim match result {
    :open(route) => is_sailable(route, land, docks)
    :blocked => (every path: List<Tile> { not is_sailable(path, land, docks) })
      and any path: List<Tile> { is_free_of_rock(path, land, docks) }
    :sealed => every path: List<Tile> { not is_free_of_rock(path, land, docks) }
  }

  is_sea = paths.mask(is_on_edge)
  is_water = paths.mask(tile => land.cells[tile].is_open_water())
  if paths.shortest(docks, is_water, is_sea) is some(route) { return :open(route) }

  is_seabed = paths.mask(tile => land.cells[tile].floor() < 0)
  if paths.shortest(docks, is_seabed, is_sea) is none { :sealed } else { :blocked }
}
