// The map's tiles. Lava, boats and hoses all pass between tiles that share a side, so a diagonal
// line of barriers or rock has no gaps.

pub const columns = 40
pub const rows = 20
pub const tile_count = columns * rows

// Tiles are numbered row by row, from the top left.
pub type Tile = Int where 0 <= it < tile_count

pub fn tile_at(column: Int, row: Int) -> Tile {
  require 0 <= column < columns and 0 <= row < rows

  row * columns + column
}

// Returns the tile of the map that's closest to this position.
pub fn nearest_tile(column: Int, row: Int) -> Tile {
  tile_at(column.clamp(0, columns - 1), row.clamp(0, rows - 1))
}

pub fn column_of(tile: Tile) -> Int { tile % columns }

pub fn row_of(tile: Tile) -> Int { tile / columns }

pub fn is_on_edge(tile: Tile) -> Bool {
  // The harbor's claims rely on this to say where the sea is.
  claim result
    == (tile < columns
      or tile >= tile_count - columns
      or tile % columns == 0
      or (tile + 1) % columns == 0)

  column_of(tile) == 0
    or column_of(tile) == columns - 1
    or row_of(tile) == 0
    or row_of(tile) == rows - 1
}

pub spec fn are_adjacent(a: Tile, b: Tile) -> Bool {
  (a % columns - b % columns).abs() + (a / columns - b / columns).abs() == 1
}

pub fn neighbors(tile: Tile) -> List<Tile> {
  claim every other: Tile { result.has(other) == are_adjacent(tile, other) }
  claim every j in 0..result.size {
    every i in 0..j { result[i] < result[j] }
  }

  var found = List<Tile>()
  if row_of(tile) > 0 { found.push(tile - columns) }
  if column_of(tile) > 0 { found.push(tile - 1) }
  if column_of(tile) < columns - 1 { found.push(tile + 1) }
  if row_of(tile) < rows - 1 { found.push(tile + columns) }
  found
}

test neighbors {
  0   => [1, 40]
  39  => [38, 79]
  41  => [1, 40, 42, 81]
  799 => [759, 798]
}

test nearest_tile {
  3, 2   => 83
  -1, -5 => 0
  40, 20 => 799
}
