// The state of the interface around a game, and what the player can do to it.
import ./game { Game }
import ./grid { Tile, column_of, nearest_tile, row_of, tile_at }

pub type App { pub readonly seed: u32, pub readonly game: Game, pub readonly cursor: Tile }

pub fn App.new(seed: u32) -> App { App { seed, game: Game.new(seed), cursor: tile_at(20, 6) } }

// The cursor stops at the edges of the map.
pub fn App.move_cursor(edit self, across: Int, down: Int) {
  @cursor = nearest_tile(column_of(@cursor) + across, row_of(@cursor) + down)
}
