// Finds the lava's way on any coast, and makes rock without playing a game.
import ../cell { Jets }
import ../game { Game }
import ../grid { Tile, column_of, tile_at, tile_count }
import ../land { Land }

// The column of the middle vent, which erupts first. The valley runs down from it to the channel.
pub fn valley_column(game: Game) -> Int { column_of(game.eruption.surges[0].vent) }

// The tile that's this many columns seaward of the middle vent, whichever way the coast faces.
pub fn beside_valley(game: Game, offset: Int, row: Int) -> Tile {
  middle = valley_column(game)
  tile_at(if column_of(game.docks[0]) < middle { middle + offset } else { middle - offset }, row)
}

// Turns all of the lava to rock where it lies. The spray only makes that quicker.
pub fn harden(edit land: Land) {
  spray = List.filled(tile_count, Jets(9))
  while land.has_molten_lava() { land.cool(spray) }
}
