// Draws the map: the land, what stands on it, and the cursor.
import extra/tui { Frame, Style }
import ./game { Game }
import ./grid { Tile }
import ./palette { rgb }
import ./picture { Picture }

// No house is red or orange, which are kept for lava.
const house_paints = [rgb(0xffffff), rgb(0xbfe3ff), rgb(0xf3ecd0)]
const timber = rgb(0xe8c48a)
const cinder = rgb(0x40160c)

pub fn draw(edit frame: Frame, game: Game, cursor: Tile) {
  picture = Picture.new(game.land, frame, cursor, game.tick)
  picture.paint(edit frame)
  draw_town(edit frame, picture, game)
  draw_fissure(edit frame, picture, game)
  draw_cursor(edit frame, picture, cursor)
}

fn draw_town(edit frame: Frame, picture: Picture, game: Game) {
  for dock in game.docks { picture.mark(edit frame, dock, "╥╥", timber) }
  for home in game.homes.map(each => each.tile) {
    picture.mark(edit frame, home, "▟▙", house_paints[home % house_paints.size])
  }
}

fn draw_fissure(edit frame: Frame, picture: Picture, game: Game) {
  for surge in game.eruption.surges { picture.mark(edit frame, surge.vent, "/\\", cinder) }
}

// The brackets stand on either side of the tile, so that they don't hide it.
fn draw_cursor(edit frame: Frame, picture: Picture, cursor: Tile) {
  (column, row) = picture.place_of(cursor)
  style = Style { color: rgb(0xffffff).color(), background: rgb(0xd016c8).color(), bold: true }
  frame.put(column - 1, row, "[", style)
  frame.put(column + 2, row, "]", style)
}
