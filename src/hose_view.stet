// Draws the hoses and their spray.
import extra/tui { Frame, Style }
import ./game { Game }
import ./grid { Tile, tile_count }
import ./hoses { Hose, is_in_reach }
import ./noise { speckle }
import ./palette { rgb }
import ./picture { Picture }

const wet = rgb(0x5ff2ff)
const dry = rgb(0xe4e4e4)
const steam = rgb(0xffffff)
const deep_blue = rgb(0x06284a)

// Water falls wherever a jet reaches, and boils where it meets lava.
pub fn draw_spray(edit frame: Frame, picture: Picture, game: Game) {
  for tile, jets in game.hoses.spray() {
    if jets == 0 { continue }
    is_left = speckle(tile, game.tick / 2, 1) < 0.5
    if game.land.cells[tile].lava > 0 {
      picture.mark(edit frame, tile, if is_left { "▒░" } else { "░▒" }, steam)
    } else {
      picture.mark(edit frame, tile, if is_left { "' " } else { " ," }, wet)
    }
  }
}

// Shows how far a hose would spray, if the cursor is on one that isn't spraying.
pub fn draw_reach(edit frame: Frame, picture: Picture, game: Game, cursor: Tile) {
  if not game.hoses.lines.any(hose => hose.nozzle() == cursor and not hose.is_spraying()) { return }
  for tile in 0..tile_count {
    if is_in_reach(cursor, tile) { picture.mark(edit frame, tile, "·", dry) }
  }
}

pub fn draw_hoses(edit frame: Frame, picture: Picture, game: Game) {
  for hose in game.hoses.lines { draw_line(edit frame, picture, hose) }
  for hose in game.hoses.lines.sorted_by(each => each.has_pump) {
    (column, row) = picture.place_of(hose.nozzle())
    background = (if hose.is_spraying() { wet } else { dry }).color()
    style = Style { color: deep_blue.color(), background, bold: true }
    frame.put(column, row, if hose.has_pump { "P●" } else { "H○" }, style)
  }
}

// The part that's still to be laid is dashed, unlike the dots of a jet's reach.
fn draw_line(edit frame: Frame, picture: Picture, hose: Hose) {
  ink = if hose.is_spraying() { wet } else { dry }
  planned = places_along(picture, hose.path[hose.laid - 1..])
  for at in 0..planned.size - 1 {
    picture.write(
      edit frame,
      planned[at],
      if planned[at].0 == planned[at + 1].0 { "╎" } else { "╌" },
      ink,
    )
  }

  places = places_along(picture, hose.path[..hose.laid])
  picture.write(edit frame, places[0], "o", ink)
  for at in 1..places.size - 1 {
    (before, here, after) = (places[at - 1], places[at], places[at + 1])
    glyph =
      bend(before.0 + after.0 - 2 * here.0, before.1 + after.1 - 2 * here.1, before.0 == here.0)
    picture.write(edit frame, here, glyph, ink)
  }
}

// `across` and `down` say which way the two ends of a piece point, taken together.
table bend(across: Int, down: Int, is_upright: Bool) -> Str {
  1  | 1  | _     => "┏"
  -1 | 1  | _     => "┓"
  1  | -1 | _     => "┗"
  -1 | -1 | _     => "┛"
  _  | _  | true  => "┃"
  _  | _  | false => "━"
}

// Returns each character's place on a line through the middles of these tiles.
fn places_along(picture: Picture, path: [Tile]) -> List<(Int, Int)> {
  var here = picture.place_of(path[0]), places: List<(Int, Int)> = [here]
  for tile in path[1..] {
    goal = picture.place_of(tile)
    while here != goal {
      here = (here.0 + (goal.0 - here.0).sign(), here.1 + (goal.1 - here.1).sign())
      places.push(here)
    }
  }

  places
}
