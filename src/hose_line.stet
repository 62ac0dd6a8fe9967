// Lays a hose out as a line of characters, from its intake up to its nozzle.
import ./grid { Tile }
import ./hoses { Hose }
import ./picture { Picture, Place }

// The part that's still to be laid is dashed, unlike the dots of a jet's reach. A hose with nothing
// laid has two pieces at its intake, and the later is the one to show.
pub fn pieces(picture: Picture, hose: Hose) -> List<(Place, Str)> {
  var line = List<(Place, Str)>()
  planned = places_along(picture, hose.path[hose.laid - 1..])
  for at in 0..planned.size - 1 {
    line.push((planned[at], if planned[at].0 == planned[at + 1].0 { "╎" } else { "╌" }))
  }

  laid = places_along(picture, hose.path[..hose.laid])
  line.push((laid[0], "o"))
  for at in 1..laid.size - 1 {
    (before, here, after) = (laid[at - 1], laid[at], laid[at + 1])
    glyph =
      bend(before.0 + after.0 - 2 * here.0, before.1 + after.1 - 2 * here.1, before.0 == here.0)
    line.push((here, glyph))
  }

  line
}

// `across` and `down` say which way the two ends of a piece point, taken together.
table bend(across: Int, down: Int, is_upright: Bool) -> Str {
  1  | 1  | _     => "┏"
  -1 | 1  | _     => "┓"
  1  | -1 | _     => "┗"
  -1 | -1 | _     => "┛"
  _  | _  | true  => "┃"
  _  | _  | false => "━"
}

// Returns each character's place on a line through the middles of these tiles.
fn places_along(picture: Picture, path: [Tile]) -> List<Place> {
  var here = picture.place_of(path[0]), places: List<Place> = [here]
  for tile in path[1..] {
    goal = picture.place_of(tile)
    while here != goal {
      here = (here.0 + (goal.0 - here.0).sign(), here.1 + (goal.1 - here.1).sign())
      places.push(here)
    }
  }

  places
}
