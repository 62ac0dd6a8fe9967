// Draws the forecast on a map that's otherwise finished, so that it can see what not to hide.
import extra/tui { Color, Frame, Run, Style }
import ./eruption { ticks_per_second }
import ./forecast { Forecast }
import ./game { Game }
import ./palette { Rgb, rgb }
import ./picture { Picture }

const urgent_ticks = 10 * ticks_per_second

// Nothing else on the map is a diamond, or is written in these inks.
table Mark | glyph: Str | pale_ink: Int | dark_ink: Int {
  later    | "◇"        | 0xc89bff      | 0x4b12b4
  urgent   | "◆"        | 0xff4fbe      | 0xc4007f
}

// High ground is too bright for the pale ink.
fn Mark.ink_on(self, background: Color) -> Rgb {
  is_bright = background is :rgb(_, green, _) and green > 140
  rgb(if is_bright { @dark_ink } else { @pale_ink })
}

// A mark may take the place of bare ground, a drop of spray or a dot of a jet's reach.
const scenery = "▀ ',·"
const brackets = "[]"

// One character of the map, and where it is in the frame.
data Spot { column: Int, row: Int, text: Text, style: Style }

pub fn draw(edit frame: Frame, picture: Picture, game: Game, forecast: Forecast) {
  lines = frame.runs()
  (cut, overrun) = (forecast.cut_nozzles(game), forecast.overrun_sites(game))
  doomed = forecast.burning_homes(game) + cut + overrun
  for tile, arrival in forecast.arrivals(game) {
    if arrival is none and not doomed.has(tile) { continue }

    // A nozzle and a site on one tile have a character each, and one may outlast the other.
    is_shared = game.hoses.has_nozzle_at(tile) and game.bulldozer.has_job_at(tile)
    is_doomed = if is_shared { [cut.has(tile), overrun.has(tile)] } else { [doomed.has(tile); 2] }

    place = picture.place_of(tile)
    spots = spots_at(lines, place)
    mark = arrival.map(ticks => if ticks <= urgent_ticks { Mark.urgent } else { :later })
    draw_doomed(edit frame, spots.filter(spot => is_doomed[spot.column - place.0]), mark)
    if mark is some(shown) {
      draw_mark(
        edit frame,
        picture,
        spots.filter(spot => not is_doomed[spot.column - place.0]),
        shown,
      )
    }
  }
}

// What lava will destroy stands on black. A hose may be cut far from its nozzle, whose own tile
// then has no mark.
fn draw_doomed(edit frame: Frame, spots: [Spot], mark: Mark?) {
  ink = rgb(mark?.pale_ink else 0xffffff)
  style = Style { color: ink.color(), background: rgb(0).color(), bold: true }
  for spot in spots { frame.put(spot.column, spot.row, spot.text, style) }
}

// A mark takes one of a tile's two characters. If it would hide something in either, that's drawn
// in the mark's ink instead.
fn draw_mark(edit frame: Frame, picture: Picture, spots: [Spot], mark: Mark) {
  if spots.last_where(spot => scenery.contains(spot.text)) is some(free) {
    picture.write(
      edit frame,
      (free.column, free.row),
      mark.glyph,
      mark.ink_on(free.style.background),
    )
    return
  }

  for spot in spots {
    color = mark.ink_on(spot.style.background).color()
    frame.put(spot.column, spot.row, spot.text, Style { ..spot.style, color })
  }
}

// Returns the two characters that begin here, less any that's out of sight or part of the cursor.
fn spots_at(lines: [List<Run>], place: (Int, Int)) -> List<Spot> {
  var spots = List<Spot>(), column = 0
  line = lines.get(place.1) else return spots
  for run in line {
    for char in run.text.chars {
      if 0 <= column - place.0 < 2 and not brackets.contains("{char}") {
        spots.push(Spot { column, row: place.1, text: "{char}", style: run.style })
      }

      column += 1
    }
  }

  spots
}
