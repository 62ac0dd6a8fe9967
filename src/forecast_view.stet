// Adds the forecast to the map's signs. It goes by their roles and losses, and never by how they
// look.
import ./eruption { ticks_per_second }
import ./forecast { Forecast }
import ./game { Game }
import ./overlay { Overlay, Pen, Spot }
import ./palette { Rgb, rgb }
import ./picture { Place }

const urgent_ticks = 10 * ticks_per_second

// Says that lava will reach a tile. Nothing else on the map is a diamond, or is written in these
// inks.
table Mark | glyph: Str | pale_ink: Int | dark_ink: Int {
  later    | "◇"        | 0xc89bff      | 0x4b12b4
  urgent   | "◆"        | 0xff4fbe      | 0xc4007f
}

// High ground is too bright for the pale ink.
fn Mark.ink_on(self, background: Rgb) -> Rgb {
  is_bright = background.color() is :rgb(_, green, _) and green > 140
  rgb(if is_bright { @dark_ink } else { @pale_ink })
}

pub fn add(edit overlay: Overlay, game: Game, forecast: Forecast) {
  coming = forecast.all_events()
  for tile, arrival in forecast.arrivals(game) {
    mark = arrival.map(ticks => if ticks <= urgent_ticks { Mark.urgent } else { :later })
    (column, row) = overlay.picture.place_of(tile)

    // The halves of the tile that are left for its mark.
    var markable = List<Place>()
    for place in [(column, row), (column + 1, row)] {
      match overlay.at(place) {
        some(spot) if spot.pen.role is :cursor => {}
        some(spot) if spot.loss is some(loss) and coming.has(loss) =>
          overlay.put(place, [on_black(spot, mark)])
        else => if mark is not none and overlay.picture.is_in_sight(place) { markable.push(place) }
      }
    }

    if mark is some(shown) { add_mark(edit overlay, markable, shown) }
  }
}

// What lava will destroy stands on black. A hose may be cut far from its nozzle, whose own tile
// then has no mark.
fn on_black(spot: Spot, mark: Mark?) -> Spot {
  Spot {
    ..spot,
    pen: Pen { ink: rgb(mark?.pale_ink else 0xffffff), background: rgb(0), is_bold: true },
  }
}

// A mark takes one of these places. If it would hide a feature in each, those are written in the
// mark's ink instead.
fn add_mark(edit overlay: Overlay, places: [Place], mark: Mark) {
  if places.last_where(place => overlay.at(place)?.pen.role != some(:feature)) is some(free) {
    overlay.put(free, Pen { ink: mark.ink_on(overlay.background_at(free)) }.sign(mark.glyph))
    return
  }

  for place in places {
    var spot = overlay.at(place) else panic("bare ground would have taken the mark")
    spot.pen.ink = mark.ink_on(overlay.background_at(place))
    overlay.put(place, [spot])
  }
}
