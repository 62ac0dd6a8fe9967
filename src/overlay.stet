// The signs that stand on the land. Nothing is drawn until each character has been settled here.
import extra/tui { Frame, Style }
import ./forecast { Event }
import ./grid { Tile }
import ./palette { Rgb }
import ./picture { Picture, Place }

// What a character is there for, which says what the forecast may do to it.
pub type Role =
  // A mark may take its place, as it may that of bare ground.
  | scenery
  // It has to stay in sight, but may change color.
  | feature
  // It's left as it is.
  | cursor

// With no `background`, the ground's color shows behind the character.
pub data Pen {
  ink: Rgb,
  background: Rgb? = none,
  is_bold: Bool = false,
  is_reversed: Bool = false,
  role: Role = :feature,
}

// One character of a sign. `loss` is the event that would destroy what it stands for.
pub data Spot { char: Char, pen: Pen, loss: Event? = none }

// A row of characters. Most signs have two, one for each half of a tile.
pub type Sign = List<Spot>

pub fn Pen.sign(self, text: Str, loss: Event? = none) -> Sign {
  text.chars.map(char => Spot { char, pen: self, loss })
}

pub type Overlay { pub readonly picture: Picture, spots: Map<Place, Spot> = Map() }

pub fn Overlay.new(take picture: Picture) -> Overlay { Overlay { picture } }

// Hides whatever was there. That can still be lost, so a hose across a home takes on the home's
// loss.
pub fn Overlay.put(edit self, start: Place, sign: [Spot]) {
  for offset, spot in sign {
    place = (start.0 + offset, start.1)
    if not @picture.is_in_sight(place) { continue }
    @spots[place] = Spot { ..spot, loss: spot.loss else @spots.get(place)?.loss }
  }
}

pub fn Overlay.put_on(edit self, tile: Tile, sign: [Spot]) { @put(@picture.place_of(tile), sign) }

// Returns none for bare ground.
pub fn Overlay.at(self, place: Place) -> Spot? { @spots.get(place) }

// The color behind the character that's at this place, which has to be in sight.
pub fn Overlay.background_at(self, place: Place) -> Rgb {
  spot = @spots.get(place) else return @picture.bare_background(place)
  spot.pen.background else @picture.ground_behind_sign(place)
}

// Paints the land, and the signs on it.
pub fn Overlay.draw(self, edit frame: Frame) {
  @picture.paint(edit frame)
  for place, spot in @spots {
    style = Style {
      color: spot.pen.ink.color(),
      background: @background_at(place).color(),
      bold: spot.pen.is_bold,
      reverse: spot.pen.is_reversed,
    }

    frame.put(place.0, place.1, "{spot.char}", style)
  }
}
