// Reads the screen as a player would see it.
import extra/tui { Color, Frame, Style }

pub data Shade { red: Int, green: Int, blue: Int }

pub fn shade_of(color: Color) -> Shade {
  :rgb(red, green, blue) = color else panic("{color} isn't one of the map's colors")
  Shade { red, green, blue }
}

pub fn Shade.brightness(self) -> Int { (3 * @red + 6 * @green + @blue) / 10 }

pub fn Shade.is_blue(self) -> Bool { @blue > @green and @blue > @red }

// From red through orange to yellow.
pub fn Shade.is_fiery(self) -> Bool { @red > @green and @red > @blue + 30 }

pub fn Shade.is_gray(self) -> Bool {
  max(@red, max(@green, @blue)) - min(@red, min(@green, @blue)) < 25
}

// Whether each is brighter than the last by enough to see.
pub fn brightens(shades: [Shade]) -> Bool {
  for at in 1..shades.size {
    if shades[at].brightness() < shades[at - 1].brightness() + 5 { return false }
  }

  true
}

pub data Glyph { char: Char, style: Style }

// Returns the characters of each row. Every one that the game draws is a column wide.
pub fn glyphs(frame: Frame) -> List<List<Glyph>> {
  frame.runs().map(row => row.flat_map(run => run.text.char_list()
    .map(char => Glyph { char, style: run.style })))
}

// Returns the column and row of each place where the text begins.
pub fn places_of(screen: Str, text: Str) -> List<(Int, Int)> {
  wanted = text.char_list()
  var places = List<(Int, Int)>()
  for row, line in screen.lines() {
    chars = line.char_list()
    for column in 0..chars.size {
      if chars[column..].first_items(wanted.size) == wanted { places.push((column, row)) }
    }
  }

  places
}

// One line of text is above the map, and three are below it.
pub table Line | row: Int {
  headline     | 0
  survey       | 21
  crews        | 22
  keys         | 23
}

// The rows are those of a terminal of 80 by 24.
pub fn Line.of(self, screen: Str) -> Text { screen.lines()[@row] }

// The description of the cursor's tile, without what's beside it.
pub fn description(screen: Str) -> Text { Line.survey.of(screen).trim().cut_text("  ").0 }

// What the crews' line says from the bulldozer's count on, which takes in any news.
pub fn work(screen: Str) -> Text {
  (Line.crews.of(screen).cut_text("To build ").1 else panic("the count isn't shown")).trim()
}

// The two characters of the tile at this column and row, at 80 by 24.
pub fn sign_at(screen: Str, column: Int, row: Int) -> Text {
  screen.lines()[row + 1].char_list()[2 * column..2 * column + 2].map(char => "{char}").join("")
}
