// These read the colors that end up in the frame, and never ask the palette what they should be.
import ./cell { Heat }
import ./grid { tile_at }
import ./test_helpers/screen { Shade, brightens, glyphs, shade_of }

const no_spray = List.filled(tile_count, u8(0))

fn level(meters: Int) -> Land { Land.new(List.filled(tile_count, meters * meter)) }

// Level ground under a sheet of lava that has just cooled to this heat, or to rock at 0.
fn flooded(meters: Int, depth: Size, heat: Heat) -> Land {
  var land = level(meters)
  for tile in 0..tile_count { land.erupt(tile, depth) }
  while land.cells[0].heat > heat { land.cool(no_spray) }
  land
}

fn painted(land: Land, size: (Int, Int), focus: Tile = 0) -> List<List<screen.Glyph>> {
  var frame = Frame.new(size)
  Picture.new(land, frame, focus, 0).paint(edit frame)
  glyphs(frame)
}

// The average of all the pixels, which evens out their grain.
fn overall(land: Land) -> Shade {
  pixels = painted(land, (80, 20)).flat_map(row => row.flat_map(glyph => [
    shade_of(glyph.style.color),
    shade_of(glyph.style.background),
  ]))
  Shade {
    red: pixels.sum(pixel => pixel.red) / pixels.size,
    green: pixels.sum(pixel => pixel.green) / pixels.size,
    blue: pixels.sum(pixel => pixel.blue) / pixels.size,
  }
}

test "land goes from green to white as it rises" {
  shades = List.filled_by(8, band => overall(level(4 * band)))
  expect brightens(shades)
  expect shades[0].green > 2 * shades[0].red and shades[0].green > 2 * shades[0].blue
  expect shades[7].is_gray() and shades[7].brightness() > 180
}

test "water is blue, and lighter where it's shallow" {
  shades = [-9, -7, -5, -3, -1].map(meters => overall(level(meters)))
  expect brightens(shades) and shades.all(shade => shade.is_blue())
}

test "lava goes from dark red to yellow with its heat, on low ground or high" {
  ground = each(0, 20)
  heats: [Heat] = [200, 2000, 4000, 6000, 8000, 10_000]
  shades = heats.map(heat => overall(flooded(ground, meter, heat)))
  expect brightens(shades) and shades.all(shade => shade.is_fiery())
  expect shades[0].red < 100 and shades[0].red > 3 * shades[0].green
  expect shades[5].green > 200
}

test "lava on the seabed glows through, and the water over it is still blue" {
  (cool, hot) = (overall(flooded(-5, meter, 2000)), overall(flooded(-5, meter, 10_000)))
  expect cool.is_blue() and hot.is_blue()
  expect overall(level(-4)).red < cool.red < hot.red
}

test "hardened lava is gray, and lighter as it rises" {
  shades = [(0, 4), (4, 4), (4, 8), (16, 4), (24, 4)].map(
    ((ground, depth)) => overall(flooded(ground, depth * meter, 0))
  )
  expect brightens(shades) and shades.all(shade => shade.is_gray())
}

test "a barrier is brown, and lighter with each lift" {
  var land = level(4), shades = List<Shade>()
  for _ in 0..3 {
    for tile in 0..tile_count { land.pile_earth(tile, 3 * meter) }
    shades.push(overall(land))
  }

  expect brightens(shades) and shades.all(shade => shade.red > shade.green > shade.blue)
}

test "a tile's color is drawn where the tile is, whether the map is stretched or scrolled" {
  tile = tile_at(30, 12)
  var land = level(4)
  land.erupt(tile, meter)

  // The frame's size, and the columns and rows that the tile takes up in it.
  (size, across, down) = each(
    ((80, 20), (60, 61), (12, 12)),
    ((160, 40), (120, 123), (24, 25)),
    ((30, 8), (14, 15), (4, 4)),
  )

  var fiery = List<(Int, Int)>()
  for row, line in painted(land, size, focus: tile) {
    for column, glyph in line {
      if [glyph.style.color, glyph.style.background].any(color => shade_of(color).is_fiery()) {
        fiery.push((column, row))
      }
    }
  }

  expect not fiery.is_empty()
  expect (fiery.map(place => place.0).min(), fiery.map(place => place.0).max())
    == (some(across.0), some(across.1))
  expect (fiery.map(place => place.1).min(), fiery.map(place => place.1).max())
    == (some(down.0), some(down.1))
}

test "the upper half of a character is the pixel to the north" {
  land =
    Land.new(List.filled_by(tile_count, tile => if row_of(tile) == 0 { 4 * meter } else { -meter }))

  // A tile is three pixels high, so the shore runs through the middle of the second row.
  shore = painted(land, (80, 30))[1][0].style
  expect not shade_of(shore.color).is_blue() and shade_of(shore.background).is_blue()
}

test "a hill is lit from the top left, and casts its shade the other way" {
  hill = tile_at(10, 10)
  lines = painted(
    Land.new(List.filled_by(tile_count, tile => if tile == hill { 8 * meter } else { 4 * meter })),
    (120, 30),
  )

  // The middle pixels of the tiles on each side of it.
  light = [(28, 15), (34, 15)].map(((column, row)) => shade_of(lines[row][column].style.background))
  expect brightens(light.reversed())
}
