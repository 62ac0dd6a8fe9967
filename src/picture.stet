// Paints the land at any size. A character holds two pixels, one above the other.
import extra/tui { Frame, Style }
import ./cell { meter }
import ./grid { Tile, column_of, columns, nearest_tile, row_of, rows, tile_count }
import ./land { Land }
import ./noise { speckle }
import ./palette { Material, Rgb }

data Look { material: Material, color: Rgb, height: F64 }

// A column and a row of the frame.
pub type Place = (Int, Int)

data Pixel { color: Rgb, is_water: Bool }

const material_count = Material.all.size

// The ground is shaded in bands of this height, like the contours of a chart.
const contour = 4.0 * F64(meter)

// The whole map is `width` by `height` characters. `left` and `top` are how many of those have
// scrolled out of the frame. `across` and `down` say where each column and row of pixels is, in
// tiles from the middle of the first one.
pub type Picture {
  looks: List<Look>,
  width: Int,
  height: Int,
  across: List<F64>,
  down: List<F64>,
  left: Int,
  top: Int,
  frame_size: (Int, Int),
  tick: Size,
}

// The map is stretched to fill the frame. But a tile needs two characters, so in a small frame the
// map scrolls to keep `focus` in sight.
pub fn Picture.new(land: Land, frame: Frame, focus: Tile, tick: Size) -> Picture {
  (width, height) = (max(frame.columns, 2 * columns), max(frame.rows, rows))
  Picture {
    looks: List.filled_by(tile_count, tile => look_of(land, tile)),
    width,
    height,
    across: positions(width, columns, column => middle_column(column, width)),
    down: positions(2 * height, rows, row => 2 * middle_row(row, height)),
    left: (2 * column_of(focus) + 1 - frame.columns / 2).clamp(0, width - frame.columns),
    top: (row_of(focus) - frame.rows / 2).clamp(0, height - frame.rows),
    frame_size: (frame.columns, frame.rows),
    tick,
  }
}

// Where the two characters at the middle of a tile begin, in the whole map.
fn middle_column(column: Int, width: Int) -> Int {
  ((2 * column + 1) * width - columns) / (2 * columns)
}

fn middle_row(row: Int, height: Int) -> Int { (2 * row + 1) * height / (2 * rows) }

// Spreads a line of pixels over a line of tiles. Signs are written on the two pixels that begin at
// a tile's `middle`, so those are kept within a quarter of a tile of it. A sign then stands on its
// own tile's ground, and can't join water or part it.
fn positions(pixels: Int, tiles: Int, middle: fn(Int) -> Int) -> List<F64> {
  var line = List.filled_by(pixels, pixel => (F64(pixel) + 0.5) * F64(tiles) / F64(pixels) - 0.5)
  for tile in 0..tiles {
    for pixel in middle(tile)..middle(tile) + 2 {
      line[pixel] = line[pixel].clamp(F64(tile) - 0.25, F64(tile) + 0.25)
    }
  }

  line
}

// The light comes from the top left, so that ridges and hollows stand out.
fn look_of(land: Land, tile: Tile) -> Look {
  cell = land.cells[tile]
  (material, color) = (palette.material_of(cell), palette.color_of(cell))
  height = F64(max(cell.surface(), 0))
  if material is :water | :lava { return Look { material, color, height } }

  west = land.cells[nearest_tile(column_of(tile) - 1, row_of(tile))].surface()
  north = land.cells[nearest_tile(column_of(tile), row_of(tile) - 1)].surface()
  rise = F64(2 * cell.surface() - max(west, 0) - max(north, 0)) / F64(meter)
  Look { material, color: color.lit((1.05 + 0.045 * rise).clamp(0.7, 1.2)), height }
}

// The four tiles around a pixel, from north west to south east, each with its weight. The weights
// add up to 1, and the nearest tile has the most.
type Corners = [(Look, F64); 4]

// A pixel takes its color from the tiles of just one material, so a shore or the edge of a flow is
// rounded but stays sharp.
fn Picture.pixel(self, x: Int, y: Int) -> Pixel {
  corners = @corners(x, y)
  is_water = shows_water(corners)
  material = if is_water { Material.water } else { strongest_land(corners) }
  light = contour_light(material, corners) * @grain(material, x, y)
  Pixel { color: blend(material, corners).lit(light), is_water }
}

fn Picture.corners(self, x: Int, y: Int) -> Corners {
  (across, down) = (@across[x], @down[y])
  column = across.floor().to_int_clamped(-1, columns)
  row = down.floor().to_int_clamped(-1, rows)
  (right, below) = (across - F64(column), down - F64(row))
  [
    (@looks[nearest_tile(column, row)], (1.0 - right) * (1.0 - below)),
    (@looks[nearest_tile(column + 1, row)], right * (1.0 - below)),
    (@looks[nearest_tile(column, row + 1)], (1.0 - right) * below),
    (@looks[nearest_tile(column + 1, row + 1)], right * below),
  ]
}

// Water has to outweigh all the land together. Two tiles of it that meet only at a corner don't add
// up, so the land is drawn between them.
fn shows_water(corners: Corners) -> Bool {
  var weights = [0.0; 4]
  for at, (look, weight) in corners {
    if look.material is :water { weights[at] = weight }
  }

  [north_west, north_east, south_west, south_east] = weights

  // Any two tiles that are on different diagonals share a side.
  (falling, rising) = (north_west + south_east, north_east + south_west)
  if falling > 0.0 and rising > 0.0 { return falling + rising > 0.5 }
  max(max(north_west, south_east), max(north_east, south_west)) > 0.5
}

// The material, other than water, whose tiles weigh the most. A tie goes to the first to get there.
fn strongest_land(corners: Corners) -> Material {
  // Water is given no weight here, so it stands for "none yet", and any land takes its place.
  var weights = [0.0; material_count], strongest = Material.water
  for (look, weight) in corners {
    if look.material is :water { continue }
    weights[Int(look.material)] += weight
    if weights[Int(look.material)] > weights[Int(strongest)] { strongest = look.material }
  }

  strongest
}

// The average color of the tiles of this material, by weight.
fn blend(material: Material, corners: Corners) -> Rgb {
  var color = palette.rgb(0), total = 0.0
  for (look, weight) in corners {
    if look.material != material or weight <= 0.0 { continue }
    total += weight
    color = color.mixed(look.color, weight / total)
  }

  color
}

// Soil and rock get lighter toward the top of each band of height.
fn contour_light(material: Material, corners: Corners) -> F64 {
  if material is not (:soil | :rock) { return 1.0 }
  var height = 0.0
  for (look, weight) in corners { height += look.height * weight }
  0.9 + 0.16 * (height % contour) / contour
}

fn Picture.grain(self, material: Material, x: Int, y: Int) -> F64 {
  match material {
    :water => 0.96 + 0.08 * speckle(x / 3, y, 0)
    :soil => 0.98 + 0.04 * speckle(x, y, 0)
    :rock | :barrier => 0.94 + 0.12 * speckle(x, y, 0)
    :lava => 0.86 + 0.2 * speckle(x, y, (@tick + x + 3 * y) / 5)
  }
}

pub fn Picture.paint(self, edit frame: Frame) {
  for row in 0..frame.rows {
    for column in 0..frame.columns {
      (upper, lower) = @pixels_at((column, row))
      style = Style { color: upper.color.color(), background: lower.color.color() }
      frame.put(column, row, "▀", style)
    }
  }
}

// Returns where in the frame the two characters at the middle of a tile begin.
pub fn Picture.place_of(self, tile: Tile) -> Place {
  (middle_column(column_of(tile), @width) - @left, middle_row(row_of(tile), @height) - @top)
}

pub fn Picture.is_in_sight(self, place: Place) -> Bool {
  0 <= place.0 < @frame_size.0 and 0 <= place.1 < @frame_size.1
}

// The upper and the lower half of a character that's in sight.
fn Picture.pixels_at(self, place: Place) -> (Pixel, Pixel) {
  (x, y) = (@left + place.0, 2 * (@top + place.1))
  (@pixel(x, y), @pixel(x, y + 1))
}

// The background of the character that `paint` puts here.
pub fn Picture.bare_background(self, place: Place) -> Rgb { @pixels_at(place).1.color }

// A sign has room for one color behind it. On a shore that's the land's, since a blend could pass
// for water.
pub fn Picture.ground_behind_sign(self, place: Place) -> Rgb {
  (upper, lower) = @pixels_at(place)
  match (upper.is_water, lower.is_water) {
    (true, false) => lower.color
    (false, true) => upper.color
    else => upper.color.mixed(lower.color, 0.5)
  }
}
