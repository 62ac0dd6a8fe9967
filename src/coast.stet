// Invents a coastline from a seed. Each has the same parts, and half of them are mirrored:
//
//     hillside     fissure      | sea
//       homes          valley  /
//     +-docks-----+           /
//     | basin     +----------+
//     |            channel ->    sea
//     +--------cliffs--------+
import random
import ./cell { meter }
import ./grid { Tile, column_of, columns, row_of, tile_at, tile_count }

pub const home_count = 36

const vent_count = 5
const dock_count = 3

// The docks are in the water, and the homes and vents are on land.
pub data Coast { heights: List<Int>, docks: List<Tile>, homes: List<Tile>, vents: List<Tile> }

// A smooth, random rise and fall, of about 1 each way.
type Ripples { waves: List<Wave> }

data Wave { across: F64, down: F64, phase: F64 }

fn Ripples.new(edit rng: random.Rng) -> Ripples {
  waves = List.filled_by(5, _ => {
    (angle, frequency) = (rng.float() * 6.3, 0.35 + rng.float() * 0.6)
    Wave {
      across: angle.cos() * frequency,
      down: angle.sin() * frequency,
      phase: rng.float() * 6.3,
    }
  })

  Ripples { waves }
}

fn Ripples.at(self, x: F64, y: F64) -> F64 {
  var total = 0.0
  for wave in @waves {
    total += (wave.across * x + wave.down * y + wave.phase).sin()
  }

  (total / 2.5).clamp(-1.0, 1.0)
}

// Positions are in tiles, before any mirroring, and heights are in meters.
type Shape { mouth: F64, shore: Ripples, hills: Ripples }

// Returns 1 at the middle, and falls away to 0 on both sides.
fn bump(position: F64, middle: F64, width: F64) -> F64 {
  (-((position - middle) / width).powi(2)).exp()
}

// The row of the town's waterfront.
fn Shape.waterfront(self, x: F64) -> F64 {
  13.4 - 1.6 * bump(x, 9.0, 6.0) + 0.5 * @shore.at(x, 0.0)
}

fn Shape.mainland_height(self, x: F64, y: F64) -> F64 {
  above_harbor = @waterfront(x) - y
  above_sea = @mouth + 4.0 + 0.42 * (13.0 - y) + @shore.at(0.0, y) - x
  inland = min(above_harbor, 2.2 * above_sea)
  if inland <= 0.0 { return max(2.2 * inland - 2.0, -9.0) }

  valley = 3.0 * bump(x, @mouth - 1.0, 4.0)
  0.6 + 1.7 * inland + (1.1 * @hills.at(x, y) - valley) * min(inland / 3.0, 1.0)
}

// The cliffs shut the basin in on two sides, so the channel is the only way out.
fn Shape.cliff_height(self, x: F64, y: F64) -> F64 {
  north_face = 17.9 - 1.4 * bump(x, @mouth - 1.0, 5.0) + 0.4 * @shore.at(x, 30.0)
  along_the_south = min(y - north_face, @mouth + 2.0 + 0.5 * (y - 17.0) - x)
  along_the_west = min(1.6 + 0.6 * @shore.at(30.0, y) - x, y - 9.0)
  inland = max(along_the_south, along_the_west)
  if inland <= 0.0 { return max(2.2 * inland - 2.0, -9.0) }

  2.0 + min(inland, 3.0) * (7.0 + 2.0 * @hills.at(x, y))
}

fn Shape.height(self, tile: Tile) -> Int {
  (x, y) = (F64(column_of(tile)), F64(row_of(tile)))
  meters = max(@mainland_height(x, y), @cliff_height(x, y))
  (meters * F64(meter)).to_int() else panic("a height is a few tens of meters")
}

fn place_docks(heights: [Int]) -> List<Tile> {
  List.filled_by(dock_count, dock => {
    column = 6 + 3 * dock
    var row = 0
    while heights[tile_at(column, row)] >= 0 { row += 1 }
    tile_at(column, row)
  })
}

// The town is densest by the docks, and its outskirts reach the side of the valley.
fn place_homes(shape: Shape, heights: [Int], edit rng: random.Rng) -> List<Tile> {
  var plots = List<(F64, Tile)>()
  for row in 6..=12 {
    for column in 3..=21 {
      (x, y, tile) = (F64(column), F64(row), tile_at(column, row))
      if heights[tile] < 0 or x > shape.mouth - 4.0 { continue }
      plots.push(((x - 13.0).abs() / 3.0 + (y - 10.0).abs() / 1.5 + rng.float() * 5.0, tile))
    }
  }

  plots.sort_by(plot => plot.0)
  plots.first_items(home_count).map(plot => plot.1)
}

// The vents are in order, from the one above the town to the one nearest the open sea.
fn place_vents(mouth: Int, edit rng: random.Rng) -> List<Tile> {
  List.filled_by(vent_count, vent => tile_at(mouth - 7 + 2 * vent, 1 + vent / 2 + rng.below(2)))
}

fn mirrored(tile: Tile) -> Tile { tile_at(columns - 1 - column_of(tile), row_of(tile)) }

fn Coast.mirrored(self) -> Coast {
  Coast {
    heights: List.filled_by(tile_count, tile => @heights[mirrored(tile)]),
    docks: @docks.map(mirrored),
    homes: @homes.map(mirrored),
    vents: @vents.map(mirrored),
  }
}

pub fn Coast.new(edit rng: random.Rng) -> Coast {
  mouth = rng.between(23, 26)
  shape = Shape { mouth: F64(mouth), shore: Ripples.new(edit rng), hills: Ripples.new(edit rng) }
  heights = List.filled_by(tile_count, tile => shape.height(tile))
  coast = Coast {
    docks: place_docks(heights),
    homes: place_homes(shape, heights, edit rng),
    vents: place_vents(mouth, edit rng),
    heights,
  }

  if rng.chance(0.5) { coast.mirrored() } else { coast }
}
