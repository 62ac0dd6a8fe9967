// Follows the blue on the map as a player would, through half characters that share a side.
import random
import extra/tui { Frame }
import ./cell { meter }
import ./grid { Tile, column_of, columns, row_of, rows, tile_count }
import ./land { Land }
import ./overlay { Overlay, Pen }
import ./palette { rgb }
import ./picture { Picture }
import ./test_helpers/player { Player }
import ./test_helpers/screen { Glyph, glyphs, shade_of }
import ./test_helpers/terrain { harden, valley_column }

// Rock has a tinge of blue too, but less than this.
fn looks_wet(glyph: Glyph, is_upper: Bool) -> Bool {
  style = glyph.style
  shade = shade_of(if is_upper and glyph.char == '▀' { style.color } else { style.background })
  shade.blue > max(shade.red, shade.green) + 15
}

// Each stretch of blue has a number of its own. `waters` has it for each pixel, row by row.
data Chart { width: Int, height: Int, waters: List<Int?> }

fn Chart.of(map: [List<Glyph>]) -> Chart {
  (width, height) = (map[0].size, 2 * map.size)
  Chart.new(width, height, List.filled_by(width * height, at => {
    (x, y) = (at % width, at / width)
    looks_wet(map[y / 2][x], y % 2 == 0)
  }))
}

fn Chart.new(width: Int, height: Int, is_wet: [Bool]) -> Chart {
  var waters = List<Int?>.filled(is_wet.size, none)
  for start in 0..is_wet.size {
    var ahead: List<Int> = [start]
    while ahead.pop() is some(at) {
      if not is_wet[at] or waters[at] is not none { continue }
      waters[at] = start
      if at % width > 0 { ahead.push(at - 1) }
      if at % width < width - 1 { ahead.push(at + 1) }
      if at / width > 0 { ahead.push(at - width) }
      if at / width < height - 1 { ahead.push(at + width) }
    }
  }

  Chart { width, height, waters }
}

// The stretch of blue at the middle of a tile.
fn Chart.water_at(self, tile: Tile) -> Int? {
  x = (2 * column_of(tile) + 1) * @width / (2 * columns)
  y = (2 * row_of(tile) + 1) * @height / (2 * rows)
  @waters[y * @width + x]
}

// Whether each tile's blue leads to the edge of the map.
fn Chart.leads_to_sea(self) -> List<Bool> {
  var seas = Set<Int>()
  for at, water in @waters {
    (x, y) = (at % @width, at / @width)
    is_edge = x == 0 or x == @width - 1 or y == 0 or y == @height - 1
    if is_edge and water is some(sea) { seas.add(sea) }
  }

  List.filled_by(tile_count, tile => @water_at(tile) is some(water) and seas.has(water))
}

// For each tile that's blue, the first tile that its blue leads to.
fn Chart.links(self) -> List<Tile?> {
  var firsts = Map<Int, Tile>()
  List.filled_by(
    tile_count,
    tile => @water_at(tile).map(water => firsts.get_or_insert(water, tile)),
  )
}

// The map has one line of text above it, and three below.
fn looks_open(edit player: Player, size: (Int, Int)) -> Bool {
  player.session.resize(size)
  leads_to_sea = Chart.of(glyphs(player.frame())[1..size.1 - 3]).leads_to_sea()
  player.app.game.docks.any(dock => leads_to_sea[dock])
}

const sizes = [(80, 24), (81, 25), (100, 30), (120, 40), (160, 44), (240, 64)]

test "a channel that rock has sealed at a corner is drawn shut" {
  seed = u32(each(13, 14, 16, 19, 22))
  var player = Player.paused(seed)
  expect player.finish().contains("Channel SEALED")
  if seed == 13 { expect player.app.game.tick == 915 }
  _ = player.press("\x1b")
  expect sizes.filter(size => looks_open(edit player, size)) == []
}

test "a harbor that's held is drawn open" {
  var player = Player.paused(15)
  expect player.finish().contains("Harbor held. Score 3300")
  _ = player.press("\x1b")
  expect sizes.filter(size => not looks_open(edit player, size)) == []
}

// Half of it is water, so there are many pools, with every shape of shore. Any tile may have rock
// or lava on it, and any land a barrier.
fn patchwork(edit rng: random.Rng) -> Land {
  is_water = List.filled_by(tile_count, _ => rng.chance(0.5))
  var land = Land.new(is_water.map(wet => if wet {
    -rng.between(2, 9) * meter
  } else {
    rng.between(0, 25) * meter
  }))

  for tile in 0..tile_count {
    if rng.chance(0.3) { land.erupt(tile, meter) }
  }

  harden(edit land)
  for tile in 0..tile_count {
    if not is_water[tile] and rng.chance(0.2) { land.pile_earth(tile, 3 * meter) }
    if rng.chance(0.2) { land.erupt(tile, meter / 2) }
  }

  land
}

// Draws a patchwork, and writes on this share of its characters, as signs and hoses do. The blue
// has to lead just where a boat could go.
fn check_patchwork(seed: u32, size: (Int, Int), written: F64) {
  var rng = random.new(seed), frame = Frame.new(size)
  land = patchwork(edit rng)
  var overlay = Overlay.new(Picture.new(land, frame, 0, 0))
  dot = Pen { ink: rgb(0) }.sign("·")
  for row in 0..frame.rows {
    for column in 0..frame.columns {
      if rng.chance(written) { overlay.put((column, row), dot) }
    }
  }

  overlay.draw(edit frame)
  drawn = Chart.of(glyphs(frame))
  truth = Chart.new(columns, rows, land.cells.map(cell => cell.surface() < 0))
  (links, true_links) = (drawn.links(), truth.links())
  for tile in 0..tile_count { expect (tile, links[tile]) == (tile, true_links[tile]) }
  expect drawn.leads_to_sea() == truth.leads_to_sea()
}

type Width = Int where 80 <= it <= 250
type Height = Int where 20 <= it <= 70

test "water is drawn joined where it shares a side, and nowhere else, at any size" (
  seed: u32,
  width: Width,
  height: Height,
) {
  set_time_limit(120s)
  check_patchwork(seed, (width, height), 0.0)
}

// A character that's written on has one color behind it, where the map has two.
test "what's written on the map neither joins water nor parts it, at any height" {
  set_time_limit(120s)
  (width, height) = (each(80, 81, 100, 131), each(20..=61))
  check_patchwork(u32(width * height), (width, height), each(0.5, 1.0))
}

test "all through a busy game, blue leads from the docks to the sea just while the channel is open" (
  seed: u32,
) {
  set_time_limit(120s)
  var player = Player.paused(seed), rng = random.new(seed)
  middle = valley_column(player.app.game)
  _ = player.press("v")
  while player.app.game.outcome() is none {
    _ = player.press_at(middle + rng.between(-5, 5), rng.between(10, 17), "hpb")
    _ = player.play_to(player.app.game.tick + rng.between(1, 900))

    // The cursor and the verdict would hide part of the map.
    _ = player.press_at(0, 0, "\x1b")
    size = (rng.between(80, 130), rng.between(24, 44))
    expect looks_open(edit player, size) == (player.app.game.passage is :open(_))
  }
}
