// Follows the blue on the map as a player would, through half characters that share a side.
import ./grid { Tile, column_of, columns, row_of, rows }
import ./player { Player }
import ./screen { Glyph, glyphs, shade_of }

// Rock has a tinge of blue too, but less than this.
fn looks_wet(glyph: Glyph, is_upper: Bool) -> Bool {
  style = glyph.style
  shade = shade_of(if is_upper and glyph.char == '▀' { style.color } else { style.background })
  shade.blue > max(shade.red, shade.green) + 15
}

// Each stretch of blue has a number of its own. `waters` has it for each pixel, row by row.
data Chart { width: Int, height: Int, waters: List<Int?> }

fn Chart.of(map: [List<Glyph>]) -> Chart {
  (width, height) = (map[0].size, 2 * map.size)
  is_wet = List.filled_by(width * height, at => {
    (x, y) = (at % width, at / width)
    looks_wet(map[y / 2][x], y % 2 == 0)
  })

  var waters = List<Int?>.filled(is_wet.size, none)
  for start in 0..is_wet.size {
    var ahead: List<Int> = [start]
    while ahead.pop() is some(at) {
      if not is_wet[at] or waters[at] is not none { continue }
      waters[at] = start
      if at % width > 0 { ahead.push(at - 1) }
      if at % width < width - 1 { ahead.push(at + 1) }
      if at / width > 0 { ahead.push(at - width) }
      if at / width < height - 1 { ahead.push(at + width) }
    }
  }

  Chart { width, height, waters }
}

// The stretch of blue at the middle of a tile.
fn Chart.water_at(self, tile: Tile) -> Int? {
  x = (2 * column_of(tile) + 1) * @width / (2 * columns)
  y = (2 * row_of(tile) + 1) * @height / (2 * rows)
  @waters[y * @width + x]
}

fn Chart.leads_to_edge(self, tile: Tile) -> Bool {
  start = @water_at(tile) else return false
  for at, water in @waters {
    (x, y) = (at % @width, at / @width)
    is_edge = x == 0 or x == @width - 1 or y == 0 or y == @height - 1
    if is_edge and water == some(start) { return true }
  }

  false
}

// The map has one line of text above it, and three below.
fn looks_open(edit player: Player, size: (Int, Int)) -> Bool {
  player.session.resize(size)
  chart = Chart.of(glyphs(player.frame())[1..size.1 - 3])
  player.app.game.docks.any(dock => chart.leads_to_edge(dock))
}

const sizes = [(80, 24), (81, 25), (100, 30), (120, 40), (160, 44), (240, 64)]

test "a channel that rock has sealed at a corner is drawn shut" {
  seed = u32(each(13, 14, 16, 19, 22))
  var player = Player.arriving(seed)
  expect player.finish().contains("Channel SEALED")
  if seed == 13 { expect player.app.game.tick == 915 }
  _ = player.press("\x1b")
  expect sizes.filter(size => looks_open(edit player, size)) == []
}

test "a harbor that's held is drawn open" {
  var player = Player.arriving(15)
  expect player.finish().contains("Harbor held. Score 3300")
  _ = player.press("\x1b")
  expect sizes.filter(size => not looks_open(edit player, size)) == []
}
