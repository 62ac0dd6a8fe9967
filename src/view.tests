import ./cell { Cell }
import ./grid { column_of, row_of, tile_at }
import ./test_helpers/player { Player }
import ./test_helpers/screen { Line, Shade, glyphs, shade_of }

test "the map fills a terminal of any size" {
  (columns, rows) = each((80, 24), (131, 37), (50, 12))
  var player = Player.running((columns, rows))
  lines = player.press("").lines().map(line => Text(line))
  expect lines.size == rows
  expect lines[1..rows - 3].all(line => line.char_count() == columns and line.contains("▀"))
}

test "the map shows the town, the docks and the fissure" {
  var player = Player.running()
  screen = player.press("")
  expect screen.count("▟▙") == 36

  // The boat is at one of the three docks, and one of the five vents is about to erupt.
  expect screen.count("╥╥") == 2 and screen.count("◥◤") == 1
  expect screen.count("/\\") == 4 and screen.count("(!!)") == 1
}

// Returns each tile that has nothing drawn over it, and its color. On a screen of 120 by 34, a tile
// is three pixels each way, and the middle one isn't blended with its neighbors.
fn bare_tiles(edit player: Player) -> List<(Cell, Shade)> {
  rows = glyphs(player.frame())
  var found = List<(Cell, Shade)>()
  for tile, cell in player.app.game.land.cells {
    (x, y) = (3 * column_of(tile) + 1, 3 * row_of(tile) + 1)
    glyph = rows[1 + y / 2][x]
    if glyph.char != '▀' { continue }
    found.push(
      (cell, shade_of(if y % 2 == 0 { glyph.style.color } else { glyph.style.background }))
    )
  }

  found
}

test "in the middle of a game, the screen shows each tile's own height or heat" {
  var player = Player.running((120, 34))
  _ = player.play_to(700)
  tiles = bare_tiles(edit player)
  expect tiles.size > 700
  for (cell, shade) in tiles {
    if cell.surface() < 0 {
      expect shade.is_blue()
    } else if cell.lava > 0 {
      expect shade.is_fiery()
    } else if cell.rock > 0 {
      expect shade.is_gray()
    }
  }

  lava = tiles.filter(((cell, _)) => cell.surface() >= 0 and cell.lava > 0)
  soil = tiles.filter(((cell, _)) => cell.surface() >= 0 and cell.lava + cell.rock == 0)
  expect all_outshine(lava, cell => cell.heat > 7500, cell => cell.heat < 4000)
  expect all_outshine(soil, cell => cell.surface() > 15_000, cell => cell.surface() < 2000)
}

// Whether there are tiles of both kinds, and all of the first are brighter than any of the second.
fn all_outshine(
  tiles: [(Cell, Shade)],
  is_bright: fn(Cell) -> Bool,
  is_dark: fn(Cell) -> Bool,
) -> Bool {
  dimmest =
    tiles.filter(tile => is_bright(tile.0)).map(tile => tile.1.brightness()).min() else return false
  brightest =
    tiles.filter(tile => is_dark(tile.0)).map(tile => tile.1.brightness()).max() else return false
  dimmest > brightest
}

test "arrows and letters move the cursor, and it stops at the edge" {
  var player = Player.running()
  _ = player.press("\x1b[C\x1b[Bdds")
  expect player.app.cursor == tile_at(23, 8)
  _ = player.press("A\x1b[1;2Aw")
  expect player.app.cursor == tile_at(18, 2)
  _ = player.press("WAAAAA")
  expect player.app.cursor == tile_at(0, 0)
}

test "a small terminal scrolls to keep the cursor in sight" {
  var player = Player.running((30, 10))
  expect player.press(each("WWAAAAAd", "SSSDDDDa")).contains("[▀▀]")
}

test "the game runs in real time, or four times as fast, until it's paused" {
  var player = Player.running()
  expect player.press("").contains("Tremors! Surge 1 of 6 in 5s")
  expect player.wait(10).contains("in 4s") and player.app.game.tick == 10

  _ = player.press("f")
  expect player.wait(12).contains("to go") and player.app.game.tick == 58

  expect player.press(" ").contains("PAUSED")
  before = player.app.game
  _ = player.wait(5)
  expect player.app.game == before

  _ = player.press("f ")
  _ = player.wait(2)
  expect player.app.game.tick == 60
}

test "the clock keeps its pace with the forecast shown, across the start of new tremors" {
  (keys, beats) = each(("v ", 16), ("vf ", 4))
  var player = Player.paused(1)
  _ = (player.play_to(394), player.press(keys))
  expect player.wait(beats).contains("Next 57s") and player.app.game.tick == 410
}

test "nothing on the screen moves in a pause, with lava running and the crews at work" {
  var player = Player.running()
  _ = (player.press("AbbbDDSwhp"), player.play_to(150), player.press(each("", "f")))
  screen = player.frame().runs()
  game = player.app.game
  expect game.land.has_molten_lava() and game.hoses.spray().sum() > 0
  expect not game.bulldozer.jobs.is_empty()

  _ = player.wait(10)
  expect player.app.game == game and player.frame().runs() == screen
  _ = player.press(" ")
  _ = player.wait(1)
  expect player.app.game.land != game.land
}

test "showing or hiding the forecast leaves the speed as it was" {
  var player = Player.paused(1)
  _ = (player.press(" fv"), player.wait(10))
  expect player.app.game.tick == 40
  _ = player.press("v")
  expect Line.headline.of(player.wait(10)).contains("FAST >>") and player.app.game.tick == 80
  _ = (player.press("fv"), player.wait(10))
  expect player.app.game.tick == 90
}

test "Tab goes round the nozzles" {
  var player = Player.running()
  _ = player.press("\tShddhW")
  for column in [20, 22, 20] {
    _ = player.press("\t")
    expect player.app.cursor == tile_at(column, 11)
  }
}

test "Enter does nothing on the map during a game" {
  var player = Player.running()
  screen = player.press(each("", " "))
  before = player.app
  expect player.press("\r") == screen and player.app == before and not screen.contains("enter")
}

type Span = Int where 0 <= it <= 130
type Choices = List<u8> where it.size <= 20

test "no keys break the screen, whatever its size" (columns: Span, rows: Span, choices: Choices) {
  set_time_limit(120s)
  var player = Player.running((columns, rows / 3))
  _ = player.press("ShpAhpbbdhp")
  for choice in choices {
    events = player.session.active_events()
    player.session.send_event(events[choice % events.size])

    // `play_to` would press space, and undo a pause or a dialog that the event had led to.
    for _ in 0..10 { player.app.beat() }
    expect player.frame().columns == columns
  }
}
