// A Session runs the view with no terminal.
import extra/tui { Frame }
import ./grid { tile_at }

type Player { app: App, session: ui.Session }

fn Player.new(size: (Int, Int) = (80, 24)) -> Player {
  Player { app: App.new(1), session: ui.Session.new(size) }
}

fn Player.frame(edit self) -> Frame {
  edit app = @app
  @session.render((edit provider) => with ui.View = edit provider { show(edit app) })
}

// Returns the text on the screen after these keys are typed.
fn Player.press(edit self, keys: Str) -> Text {
  @session.send_keys(keys)
  @frame().text()
}

test "the map fills a terminal of any size" {
  (columns, rows) = each((80, 24), (131, 37), (50, 12))
  var player = Player.new((columns, rows))
  lines = player.press("").lines().map(line => Text(line))
  expect lines.size == rows
  expect lines[1..rows - 3].all(line => line.char_count() == columns and line.contains("▀"))
}

test "the map shows the town, the docks and the fissure" {
  var player = Player.new()
  screen = player.press("")
  expect screen.count("▟▙") == 36 and screen.count("╥╥") == 3 and screen.count("/\\") == 5
}

test "arrows and letters move the cursor, and it stops at the edge" {
  var player = Player.new()
  _ = player.press("\x1b[C\x1b[Bdds")
  expect player.app.cursor == tile_at(23, 8)
  _ = player.press("A\x1b[1;2Aw")
  expect player.app.cursor == tile_at(18, 2)
  _ = player.press("WAAAAA")
  expect player.app.cursor == tile_at(0, 0)
}

test "a small terminal scrolls to keep the cursor in sight" {
  var player = Player.new((30, 10))
  expect player.press(each("WWAAAAAd", "SSSDDDDa")).contains("[▀▀]")
}
