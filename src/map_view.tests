// Where things are drawn. At 80 by 24, tile (x, y) begins at column 2x of row y + 1.
import ./grid { tile_at }
import ./test_helpers/player { Player }
import ./test_helpers/queue { site_of_each_job }
import ./test_helpers/scenes { plain_by_the_sea }
import ./test_helpers/screen { glyphs, places_of, sign_at }

const spark_signs = ["*'", "°*", "'°", "**"]

test "the vent that flashes before each surge is the one that then erupts" {
  var player = plain_by_the_sea()
  for index, (column, row) in [(10, 3), (30, 5), (4, 9), (10, 3)] {
    start = 50 + 200 * index
    for tick in [max(start - 120, 0), start - 1] {
      screen = player.play_to(tick)
      expect places_of(screen, "(!!)") == [(2 * column - 1, row + 1)]
      expect screen.contains("Tremors! Surge {index + 1} of 4 in {(start - tick + 9) / 10}s")
    }

    erupting = player.play_to(start + 1)
    expect player.app.game.land.cells[tile_at(column, row)].heat > 9800
    expect places_of(erupting, "(!!)").is_empty()
    expect spark_signs.flat_map(spark => places_of(erupting, spark)) == [(2 * column, row)]
    expect erupting.contains("Surge {index + 1} of 4, 2s to go")
  }
}

test "no vent flashes or throws sparks between surges, or after the last" {
  var player = plain_by_the_sea()
  (tick, forecast) = each((129, "The fissure is quiet"), (670, "The last lava is cooling"))
  screen = player.play_to(tick)
  expect screen.contains(forecast)
  expect places_of(screen, "/\\") == [(20, 4), (60, 6), (8, 10)]
  expect spark_signs.all(spark => places_of(screen, spark).is_empty())
}

test "the warning does flash" {
  var player = plain_by_the_sea()
  for (tick, is_lit) in [(0, true), (4, false), (8, true)] {
    _ = player.play_to(tick)
    expect glyphs(player.frame())[4][20].style.reverse == is_lit
  }
}

test "homes and docks are drawn on their tiles, and a home that burns turns to ash" {
  var player = plain_by_the_sea()
  before = player.press("")
  expect places_of(before, "▟▙").has((50, 13)) and before.contains("Homes 2/2")
  expect places_of(before, "◥◤") == [(10, 16)] and places_of(before, "╥╥") == [(16, 16)]

  after = player.play_to(70)
  expect places_of(after, "▟▙") == [(50, 13)] and places_of(after, "××") == [(22, 4)]
  expect after.contains("Homes 1/2") and after.contains("Lava has taken a home.")
}

test "the cursor, a barrier site and a hose are drawn on the tiles that the orders went to" {
  var player = plain_by_the_sea()
  _ = player.press("bdbbSshp")
  screen = player.play_to(20)
  expect site_of_each_job(player.app.game.bulldozer)
    == [tile_at(20, 6), tile_at(21, 6), tile_at(21, 6)]
  expect places_of(screen, "▚1+2") == [(40, 7)]
  expect player.app.game.hoses.lines[0].nozzle() == tile_at(21, 12)
  expect places_of(screen, "[P●]") == [(41, 13)] and places_of(screen, "┃") == [(42, 14), (42, 15)]
}

test "the bulldozer rocks as it works, and a hose that crosses a home hides half of it" {
  var player = Player.paused(1)
  _ = (player.press_at(10, 5, "bb"), player.press_at(19, 11, "h"))
  start = player.press_at(0, 0, "")
  expect sign_at(start, 10, 5) == "▚2" and sign_at(start, 19, 12) == "╎▙"
  expect sign_at(player.play_to(3), 10, 5) == "▞2"
  expect sign_at(player.play_to(6), 10, 5) == "▚2"
  expect sign_at(player.play_to(30), 19, 12) == "┃▙"
}

test "a site to be leveled has arrows, both while it waits and under the bulldozer" {
  var player = plain_by_the_sea()
  _ = (player.press("b"), player.play_to(60), player.press("ddbaaxW"))
  expect places_of(player.press(""), "↓↓▀▀▚1") == [(40, 7)]
  _ = player.play_to(120)
  expect places_of(player.press(""), "▚↓") == [(40, 7)]
  expect not player.play_to(180).contains("↓")
}

test "a nozzle shows beside the arrow of a site to be leveled, in place of the bulldozer" {
  var player = plain_by_the_sea()
  _ = (player.press("b"), player.play_to(60), player.press("xhW"))
  expect places_of(player.press(""), "H↓") == [(40, 7)] and not player.press("").contains("▚")
  _ = player.play_to(120)
  expect places_of(player.press(""), "H○") == [(40, 7)]
}

test "a leveled tile is drawn just as if nothing had been built there" {
  var player = plain_by_the_sea(), idle = plain_by_the_sea()
  _ = (player.press("b"), player.play_to(60), player.press("x"), player.play_to(120))
  _ = idle.play_to(120)
  expect player.frame().runs() == idle.frame().runs()
}

test "spray is drawn only while a hose sprays, and only within its reach" {
  var player = plain_by_the_sea()
  _ = player.press("Sshp")
  expect drops(player.play_to(14)).is_empty()
  falling = drops(player.play_to(15))
  expect falling.size > 12
    and falling.all(((column, row)) => 36 <= column <= 45 and 11 <= row <= 15)
  _ = player.press("p")
  expect drops(player.press("")).is_empty()
}

fn drops(screen: Str) -> List<(Int, Int)> { places_of(screen, "' ") + places_of(screen, " ,") }

test "a hose that isn't spraying shows its reach while the cursor is on its nozzle" {
  var player = plain_by_the_sea()
  _ = player.press("Ssh")
  dots = places_of(player.play_to(15), "·")
  expect [(40, 11), (36, 13), (44, 13), (38, 15)].all(place => dots.has(place))
  expect not player.press("W").contains("·")
}

test "hose that's still to be laid is dashed, right through the dots of its reach" {
  var player = plain_by_the_sea()
  _ = player.press("Sh")
  ordered = player.press("")
  expect places_of(ordered, "╎") == [(40, 13), (40, 14), (40, 15)]
  expect places_of(ordered, "·").has((42, 13))
  expect places_of(player.play_to(10), "╎") == [(40, 13), (40, 14)]
  expect places_of(player.play_to(20), "╎").is_empty()
}

test "the dashes run across the map where the hose will" {
  var player = Player.paused(1)
  expect player.press_at(30, 7, "h").contains("[H○]╌")
}

test "spray turns to steam where it meets lava" {
  var player = plain_by_the_sea()
  _ = player.press("DDshp")
  expect not player.play_to(249).contains("▒")
  screen = player.play_to(255)
  expect places_of(screen, "▒░").has((60, 7)) or places_of(screen, "░▒").has((60, 7))
}
