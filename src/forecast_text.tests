// What the forecast says in words, in real games. Its marks are in forecast_view.tests, and that it
// comes true is in forecast.tests.
import ./cell { meter }
import ./coast { Coast }
import ./eruption { Surge }
import ./game { Game }
import ./grid { tile_at, tile_count }
import ./test_helpers/player { Player }
import ./test_helpers/scenes { channel }
import ./test_helpers/screen { Line, description }

test "v puts a summary in place of the key to the colors, and says when lava will come" {
  var player = Player.paused(1)
  hidden = player.press_at(21, 9, "")
  expect hidden.contains("low ██████ high") and not hidden.contains("lava in")

  shown = player.press("v")
  expect Line.survey.of(shown).ends_with("  Next 52s: 2 homes burn") and not shown.contains("low █")
  expect shown.starts_with(" PAUSED") and Line.headline.of(shown).contains("Channel open")
  expect description(player.press_at(21, 9, "")).ends_with(" m, lava in 17s")
  expect description(player.press_at(21, 10, "")).ends_with(" m, lava in 20s")
  expect description(player.press_at(22, 15, "")).ends_with(" m deep, lava in 30s")
  expect description(player.press_at(18, 9, "")).ends_with(" m")

  expect player.play_to(100).contains("Next 42s: 2 homes burn")
  expect description(player.press_at(21, 9, "")).ends_with(", lava in 7s")
  again = player.press("v")
  expect again.contains("low ██████ high") and not again.contains("lava in")
}

test "the summary heeds each order at once, and the homes that it spares do stand" {
  var player = Player.paused(1)
  expect player.press_at(20, 9, "vh").contains("Next 52s: 2 homes burn")
  expect player.press("p").contains("Next 52s: 1 home burns")
  expect player.press_at(20, 8, "hp").contains("Next 52s: no home burns")
  expect player.play_to(520).contains("Homes 36/36")
}

test "the time for a barrier site counts on the bulldozer's order of work" {
  var player = Player.paused(1)
  _ = (player.press_at(21, 8, "vb"), player.press_at(22, 8, "b"))
  expect description(player.press_at(22, 8, "")).ends_with(", lava in 10s")
  _ = (player.press_at(21, 8, "x"), player.press_at(22, 8, "xb"), player.press_at(21, 8, "b"))
  expect description(player.press_at(22, 8, "")).ends_with(", lava in 16s")
}

test "lava that hardens as it arrives is foreseen too" {
  var player = Player.paused(1)
  _ = player.press_at(23, 9, "vhp")
  expect description(player.press_at(21, 10, "")).ends_with(", lava in 25s")

  tile = tile_at(21, 10)
  for tick in [244, 245] {
    _ = player.play_to(tick)
    expect player.app.game.homes.any(home => home.tile == tile and home.is_standing)
      == (tick == 244)
    expect player.app.game.land.cells[tile].lava == 0
  }
}

test "the forecast takes in a surge at the moment that its tremors begin" {
  var player = Player.paused(1)
  _ = player.press_at(26, 5, "v")
  before = player.play_to(399)
  expect before.contains("Next 13s: no home burns") and not before.contains("lava in")
  expect player.play_to(400).contains("Next 58s: no home burns")
  expect description(player.press_at(26, 5, "")).ends_with(", lava in 17s")
}

test "the summary gives a verdict that's in sight, until an order averts it" {
  var player = Player.paused(4)
  _ = player.play_to(370)
  expect player.press("v").contains("In 49s: harbor lost, score 0")
  expect player.press_at(14, 11, "hp").contains("Next 55s: no home burns")
  expect player.press("x").contains("In 49s: harbor lost, score 0")
}

test "the headline warns of a closing once its tremors begin, and heeds an order at once" {
  var player = Player.paused(4)
  expect player.play_to(369).contains("Channel open")
  expect player.play_to(370).contains("Closing in 49s")
  expect player.press_at(14, 11, "hp").contains("Channel open")
  expect player.press("x").contains("Closing in 49s")
  expect player.play_to(854).contains("Closing in 1s")
  expect player.play_to(855).contains("Channel BLOCKED")
  expect player.finish().contains("Harbor lost") and player.app.game.tick == 859
}

test "a game ends as foreseen, whether the forecast is shown all along, never, or on and off" {
  (first, later) = each(("v", ""), ("", ""), ("", "v"))
  var player = Player.paused(15), unwatched = Game.new(15)
  _ = player.press(first)
  for tick in [400, 1300, 2210] { _ = (player.play_to(tick), player.press(later)) }
  expect player.press("").contains("In 91s: harbor held, score 3300") == (first + later == "v")

  expect player.finish().contains("Harbor held. Score 3300") and player.app.game.tick == 3114
  while unwatched.outcome() is none { _ = unwatched.advance() }
  expect player.app.game == unwatched
}

test "the longest description fits beside the longest summary" {
  // Two surges fill a pit under the cursor, far from the town and the sea.
  pit = tile_at(20, 6)
  coast = Coast {
    heights: List.filled_by(tile_count, tile => if channel.has(tile) {
      -meter
    } else if tile == pit {
      10 * meter
    } else {
      90 * meter
    }),
    docks: [channel[0]],
    homes: List.filled_by(36, step => tile_at(step, 0)),
    vents: [pit],
  }

  var player = Player.running_on(coast, [
    Surge { number: 1, vent: pit, start: 0, end: 1, rate: 12 * meter },
    Surge { number: 2, vent: pit, start: 1000, end: 1300, rate: 200 },
  ])
  _ = player.play_to(880)
  line = Line.survey.of(player.press("v"))
  expect line == " Height 22.0 m, new rock 12.0 m, lava in 13s   In 103s: harbor held, score 4600"
}

test "the forecast counts on a leveling at once, and the homes that it spares do stand" {
  var player = Player.paused(25)
  _ = player.press_at(20, 7, "vbb")
  before = player.play_to(410)
  expect description(before) == "Height 16.3 m, barrier 6.0 m"
  expect before.contains("Next 59s: 11 homes burn")

  after = player.press("x")
  expect after.starts_with(" PAUSED") and after.contains("Next 59s: 8 homes burn")
  expect description(after).ends_with(", lava in 15s")
  expect Line.headline.of(player.play_to(1000)).contains("Homes 28/36")
}
