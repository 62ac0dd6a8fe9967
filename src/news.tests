// The news on the crews' line: what it says, and how long it stays.
import random
import ./app { App }
import ./game { Order }
import ./grid { column_of, row_of }
import ./test_helpers/player { Player }
import ./test_helpers/scenes { channel_with }
import ./test_helpers/screen { Line, sign_at }
import ./test_helpers/terrain { valley_column }

test "a refused order says why, for a few seconds" {
  var player = Player.running()
  expect player.press("DDDDb").contains("dry land")
  expect player.wait(39).contains("dry land")
  expect not player.wait(1).contains("dry land")
}

test "a hose that's burned short keeps its pump, and its nozzle falls back" {
  var player = Player.paused(1)
  _ = (player.press_at(22, 8, "hp"), player.press_at(0, 0, ""))
  before = player.play_to(106)
  expect sign_at(before, 22, 8) == "P●" and before.contains("Hose 18")

  after = player.play_to(107)
  expect sign_at(after, 22, 9) == "P●" and after.count("P●") == 1
  expect Line.crews.of(after) == " Free pumps 2  Hose 19  To build 0  Lava has burned a hose short."
}

// Runs the game until a hose is lost, and returns the line that has the news.
fn news_of_lost_hose(edit player: Player) -> Text {
  count = player.app.game.hoses.lines.size
  Line.crews.of(player.play_until(game => game.hoses.lines.size != count))
}

test "a hose that's lost with no pump on it brings no word of a pump" {
  var player = Player.paused(1)
  _ = player.press_at(22, 11, "h ")
  expect news_of_lost_hose(edit player).ends_with("  A hose is lost.")
  expect 230 <= player.app.game.tick <= 250
}

test "a hose that's lost with a pump on it frees the pump, and the news says so" {
  var player = channel_with(9000)
  _ = player.press_at(21, 18, "hp")
  news = news_of_lost_hose(edit player)
  expect news.ends_with("  A hose is lost. Its pump is free.") and news.contains("Free pumps 3")
}

// These hoses all draw from the middle of the channel, so they're lost in the same tick.
test "the news tells of a free pump just when lava has freed one" {
  var player = channel_with(9000)
  for column in [19, 21, 22] { _ = player.press_at(column, 18, each("", "h", "hp")) }
  before = player.app.game.hoses
  news = news_of_lost_hose(edit player)
  after = player.app.game.hoses
  expect after.lines.is_empty() and news.contains("A hose is lost.") == (before.lines.size > 0)
  expect news.contains("pump is free") == (after.free_pumps() > before.free_pumps())
}

const pump_news = "A hose is lost. Its pump is free."

// Lava frees one of these pumps at 108.5 seconds, while it's running through the town.
fn pumps_by_the_town() -> Player {
  var player = Player.paused(62)
  for column in [18, 15, 21] { _ = player.press_at(column, 11, "hp") }
  player
}

test "the news of a freed pump stays for 4 seconds, while homes burn" {
  var player = pumps_by_the_town()
  freed = player.play_to(1085)
  expect freed.contains(pump_news) and freed.contains("Free pumps 1")
  expect freed.contains("Homes 25/36")

  last = player.play_to(1124)
  expect last.contains(pump_news) and last.contains("Homes 20/36")
  after = player.play_to(1125)
  expect after.contains("Lava has taken a home.") and after.contains("Homes 19/36")
}

test "at the fast speed, those are 4 real seconds" {
  var player = pumps_by_the_town()
  _ = player.press("f")
  expect player.play_to(1200).contains(pump_news)
  expect not player.play_to(1260).contains(pump_news) and player.app.game.tick == 1260
}

// Puts every free pump on a short hose in the lava's way, where it's likely to be lost.
fn risk_pumps(edit app: App, edit rng: random.Rng) {
  middle = valley_column(app.game)
  for _ in 0..app.game.hoses.free_pumps() {
    app.move_cursor(
      middle + rng.between(-4, 4) - column_of(app.cursor),
      rng.between(12, 14) - row_of(app.cursor),
    )
    for order in [Order.hose, :pump] { app.give(order) }
  }
}

// This sees that a pump was freed from the count of free pumps, and not from the game's news.
test "a freed pump is the news for 40 running beats, unless an order or the verdict comes" (
  seed: u32,
) {
  set_time_limit(120s)
  var app = App.new(seed), rng = random.new(seed), beats_owed = 0
  risk_pumps(edit app, edit rng)
  while app.game.outcome() is none {
    if rng.chance(0.05) { app.is_fast = not app.is_fast }
    if rng.chance(0.05) { app.switch_pause() }
    if rng.chance(0.003) and app.game.hoses.free_pumps() > 0 {
      risk_pumps(edit app, edit rng)
      beats_owed = 0
    }

    free_pumps = app.game.hoses.free_pumps()
    app.beat()
    if not app.is_paused { beats_owed -= 1 }
    if app.game.hoses.free_pumps() > free_pumps { beats_owed = 40 }
    if app.game.outcome() is not none { beats_owed = 0 }
    is_shown = app.notice?.text == some(pump_news)
    expect is_shown == (beats_owed > 0)
  }
}
