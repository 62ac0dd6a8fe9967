// How a game starts, and how its forecast keeps up.
import random
import ./test_helpers/player { Player }
import ./test_helpers/screen { Line }

const prompt = "Give your orders, then press space."

// Three seconds pass and nothing moves. Then space starts the clock, at normal speed.
fn check_waits_for_space(edit player: Player) {
  screen = player.wait(30)
  expect screen.starts_with(" PAUSED") and Line.headline.of(screen).contains("Surge 1 of 6 in 5s")
  expect Line.crews.of(screen).contains(prompt) and player.app.game == Game.new(player.app.seed)

  running = player.press(" ")
  expect running.starts_with(" HARBOR") and not running.contains(prompt)
  expect player.wait(10).contains("Surge 1 of 6 in 4s") and player.app.game.tick == 10
}

test "the first game waits for space, whichever key closed the briefing" {
  var player = Player.paused(1)
  player.app.dialog = :briefing
  expect not player.press(each(" ", "\r", "\x1b", "?", "qn")).contains("│")
  check_waits_for_space(edit player)
}

test "a retry or a new coast waits for space too, even after a game in fast forward" {
  var player = Player.paused(1)
  expect player.press(" f").starts_with(" FAST")
  _ = player.finish()
  _ = player.press(each("", "\x1b"))
  _ = player.press(each("r", "n"))
  check_waits_for_space(edit player)
}

test "the call for orders doesn't return in a later pause, however soon that comes" {
  var player = Player.paused(1)
  _ = player.press(" ")
  _ = player.wait(each(0, 10))
  screen = player.press(" ")
  expect screen.starts_with(" PAUSED") and not screen.contains(prompt)
}

test "the call for orders gives way to a refusal, until the next order" {
  var player = Player.paused(1)
  expect player.press("b").contains(prompt)
  refused = player.press("p")
  expect refused.contains("A pump needs a hose") and not refused.contains(prompt)
  expect player.press("b").contains(prompt)
}

test "after a game there's no forecast, and v, space and f do nothing" {
  var player = Player.paused(4)
  _ = (player.press("v"), player.finish())
  expect player.press("\x1b").contains("low ██████ high")
  (screen, before) = (player.frame().runs(), player.app)
  _ = player.press(each("v", " ", "f"))
  expect player.frame().runs() == screen and player.app == before

  retry = player.press("r")
  expect retry.starts_with(" PAUSED") and retry.contains("Next 49s: 3 homes burn")
}

test "the forecast stays shown or hidden through a retry or a new coast" {
  var player = Player.paused(4)
  keys = each("", "v", "vv")
  _ = (player.press(keys), player.finish(), player.press(each("", "\x1b")))
  expect player.press(each("r", "n")).contains("Next ") == (keys == "v")
}

type Choices = List<u8> where it.size <= 20

test "nothing moves before space is pressed on the map, whatever else is" (choices: Choices) {
  set_time_limit(120s)
  var player = Player.paused(1)
  player.app.dialog = :briefing
  start = player.app.game
  _ = player.frame()
  for choice in choices {
    events = player.session.active_events()
    event = events[choice % events.size]
    if player.app.dialog is none and event is :key(:char(' '), _) { continue }
    player.session.send_event(event)
    _ = player.frame()
    _ = player.wait(1)
    game = player.app.game
    expect game.tick == 0 and game.land == start.land and game.homes == start.homes
  }
}

test "the forecast is always as good as new, through orders, fast forward and the end" (seed: u32) {
  set_time_limit(120s)
  var app = App.new(seed), rng = random.new(seed)
  app.switch_pause()
  while app.is_running() {
    app.move_cursor(
      rng.between(12, 28) - column_of(app.cursor),
      rng.between(3, 13) - row_of(app.cursor),
    )
    for _ in 0..2 { app.give(Order.all[rng.below(4)]) }
    app.is_fast = rng.chance(0.5)
    for _ in 0..max(rng.between(-50, 300), 0) { app.beat() }
    expect app.forecast == Forecast.of(app.game)
  }
}
