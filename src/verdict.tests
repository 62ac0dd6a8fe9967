// What the player is told when a game ends, in the verdict and on the map behind it.
import ./app { App }
import ./coast { Coast }
import ./eruption { Surge }
import ./grid { tile_at, tile_count }
import ./test_helpers/player { Player }
import ./test_helpers/scenes { channel_with, plain_by_the_sea }
import ./test_helpers/screen { Line }

test "the verdict on a held harbor says so, and gives the full score" {
  var player = channel_with(4500)
  screen = player.finish()
  expect screen.contains("THE HARBOR HOLDS") and screen.contains("the boats put out to sea")
  expect not screen.contains("LOST") and not screen.contains("No open water")
  expect screen.contains("Homes saved 2 of 2   Score 1200 ")
  expect screen.contains("Harbor held. Score 1200  ") and screen.contains("Channel open")
}

test "the verdict on a lost harbor says so, and gives no score" {
  var player = channel_with(9000)
  screen = player.finish()
  expect screen.contains("THE HARBOR IS LOST") and screen.contains("No open water leads")
  expect not screen.contains("HOLDS") and not screen.contains("put out to sea")
  expect screen.contains("Homes standing 2 of 2   Score 0 ") and not screen.contains("saved")
}

test "there's no verdict while the last lava is cooling, whether the channel is open or blocked" {
  var player = channel_with(each(4500, 9000))
  screen = player.play_to(50)
  expect screen.contains("The last lava is cooling") and not screen.contains("THE HARBOR")
}

test "a lost harbor scores nothing, and a held one 1,000 and 100 for each home" {
  (seed, pumps, title, tally) = each(
    (u32(4), 0, "THE HARBOR IS LOST", "Homes standing 33 of 36   Score 0 "),
    (u32(4), 3, "THE HARBOR IS LOST", "Homes standing 5 of 36   Score 0 "),
    (u32(5), 3, "THE HARBOR HOLDS", "Homes saved 12 of 36   Score 2200 "),
    (u32(15), 0, "THE HARBOR HOLDS", "Homes saved 23 of 36   Score 3300 "),
  )

  var player = Player.paused(seed)
  for pump in 0..pumps { _ = player.press_at(15 + 3 * pump, 11, "hp") }
  screen = player.finish()
  expect screen.contains(title) and screen.contains(tally)
}

test "the verdict counts the homes that are left, and clears the last news" {
  var player = plain_by_the_sea()
  while player.app.game.outcome() is none {
    player.app.give(:pump)
    player.app.beat()
  }

  screen = player.press("")
  expect screen.contains("Homes saved 1 of 2   Score 1100 ") and not screen.contains("A pump needs")
}

// This looks only inside the box, since the screen's last line names keys too.
fn shows_keys_unbroken(screen: Str, seed: u32) -> Bool {
  box = screen.lines().filter(line => line.contains("│")).join("\n")
  ["r retry coast {seed} ", "n new coast ", "esc map ", "q quit "].all(key => box.contains(key))
}

test "the verdict on the last coast keeps each key with its word" {
  var player = Player.paused(4_294_967_295)
  screen = player.finish()
  expect screen.contains("THE HARBOR IS LOST") and screen.contains("Homes standing 25 of 36")
  expect shows_keys_unbroken(screen, 4_294_967_295)
}

test "a verdict keeps each key with its word, however long the coast's number is" {
  // The sea is everywhere, and there's no eruption, so the game is over at once.
  coast = Coast { heights: List.filled(tile_count, -1000), docks: [0], homes: [], vents: [] }
  seed = u32(10.pow(each(0..10)))
  var player = Player.running_on(coast, [], seed)
  player.app.dialog = :verdict
  expect shows_keys_unbroken(player.press(""), seed)
}

test "a game ends with a verdict, and then the map can be studied or another begun" {
  var player = Player.running()
  screen = player.finish()
  expect screen.contains("THE HARBOR IS LOST")
    and screen.contains("Score {player.app.game.score()}")

  if each(true, false) {
    expect not player.press("\x1b").contains("THE HARBOR")
    expect player.press("b").contains("The game is over")
  }

  (key, seed) = each(("r", u32(1)), ("n", u32(2)))
  _ = player.press(key)
  expect player.app == App.new(seed)
}

test "the score stays in the headline after the verdict is closed, and Enter opens it again" {
  (seed, result) = each((u32(4), "Harbor lost. Score 0 "), (u32(15), "Harbor held. Score 3300 "))
  var player = Player.paused(seed)
  verdict = player.finish()
  map = player.press("\x1b")
  expect Line.headline.of(map).contains(result) and not map.contains("THE HARBOR")
  expect not map.contains("Tremors!") and not map.contains("(!!)")
  expect Line.keys.of(map).contains("enter verdict")
  expect player.press("\r") == verdict
}

type Start = Int where 11 <= it <= 600

// A second surge, far from the channel, may be over, erupting, near or far off as the game ends.
test "however a game ends, the map gives its result and warns of nothing" (
  is_sealed: Bool,
  start: Start,
) {
  set_time_limit(120s)
  surge = Surge { number: 2, vent: tile_at(3, 3), start, end: start + 50, rate: 100 }
  var player = channel_with(if is_sealed { 9000 } else { 4500 }, [surge])
  verdict = player.finish()
  result = if is_sealed { "Harbor lost. Score 0" } else { "Harbor held. Score 1200" }
  map = player.press("\x1b")

  // The result is all that stands between the seismograph and the report on the channel.
  news = Line.headline.of(map).cut_text("Channel").0.char_list()[20..]
  expect news == result.pad_end(news.size).char_list()
  expect not map.contains("(!!)")
  expect player.press("\r") == verdict
}

test "after a game, q quits with no question, from the verdict or from the map" {
  var player = Player.paused(4)
  expect player.finish().contains("THE HARBOR IS LOST") and player.app.game.tick == 859
  _ = player.press(each("", "\x1b"))
  expect not player.press("q").contains("Leave the island?") and player.session.has_quit()
}

test "the new coast after the last one is coast 0" {
  var player = Player.paused(4_294_967_295)
  _ = (player.finish(), player.press("n"))
  screen = player.finish()
  expect screen.contains("THE HARBOR IS LOST") and player.app.game.tick == 899
  expect screen.contains("Homes standing 36 of 36") and screen.contains("r retry coast 0 ")
}
