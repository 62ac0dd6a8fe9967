// The first game that README.md shows. Change the two together.
import ./test_helpers/player { Player }

test "the first game goes as README.md says" {
  var player = Player.paused(5)
  player.app.dialog = :briefing
  for (keys, words) in [
    ("", "Press Enter to play coast 5"),
    ("\r", "Give your orders, then press space."),
    ("v", "Next 50s: no home burns"),
    ("Sdhp", "Free pumps 2  Hose 21"),
    ("aaahp", "Free pumps 1  Hose 19"),
    ("aaahp", "Free pumps 0  Hose 16"),
    (" f", "FAST >>"),
  ] {
    expect player.press(keys).contains(words)
  }

  screen = player.finish()
  expect screen.contains("THE HARBOR HOLDS")
    and screen.contains("Homes saved 12 of 36   Score 2200")

  // That's 76 real seconds at the fast speed.
  expect player.app.game.tick == 3031
}

test "without its pumps, that harbor is lost" {
  var player = Player.paused(5)
  expect player.finish().contains("Harbor lost")
}
