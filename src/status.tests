// The lines around the map. See also news.tests and forecast_text.tests.
import extra/tui { Color }
import ./cell { meter }
import ./eruption { Surge }
import ./test_helpers/player { Player }
import ./test_helpers/scenes { channel, channel_with }
import ./test_helpers/screen { Line, glyphs, places_of }

// What the headline should say, going only by the heights in the channel, and by when lava lands.
fn truth_about(game: Game) -> (Str, Color) {
  cells = channel.map(tile => game.land.cells[tile])
  if cells.any(cell => cell.rock >= 2 * meter) { return ("Channel SEALED", :red) }
  if cells.any(cell => cell.rock + cell.lava >= 2 * meter) { return ("Channel BLOCKED", :red) }
  match game.tick {
    0 => ("Closing in 2s", :yellow)
    1..=10 => ("Closing in 1s", :yellow)
    else => ("Channel open", :green)
  }
}

test "the headline follows the channel as it's blocked, and then drains or is sealed" {
  (lava, ending) = each((4500, "Channel open"), (9000, "Channel SEALED"))
  var player = channel_with(lava), reports = List<Text>()
  loop {
    (word, color) = truth_about(copy player.app.game)
    if reports.last() != word {
      reports.push(word)
      frame = player.frame()
      [(column, 0)] = places_of(frame.text(), "{word} ") else panic("not {word}: {frame.text()}")
      expect glyphs(frame)[0][column].style.color == color
    }

    if player.app.game.outcome() is not none { break }
    _ = player.play_until(game => truth_about(game).0 != word)
  }

  expect reports == ["Closing in 2s", "Closing in 1s", "Channel BLOCKED", ending]
}

test "a channel that has opened again warns of its next closing, but not while it's blocked" {
  var player =
    channel_with(4500, [Surge { number: 2, vent: channel[1], start: 131, end: 132, rate: 9000 }])
  expect player.play_to(11).contains("Channel BLOCKED")
  expect player.play_to(100).contains("Closing in 4s")
  expect player.play_to(131).contains("Closing in 1s")
  expect player.play_to(132).contains("Channel BLOCKED")
}

test "the boat sails only while the channel is open" {
  var player = channel_with(9000)
  expect player.press("").contains("◥◤")
  expect not player.wait(11).contains("◥◤") and player.app.game.passage == :blocked
}

test "the survey describes the tile under the cursor" {
  var player = channel_with(0)
  expect player.press("SS").contains("Height 20.0 m")
  expect player.press("s").contains("Water 2.0 m deep")
  expect player.press("d").contains("Height 20.0 m")
}

test "the headline says whether time is fast or paused" {
  var player = channel_with(0)
  for (keys, label) in [("", " HARBOR"), ("f", " FAST"), (" ", " PAUSED"), ("f ", " HARBOR")] {
    expect player.press(keys).starts_with(label)
  }
}

test "a retry or a new coast is offered only once the game is over" {
  var player = channel_with(0)
  playing = player.press(" rn")
  expect playing.contains("b barrier") and not playing.contains("retry")
  expect player.app.game == channel_with(0).app.game

  _ = player.finish()
  over = player.press("\x1b")
  expect over.contains("r retry  n new coast") and not over.contains("b barrier")
}

test "the line of keys gives them all, with nothing cut short" {
  var player = Player.paused(4_294_967_295)
  expect Line.keys.of(player.press("")).trim()
    == "b barrier  h hose  p pump  x remove  v forecast  space pause  f fast  ? help"
}
