// What the player is told about the harbor, from the headline to the verdict.
import extra/tui { Color }
import ./coast { Coast }
import ./eruption { Surge }
import ./grid { tile_at, tile_count }
import ./test_helpers/player { Player }
import ./test_helpers/scenes { channel, channel_with }
import ./test_helpers/screen { Line, description, glyphs, places_of }

// What the headline should say, going only by the heights in the channel, and by when lava lands.
fn truth_about(game: Game) -> (Str, Color) {
  cells = channel.map(tile => game.land.cells[tile])
  if cells.any(cell => cell.rock >= 2 * meter) { return ("Channel SEALED", :red) }
  if cells.any(cell => cell.rock + cell.lava >= 2 * meter) { return ("Channel BLOCKED", :red) }
  match game.tick {
    0 => ("Closing in 2s", :yellow)
    1..=10 => ("Closing in 1s", :yellow)
    else => ("Channel open", :green)
  }
}

test "the headline follows the channel as it's blocked, and then drains or is sealed" {
  (lava, ending) = each((4500, "Channel open"), (9000, "Channel SEALED"))
  var player = channel_with(lava), reports = List<Text>()
  loop {
    (word, color) = truth_about(copy player.app.game)
    if reports.last() != word {
      reports.push(word)
      frame = player.frame()
      [(column, 0)] = places_of(frame.text(), "{word} ") else panic("not {word}: {frame.text()}")
      expect glyphs(frame)[0][column].style.color == color
    }

    if player.app.game.outcome() is not none { break }
    _ = player.play_until(game => truth_about(game).0 != word)
  }

  expect reports == ["Closing in 2s", "Closing in 1s", "Channel BLOCKED", ending]
}

test "a channel that has opened again warns of its next closing, but not while it's blocked" {
  var player =
    channel_with(4500, [Surge { number: 2, vent: channel[1], start: 131, end: 132, rate: 9000 }])
  expect player.play_to(11).contains("Channel BLOCKED")
  expect player.play_to(100).contains("Closing in 4s")
  expect player.play_to(131).contains("Closing in 1s")
  expect player.play_to(132).contains("Channel BLOCKED")
}

test "the headline warns of a closing once its tremors begin, and heeds an order at once" {
  var player = Player.paused(4)
  expect player.play_to(369).contains("Channel open")
  expect player.play_to(370).contains("Closing in 49s")
  expect player.press_at(14, 11, "hp").contains("Channel open")
  expect player.press("x").contains("Closing in 49s")
  expect player.play_to(854).contains("Closing in 1s")
  expect player.play_to(855).contains("Channel BLOCKED")
  expect player.finish().contains("Harbor lost") and player.app.game.tick == 859
}

test "the boat sails only while the channel is open" {
  var player = channel_with(9000)
  expect player.press("").contains("◥◤")
  expect not player.wait(11).contains("◥◤") and player.app.game.passage == :blocked
}

test "the survey describes the tile under the cursor" {
  var player = channel_with(0)
  expect player.press("SS").contains("Height 20.0 m")
  expect player.press("s").contains("Water 2.0 m deep")
  expect player.press("d").contains("Height 20.0 m")
}

// Thicknesses are in millimeters, and 50 is the least that rounds to 0.1 m.
test "no water, lava or rock is said to measure nothing, though a height may" {
  thickness = each(1..150)
  (rounded, layer) = if thickness < 50 { ("0.0 m", "<0.1 m") } else { ("0.1 m", "0.1 m") }
  expect describe(Cell { bedrock: -thickness }) == "Water {layer} deep"
  expect describe(Cell { bedrock: -meter - thickness, lava: meter })
    == "Water {layer} deep, over lava"
  expect describe(Cell { bedrock: 0, lava: thickness }) == "Height {rounded}, lava {layer} at 800°C"
  expect describe(Cell { bedrock: 0, rock: thickness }) == "Height {rounded}, new rock {layer}"
  expect describe(Cell { bedrock: thickness }) == "Height {rounded}"
}

test "the headline says whether time is fast or paused" {
  var player = channel_with(0)
  for (keys, label) in [("", " HARBOR"), ("f", " FAST"), (" ", " PAUSED"), ("f ", " HARBOR")] {
    expect player.press(keys).starts_with(label)
  }
}

test "a retry or a new coast is offered only once the game is over" {
  var player = channel_with(0)
  playing = player.press(" rn")
  expect playing.contains("b barrier") and not playing.contains("retry")
  expect player.app.game == channel_with(0).app.game

  _ = player.finish()
  over = player.press("\x1b")
  expect over.contains("r retry  n new coast") and not over.contains("b barrier")
}

// Runs the game until a hose is lost, and returns the line that has the news.
fn news_of_lost_hose(edit player: Player) -> Text {
  count = player.app.game.hoses.lines.size
  Line.crews.of(player.play_until(game => game.hoses.lines.size != count))
}

test "a hose that's lost with no pump on it brings no word of a pump" {
  var player = Player.paused(1)
  _ = player.press_at(22, 11, "h ")
  expect news_of_lost_hose(edit player).ends_with("  A hose is lost.")
  expect 230 <= player.app.game.tick <= 250
}

test "a hose that's lost with a pump on it frees the pump, and the news says so" {
  var player = channel_with(9000)
  _ = player.press_at(21, 18, "hp")
  news = news_of_lost_hose(edit player)
  expect news.ends_with("  A hose is lost. Its pump is free.") and news.contains("Free pumps 3")
}

// These hoses all draw from the middle of the channel, so they're lost in the same tick.
test "the news tells of a free pump just when lava has freed one" {
  var player = channel_with(9000)
  for column in [19, 21, 22] { _ = player.press_at(column, 18, each("", "h", "hp")) }
  before = player.app.game.hoses
  news = news_of_lost_hose(edit player)
  after = player.app.game.hoses
  expect after.lines.is_empty() and news.contains("A hose is lost.") == (before.lines.size > 0)
  expect news.contains("pump is free") == (after.free_pumps() > before.free_pumps())
}

const pump_news = "A hose is lost. Its pump is free."

// Lava frees one of these pumps at 108.5 seconds, while it's running through the town.
fn pumps_by_the_town() -> Player {
  var player = Player.paused(62)
  for column in [18, 15, 21] { _ = player.press_at(column, 11, "hp") }
  player
}

test "the news of a freed pump stays for 4 seconds, while homes burn" {
  var player = pumps_by_the_town()
  freed = player.play_to(1085)
  expect freed.contains(pump_news) and freed.contains("Free pumps 1")
  expect freed.contains("Homes 25/36")

  last = player.play_to(1124)
  expect last.contains(pump_news) and last.contains("Homes 20/36")
  after = player.play_to(1125)
  expect after.contains("Lava has taken a home.") and after.contains("Homes 19/36")
}

test "at the fast speed, those are 4 real seconds" {
  var player = pumps_by_the_town()
  _ = player.press("f")
  expect player.play_to(1200).contains(pump_news)
  expect not player.play_to(1260).contains(pump_news) and player.app.game.tick == 1260
}

test "v puts a summary in place of the key to the colors, and says when lava will come" {
  var player = Player.paused(1)
  hidden = player.press_at(21, 9, "")
  expect hidden.contains("low ██████ high") and not hidden.contains("lava in")

  shown = player.press("v")
  expect Line.survey.of(shown).ends_with("  Next 52s: 2 homes burn") and not shown.contains("low █")
  expect shown.starts_with(" PAUSED") and Line.headline.of(shown).contains("Channel open")
  expect description(player.press_at(21, 9, "")).ends_with(" m, lava in 17s")
  expect description(player.press_at(21, 10, "")).ends_with(" m, lava in 20s")
  expect description(player.press_at(22, 15, "")).ends_with(" m deep, lava in 30s")
  expect description(player.press_at(18, 9, "")).ends_with(" m")

  expect player.play_to(100).contains("Next 42s: 2 homes burn")
  expect description(player.press_at(21, 9, "")).ends_with(", lava in 7s")
  again = player.press("v")
  expect again.contains("low ██████ high") and not again.contains("lava in")
}

test "the summary heeds each order at once, and the homes that it spares do stand" {
  var player = Player.paused(1)
  expect player.press_at(20, 9, "vh").contains("Next 52s: 2 homes burn")
  expect player.press("p").contains("Next 52s: 1 home burns")
  expect player.press_at(20, 8, "hp").contains("Next 52s: no home burns")
  expect player.play_to(520).contains("Homes 36/36")
}

test "the time for a barrier site counts on the bulldozer's order of work" {
  var player = Player.paused(1)
  _ = (player.press_at(21, 8, "vb"), player.press_at(22, 8, "b"))
  expect description(player.press_at(22, 8, "")).ends_with(", lava in 10s")
  _ = (player.press_at(21, 8, "x"), player.press_at(22, 8, "xb"), player.press_at(21, 8, "b"))
  expect description(player.press_at(22, 8, "")).ends_with(", lava in 16s")
}

test "lava that hardens as it arrives is foreseen too" {
  var player = Player.paused(1)
  _ = player.press_at(23, 9, "vhp")
  expect description(player.press_at(21, 10, "")).ends_with(", lava in 25s")

  tile = tile_at(21, 10)
  for tick in [244, 245] {
    _ = player.play_to(tick)
    expect player.app.game.homes.any(home => home.tile == tile and home.is_standing)
      == (tick == 244)
    expect player.app.game.land.cells[tile].lava == 0
  }
}

test "the forecast takes in a surge at the moment that its tremors begin" {
  var player = Player.paused(1)
  _ = player.press_at(26, 5, "v")
  before = player.play_to(399)
  expect before.contains("Next 13s: no home burns") and not before.contains("lava in")
  expect player.play_to(400).contains("Next 58s: no home burns")
  expect description(player.press_at(26, 5, "")).ends_with(", lava in 17s")
}

test "the summary gives a verdict that's in sight, until an order averts it" {
  var player = Player.paused(4)
  _ = player.play_to(370)
  expect player.press("v").contains("In 49s: harbor lost, score 0")
  expect player.press_at(14, 11, "hp").contains("Next 55s: no home burns")
  expect player.press("x").contains("In 49s: harbor lost, score 0")
}

test "a game ends as foreseen, whether the forecast is shown all along, never, or on and off" {
  (first, later) = each(("v", ""), ("", ""), ("", "v"))
  var player = Player.paused(15), unwatched = Game.new(15)
  _ = player.press(first)
  for tick in [400, 1300, 2210] { _ = (player.play_to(tick), player.press(later)) }
  expect player.press("").contains("In 91s: harbor held, score 3300") == (first + later == "v")

  expect player.finish().contains("Harbor held. Score 3300") and player.app.game.tick == 3114
  while unwatched.outcome() is none { _ = unwatched.advance() }
  expect player.app.game == unwatched
}

test "the longest description fits beside the longest summary" {
  // Two surges fill a pit under the cursor, far from the town and the sea.
  pit = tile_at(20, 6)
  coast = Coast {
    heights: List.filled_by(tile_count, tile => if channel.has(tile) {
      -meter
    } else if tile == pit {
      10 * meter
    } else {
      90 * meter
    }),
    docks: [channel[0]],
    homes: List.filled_by(36, step => tile_at(step, 0)),
    vents: [pit],
  }

  var player = Player.running_on(coast, [
    Surge { number: 1, vent: pit, start: 0, end: 1, rate: 12 * meter },
    Surge { number: 2, vent: pit, start: 1000, end: 1300, rate: 200 },
  ])
  _ = player.play_to(880)
  line = Line.survey.of(player.press("v"))
  expect line == " Height 22.0 m, new rock 12.0 m, lava in 13s   In 103s: harbor held, score 4600"
}

test "the line of keys gives them all, with nothing cut short" {
  var player = Player.paused(4_294_967_295)
  expect Line.keys.of(player.press("")).trim()
    == "b barrier  h hose  p pump  x remove  v forecast  space pause  f fast  ? help"
}
