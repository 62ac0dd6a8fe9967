// What the briefing and the verdict say.
import ./coast { Coast }
import ./grid { tile_count }
import ./test_helpers/player { Player }

test "a lost harbor scores nothing, and a held one 1,000 and 100 for each home" {
  (seed, pumps, title, tally) = each(
    (u32(4), 0, "THE HARBOR IS LOST", "Homes standing 33 of 36   Score 0 "),
    (u32(4), 3, "THE HARBOR IS LOST", "Homes standing 5 of 36   Score 0 "),
    (u32(5), 3, "THE HARBOR HOLDS", "Homes saved 12 of 36   Score 2200 "),
    (u32(15), 0, "THE HARBOR HOLDS", "Homes saved 23 of 36   Score 3300 "),
  )

  var player = Player.paused(seed)
  for pump in 0..pumps { _ = player.press_at(15 + 3 * pump, 11, "hp") }
  screen = player.finish()
  expect screen.contains(title) and screen.contains(tally)
}

test "the briefing gives the rule for the score" {
  var player = Player.running()
  screen = player.press("?")
  expect screen.contains("A held harbor scores 1,000, plus 100 for each home ▟▙")
  expect screen.contains("A lost harbor scores 0.")
}

// This looks only inside the box, since the screen's last line names keys too.
fn shows_keys_unbroken(screen: Str, seed: u32) -> Bool {
  box = screen.lines().filter(line => line.contains("│")).join("\n")
  ["r retry coast {seed} ", "n new coast ", "esc map ", "q quit "].all(key => box.contains(key))
}

test "the verdict on the last coast keeps each key with its word" {
  var player = Player.paused(4_294_967_295)
  screen = player.finish()
  expect screen.contains("THE HARBOR IS LOST") and screen.contains("Homes standing 25 of 36")
  expect shows_keys_unbroken(screen, 4_294_967_295)
}

test "a verdict keeps each key with its word, however long the coast's number is" {
  // The sea is everywhere, and there's no eruption, so the game is over at once.
  coast = Coast { heights: List.filled(tile_count, -1000), docks: [0], homes: [], vents: [] }
  seed = u32(10.pow(each(0..10)))
  var player = Player.running_on(coast, [], seed)
  player.app.dialog = :verdict
  expect shows_keys_unbroken(player.press(""), seed)
}

test "the key that closes a dialog does only that" {
  var player = Player.paused(4)
  (is_over, opener, closer) = each(
    (false, "?", each(" ", "\r", "\x1b", "?")),
    (false, each("q", "?q"), each("n", "\x1b")),
    (true, "?", each(" ", "\r", "\x1b", "?")),
    (true, "?q", each("n", "\x1b")),
    (true, "\r", "\x1b"),
  )

  if is_over {
    _ = player.finish()
    _ = player.press("\x1b")
  }

  before = player.app
  expect player.press(opener).contains("│")
  _ = player.press(closer)
  expect player.app == before
}

test "after a game, the briefing offers to go back, and Enter returns to the map" {
  var player = Player.paused(4)
  _ = player.finish()
  map = player.press("\x1b")
  briefing = player.press("?")
  expect briefing.contains("Press Enter to go back") and not briefing.contains("to play")
  expect player.press("\r") == map
}

// The line above the bottom of the box.
fn last_words(screen: Str) -> Text {
  line = screen.lines().last_where(each => each.contains("│")) else panic("no dialog is open")
  line.split_text("│").list()[1].trim()
}

test "whenever ? opens the briefing, it ends with the way back, and Enter takes it" {
  var player = Player.paused(4)
  player.app.dialog = :briefing
  _ = player.press(each("\r", "?"))

  // The clock hasn't run, or is running or paused, or the game is over, or another has begun.
  (is_finished, keys) =
    each((false, ""), (false, " "), (false, "  "), (true, "\x1b"), (true, "r"), (true, "n"))
  if is_finished { _ = player.finish() }
  map = player.press(keys)
  expect last_words(player.press("?")) == "Press Enter to go back"
  expect player.press("\r") == map
}
