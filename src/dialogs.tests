// How dialogs open and close. What they say is in briefing.tests and verdict.tests.
import ./test_helpers/player { Player }

test "the key that closes a dialog does only that" {
  var player = Player.paused(4)
  (is_over, opener, closer) = each(
    (false, "?", each(" ", "\r", "\x1b", "?")),
    (false, each("q", "?q"), each("n", "\x1b")),
    (true, "?", each(" ", "\r", "\x1b", "?")),
    (true, "?q", each("n", "\x1b")),
    (true, "\r", "\x1b"),
  )

  if is_over {
    _ = player.finish()
    _ = player.press("\x1b")
  }

  before = player.app
  expect player.press(opener).contains("│")
  _ = player.press(closer)
  expect player.app == before
}

test "q asks before it abandons a game" {
  var player = Player.running()
  expect player.press("q").contains("Leave the island?")
  expect not player.press("qn").contains("Leave the island?") and not player.session.has_quit()
  _ = player.press("qy")
  expect player.session.has_quit()
}
