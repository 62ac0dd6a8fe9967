// What the briefing says. That depends on how the program was started, so some of these tests run
// the real main on a fake terminal.
import sockets { FakeSignals }
import system { FakeEnv, FakeLog, FakeStdin, FakeStdout }
import unix { FakeTerminal }
import extra/tui
import ./app { App }
import ./main
import ./test_helpers/player { Player }

with Env = FakeEnv.new(),
  Log = FakeLog.new(),
  Signals = FakeSignals.new(),
  Stdin = FakeStdin { input: [], stays_open: true },
  Stdout, Console = FakeStdout.new(),
  Terminal = FakeTerminal.new()

test "the briefing fits the screen, and holds the game and its keys" {
  var player = Player.running()
  screen = player.press("?b")
  expect screen.contains("A fissure has opened") and screen.contains("Press Enter to go back")
  _ = player.wait(3)
  expect player.app.game == App.new(1).game
  expect not player.press("\r").contains("A fissure has opened")
  _ = player.wait(3)
  expect player.app.game.tick == 3
}

test "the briefing gives the rule for the score" {
  var player = Player.running()
  screen = player.press("?")
  expect screen.contains("A held harbor scores 1,000, plus 100 for each home ▟▙")
  expect screen.contains("A lost harbor scores 0.")
}

test "the briefing says what x and v do, with nothing cut short" {
  var player = Player.paused(each(u32(1), 4_294_967_295))
  briefing = player.press("?")
  expect briefing.contains("x             cancel orders, take up a hose, or level a barrier")
  expect briefing.contains("v             show or hide the forecast: lava ◆ within 10s, ◇ later")
  expect briefing.contains("Press Enter to go back") and not briefing.contains("…")
}

test "after a game, the briefing offers to go back, and Enter returns to the map" {
  var player = Player.paused(4)
  _ = player.finish()
  map = player.press("\x1b")
  briefing = player.press("?")
  expect briefing.contains("Press Enter to go back") and not briefing.contains("to play")
  expect player.press("\r") == map
}

// The line above the bottom of the box.
fn last_words(screen: Str) -> Text {
  line = screen.lines().last_where(each => each.contains("│")) else panic("no dialog is open")
  line.split_text("│").list()[1].trim()
}

test "whenever ? opens the briefing, it ends with the way back, and Enter takes it" {
  var player = Player.paused(4)
  player.app.dialog = :briefing
  _ = player.press(each("\r", "?"))

  // The clock hasn't run, or is running or paused, or the game is over, or another has begun.
  (is_finished, keys) =
    each((false, ""), (false, " "), (false, "  "), (true, "\x1b"), (true, "r"), (true, "n"))
  if is_finished { _ = player.finish() }
  map = player.press(keys)
  expect last_words(player.press("?")) == "Press Enter to go back"
  expect player.press("\r") == map
}

test "the briefing that opens the program offers to play" {
  run_as_written()
  Env.arguments = ["--seed", "4"]
  Stdin.after(1s, "qy")
  expect main.main() == 0 and Stdout.out.contains("Press Enter to play coast 4")
  expect not Stdout.out.contains("go back")
}

const warning = "The map needs 256 colors. Check TERM, and unset NO_COLOR."

// Plays coast 1 with these variables set, and returns the screen that the keys lead to.
fn screen_after(keys: Str, variables: [(Str, Str)]) -> Text {
  run_as_written()
  Env.arguments = ["--seed", "1"]
  for (name, value) in variables { Env.vars[name] = value }
  Stdin.after(1s, keys)
  Stdin.after(2s, "\x03")
  expect main.main() == 130

  // The last frame is all that comes before the program leaves the alternate screen.
  var pane = tui.Pane.new(80, 24, 0)
  _ = pane.push(Stdout.out.cut_bytes("\x1b[?1049l").0)
  pane.frame(0).text()
}

test "with too few colors, the briefing says so above its last line, and is all in sight" {
  variables =
    each<List<(Str, Str)>>([("TERM", "xterm-256color"), ("NO_COLOR", "1")], [("TERM", "xterm")])
  (keys, last_line) = each(("", "Press Enter to play coast 1"), ("\r?", "Press Enter to go back"))
  lines = screen_after(keys, variables).lines().map(line => Text(line))
  at = lines.find_where(line => line.contains(warning)) else panic("there's no warning")
  expect lines[at + 1].contains(last_line) and lines[at + 2].contains("╰")
  expect lines[at - 2].contains("fast forward, this page, quit")
  expect lines[at - 20].contains("HOLD THE HARBOR") and lines[at - 19].contains("A fissure has")
}

test "with too few colors, Enter still leads to the paused game" {
  screen = screen_after("\r", [("TERM", "xterm"), ("NO_COLOR", each("", "1"))])
  expect screen.starts_with(" PAUSED") and screen.contains("Give your orders")
  expect not screen.contains(warning)
}

test "with 256 colors or more, the briefing has no warning" {
  variables = each<List<(Str, Str)>>([], [("COLORTERM", "truecolor")])
  screen = screen_after("", variables + [("TERM", "xterm-256color")])
  expect screen.contains("Press Enter to play coast 1") and not screen.contains("256 colors")
}

// This goes by the codes that reach the terminal, and not by what the variables are meant to mean.
test "the briefing warns just when the map is drawn in fewer than 256 colors" {
  set_time_limit(120s)
  variables = [
    (
      "TERM",
      each("", "dumb", "vt100", "linux", "xterm", "screen", "xterm-256color", "xterm-direct"),
    ),
    ("COLORTERM", each("", "truecolor")),
    ("NO_COLOR", each("", "1")),
  ]

  screen = screen_after("", variables.filter(((_, value)) => not value.is_empty()))
  has_colors = Stdout.out.contains("38;5;") or Stdout.out.contains("38;2;")
  expect screen.contains("Press Enter to play") and screen.contains(warning) != has_colors
}
