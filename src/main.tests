// These tests run the real main on a fake terminal. Time is simulated, so waiting takes no time.
import sockets { FakeSignals }
import system { FakeEnv, FakeLog, FakeStdin, FakeStdout }
import unix { FakeTerminal }
import extra/tui

with Env = FakeEnv.new(),
  Log = FakeLog.new(),
  Signals = FakeSignals.new(),
  Stdin = FakeStdin { input: [], stays_open: true },
  Stdout, Console = FakeStdout.new(),
  Terminal = FakeTerminal.new()

test "q quits, and the terminal is put back" {
  // If the q were lost, the program would rightly keep running.
  run_as_written()
  Stdin.after(1s, "\r")
  Stdin.after(2s, "qy")
  expect main() == 0 and Terminal.mode is :normal
  expect Stdout.out.contains("Surge 1 of 6")
}

test "--seed picks the coast" {
  run_as_written()
  Env.arguments = ["--seed", "4294967295"]
  Stdin.after(1s, "qy")
  expect main() == 0 and Stdout.out.contains("coast 4294967295")
}

test "the briefing that opens the program offers to play" {
  run_as_written()
  Env.arguments = ["--seed", "4"]
  Stdin.after(1s, "qy")
  expect main() == 0 and Stdout.out.contains("Press Enter to play coast 4")
  expect not Stdout.out.contains("go back")
}

test "a seed that isn't a number in range is refused" {
  Env.arguments = ["--seed", each("-1", "4294967296", "lava")]
  expect main() == 2
}

test "Ctrl-C isn't a success" {
  run_as_written()
  Stdin.after(1s, "\x03")
  expect main() == 130
}

test "the terminal is put back after SIGTERM" {
  run_as_written()  // If the signal were lost, the program would rightly keep running.
  Signals.after(1s, :term)
  _ = main()
  expect Terminal.mode is :normal and Signals.exit_signal == :term
}

test "it says so if there's no terminal" {
  Terminal.attached = false
  expect main() == 1 and Log.lines.any(line => line.contains("can't use the terminal"))
}

const warning = "The map needs 256 colors. Check TERM, and unset NO_COLOR."

// Plays coast 1 with these variables set, and returns the screen that the keys lead to.
fn screen_after(keys: Str, variables: [(Str, Str)]) -> Text {
  run_as_written()
  Env.arguments = ["--seed", "1"]
  for (name, value) in variables { Env.vars[name] = value }
  Stdin.after(1s, keys)
  Stdin.after(2s, "\x03")
  expect main() == 130

  // The last frame is all that comes before the program leaves the alternate screen.
  var pane = tui.Pane.new(80, 24, 0)
  _ = pane.push(Stdout.out.cut_bytes("\x1b[?1049l").0)
  pane.frame(0).text()
}

test "with too few colors, the briefing says so above its last line, and is all in sight" {
  variables =
    each<List<(Str, Str)>>([("TERM", "xterm-256color"), ("NO_COLOR", "1")], [("TERM", "xterm")])
  (keys, last_line) = each(("", "Press Enter to play coast 1"), ("\r?", "Press Enter to go back"))
  lines = screen_after(keys, variables).lines().map(line => Text(line))
  at = lines.find_where(line => line.contains(warning)) else panic("there's no warning")
  expect lines[at + 1].contains(last_line) and lines[at + 2].contains("╰")
  expect lines[at - 2].contains("fast forward, this page, quit")
  expect lines[at - 20].contains("HOLD THE HARBOR") and lines[at - 19].contains("A fissure has")
}

test "with too few colors, Enter still leads to the paused game" {
  screen = screen_after("\r", [("TERM", "xterm"), ("NO_COLOR", each("", "1"))])
  expect screen.starts_with(" PAUSED") and screen.contains("Give your orders")
  expect not screen.contains(warning)
}

test "with 256 colors or more, the briefing has no warning" {
  variables = each<List<(Str, Str)>>([], [("COLORTERM", "truecolor")])
  screen = screen_after("", variables + [("TERM", "xterm-256color")])
  expect screen.contains("Press Enter to play coast 1") and not screen.contains("256 colors")
}

// This goes by the codes that reach the terminal, and not by what the variables are meant to mean.
test "the briefing warns just when the map is drawn in fewer than 256 colors" {
  set_time_limit(120s)
  variables = [
    (
      "TERM",
      each("", "dumb", "vt100", "linux", "xterm", "screen", "xterm-256color", "xterm-direct"),
    ),
    ("COLORTERM", each("", "truecolor")),
    ("NO_COLOR", each("", "1")),
  ]

  screen = screen_after("", variables.filter(((_, value)) => not value.is_empty()))
  has_colors = Stdout.out.contains("38;5;") or Stdout.out.contains("38;2;")
  expect screen.contains("Press Enter to play") and screen.contains(warning) != has_colors
}
