// hold-the-harbor [--seed N]
//
// Plays the game on the terminal until the player quits.
import cli
import io
import screen_io { ScreenIo }
import terminal
import extra/term_ui as ui
import ./app { App }
import ./view

// Defend an Icelandic fishing harbor from lava.
data Options {
  seed: u32?,  // play the coast and the eruption that have this number
}

Options is cli.Cli { seed as "--seed N" }

// A seed that's picked at random is short enough to remember.
const random_seeds = 100_000

// How long the program has to finish after a signal such as SIGTERM.
const time_to_stop = 5s

// Takes over the terminal, runs the view until it ends, and then puts the terminal back.
fn run_on_screen(edit app: App) -> ui.Ending {
  (ending, received) = terminal.full_screen(time_to_stop, screen => with ScreenIo = screen.io() {
    options = ui.Options { uses_mouse: false, uses_alt: false }
    support = ScreenIo.palette()
    ui.run(edit app, options, (edit draft, edit provider) => with ui.View = edit provider {
      view.show(edit draft, support)
    })
  })

  // If a signal stopped the program, it exits by that signal once main has returned.
  if received is some(signal) { Signals.exit_with_signal(signal) }
  ending
}

fn main() -> u8 {
  options = cli.read<Options>("hold-the-harbor") catch e { return cli.report(e) }
  var app = App.new(options.seed else u32(Random.below(random_seeds)))
  app.dialog = :briefing
  ending = run_on_screen(edit app) catch e {
    return io.report(1, "hold-the-harbor: can't use the terminal: {e}")
  }

  match ending {
    :quit => 0
    :interrupted => 130  // as a shell reports Ctrl-C
  }
}
