// The boxes that cover the map. The game stands still while one is open.
import colors { ColorSupport }
import extra/term_ui as ui
import extra/tui { Run, Style }
import ./app { App }
import ./game { points_for_harbor, points_per_home }

const bold = Style { bold: true }

const story = "A fissure has opened above the town. If boats can still get from the docks ╥╥ to "
  + "the sea when its last lava has cooled, the town survives. A held harbor scores "
  + "{points_for_harbor.with_commas()}, plus {points_per_home} for each home ▟▙ that's standing. "
  + "A lost harbor scores 0."

const advice =
  "Lava runs downhill, and ponds behind whatever stops it. Sprayed lava hardens into a "
    + "ridge that steers the next surge, for better or worse. Watch the vent that flashes (!!)."

const key_guide = [
  ("arrows, wasd", "move the cursor, five tiles with Shift"),
  ("b", "order a 3 m barrier, up to three times on a tile"),
  ("h", "lay a hose from the nearest shore to here"),
  ("p", "put a pump on this hose, or free its pump"),
  ("x", "cancel orders, take up a hose, or level a barrier"),
  ("tab", "go to the next nozzle"),
  ("v", "show or hide the forecast: lava ◆ within 10s, ◇ later"),
  ("space", "pause, and go on giving orders"),
  ("f  ?  q", "fast forward, this page, quit"),
]

const color_warning = "The map needs 256 colors. Check TERM, and unset NO_COLOR."

pub fn show(edit app: App, support: ColorSupport) {
  dialog = app.dialog else return
  match dialog {
    :briefing => briefing(edit app, support, "Press Enter to play coast {app.seed}")
    :help => briefing(edit app, support, "Press Enter to go back")
    :quitting => quitting(edit app)
    :verdict => verdict(edit app)
  }
}

fn briefing(edit app: App, support: ColorSupport, last_line: Str) {
  ui.dialog(
    "briefing",
    "HOLD THE HARBOR",
    width: :fixed(74),
    () => ui.column(gap: 1, padding: (1, 0), () => {
      ui.text(story)
      ui.text(advice)
      ui.column(
        () => for (key, action) in key_guide {
          ui.styled_text([Run { text: key.pad_end(14), style: bold }, Run { text: action }])
        }
      )
      ui.column(() => {
        if support is not (:ansi256 | :true_color) {
          ui.label(color_warning, style: bold, align: :center)
        }

        ui.label(last_line, style: bold, align: :center)
      })

      if ui.is_pressed(:enter)
          or ui.is_pressed(:escape)
          or ui.is_pressed(:char(' '))
          or ui.is_pressed(:char('?')) {
        app.dialog = none
      }

      if ui.is_pressed(:char('q')) { app.dialog = :quitting }
    }),
  )
}

// Q is next to the keys that move the cursor, so it asks first.
fn quitting(edit app: App) {
  ui.dialog("quitting", "Leave the island?", width: :fixed(30), () => {
    ui.label("y quit   n stay", align: :center)
    if ui.is_pressed(:char('y')) { ui.quit() }
    if ui.is_pressed(:char('n')) or ui.is_pressed(:escape) { app.dialog = none }
  })
}

fn verdict(edit app: App) {
  outcome = app.game.outcome() else panic("a verdict follows the end of a game")
  (title, summary, homes) = match outcome {
    :held =>
      ("THE HARBOR HOLDS", "The eruption is over, and the boats put out to sea.", "Homes saved")
    :lost =>
      ("THE HARBOR IS LOST", "No open water leads from the docks to the sea.", "Homes standing")
  }

  // It's wide enough for the keys to fit on one line beside the longest seed.
  ui.dialog("verdict", title, width: :fixed(64), () => ui.column(gap: 1, padding: (1, 1), () => {
    ui.text(summary, align: :center)
    ui.text(
      "{homes} {app.game.homes_standing()} of {app.game.homes.size}   Score {app.game.score()}",
      style: bold,
      align: :center,
    )
    ui.text("r retry coast {app.seed}   n new coast   esc map   q quit", align: :center)

    if ui.is_pressed(:escape) { app.dialog = none }
    after_game_keys(edit app)
  }))
}

pub fn after_game_keys(edit app: App) {
  if ui.is_pressed(:char('r')) { app.restart(app.seed) }
  if ui.is_pressed(:char('n')) { app.restart(app.seed +% 1) }
  if ui.is_pressed(:char('q')) { ui.quit() }
}
