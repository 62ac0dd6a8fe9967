// What the screen shows, and what each key does.
import colors { ColorSupport }
import extra/term_ui as ui
import extra/tui { Key }
import ./app { App }
import ./dialogs
import ./eruption { ticks_per_second }
import ./map_view
import ./status

// A capital letter moves the cursor this many tiles.
const leap = 5

table Direction | arrow: Key | letter: Char | capital: Char | columns: Int | rows: Int {
  up            | :up        | 'w'          | 'W'           | 0            | -1
  left          | :left      | 'a'          | 'A'           | -1           | 0
  down          | :down      | 's'          | 'S'           | 0            | 1
  right         | :right     | 'd'          | 'D'           | 1            | 0
}

// This runs again after every key or timer, so the state changes only inside a handler.
pub fn show(edit app: App, support: ColorSupport) {
  status.headline(app)
  ui.canvas((edit frame) => map_view.draw(edit frame, app.game, app.cursor, app.shown_forecast()))
  status.survey(app)
  status.crews(app)
  status.keys(app.game)

  cursor_keys(edit app)
  if ui.is_pressed(:char('b')) { app.give(:barrier) }
  if ui.is_pressed(:char('h')) { app.give(:hose) }
  if ui.is_pressed(:char('p')) { app.give(:pump) }
  if ui.is_pressed(:tab) { app.visit_next_nozzle() }
  if ui.is_pressed(:char('x')) { app.give(:take_back) }
  if ui.is_pressed(:char('?')) { app.dialog = :help }
  if app.game.outcome() is not none {
    if ui.is_pressed(:enter) { app.dialog = :verdict }
    dialogs.after_game_keys(edit app)
  } else {
    if ui.is_pressed(:char('v')) { app.wants_forecast = not app.wants_forecast }
    if ui.is_pressed(:char(' ')) { app.switch_pause() }
    if ui.is_pressed(:char('f')) { app.is_fast = not app.is_fast }
    if ui.is_pressed(:char('q')) { app.dialog = :quitting }
  }

  if app.is_running() and ui.every("beat", 1s / ticks_per_second) { app.beat() }
  dialogs.show(edit app, support)
}

fn cursor_keys(edit app: App) {
  for way in Direction.all {
    if ui.is_pressed(way.arrow) or ui.is_pressed(:char(way.letter)) {
      app.move_cursor(way.columns, way.rows)
    }

    if ui.is_pressed(way.arrow, mods: :shift) or ui.is_pressed(:char(way.capital)) {
      app.move_cursor(leap * way.columns, leap * way.rows)
    }
  }
}
