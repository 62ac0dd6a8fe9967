// A player for the tests of the screen. A Session runs the view with no terminal.
import extra/term_ui as ui
import extra/tui { Frame }
import ../app { App }
import ../coast { Coast }
import ../eruption { Eruption, Surge }
import ../game { Game }
import ../grid { column_of, row_of }
import ../view

pub data Player { app: App, session: ui.Session }

fn started(take app: App) -> App {
  app.switch_pause()
  app
}

// Plays coast 1, with the clock running.
pub fn Player.running(size: (Int, Int) = (80, 24)) -> Player {
  Player { app: started(App.new(1)), session: ui.Session.new(size) }
}

// A new game on this coast, at 80 by 24, whose clock hasn't been started.
pub fn Player.paused(seed: u32) -> Player {
  Player { app: App.new(seed), session: ui.Session.new((80, 24)) }
}

// Plays a game that the test has made up, with the clock running, at 80 by 24. A tile is then two
// columns wide, and the map begins on the second row.
pub fn Player.running_on(coast: Coast, surges: [Surge], seed: u32 = 1) -> Player {
  game = Game.on(coast, Eruption { surges })
  Player { app: started(App.on(seed, game)), session: ui.Session.new((80, 24)) }
}

pub fn Player.frame(edit self) -> Frame {
  edit app = @app
  @session.render((edit provider) => with ui.View = edit provider {
    view.show(edit app, :true_color)
  })
}

// Returns the text on the screen after these keys are typed.
pub fn Player.press(edit self, keys: Str) -> Text {
  @session.send_keys(keys)
  @frame().text()
}

// Lets this many beats of the clock pass, and returns the text on the screen.
pub fn Player.wait(edit self, beats: Int) -> Text {
  for _ in 0..beats {
    @session.advance(100ms)
    _ = @frame()
  }

  @frame().text()
}

// Types these keys with the cursor on this tile, and returns the text on the screen.
pub fn Player.press_at(edit self, column: Int, row: Int, keys: Str) -> Text {
  @app.move_cursor(column - column_of(@app.cursor), row - row_of(@app.cursor))
  @press(keys)
}

// Runs the clock until `is_there` holds and pauses, or until the game ends. Returns the text on the
// screen. Unlike `wait`, it draws no frames on the way.
pub fn Player.play_until(edit self, is_there: fn(Game) -> Bool) -> Text {
  if @app.is_paused { _ = @press(" ") }
  while @app.is_running() and not is_there(@app.game) { @app.beat() }
  @press(if @app.is_running() { " " } else { "" })
}

pub fn Player.play_to(edit self, tick: Int) -> Text { @play_until(game => game.tick >= tick) }

pub fn Player.finish(edit self) -> Text { @play_until(_ => false) }
