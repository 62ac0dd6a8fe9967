// The state of the interface around a game, and what the player can do to it.
import ./forecast { Forecast }
import ./game { Game, Order }
import ./grid { Tile, column_of, nearest_tile, row_of, tile_at }
import ./orders { Setback }

const fast_ticks_per_beat = 4
const notice_beats = 40

// A notice that `is_pinned` gives way to no setback but another of its kind.
pub data Notice { text: Text, is_pinned: Bool = false, beats_left: Size = notice_beats }

// The briefing opens the program, and `help` is the same page when the player asks for it.
pub type Dialog = briefing | help | quitting | verdict

pub type App {
  pub readonly seed: u32,
  pub readonly game: Game,
  pub readonly forecast: Forecast,
  pub readonly cursor: Tile,
  pub readonly notice: Notice? = none,
  pub dialog: Dialog? = none,
  pub readonly is_paused: Bool = true,
  pub readonly has_started: Bool = false,
  pub is_fast: Bool = false,
  pub wants_forecast: Bool = false,
}
  // **A game stays paused until the player starts its clock.**
  claim @is_paused or @has_started
  // **The forecast is always up to date.**
  claim @forecast.is_of(@game)

pub fn App.new(seed: u32) -> App { App.on(seed, Game.new(seed)) }

pub fn App.on(seed: u32, take game: Game) -> App {
  // **Every game starts paused,** at normal speed.
  claim result.is_paused and not result.has_started and not result.is_fast

  App { seed, forecast: Forecast.of(game), game, cursor: tile_at(20, 6) }
}

// Starts another game, and keeps only whether the forecast is shown.
pub fn App.restart(edit self, seed: u32) {
  wants_forecast = @wants_forecast
  self = App.new(seed)
  @wants_forecast = wants_forecast
}

// There's no forecast after a game.
pub fn App.shown_forecast(self) -> read Forecast? {
  if @wants_forecast and @game.outcome() is none { @forecast } else { none }
}

// The cursor stops at the edges of the map.
pub fn App.move_cursor(edit self, across: Int, down: Int) {
  @cursor = nearest_tile(column_of(@cursor) + across, row_of(@cursor) + down)
}

// Takes the cursor round the nozzles, in reading order.
pub fn App.visit_next_nozzle(edit self) {
  nozzles = @game.hoses.lines.map(hose => hose.nozzle())
  @cursor = nozzles.min_by(nozzle => (nozzle <= @cursor, nozzle)) else return
}

// Starts the clock, or stops it.
pub fn App.switch_pause(edit self) { (@is_paused, @has_started) = (not @is_paused, true) }

pub fn App.is_running(self) -> Bool {
  not @is_paused and @dialog is none and @game.outcome() is none
}

// Called at each beat of the real clock.
pub fn App.beat(edit self) {
  claim if old @is_paused or old @dialog is not none { identical(self, old self) }
  claim if not old @is_paused and old @dialog is none and (old @game).outcome() is none {
    @game.tick > old @game.tick
  }

  if not @is_running() { return }
  ticks = if @is_fast { fast_ticks_per_beat } else { 1 }
  @age_notice()
  for _ in 0..ticks {
    if @game.outcome() is not none { break }
    report(@game.advance(), edit @notice)
    @forecast.follow(@game)
  }

  if @game.outcome() is not none { (@dialog, @notice) = (:verdict, none) }
}

// There's room for one setback. That's the latest, unless a pump needs a new hose, which stays the
// news for its full time.
fn report(setbacks: [Setback], edit notice: Notice?) {
  for setback in setbacks {
    is_pinned = setback == :pump_freed
    if notice is some(shown) and shown.is_pinned and not is_pinned { continue }
    notice = Notice { text: setback.message, is_pinned }
  }
}

fn App.age_notice(edit self) {
  edit notice = @notice else return
  if notice.beats_left > 1 { notice.beats_left -= 1 } else { @notice = none }
}

// Gives an order for the tile under the cursor, or says why it can't be done.
pub fn App.give(edit self, order: Order) {
  // An order takes no time, and doesn't end a pause.
  claim @game.tick == old @game.tick and identical(@game.land, old @game.land)
  claim @is_paused == old @is_paused

  @notice = none
  @game.give(order, @cursor) catch refusal {
    @notice = Notice { text: refusal.message }
    return
  }

  @forecast = Forecast.of(@game)
}
