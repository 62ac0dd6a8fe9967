// The lines of text above and below the map.
import extra/term_ui as ui
import extra/tui { Run, Style }
import ./app { App }
import ./cell { Cell, Heat, max_heat, meter }
import ./eruption { ticks_per_second }
import ./forecast { Forecast }
import ./game { Game }
import ./palette
import ./picture { speckle }

const good = Style { color: :green, bold: true }
const caution = Style { color: :yellow, bold: true }
const danger = Style { color: :red, bold: true }

pub fn headline(app: App) {
  game = app.game
  ui.row(gap: 1, () => {
    if app.is_paused {
      ui.label(" PAUSED ", style: Style { reverse: true, bold: true })
    } else {
      ui.label(if app.is_fast { " FAST >>" } else { " HARBOR " }, style: Style { bold: true })
    }

    ui.label(seismograph(game), style: Style { color: :yellow })
    ui.styled_text([result_or_news(game)], wraps: false, width: :fill)
    ui.styled_text([harbor_report(game, app.forecast)], wraps: false)
    ui.label(" Homes {game.homes_standing()}/{game.homes.size} ")
  })
}

fn result_or_news(game: Game) -> Run {
  outcome = game.outcome() else return eruption_news(game)
  match outcome {
    :held => Run { text: "Harbor held. Score {game.score()}", style: good }
    :lost => Run { text: "Harbor lost. Score {game.score()}", style: danger }
  }
}

fn seconds(ticks: Int) -> Int { ticks.ceil_div(ticks_per_second) }

fn seconds_until(game: Game, tick: Int) -> Int { seconds(tick - game.tick) }

fn eruption_news(game: Game) -> Run {
  count = game.eruption.surges.size
  match game.phase() {
    :lull => Run { text: "The fissure is quiet, for now" }
    :tremors(surge) => Run {
      text: "Tremors! Surge {surge.number} of {count} in {seconds_until(game, surge.start)}s",
      style: caution,
    }
    :erupting(surge) => Run {
      text: "Surge {surge.number} of {count}, {seconds_until(game, surge.end)}s to go",
      style: danger,
    }
    :spent => Run { text: "The last lava is cooling" }
  }
}

fn harbor_report(game: Game, forecast: Forecast) -> Run {
  match game.passage {
    :open(_) if forecast.ticks_until(:channel_closes) is some(ticks) => Run {
      text: "Closing in {seconds(ticks)}s",
      style: caution,
    }
    :open(_) => Run { text: "Channel open", style: good }
    :blocked => Run { text: "Channel BLOCKED", style: danger }
    :sealed => Run { text: "Channel SEALED", style: danger }
  }
}

// The last couple of seconds of shaking, which builds up as a surge gets nearer.
fn seismograph(game: Game) -> Text {
  bars = "▁▂▃▄▅▆▇█".char_list()
  var trace_line = ""
  for age in reverse 0..10 {
    tick = max(game.tick / 2 - age, 0) * 2
    strength = match game.eruption.phase(tick) {
      :lull | :spent => 1.3
      :tremors(surge) => 8.0 - 0.04 * F64(surge.start - tick)
      :erupting(_) => 4.0
    }

    trace_line.push_char(bars[(strength * speckle(tick, 0, 0)).to_int_clamped(0, bars.size - 1)])
  }

  trace_line
}

// What the crews have left to work with, and the latest news.
pub fn crews(app: App) {
  game = app.game
  ui.row(gap: 2, () => {
    ui.label(" Free pumps {game.hoses.free_pumps()}")
    ui.label("Hose {game.hoses.free_length()}")
    ui.label("To build {game.bulldozer.jobs.size}")
    if app.notice is some(notice) {
      ui.label(notice.text, style: caution, width: :fill)
    } else if not app.has_started {
      ui.label("Give your orders, then press space.", style: caution, width: :fill)
    }
  })
}

const main_keys = [
  ("b", "barrier"),
  ("h", "hose"),
  ("p", "pump"),
  ("x", "remove"),
  ("v", "forecast"),
  ("space", "pause"),
  ("f", "fast"),
  ("?", "help"),
]

const final_keys = [
  ("arrows", "move"),
  ("enter", "verdict"),
  ("r", "retry"),
  ("n", "new coast"),
  ("q", "quit"),
]

// Unlike `ui.key_help`, this never wraps, which would take rows from the map.
pub fn keys(game: Game) {
  shown = if game.outcome() is none { main_keys[..] } else { final_keys[..] }
  var runs = List<Run>()
  for (key, action) in shown {
    runs.push(Run { text: " {key} ", style: Style { bold: true } })
    runs.push(Run { text: "{action} ", style: Style { dim: true } })
  }

  ui.styled_text(runs, wraps: false)
}

// Describes the tile under the cursor, beside the forecast's summary or a key to the colors.
pub fn survey(app: App) {
  game = app.game
  ground = describe(game.land.cells[app.cursor])
  ui.row(gap: 1, () => if app.shown_forecast() is some(forecast) {
    arrival = forecast.arrivals(game)[app.cursor].map(ticks => ", lava in {seconds(ticks)}s")
    ui.label(" {ground}{arrival else ""}", width: :fill)
    ui.label("{summary(game, forecast)} ", style: Style { bold: true })
  } else {
    ui.label(" {ground}", width: :fill)
    ui.styled_text(color_key(), wraps: false)
  })
}

fn summary(game: Game, forecast: Forecast) -> Text {
  span = seconds(forecast.span())
  if forecast.verdict is some(verdict) {
    return "In {span}s: harbor {verdict.outcome.name}, score {verdict.score}"
  }

  homes = forecast.burning_homes(game).size
  match homes {
    0 => "Next {span}s: no home burns"
    1 => "Next {span}s: 1 home burns"
    else => "Next {span}s: {homes} homes burn"
  }
}

fn meters(height: Int) -> Text { "{(F64(height) / F64(meter)).to_fixed(1)} m" }

// Even a film of water, lava or rock changes what can be done on a tile, so none reads as nothing.
fn thickness(amount: Int) -> Text {
  if amount < meter / 20 { "<0.1 m" } else { meters(amount) }
}

// Basalt erupts at about 1,150°C, and is solid by 800°C.
fn celsius(heat: Heat) -> Int { 800 + 350 * heat / max_heat }

fn describe(cell: Cell) -> Text {
  (height, depth) = (meters(cell.surface()), thickness(-cell.surface()))
  match palette.material_of(cell) {
    :water if cell.lava > 0 => "Water {depth} deep, over lava"
    :water => "Water {depth} deep"
    :lava => "Height {height}, lava {thickness(cell.lava)} at {celsius(cell.heat)}°C"
    :rock => "Height {height}, new rock {thickness(cell.rock)}"
    :barrier => "Height {height}, barrier {meters(cell.barrier)}"
    :soil => "Height {height}"
  }
}

fn color_key() -> List<Run> {
  heights = List.filled_by(6, step => swatch(palette.height_color(step * 5 * meter)))
  heats = List.filled_by(6, step => swatch(palette.heat_color(step * max_heat / 5)))
  [Run { text: "low " }]
    + heights
    + [Run { text: " high  cool " }]
    + heats
    + [Run { text: " hot " }]
}

fn swatch(color: palette.Rgb) -> Run { Run { text: "█", style: Style { color: color.color() } } }

test describe {
  Cell { bedrock: -4200 }                            => "Water 4.2 m deep"
  Cell { bedrock: -4200, lava: 200 }                 => "Water 4.0 m deep, over lava"
  Cell { bedrock: 1000, lava: 2500, heat: max_heat } => "Height 3.5 m, lava 2.5 m at 1150°C"
  Cell { bedrock: -1000, rock: 2500 }                => "Height 1.5 m, new rock 2.5 m"
  Cell { bedrock: 1000, earth: 3000, barrier: 3000 } => "Height 4.0 m, barrier 3.0 m"
}
