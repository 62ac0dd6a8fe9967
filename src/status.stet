// Lays out the four lines of text above and below the map.
import extra/term_ui as ui
import extra/tui { Run, Style }
import ./app { App }
import ./color_key
import ./eruption { ticks_per_second }
import ./forecast { Forecast }
import ./game { Game }
import ./seismograph
import ./tile_text

const good = Style { color: :green, bold: true }
const caution = Style { color: :yellow, bold: true }
const danger = Style { color: :red, bold: true }

pub fn headline(app: App) {
  game = app.game
  ui.row(gap: 1, () => {
    if app.is_paused {
      ui.label(" PAUSED ", style: Style { reverse: true, bold: true })
    } else {
      ui.label(if app.is_fast { " FAST >>" } else { " HARBOR " }, style: Style { bold: true })
    }

    ui.label(seismograph.reading(game), style: Style { color: :yellow })
    ui.styled_text([result_or_news(game)], wraps: false, width: :fill)
    ui.styled_text([harbor_report(game, app.forecast)], wraps: false)
    ui.label(" Homes {game.homes_standing()}/{game.homes.size} ")
  })
}

fn result_or_news(game: Game) -> Run {
  outcome = game.outcome() else return eruption_news(game)
  match outcome {
    :held => Run { text: "Harbor held. Score {game.score()}", style: good }
    :lost => Run { text: "Harbor lost. Score {game.score()}", style: danger }
  }
}

fn seconds(ticks: Int) -> Int { ticks.ceil_div(ticks_per_second) }

fn seconds_until(game: Game, tick: Int) -> Int { seconds(tick - game.tick) }

fn eruption_news(game: Game) -> Run {
  count = game.eruption.surges.size
  match game.phase() {
    :lull => Run { text: "The fissure is quiet, for now" }
    :tremors(surge) => Run {
      text: "Tremors! Surge {surge.number} of {count} in {seconds_until(game, surge.start)}s",
      style: caution,
    }
    :erupting(surge) => Run {
      text: "Surge {surge.number} of {count}, {seconds_until(game, surge.end)}s to go",
      style: danger,
    }
    :spent => Run { text: "The last lava is cooling" }
  }
}

fn harbor_report(game: Game, forecast: Forecast) -> Run {
  match game.passage {
    :open(_) if forecast.ticks_until(:channel_closes) is some(ticks) => Run {
      text: "Closing in {seconds(ticks)}s",
      style: caution,
    }
    :open(_) => Run { text: "Channel open", style: good }
    :blocked => Run { text: "Channel BLOCKED", style: danger }
    :sealed => Run { text: "Channel SEALED", style: danger }
  }
}

// What the crews have left to work with, and the latest news.
pub fn crews(app: App) {
  game = app.game
  ui.row(gap: 2, () => {
    ui.label(" Free pumps {game.hoses.free_pumps()}")
    ui.label("Hose {game.hoses.free_length()}")
    ui.label("To build {game.bulldozer.jobs.size}")
    if app.notice is some(notice) {
      ui.label(notice.text, style: caution, width: :fill)
    } else if not app.has_started {
      ui.label("Give your orders, then press space.", style: caution, width: :fill)
    }
  })
}

const main_keys = [
  ("b", "barrier"),
  ("h", "hose"),
  ("p", "pump"),
  ("x", "remove"),
  ("v", "forecast"),
  ("space", "pause"),
  ("f", "fast"),
  ("?", "help"),
]

const final_keys = [
  ("arrows", "move"),
  ("enter", "verdict"),
  ("r", "retry"),
  ("n", "new coast"),
  ("q", "quit"),
]

// Unlike `ui.key_help`, this never wraps, which would take rows from the map.
pub fn keys(game: Game) {
  shown = if game.outcome() is none { main_keys[..] } else { final_keys[..] }
  var runs = List<Run>()
  for (key, action) in shown {
    runs.push(Run { text: " {key} ", style: Style { bold: true } })
    runs.push(Run { text: "{action} ", style: Style { dim: true } })
  }

  ui.styled_text(runs, wraps: false)
}

// Describes the tile under the cursor, beside the forecast's summary or a key to the colors.
pub fn survey(app: App) {
  game = app.game
  ground = tile_text.describe(game.land.cells[app.cursor])
  ui.row(gap: 1, () => if app.shown_forecast() is some(forecast) {
    arrival = forecast.arrivals(game)[app.cursor].map(ticks => ", lava in {seconds(ticks)}s")
    ui.label(" {ground}{arrival else ""}", width: :fill)
    ui.label("{summary(game, forecast)} ", style: Style { bold: true })
  } else {
    ui.label(" {ground}", width: :fill)
    ui.styled_text(color_key.runs(), wraps: false)
  })
}

fn summary(game: Game, forecast: Forecast) -> Text {
  span = seconds(forecast.span())
  if forecast.verdict is some(verdict) {
    return "In {span}s: harbor {verdict.outcome.name}, score {verdict.score}"
  }

  homes = forecast.burning_homes(game).size
  match homes {
    0 => "Next {span}s: no home burns"
    1 => "Next {span}s: 1 home burns"
    else => "Next {span}s: {homes} homes burn"
  }
}
