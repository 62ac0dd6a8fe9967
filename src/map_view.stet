// Draws the map: the land, what stands on it, the cursor and any forecast.
import extra/tui { Frame, Style }
import ./forecast { Forecast }
import ./forecast_view
import ./game { Game }
import ./grid { Tile }
import ./hose_view
import ./palette { rgb }
import ./picture { Picture }

// No house is red or orange, which are kept for lava.
const house_paints = [rgb(0xffffff), rgb(0xbfe3ff), rgb(0xf3ecd0)]
const timber = rgb(0xe8c48a)
const survey_stake = rgb(0xfff4dc)
const hull = rgb(0xffe14d)
const ash = rgb(0xb5aaa5)
const cinder = rgb(0x40160c)
const ember = rgb(0xff7a2a)
const alarm = rgb(0xffd21f)

const sparks = ["*'", "°*", "'°", "**"]
const ticks_per_boat_step = 5

pub fn draw(edit frame: Frame, game: Game, cursor: Tile, forecast: read Forecast?) {
  picture = Picture.new(game.land, frame, cursor, game.tick)
  picture.paint(edit frame)
  hose_view.draw_spray(edit frame, picture, game)
  hose_view.draw_reach(edit frame, picture, game, cursor)
  draw_town(edit frame, picture, game)
  draw_fissure(edit frame, picture, game)
  hose_view.draw_hoses(edit frame, picture, game)
  draw_barrier_sites(edit frame, picture, game)
  draw_cursor(edit frame, picture, cursor)
  if forecast is some(shown) { forecast_view.draw(edit frame, picture, game, shown) }
}

fn draw_town(edit frame: Frame, picture: Picture, game: Game) {
  for dock in game.docks { picture.mark(edit frame, dock, "╥╥", timber) }
  for home in game.homes {
    if home.is_standing {
      picture.mark(edit frame, home.tile, "▟▙", house_paints[home.tile % house_paints.size])
    } else {
      picture.mark(edit frame, home.tile, "××", ash)
    }
  }

  // A boat sails out and back for as long as there's a way.
  if game.passage is :open(route) {
    leg = game.tick / ticks_per_boat_step % (2 * route.size)
    picture.mark(edit frame, route[min(leg, 2 * route.size - 1 - leg)], "◥◤", hull)
  }
}

// The vent that's about to erupt flashes, and the one that's erupting throws sparks. No surge is
// to come once the game is over.
fn draw_fissure(edit frame: Frame, picture: Picture, game: Game) {
  for surge in game.eruption.surges {
    (column, row) = picture.place_of(surge.vent)
    frame.put(column, row, "/\\", Style { color: ember.color(), background: cinder.color() })
  }

  match game.phase() {
    :tremors(surge) if game.outcome() is none => {
      (column, row) = picture.place_of(surge.vent)
      style = Style { color: alarm.color(), background: cinder.color(), bold: true }
      frame.put(column - 1, row, "(!!)", Style { ..style, reverse: game.tick / 4 % 2 == 0 })
    }
    :erupting(surge) => {
      (column, row) = picture.place_of(surge.vent)
      picture.write(edit frame, (column, row - 1), sparks[game.tick / 2 % sparks.size], alarm)
    }
    :tremors(_) | :lull | :spent => {}
  }
}

// Each site shows how many lifts it's waiting for, or that it's coming down. The bulldozer is at
// the first, and hides its left half. A nozzle on the tile keeps that half for itself.
fn draw_barrier_sites(edit frame: Frame, picture: Picture, game: Game) {
  for job in game.bulldozer.jobs {
    (left, right) = match job.task {
      :raise => ("+", "{game.bulldozer.job_count_at(job.site)}")
      :level => ("↓", "↓")
    }

    (column, row) = picture.place_of(job.site)
    picture.write(edit frame, (column + 1, row), right, survey_stake)
    if not game.hoses.has_nozzle_at(job.site) {
      picture.mark(edit frame, job.site, left, survey_stake)
    }
  }

  if game.bulldozer.jobs.first()?.site is some(site) and not game.hoses.has_nozzle_at(site) {
    picture.mark(edit frame, site, if game.tick / 3 % 2 == 0 { "▚" } else { "▞" }, alarm)
  }
}

// The brackets stand on either side of the tile, so that they don't hide it.
fn draw_cursor(edit frame: Frame, picture: Picture, cursor: Tile) {
  (column, row) = picture.place_of(cursor)
  style = Style { color: rgb(0xffffff).color(), background: rgb(0xd016c8).color(), bold: true }
  frame.put(column - 1, row, "[", style)
  frame.put(column + 2, row, "]", style)
}
