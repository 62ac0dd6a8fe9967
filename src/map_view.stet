// Says which signs stand on the map, and which one shows where several meet.
import extra/tui { Frame }
import ./bulldozer { Job }
import ./forecast { Forecast }
import ./forecast_view
import ./game { Game }
import ./grid { Tile, tile_count }
import ./hose_line
import ./hoses { Hose, is_in_reach }
import ./noise { speckle }
import ./overlay { Overlay, Pen, Role, Sign }
import ./palette { Rgb, rgb }
import ./picture { Picture }

// No house is red or orange, which are kept for lava.
const house_paints = [rgb(0xffffff), rgb(0xbfe3ff), rgb(0xf3ecd0)]
const timber = rgb(0xe8c48a)
const survey_stake = rgb(0xfff4dc)
const hull = rgb(0xffe14d)
const ash = rgb(0xb5aaa5)
const cinder = rgb(0x40160c)
const ember = rgb(0xff7a2a)
const alarm = rgb(0xffd21f)
const wet = rgb(0x5ff2ff)
const dry = rgb(0xe4e4e4)
const steam = rgb(0xffffff)
const deep_blue = rgb(0x06284a)

table Spark | glyph: Str | role: Role {
  large     | "*"        | :feature
  medium    | "°"        | :feature
  small     | "'"        | :scenery
}

const sparks = [[Spark.large, :small], [:medium, :large], [:small, :medium], [:large, :large]]
const ticks_per_boat_step = 5

pub fn draw(edit frame: Frame, game: Game, cursor: Tile, forecast: read Forecast?) {
  var overlay = Overlay.new(Picture.new(game.land, frame, cursor, game.tick))

  // Where signs meet, the later of these hides the earlier.
  add_spray(edit overlay, game)
  add_reach(edit overlay, game, cursor)
  add_town(edit overlay, game)
  add_fissure(edit overlay, game)
  add_hose_lines(edit overlay, game)
  for tile, sign in nozzles_and_sites(game) { overlay.put_on(tile, sign) }
  add_cursor(edit overlay, cursor)

  if forecast is some(shown) { forecast_view.add(edit overlay, game, shown) }
  overlay.draw(edit frame)
}

// Water falls wherever a jet reaches, and boils where it meets lava.
fn add_spray(edit overlay: Overlay, game: Game) {
  for tile, jets in game.hoses.spray() {
    if jets == 0 { continue }
    is_left = speckle(tile, game.tick / 2, 1) < 0.5
    if game.land.cells[tile].lava > 0 {
      overlay.put_on(tile, Pen { ink: steam }.sign(if is_left { "▒░" } else { "░▒" }))
    } else {
      overlay.put_on(tile, Pen { ink: wet, role: :scenery }.sign(if is_left { "' " } else { " ," }))
    }
  }
}

// Shows how far a hose would spray, if the cursor is on one that isn't spraying.
fn add_reach(edit overlay: Overlay, game: Game, cursor: Tile) {
  if not game.hoses.lines.any(hose => hose.nozzle() == cursor and not hose.is_spraying()) { return }
  dot = Pen { ink: dry, role: :scenery }.sign("·")
  for tile in 0..tile_count {
    if is_in_reach(cursor, tile) { overlay.put_on(tile, dot) }
  }
}

fn add_town(edit overlay: Overlay, game: Game) {
  for dock in game.docks { overlay.put_on(dock, Pen { ink: timber }.sign("╥╥")) }
  for home in game.homes {
    if home.is_standing {
      paint = Pen { ink: house_paints[home.tile % house_paints.size] }
      overlay.put_on(home.tile, paint.sign("▟▙", loss: :home_burns(home.tile)))
    } else {
      overlay.put_on(home.tile, Pen { ink: ash }.sign("××"))
    }
  }

  // A boat sails out and back for as long as there's a way.
  if game.passage is :open(route) {
    leg = game.tick / ticks_per_boat_step % (2 * route.size)
    overlay.put_on(route[min(leg, 2 * route.size - 1 - leg)], Pen { ink: hull }.sign("◥◤"))
  }
}

// The vent that's about to erupt flashes, and the one that's erupting throws sparks. No surge is
// to come once the game is over.
fn add_fissure(edit overlay: Overlay, game: Game) {
  for surge in game.eruption.surges {
    overlay.put_on(surge.vent, Pen { ink: ember, background: cinder }.sign("/\\"))
  }

  match game.phase() {
    :tremors(surge) if game.outcome() is none => {
      (column, row) = overlay.picture.place_of(surge.vent)
      is_reversed = game.tick / 4 % 2 == 0
      pen = Pen { ink: alarm, background: cinder, is_bold: true, is_reversed }
      overlay.put((column - 1, row), pen.sign("(!!)"))
    }
    :erupting(surge) => {
      (column, row) = overlay.picture.place_of(surge.vent)
      for offset, spark in sparks[game.tick / 2 % sparks.size] {
        overlay.put(
          (column + offset, row - 1),
          Pen { ink: alarm, role: spark.role }.sign(spark.glyph),
        )
      }
    }
    :tremors(_) | :lull | :spent => {}
  }
}

fn hose_color(hose: Hose) -> Rgb {
  if hose.is_spraying() { wet } else { dry }
}

fn add_hose_lines(edit overlay: Overlay, game: Game) {
  for hose in game.hoses.lines {
    for (place, glyph) in hose_line.pieces(overlay.picture, hose) {
      overlay.put(place, Pen { ink: hose_color(hose) }.sign(glyph))
    }
  }
}

// Where a nozzle and a site share a tile, the nozzle keeps its left half, and the site its right.
fn nozzles_and_sites(game: Game) -> Map<Tile, Sign> {
  var signs = Map<Tile, Sign>()
  for turn, job in game.bulldozer.jobs {
    if not signs.has(job.site) {
      signs[job.site] = site_sign(game, job, is_at_work: turn == 0)
    }
  }

  for hose in game.hoses.lines {
    var sign = nozzle_sign(hose)
    if signs.get(hose.nozzle()) is some(site) { sign[1] = site[1] }
    signs[hose.nozzle()] = sign
  }

  signs
}

fn nozzle_sign(hose: Hose) -> Sign {
  pen = Pen { ink: deep_blue, background: hose_color(hose), is_bold: true }
  pen.sign(if hose.has_pump { "P●" } else { "H○" }, loss: :hose_cut(hose.nozzle()))
}

// A site shows how many lifts it's waiting for, or that it's coming down. The bulldozer takes the
// left half of the one where it's at work.
fn site_sign(game: Game, job: Job, is_at_work: Bool) -> Sign {
  text = match job.task {
    :raise => "+{game.bulldozer.job_count_at(job.site)}"
    :level => "↓↓"
  }

  var sign = Pen { ink: survey_stake }.sign(text, loss: :site_overrun(job.site))
  if is_at_work {
    sign[0].char = if game.tick / 3 % 2 == 0 { '▚' } else { '▞' }
    sign[0].pen.ink = alarm
  }

  sign
}

// The brackets stand on either side of the tile, so that they don't hide it.
fn add_cursor(edit overlay: Overlay, cursor: Tile) {
  (column, row) = overlay.picture.place_of(cursor)
  pen = Pen { ink: rgb(0xffffff), background: rgb(0xd016c8), is_bold: true, role: :cursor }
  overlay.put((column - 1, row), pen.sign("["))
  overlay.put((column + 2, row), pen.sign("]"))
}
