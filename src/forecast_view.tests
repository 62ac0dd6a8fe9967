// These find the forecast on the map as a player would, by seeing what v changes.
import random
import ./eruption { Surge }
import ./grid { Tile, column_of, row_of, tile_at, tile_count }
import ./test_helpers/dangers { cut_nozzles, overrun_sites }
import ./test_helpers/player { Player }
import ./test_helpers/queue { site_of_each_job }
import ./test_helpers/scenes { channel_with }
import ./test_helpers/screen { Glyph, glyphs, shade_of }
import ./test_helpers/terrain { valley_column }

// The map with the forecast hidden and shown. At 80 by 24, a tile is two characters.
data Comparison { hidden: List<List<Glyph>>, shown: List<List<Glyph>> }

fn compare(edit player: Player) -> Comparison {
  player.app.wants_forecast = false
  hidden = glyphs(player.frame())
  _ = player.press("v")
  Comparison { hidden, shown: glyphs(player.frame()) }
}

// Each of the tile's characters, without the forecast and with it.
fn Comparison.at(self, tile: Tile) -> List<(Glyph, Glyph)> {
  (column, row) = (2 * column_of(tile), row_of(tile) + 1)
  [column, column + 1].map(each => (@hidden[row][each], @shown[row][each]))
}

// An urgent mark is pink, and any other is violet. A nozzle that stands out with no mark is white.
fn Comparison.mark_on(self, tile: Tile) -> Mark? {
  (_, glyph) = try @at(tile).first_where(((was, now)) => was.style.color != now.style.color)
  ink = shade_of(glyph.style.color)
  if ink.brightness() == 255 { return none }
  expect min(ink.red, ink.blue) > ink.green + 40
  is_pink = ink.red > ink.blue
  expect glyph.char != if is_pink { '◇' } else { '◆' }
  if is_pink { :urgent } else { :later }
}

fn Comparison.marks(self) -> List<Mark> {
  List.filled_by(tile_count, tile => @mark_on(tile)).filter_map(mark => mark)
}

// The tiles that the forecast has put on black.
fn Comparison.standing_out(self) -> List<Tile> {
  List
    .filled_by(tile_count, tile => Tile(tile))
    .filter(
      tile => @at(tile)
        .any(((was, now)) => was != now and shade_of(now.style.background).brightness() == 0)
    )
}

test "nothing is marked until v is pressed, and another v takes the marks away" {
  var player = Player.paused(1)
  first = player.frame()
  expect not first.text().contains("◇") and not first.text().contains("◆")
  expect player.press("v").contains("◇")
  _ = player.press("v")
  expect player.frame().runs() == first.runs()
}

test "the tiles that lava will reach are marked, on land and at sea, and the nearest as urgent" {
  var player = Player.paused(1)
  seen = compare(edit player)
  expect seen.marks().size == 63 and seen.marks().count(mark => mark == :urgent) == 19
  expect seen.mark_on(tile_at(21, 9)) == :later and seen.mark_on(tile_at(22, 15)) == :later
  expect seen.mark_on(tile_at(18, 9)) is none
}

test "a surge's marks appear when its tremors begin" {
  var player = Player.paused(1)
  for (tick, count) in [(399, 0), (400, 40)] {
    _ = player.play_to(tick)
    expect compare(edit player).marks().size == count
  }
}

test "a mark turns urgent 10 seconds before the lava comes, and stays if that hardens and more follows" {
  var player = Player.paused(1)
  _ = player.press_at(23, 9, "hp")
  for (tick, mark) in [(144, Mark.later), (145, :urgent), (244, :urgent)] {
    _ = player.play_to(tick)
    expect compare(edit player).mark_on(tile_at(21, 10)) == mark
  }

  _ = player.play_to(245)
  crust = copy player.app.game.land.cells[tile_at(21, 10)]
  expect crust.lava == 0
    and crust.rock > 0
    and compare(edit player).mark_on(tile_at(21, 10)) == :urgent
  _ = player.play_to(345)
  later = player.app.game.land.cells[tile_at(21, 10)]
  expect later.lava + later.rock > crust.rock
}

test "a tile with molten lava on it has no mark" {
  var player = Player.paused(1)
  _ = player.play_to(200)
  seen = compare(edit player)
  expect player.app.game.land.cells[tile_at(22, 8)].lava > 0
  for tile, cell in player.app.game.land.cells {
    if cell.lava > 0 { expect seen.mark_on(tile) is none }
  }
}

test "the homes that will burn stand out, and no others" {
  var player = Player.paused(1)
  expect compare(edit player).standing_out() == [tile_at(21, 9), tile_at(21, 10)]
  _ = player.press_at(23, 9, "hp")
  expect compare(edit player).standing_out().has(tile_at(21, 10))
}

test "a nozzle stands out until a pump will save its hose" {
  var player = Player.paused(1)
  _ = player.press_at(20, 9, "h")
  expect compare(edit player).standing_out() == [tile_at(20, 9), tile_at(21, 9), tile_at(21, 10)]
  _ = player.press("p")
  expect not compare(edit player).standing_out().has(tile_at(20, 9))
  _ = player.press_at(20, 8, "hp")
  expect compare(edit player).standing_out().is_empty()
}

test "a barrier site stands out only if lava will get there before it's built" {
  var player = Player.paused(1)
  (west, east) = (tile_at(21, 8), tile_at(22, 8))
  _ = (player.press_at(21, 8, "b"), player.press_at(22, 8, "b"))
  late = compare(edit player).standing_out()
  expect late.has(east) and not late.has(west)

  _ = (player.press_at(21, 8, "x"), player.press_at(22, 8, "xb"), player.press_at(21, 8, "b"))
  seen = compare(edit player)
  expect not seen.standing_out().has(east) and not seen.standing_out().has(west)
  expect seen.mark_on(east) == :later

  // The first of its orders is built in time, and a second won't be.
  _ = player.press_at(22, 8, "b")
  expect compare(edit player).standing_out().has(east)
}

test "a site to be leveled stands out only if lava will get there first" {
  var late = Player.paused(1)
  _ = (late.press_at(22, 8, "b"), late.play_to(120))
  expect not compare(edit late).standing_out().has(tile_at(22, 8))
  _ = late.press("x")
  expect compare(edit late).standing_out().has(tile_at(22, 8))
  check_screen(edit late)

  var timely = Player.paused(25)
  _ = (timely.press_at(20, 7, "bb"), timely.play_to(410), timely.press("x"))
  seen = compare(edit timely)
  expect not seen.standing_out().has(tile_at(20, 7)) and seen.mark_on(tile_at(20, 7)) == :later
  check_screen(edit timely)
}

// The tile's two characters with the forecast shown, and whether each stands on black.
fn Comparison.sign_on(self, tile: Tile) -> (Text, List<Bool>) {
  shown = @at(tile).map(((_, now)) => now)
  (
    shown.map(glyph => "{glyph.char}").join(""),
    shown.map(glyph => shade_of(glyph.style.background).brightness() == 0),
  )
}

// The cursor's brackets would hide half of a tile on each side of it.
fn compare_from_afar(edit player: Player) -> Comparison {
  _ = player.press_at(0, 0, "")
  compare(edit player)
}

test "a nozzle shows beside a site that will be built, and only it stands out if it will be cut" {
  var player = Player.paused(1)
  _ = player.press_at(20, 9, "hb")
  expect compare_from_afar(edit player).sign_on(tile_at(20, 9)) == ("H1", [true, false])
  _ = player.press_at(20, 9, "p")
  expect compare_from_afar(edit player).sign_on(tile_at(20, 9)) == ("P1", [false, false])
}

test "a nozzle and a site both stand out if both will be lost, and the bulldozer is still drawn" {
  var player = Player.paused(1)
  _ = (player.press_at(21, 8, "b"), player.press_at(22, 8, "hb"))
  seen = compare_from_afar(edit player)
  expect seen.sign_on(tile_at(22, 8)) == ("H1", [true, true])
  expect seen.sign_on(tile_at(21, 8)) == ("▚1", [false, false])
}

test "a hose that crosses a home stands on black with it, if the home will burn" {
  var player = Player.paused(1)
  _ = player.press_at(21, 9, "h")
  expect compare_from_afar(edit player).sign_on(tile_at(21, 10)) == ("╎▙", [true, true])
}

test "a mark takes the place of a vent's smallest spark, and of no other" {
  // This vent is so slow that its lava takes a second to reach the tile above it.
  surge = Surge { number: 2, vent: tile_at(3, 3), start: 20, end: 120, rate: 100 }
  var player = channel_with(0, [surge])
  for (tick, sign) in [(20, "◆°"), (22, "**"), (24, "*◆"), (26, "°*")] {
    _ = player.play_to(tick)
    expect compare(edit player).sign_on(tile_at(3, 2)).0 == sign
  }
}

test "there are no marks after a game" {
  var player = Player.paused(4)
  _ = (player.finish(), player.press("\x1b"))
  map = player.frame().runs()
  player.app.wants_forecast = true
  expect player.frame().runs() == map
}

// The ground behind a diamond is between the two halves of the character that it replaced.
fn has_same_background(was: Glyph, now: Glyph) -> Bool {
  if was.char != '▀' { return now.style.background == was.style.background }
  (top, bottom) = (shade_of(was.style.color), shade_of(was.style.background))
  behind = shade_of(now.style.background)
  (top.red + bottom.red - 2 * behind.red).abs() <= 2
    and (top.green + bottom.green - 2 * behind.green).abs() <= 2
    and (top.blue + bottom.blue - 2 * behind.blue).abs() <= 2
}

// Every tile that lava will reach is marked, and no other. Nothing is hidden or cut short.
fn check_screen(edit player: Player) {
  seen = compare(edit player)
  (game, forecast) = (player.app.game, player.app.forecast)
  doomed =
    forecast.burning_homes(game) + cut_nozzles(forecast, game) + overrun_sites(forecast, game)
  expect Set.of(seen.standing_out()) == Set.of(doomed)
  for tile, arrival in forecast.arrivals(game) {
    expect seen.mark_on(tile)
      == arrival.map(ticks => if ticks <= 100 { Mark.urgent } else { :later })
    for (was, now) in seen.at(tile) {
      if was.char is '[' | ']' { expect now == was }
      if now.char != was.char {
        expect was.char is '▀' | ' ' | '\'' | ',' | '·' and now.char is '◇' | '◆'
        expect has_same_background(was, now)
      }
    }
  }

  expect not player.press("").contains("…")
}

test "in a busy game, every mark shows, and hides nothing that matters" (seed: u32) {
  set_time_limit(120s)
  var player = Player.paused(seed), rng = random.new(seed)
  middle = valley_column(player.app.game)
  while player.app.game.outcome() is none {
    for keys in ["bb", "hp", "h"] {
      _ = player.press_at(middle + rng.between(-5, 5), rng.between(1, 13), keys)
    }

    check_screen(edit player)
    _ = player.play_to(player.app.game.tick + rng.between(1, 900))
  }
}

// Every nozzle and every site can be read, and stands on black just if it's the one in danger.
fn check_signs(edit player: Player) {
  seen = compare_from_afar(edit player)
  (game, forecast) = (player.app.game, player.app.forecast)
  (nozzles, sites) = (game.hoses.lines.map(hose => hose.nozzle()), site_of_each_job(game.bulldozer))
  for tile in nozzles + sites {
    (text, is_black) = seen.sign_on(tile)
    is_cut = cut_nozzles(forecast, game).has(tile)
    is_overrun = overrun_sites(forecast, game).has(tile)
    if game.hoses.lines.first_where(each => each.nozzle() == tile) is some(hose) {
      expect text.starts_with(if hose.has_pump { "P" } else { "H" }) and is_black[0] == is_cut
    }

    if game.bulldozer.jobs.first_where(each => each.site == tile) is some(job) {
      count = sites.count(site => site == tile)
      expect text.ends_with(if job.task == :level { "↓" } else { "{count}" })
      expect is_black[1] == is_overrun
    }

    if not nozzles.has(tile) or not sites.has(tile) { expect is_black[0] == is_black[1] }
  }
}

test "whatever orders share a tile, each shows, with its own fate" (seed: u32) {
  set_time_limit(120s)
  var player = Player.paused(seed), rng = random.new(seed)
  middle = valley_column(player.app.game)
  places = List.filled_by(4, _ => (middle + rng.between(-4, 4), rng.between(7, 12)))
  for _ in 0..4 {
    for (column, row) in places {
      _ = player.press_at(column, row, ["b", "hb", "bbhp", "xxh", "xxx"][rng.below(5)])
    }

    check_signs(edit player)
    check_screen(edit player)
    _ = player.play_to(player.app.game.tick + rng.between(1, 150))
  }
}

test "marks are drawn on their tiles, whether the map is stretched or scrolled" {
  // The frame's size, and where the second character of the water at (22, 15) is in it.
  (size, column, row) = each(((160, 44), 90, 32), ((30, 12), 15, 5))
  var player = Player.running(size)
  _ = player.press_at(22, 15, "v")
  line = glyphs(player.frame())[row][column - 2..=column + 1].map(glyph => glyph.char)
  expect line == ['[', '▀', '◇', ']']
}
