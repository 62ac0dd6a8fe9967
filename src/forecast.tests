import random
import ./coast { Coast }
import ./game { Order }
import ./grid { tile_at }
import ./test_helpers/dangers { cut_nozzles, overrun_sites }
import ./test_helpers/queue { site_of_each_job }
import ./test_helpers/terrain { valley_column }

// What a player would see by leaving the game alone. It shares no code with the forecast, and its
// times are in ticks from the start.
data Witnessed {
  span: Int = 0,
  arrivals: List<Size?> = List<Size?>.filled(tile_count, none),
  closing: Size? = none,
  homes: List<Tile> = [],
  nozzles: List<Tile> = [],
  sites: List<Tile> = [],
  verdict: Verdict? = none,
}

fn witness(start: Game) -> Witnessed {
  // Tremors begin 12 seconds before a surge.
  horizon =
    start.eruption.surges.map(surge => surge.start).filter(at => at > start.tick + 120).min()
  var game = start, seen = Witnessed {}
  while game.outcome() is none and some(game.tick) != horizon {
    _ = game.advance()
    seen.span += 1
    if seen.closing is none and game.passage is not :open(_) { seen.closing = seen.span }
    for tile, was in start.land.cells {
      now = game.land.cells[tile]
      if was.lava == 0 and now.lava + now.rock > was.rock and seen.arrivals[tile] is none {
        seen.arrivals[tile] = seen.span
      }
    }
  }

  seen.homes = start.homes.filter(home => not game.homes.has(home)).map(home => home.tile)
  seen.nozzles = start.hoses.lines
    .filter(hose => game.hoses.lines.all(kept => kept.path != hose.path))
    .map(hose => hose.nozzle())

  // An order that's no longer waiting has put 3 m of earth on its site, taken the barrier off it or
  // been dropped.
  seen.sites = Set.of(site_of_each_job(start.bulldozer)).keys().filter(site => {
    added = game.land.cells[site].earth - start.land.cells[site].earth
    done = if added < 0 { 1 } else { added / 3000 }
    waiting = site_of_each_job(game.bulldozer).count(each => each == site)
    done + waiting < site_of_each_job(start.bulldozer).count(each => each == site)
  })

  if game.outcome() is some(outcome) { seen.verdict = Verdict { outcome, score: game.score() } }
  seen
}

fn check_comes_true(forecast: Forecast, game: Game) {
  seen = witness(game)
  expect forecast.span() == seen.span and forecast.verdict == seen.verdict
  expect forecast.arrivals(game) == seen.arrivals
  expect forecast.burning_homes(game) == seen.homes
  expect cut_nozzles(forecast, game) == seen.nozzles
  expect overrun_sites(forecast, game) == seen.sites
  if game.passage is :open(_) { expect forecast.ticks_until(:channel_closes) == seen.closing }
}

// Gives a few orders at random, in the lava's way.
fn meddle(edit game: Game, edit rng: random.Rng) {
  middle = valley_column(game)
  for _ in 0..3 {
    tile = tile_at(middle + rng.between(-6, 6), rng.between(3, 13))
    for order in [Order.hose, :pump, :barrier, :barrier] {
      if rng.chance(0.6) {
        game.give(order, tile) catch _ {}
      }
    }
  }

  for tile in 0..tile_count {
    if game.land.cells[tile].barrier > 0 and rng.chance(0.5) {
      game.give(:take_back, tile) catch _ {}
    }
  }
}

test "all that it says comes true, and it leaves nothing out, at any point of a game" (seed: u32) {
  set_time_limit(120s)
  var game = Game.new(seed), rng = random.new(seed)
  while game.outcome() is none {
    meddle(edit game, edit rng)
    check_comes_true(Forecast.of(game), game)
    for _ in 0..rng.between(1, 900) { _ = game.advance() }
  }
}

test "it looks ahead to the first surge that no tremors have announced, or to the verdict" {
  (seed, tick, span, verdict) = each<(u32, Int, Int, Verdict?)>(
    (1, 0, 520, none),
    (1, 399, 121, none),
    (4, 370, 489, Verdict { outcome: :lost, score: 0 }),
    (4, 859, 0, Verdict { outcome: :lost, score: 0 }),
    (15, 2210, 904, Verdict { outcome: :held, score: 3300 }),
  )

  var game = Game.new(seed)
  for _ in 0..tick { _ = game.advance() }
  forecast = Forecast.of(game)
  expect forecast.span() == span and forecast.verdict == verdict
  check_comes_true(forecast, game)
}

// A new game on this coast, but with one of its surges from the top left corner, and stronger.
fn with_surge_moved(seed: u32, index: Size) -> Game {
  var rng = random.new(seed), eruption = copy Game.new(seed).eruption
  eruption.surges[index] = Surge { ..eruption.surges[index], vent: 0, rate: 2000 }
  Game.on(Coast.new(edit rng), eruption)
}

test "it's the same wherever a surge will come from, until that surge's tremors begin" {
  set_time_limit(120s)
  index = each(1..6)
  var game = Game.new(15), other = with_surge_moved(15, index)
  surges = game.eruption.surges
  (last, tremors) = (surges[index - 1], surges[index].start - 120)
  for tick in [last.start - 1, last.start, last.end, tremors - 1, tremors] {
    while game.tick < tick { _ = (game.advance(), other.advance()) }
    expect (Forecast.of(game) == Forecast.of(other)) == (tick < tremors)
  }
}
