// What will happen if the player gives no more orders. It's found by playing a copy of the game.
import ./eruption { Surge }
import ./game { Game, Outcome }
import ./grid { Tile, tile_count }

pub type Event =
  // The tile had no molten lava on it. What has come may have hardened at once.
  | lava_arrives(Tile)
  | home_burns(Tile)
  | site_overrun(Tile)
  // The hose is cut back or lost.
  | hose_cut(nozzle: Tile)
  | channel_closes

pub data Verdict { outcome: Outcome, score: Int }

pub type Forecast {
  // What happens in each tick that it looks ahead, beginning with the next.
  ticks: List<List<Event>>,
  // This is there if the game is over after the last of them.
  pub readonly verdict: Verdict?,
  // The only surge that it counts.
  announced: Surge?,
}

pub fn Forecast.of(game: Game) -> Forecast {
  announced = announced_surge(game)
  var ticks = List<List<Event>>(), now = game
  while can_see_past(now, announced) {
    next = a_tick_later(now)
    ticks.push(events_between(now, next))
    now = next
  }

  Forecast { ticks, verdict: verdict_of(now), announced }
}

// Keeps up with a game that has just run a tick. What was foreseen still holds, so there's only
// more to work out when a surge is announced or ends.
pub fn Forecast.follow(edit self, game: Game) {
  if announced_surge(game) == @announced { @ticks.remove(0) } else { self = Forecast.of(game) }
}

// The surge whose tremors have begun, until it ends.
fn announced_surge(game: Game) -> Surge? {
  match game.phase() {
    :tremors(surge) | :erupting(surge) => surge
    :lull | :spent => none
  }
}

// A forecast stops at the verdict, and just before any other surge erupts.
fn can_see_past(game: Game, announced: Surge?) -> Bool {
  if game.phase() is :erupting(surge) and announced != some(surge) { return false }
  game.outcome() is none
}

fn a_tick_later(game: Game) -> Game {
  var next = game
  _ = next.advance()
  next
}

fn verdict_of(game: Game) -> Verdict? {
  Verdict { outcome: try game.outcome(), score: game.score() }
}

fn events_between(before: Game, after: Game) -> List<Event> {
  var events = List<Event>()
  for tile in 0..tile_count {
    was = before.land.cells[tile]
    now = after.land.cells[tile]
    if was.lava == 0 and (now.lava > 0 or now.rock > was.rock) {
      events.push(:lava_arrives(tile))
      if before.bulldozer.sites.has(tile) { events.push(:site_overrun(tile)) }
    }
  }

  for at, home in before.homes {
    if home.is_standing and not after.homes[at].is_standing { events.push(:home_burns(home.tile)) }
  }

  for hose in before.hoses.lines {
    is_whole = after.hoses.lines.any(kept => kept.path == hose.path)
    if not is_whole { events.push(:hose_cut(hose.nozzle())) }
  }

  if before.passage is :open(_) and after.passage is not :open(_) { events.push(:channel_closes) }
  events
}

// How many ticks it looks ahead.
pub fn Forecast.span(self) -> Size { @ticks.size }

// Returns none unless this will happen.
pub fn Forecast.ticks_until(self, event: Event) -> Size? {
  1 + try @ticks.find_where(events => events.has(event))
}

// For each tile that has no molten lava now, the ticks until lava gets there, if it will.
pub fn Forecast.arrivals(self, game: Game) -> List<Size?> {
  var arrivals = List<Size?>.filled(tile_count, none)
  for at, events in @ticks {
    for event in events {
      :lava_arrives(tile) = event else continue
      if game.land.cells[tile].lava == 0 and arrivals[tile] is none { arrivals[tile] = at + 1 }
    }
  }

  arrivals
}

// The tiles of the homes that will burn.
pub fn Forecast.burning_homes(self, game: Game) -> List<Tile> {
  game.homes.map(home => home.tile).filter(tile => @ticks_until(:home_burns(tile)) is not none)
}

// The nozzles whose hose will be cut back or lost.
pub fn Forecast.cut_nozzles(self, game: Game) -> List<Tile> {
  nozzles = game.hoses.lines.map(hose => hose.nozzle())
  nozzles.filter(tile => @ticks_until(:hose_cut(tile)) is not none)
}

// The sites that lava will overrun before all of their orders are built, once for each order.
pub fn Forecast.overrun_sites(self, game: Game) -> List<Tile> {
  game.bulldozer.sites.filter(tile => @ticks_until(:site_overrun(tile)) is not none)
}
