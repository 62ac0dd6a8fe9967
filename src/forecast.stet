// What will happen if the player gives no more orders. It's found by playing a copy of the game.
import ./eruption { Surge }
import ./game { Game, Outcome }
import ./grid { Tile, tile_count }

pub type Event =
  // The tile had no molten lava on it. What has come may have hardened at once.
  | lava_arrives(Tile)
  | home_burns(Tile)
  | site_overrun(Tile)
  // The hose is cut back or lost.
  | hose_cut(nozzle: Tile)
  | channel_closes

pub data Verdict { outcome: Outcome, score: Int }

pub type Forecast {
  // What happens in each tick that it looks ahead, beginning with the next.
  ticks: List<List<Event>>,
  // This is there if the game is over after the last of them.
  pub readonly verdict: Verdict?,
  // The only surge that it counts.
  announced: Surge?,
}

// Whether this is what the game will do if it's left alone, for as far ahead as can be seen.
pub spec fn Forecast.is_of(self, game: Game) -> Bool {
  any future: Future { @is_borne_out(game, future) }
}

// A game as it is now, and after each tick of its forecast.
spec data Future { games: List<Game> }

spec fn Forecast.is_borne_out(self, game: Game, future: Future) -> Bool {
  games = future.games
  @announced == announced_surge(game)
    and is_played_out(games, @ticks, @announced)
    and games[0] == game
    and not can_see_past(games[@ticks.size], @announced)
    and @verdict == verdict_of(games[@ticks.size])
}

spec fn is_played_out(games: [Game], ticks: [List<Event>], announced: Surge?) -> Bool {
  games.size == ticks.size + 1 and every at in 0..ticks.size {
    can_see_past(games[at], announced)
      and games[at + 1] == a_tick_later(games[at])
      and ticks[at] == events_between(games[at], games[at + 1])
  }
}

pub fn Forecast.of(game: Game) -> Forecast {
  claim result.is_of(game)

  announced = announced_surge(game)
  var ticks = List<List<Event>>(), now = game
  spec var games: List<Game> = [game]
  while can_see_past(now, announced) {
    invariant is_played_out(games, ticks, announced)
      and games[0] == game
      and games[ticks.size] == now

    next = a_tick_later(now)
    ticks.push(events_between(now, next))
    spec games = games + [next]
    now = next
  }

  forecast = Forecast { ticks, verdict: verdict_of(now), announced }

  // The games that were played are the future that the claim says exists.
  prove forecast.is_borne_out(game, Future { games })
  forecast
}

// Keeps up with a game that has just run a tick. What was foreseen still holds, so there's only
// more to work out when a surge is announced or ends.
pub fn Forecast.follow(edit self, game: Game) {
  claim every before: Game {
    if (old self).is_of(before) and before.outcome() is none and game == a_tick_later(before) {
      @is_of(game)
    }
  }

  if announced_surge(game) != @announced {
    self = Forecast.of(game)
    return
  }

  @ticks.remove(0)
  prove every before: Game, future: Future {
    if (old self).is_borne_out(before, future) and game == a_tick_later(before) {
      @is_borne_out(game, Future { games: future.games[1..] })
    }
  }
}

// The surge whose tremors have begun, until it ends.
fn announced_surge(game: Game) -> Surge? {
  match game.phase() {
    :tremors(surge) | :erupting(surge) => surge
    :lull | :spent => none
  }
}

// A forecast stops at the verdict, and just before any other surge erupts.
fn can_see_past(game: Game, announced: Surge?) -> Bool {
  claim if result { game.outcome() is none }

  if game.phase() is :erupting(surge) and announced != some(surge) { return false }
  game.outcome() is none
}

// **No surge erupts in a forecast before its tremors have begun.**
pub proof fn surprises_are_left_out(game: Game, later: Game, surge: Surge) {
  require can_see_past(later, announced_surge(game)) and later.phase() == :erupting(surge)

  claim game.phase() == :tremors(surge) or game.phase() == :erupting(surge)
}

// **Nothing else stops a forecast** short of the verdict.
pub proof fn only_a_surprise_stops_it(game: Game, later: Game) {
  require later.outcome() is none and not can_see_past(later, announced_surge(game))

  claim later.phase() is :erupting(surge)
    and game.phase() != :tremors(surge)
    and game.phase() != :erupting(surge)
}

fn a_tick_later(game: Game) -> Game {
  var next = game
  _ = next.advance()
  next
}

fn verdict_of(game: Game) -> Verdict? {
  claim result?.outcome == game.outcome()
  claim if result is some(verdict) { verdict.score == game.score() }

  Verdict { outcome: try game.outcome(), score: game.score() }
}

// Whether the events tell of just those tiles, below `end`, that were free of lava and have had
// some.
spec fn has_arrivals(events: [Event], before: Game, after: Game, end: Int) -> Bool {
  every tile: Tile {
    (was, now) = (before.land.cells[tile], after.land.cells[tile])
    events.has(:lava_arrives(tile))
      == (tile < end and was.lava == 0 and (now.lava > 0 or now.rock > was.rock))
  }
}

fn events_between(before: Game, after: Game) -> List<Event> {
  // **No lava comes unforeseen,** even if it's rock by the end of the tick, and none is made up.
  claim has_arrivals(result, before, after, tile_count)
  claim result.has(:channel_closes)
    == (before.passage is :open(_) and after.passage is :blocked | :sealed)

  var events = List<Event>()
  for tile in 0..tile_count {
    invariant has_arrivals(events, before, after, tile)

    was = before.land.cells[tile]
    now = after.land.cells[tile]
    if was.lava == 0 and (now.lava > 0 or now.rock > was.rock) {
      events.push(:lava_arrives(tile))
      if before.bulldozer.has_job_at(tile) { events.push(:site_overrun(tile)) }
    }
  }

  for at, home in before.homes {
    if home.is_standing and not after.homes[at].is_standing { events.push(:home_burns(home.tile)) }
  }

  for hose in before.hoses.lines {
    is_whole = after.hoses.lines.any(kept => kept.path == hose.path)
    if not is_whole { events.push(:hose_cut(hose.nozzle())) }
  }

  if before.passage is :open(_) and after.passage is not :open(_) { events.push(:channel_closes) }
  events
}

// How many ticks it looks ahead.
pub fn Forecast.span(self) -> Size { @ticks.size }

// Whether the event first happens after this many ticks.
spec fn is_first(ticks: [List<Event>], event: Event, count: Int) -> Bool {
  1 <= count <= ticks.size
    and ticks[count - 1].has(event)
    and every at in 0..count - 1 { not ticks[at].has(event) }
}

// Returns none unless this will happen.
pub fn Forecast.ticks_until(self, event: Event) -> Size? {
  claim if result is some(ticks) {
    is_first(@ticks, event, ticks)
  } else {
    every events in @ticks { not events.has(event) }
  }

  1 + try @ticks.find_where(events => events.has(event))
}

// All that will happen, at whatever time.
pub fn Forecast.all_events(self) -> Set<Event> {
  var all = Set<Event>()
  for events in @ticks { all.extend(events) }
  all
}

// For each tile that has no molten lava now, the ticks until lava gets there, if it will.
pub fn Forecast.arrivals(self, game: Game) -> List<Size?> {
  claim result.size == tile_count

  var arrivals = List<Size?>.filled(tile_count, none)
  for at, events in @ticks {
    for event in events {
      :lava_arrives(tile) = event else continue
      if game.land.cells[tile].lava == 0 and arrivals[tile] is none { arrivals[tile] = at + 1 }
    }
  }

  arrivals
}

// The tiles of the homes that will burn.
pub fn Forecast.burning_homes(self, game: Game) -> List<Tile> {
  game.homes.map(home => home.tile).filter(tile => @ticks_until(:home_burns(tile)) is not none)
}
