import random
import ./coast { Coast }
import ./eruption { ticks_per_second }
import ./game { Game }
import ./grid { tile_count }
import ./test_helpers/queue { site_of_each_job }
import ./test_helpers/terrain { beside_valley, harden }

// Only tile 0 is water.
fn field() -> Land {
  Land.new(List.filled_by(tile_count, tile => if tile == 0 { -1 } else { 0 }))
}

fn Bulldozer.work_for(edit self, edit land: Land, ticks: Int) -> List<Setback> {
  var setbacks = List<Setback>()
  for _ in 0..ticks { @work(edit land, edit setbacks) }
  setbacks
}

test "barriers go up one at a time, in order" {
  var land = field(), bulldozer = Bulldozer.new()
  for tile in [9, 5] { bulldozer.order_lift(land, tile) }
  _ = bulldozer.work_for(edit land, ticks_per_job - 1)
  expect land == field()
  _ = bulldozer.work_for(edit land, 1)
  expect land.cells[9].earth == 3000 and land.cells[5].earth == 0
  _ = bulldozer.work_for(edit land, ticks_per_job)
  expect land.cells[5].earth == 3000 and bulldozer.jobs.is_empty()
}

test "a barrier takes three lifts at most, whether they're built or only ordered" {
  var land = field(), bulldozer = Bulldozer.new()
  for _ in 0..3 { bulldozer.order_lift(land, 5) }
  _ = bulldozer.work_for(edit land, each(0..=3) * ticks_per_job)
  expect bulldozer.order_lift(land, 5) fails :high_enough
}

test "it won't work in water or on lava" {
  var land = field(), bulldozer = Bulldozer.new()
  land.erupt(5, 1)
  expect bulldozer.order_lift(land, 0) fails :in_water
  expect bulldozer.order_lift(land, 5) fails :on_lava
  expect bulldozer.jobs.is_empty()
}

test "a site that lava reaches is given up, and the work on it doesn't carry over" {
  var land = field(), bulldozer = Bulldozer.new()
  for tile in [5, 6] { bulldozer.order_lift(land, tile) }
  _ = bulldozer.work_for(edit land, ticks_per_job - 1)
  land.erupt(5, 1)
  expect bulldozer.work_for(edit land, ticks_per_job - 1) == [:site_overrun]
  expect site_of_each_job(bulldozer) == [6] and land.cells.all(cell => cell.earth == 0)
}

test "a barrier that lava has buried can be built on again" {
  var land = field(), bulldozer = Bulldozer.new()
  land.pile_earth(5, max_barrier)
  land.erupt(5, 4000)
  harden(edit land)
  bulldozer.order_lift(land, 5)
  _ = bulldozer.work_for(edit land, ticks_per_job)
  expect land.cells[5].barrier == 3000 and land.cells[5].floor() == 16_000
}

test "an order takes 6 seconds, and canceling a later one doesn't set it back" {
  var land = field(), bulldozer = Bulldozer.new()
  for tile in [5, 6] { bulldozer.order_lift(land, tile) }
  _ = bulldozer.work_for(edit land, 6 * ticks_per_second - 1)
  bulldozer.cancel(6)
  expect land == field()
  _ = bulldozer.work_for(edit land, 1)
  expect land.cells[5].earth == 3000 and bulldozer.jobs.is_empty()
}

test "it can build on new land that lava has made in the sea" {
  var land = field(), bulldozer = Bulldozer.new()
  land.erupt(0, 1)
  harden(edit land)
  bulldozer.order_lift(land, 0)
  expect site_of_each_job(bulldozer) == [0]
}

test "leveling takes 6 seconds, however high the barrier is, and it stands whole until then" {
  var land = field(), bulldozer = Bulldozer.new()
  land.pile_earth(5, each(1..=3) * lift)
  built = land
  bulldozer.order_leveling(land, 5)
  _ = bulldozer.work_for(edit land, 6 * ticks_per_second - 1)
  expect land == built
  _ = bulldozer.work_for(edit land, 1)
  expect land == field() and bulldozer.jobs.is_empty()
}

test "a barrier that's coming down can't be raised, even while that waits its turn" {
  var land = field(), bulldozer = Bulldozer.new()
  land.pile_earth(5, each(1..=3) * lift)
  bulldozer.order_lift(land, 6)
  bulldozer.order_leveling(land, 5)
  expect bulldozer.order_lift(land, 5) fails :coming_down
  bulldozer.order_lift(land, 6)
  expect site_of_each_job(bulldozer) == [6, 5, 6]
}

test "lava that comes in the last tick stops a leveling, and the work on it doesn't carry over" {
  var land = field(), bulldozer = Bulldozer.new()
  for tile in [5, 6] {
    land.pile_earth(tile, lift)
    bulldozer.order_leveling(land, tile)
  }

  _ = bulldozer.work_for(edit land, ticks_per_job - 1)
  land.erupt(5, 1)
  overrun = land
  expect bulldozer.work_for(edit land, ticks_per_job - 1) == [:site_overrun]
  expect site_of_each_job(bulldozer) == [6] and land == overrun
  expect bulldozer.order_leveling(land, 5) fails :on_lava
}

test "a barrier that lava has buried can't be leveled" {
  var land = field(), bulldozer = Bulldozer.new()
  land.pile_earth(5, lift)
  land.erupt(5, 1)
  harden(edit land)
  expect bulldozer.order_leveling(land, 5) fails :buried
  land.erupt(5, 1)
  expect bulldozer.order_leveling(land, 5) fails :on_lava
}

test "leveling leaves rock where it is, on land, in the sea or over an older barrier" {
  (tile, buried) = each<(Tile, Size)>((5, 0), (0, 0), (5, max_barrier))
  var land = field(), bulldozer = Bulldozer.new()
  land.pile_earth(tile, buried)
  land.erupt(tile, 4000)
  harden(edit land)
  hardened = land
  land.pile_earth(tile, 2 * lift)
  bulldozer.order_leveling(land, tile)
  _ = bulldozer.work_for(edit land, ticks_per_job)
  expect land == hardened
}

// The bulldozer by the book. It shares no code with the game's, and its heights are in millimeters.
data Ledger {
  // Each order's tile, and whether it's for leveling.
  queue: List<(Tile, Bool)> = [],
  ticks_worked: Int = 0,
  standing: List<Int> = List.filled(tile_count, 0),
  buried: List<Int> = List.filled(tile_count, 0),
}

fn Ledger.forget(edit self, tile: Tile) {
  if @queue.size > 0 and @queue[0].0 == tile { @ticks_worked = 0 }
  @queue.retain(order => order.0 != tile)
}

// Presses x, in a game that has no hoses.
fn Ledger.take_back(edit self, edit game: Game, tile: Tile) {
  if @queue.any(order => order.0 == tile) {
    game.give(:take_back, tile)
    @forget(tile)
  } else if @standing[tile] + @buried[tile] > 0 and game.land.cells[tile].lava > 0 {
    expect game.give(:take_back, tile) fails :on_lava
  } else if @standing[tile] > 0 {
    game.give(:take_back, tile)
    @queue.push((tile, true))
  } else if @buried[tile] > 0 {
    expect game.give(:take_back, tile) fails :buried
  } else {
    expect game.give(:take_back, tile) fails :nothing_there
  }
}

// Presses b, on a tile of land that has no home or vent.
fn Ledger.build(edit self, edit game: Game, tile: Tile) {
  if game.land.cells[tile].lava > 0 {
    expect game.give(:barrier, tile) fails :on_lava
  } else if @queue.has((tile, true)) {
    expect game.give(:barrier, tile) fails :coming_down
  } else if @standing[tile] + 3000 * @queue.count(order => order.0 == tile) == 9000 {
    expect game.give(:barrier, tile) fails :high_enough
  } else {
    game.give(:barrier, tile)
    @queue.push((tile, false))
  }
}

fn Ledger.advance(edit self, edit game: Game) {
  before = game.land
  _ = game.advance()
  for tile, cell in game.land.cells {
    has_hardened = cell.rock > before.cells[tile].rock
    if cell.lava > 0 or has_hardened { @forget(tile) }
    if has_hardened { @buried[tile] += replace(edit @standing[tile], 0) }
  }

  (tile, is_leveling) = @queue.first() else return
  @ticks_worked += 1
  if @ticks_worked < 60 { return }
  @standing[tile] = if is_leveling { 0 } else { @standing[tile] + 3000 }
  @queue.remove(0)
  @ticks_worked = 0
}

// The same as `Game.new`, but with no home in the way of a barrier.
fn without_homes(seed: u32) -> Game {
  var rng = random.new(seed)
  Game.on(Coast { ..Coast.new(edit rng), homes: [] }, Game.new(seed).eruption)
}

test "the ground is as the book says at every tick, as barriers go up, come down and are buried" (
  seed: u32,
) {
  set_time_limit(120s)
  var game = without_homes(seed), rng = random.new(seed), ledger = Ledger {}
  sites = List.filled_by(4, _ => beside_valley(game, rng.between(-5, 2), rng.between(5, 9)))
  while game.outcome() is none and game.tick < 1500 {
    site = sites[rng.below(4)]
    match rng.below(40) {
      0 => ledger.build(edit game, site)
      1 => ledger.take_back(edit game, site)
      else => {}
    }

    ledger.advance(edit game)
    expect site_of_each_job(game.bulldozer) == ledger.queue.map(order => order.0)
    for tile, cell in game.land.cells {
      if cell.earth != ledger.standing[tile] + ledger.buried[tile]
          or cell.barrier != ledger.standing[tile] {
        panic("tile {tile} is {cell} at tick {game.tick}")
      }
    }
  }
}
