import ./grid { tile_count }
import ./test_helpers/queue { site_of_each_job }
import ./test_helpers/terrain { beside_valley, harden }

fn Game.run(edit self, ticks: Int) {
  for _ in 0..ticks { _ = @advance() }
}

fn Game.finish(edit self) {
  while @outcome() is none { _ = @advance() }
}

// A plain with one surge in the top left corner, and a strip of sea far away along the bottom.
fn plain(homes: [Tile]) -> Game {
  heights = List.filled_by(tile_count, tile => if grid.row_of(tile) == 19 { -5000 } else { 1000 })
  surge = eruption.Surge { number: 1, vent: 0, start: 50, end: 350, rate: 420 }
  Game.on(Coast { heights, docks: [790], homes, vents: [0] }, Eruption { surges: [surge] })
}

test "the harbor is held once the last lava has hardened, and not before" {
  var game = plain([])
  game.run(game.eruption.surges[0].end)
  expect game.phase() == :spent and game.outcome() is none
  game.finish()
  expect game.outcome() == :held and not game.land.has_molten_lava()
}

test "lava burns the homes that it reaches, and the rest score" {
  var game = plain([1, 400, 401])
  game.finish()
  expect game.homes.map(home => home.is_standing) == [false, true, true]
  expect game.score() == 1200
}

test "a harbor that's held with no home left outscores one that's lost with all 36" {
  var held = plain([1]), lost = plain(List.filled_by(36, step => Tile(400 + step)))
  for tile in 760..800 { lost.land.erupt(tile, 5100) }
  held.finish()
  lost.finish()
  expect held.outcome() == :held and held.homes_standing() == 0 and held.score() == 1000
  expect lost.outcome() == :lost and lost.homes_standing() == 36 and lost.score() == 0
}

test "molten lava across the channel isn't a loss until it hardens, which ends the game" {
  var game = plain([400, 401])
  game.land.erupt(790, 30_000)
  _ = game.advance()
  expect game.passage == :blocked and game.outcome() is none

  // The heap slumps into the sea on both sides.
  game.run(100)
  expect game.passage is :open(_) and game.outcome() is none

  for tile in 760..800 { game.land.erupt(tile, 5100) }
  game.finish()
  expect game.outcome() == :lost and game.passage == :sealed and game.score() == 0

  ended = game
  _ = game.advance()
  expect game.give(each(Order.all), 500) fails :game_over
  expect game == ended
}

test "a barrier can't go on a home or a vent" {
  var game = plain([400])
  expect game.give(:barrier, 400) fails :on_home
  expect game.give(:barrier, 0) fails :on_vent
}

test "a barrier can't go on any of the five vents" {
  var game = Game.new(1)
  expect game.give(:barrier, game.eruption.surges[each(0..6)].vent) fails :on_vent
}

test "a barrier can go where a home has burned" {
  surges = [(0, 50), (39, 3000)].map(((vent, start)) => eruption.Surge {
    number: 1,
    vent,
    start,
    end: start + 20,
    rate: 420,
  })

  var game = Game { ..plain([1]), eruption: Eruption { surges } }
  game.run(1000)
  expect not game.homes[0].is_standing
  game.give(:barrier, 1)
  expect site_of_each_job(game.bulldozer) == [1]
}

test "taking back cancels a tile's barrier orders first, its hose next, and then levels its barrier" {
  var game = plain([])
  game.give(:barrier, 700)
  game.run(60)
  for order in [Order.hose, :barrier, :barrier, :take_back] { game.give(order, 700) }
  expect game.bulldozer.jobs.is_empty() and game.hoses.lines.size == 1
  game.give(:take_back, 700)
  expect game.hoses.lines.is_empty() and game.bulldozer.jobs.is_empty()
  game.give(:take_back, 700)
  expect game.land.cells[700].barrier == 3000
  game.run(60)
  expect game.land.cells[700].barrier == 0
  expect game.give(:take_back, 700) fails :nothing_there
}

test "a hose that only crosses a barrier is taken up before that's leveled" {
  var game = plain([])
  game.give(:barrier, 700)
  game.run(60)
  game.give(:hose, 660)
  game.give(:take_back, 700)
  expect game.hoses.lines.is_empty() and game.bulldozer.jobs.is_empty()
}

test "there's nothing to take back on bare ground, water, lava or rock" {
  var game = plain([])
  game.land.erupt(5, 4000)
  harden(edit game.land)
  game.land.erupt(6, 4000)
  expect game.give(:take_back, each(790, 5, 6, 7)) fails :nothing_there
}

type Happening = built | flooded | hardened | leveled

// What a player who had watched these things happen to a tile would expect to hear.
test "whatever a tile has been through, taking back that's refused gives the true reason" {
  var game = plain([])
  var is_standing = false, is_buried = false, is_molten = false
  for _ in 0..5 {
    match each(Happening.all) {
      :built if not is_molten => {
        game.land.pile_earth(5, 3000)
        is_standing = true
      }
      :leveled if not is_molten => {
        game.land.level(5)
        is_standing = false
      }
      :flooded => {
        game.land.erupt(5, 32)
        is_molten = true
      }
      :hardened if is_molten => {
        harden(edit game.land)
        (is_buried, is_standing, is_molten) = (is_buried or is_standing, false, false)
      }
      else => {}
    }
  }

  var reason = ""
  game.give(:take_back, 5) catch refusal { reason = refusal.message }
  expect reason == match (is_molten, is_standing, is_buried) {
    (true, true, _) | (true, _, true) => "No crew can work on molten lava."
    (false, true, _) => ""
    (false, false, true) => "Lava has hardened over that barrier."
    (_, false, false) => "There's no hose or order there."
  }
}

test "a low barrier is overtopped, and a higher one saves the home behind it" {
  lifts = each(1, 2)
  var game = plain([5])
  for _ in 0..lifts {
    for tile in [4, 45, 6] { game.give(:barrier, tile) }
  }

  game.finish()
  expect game.homes[0].is_standing == (lifts == 2)
}

// A plain defense: a wall that slants across the valley, and hoses below the vent that's active.
fn Game.defend(edit self) {
  surge = match @phase() {
    :tremors(next) | :erupting(next) => next
    :lull | :spent => return
  }

  column = grid.column_of(surge.vent)
  wall = List.filled_by(15, step => beside_valley(self, step - 8, 7 + step / 4))
  weakest_first =
    wall.sorted_by(tile => (@land.cells[tile].earth, (grid.column_of(tile) - column).abs()))
  for tile in weakest_first {
    if @bulldozer.jobs.is_empty() {
      @give(:barrier, tile) catch _ {}
    }
  }

  if surge.start - @tick > 90 {
    for hose in copy @hoses.lines { @give(:take_back, hose.nozzle()) }
  }

  for offset in [0, -3, 3] {
    if @hoses.free_pumps() == 0 { return }
    nozzle = grid.tile_at(column + offset, 11)
    @give(:hose, nozzle) catch _ { continue }
    @give(:pump, nozzle)
  }
}

test "the harbor is lost if the player does nothing" {
  var game = Game.new(u32(each(0..6)))
  game.finish()
  expect game.outcome() == :lost and game.tick > 600
}

test "the same harbors can be held with a wall and hoses" {
  set_time_limit(120s)
  var game = Game.new(u32(each(0..6)))
  while game.outcome() is none {
    game.defend()
    game.run(30)
  }

  expect game.outcome() == :held
}

test "a ridge that spray made in one surge turns the next onto other homes" {
  var untouched = Game.new(1), sprayed = Game.new(1)
  for offset in [-1, 1, 3] {
    for order in [Order.hose, :pump] { sprayed.give(order, beside_valley(sprayed, offset, 7)) }
  }

  untouched.finish()
  sprayed.run(sprayed.eruption.surges[1].start)
  for hose in copy sprayed.hoses.lines { sprayed.give(:take_back, hose.nozzle()) }
  sprayed.run(untouched.tick - sprayed.tick)
  expect sprayed.homes_standing() < untouched.homes_standing()
}

fn is_sure_to_spill(land: Land, tile: Tile) -> Bool {
  here = land.cells[tile]
  here.lava >= 2500
    and here.heat >= 200
    and grid.neighbors(tile)
      .any(next => land.cells[next].lava == 0 and land.cells[next].floor() + 2500 <= here.surface())
}

// The proof that such lava spills says nothing unless a game has some.
test "a real game piles lava high enough that it's sure to spill" {
  var game = Game.new(1), found = 0
  while game.outcome() is none {
    _ = game.advance()
    for tile in 0..tile_count {
      if is_sure_to_spill(game.land, tile) { found += 1 }
    }
  }

  expect found > 0
}

fn across(tile: Tile) -> Tile { grid.tile_at(39 - grid.column_of(tile), grid.row_of(tile)) }

// The same new game, with east and west changed over.
fn Game.mirror_image(self) -> Game {
  coast = Coast {
    heights: List.filled_by(tile_count, tile => @land.cells[across(tile)].bedrock),
    docks: @docks.map(across),
    homes: @homes.map(home => across(home.tile)),
    vents: [],
  }

  surges = @eruption.surges.map(surge => eruption.Surge { ..surge, vent: across(surge.vent) })
  Game.on(coast, Eruption { surges })
}

test "the same pumps do as well on a coast as on its mirror image" {
  var game = Game.new(6), image = game.mirror_image()
  for offset in [0, -3, 3] {
    for order in [Order.hose, :pump] {
      game.give(order, beside_valley(game, offset, 11))
      image.give(order, beside_valley(image, offset, 11))
    }
  }

  game.finish()
  image.finish()
  expect image.outcome() == game.outcome() and image.score() == game.score()
  expect image.homes_standing() == game.homes_standing()
  for tile, cell in game.land.cells { expect image.land.cells[across(tile)] == cell }
}

test "the boat's route is always the one that a new search would find" {
  var game = Game.new(each(u32(4), u32(15)))
  while game.outcome() is none {
    _ = game.advance()
    expect game.passage == harbor.passage(game.land, game.docks)
  }
}

// Spreads the sea inward from the edges until it stops. It shares no code with the game's search.
fn sea_reaches_a_dock(game: Game) -> Bool {
  var is_sea = List.filled(800, false), has_spread = true
  while has_spread {
    has_spread = false
    for at, cell in game.land.cells {
      if is_sea[at] or cell.bedrock + cell.earth + cell.rock + cell.lava >= 0 { continue }
      is_edge = at < 40 or at >= 760 or at % 40 == 0 or at % 40 == 39
      if is_edge or [at - 40, at - 1, at + 1, at + 40].any(next => is_sea[next]) {
        (is_sea[at], has_spread) = (true, true)
      }
    }
  }

  game.docks.any(dock => is_sea[dock])
}

test "the rules hold through a whole game of random orders" (seed: u32) {
  set_time_limit(120s)
  var game = Game.new(seed), rng = random.new(seed)
  while game.outcome() is none {
    tile = beside_valley(game, rng.between(-8, 8), rng.between(2, 18))
    for _ in 0..3 {
      game.give(Order.all[rng.below(4)], tile) catch _ {}
    }

    before = game
    game.run(20)
    expect game.tick < 4500
    expect (game.passage is :open(_)) == sea_reaches_a_dock(game)
    expect game.land.erupted == game.eruption.surges.sum(
      surge => surge.rate * (game.tick.clamp(surge.start, surge.end) - surge.start)
    )
    for at, cell in game.land.cells {
      expect cell.rock >= before.land.cells[at].rock and cell.barrier <= 9000
    }

    for home in game.homes {
      cell = game.land.cells[home.tile]
      expect home.is_standing == (cell.lava + cell.rock == 0)
    }
  }

  expect (game.outcome() == :held) == sea_reaches_a_dock(game)
}
