import ./grid { tile_count }

fn Game.run(edit self, ticks: Int) {
  for _ in 0..ticks { _ = @advance() }
}

fn Game.finish(edit self) {
  while @outcome() is none { _ = @advance() }
}

// A plain with a vent in the top left corner, and a strip of sea far away along the bottom.
fn plain(homes: [Tile]) -> Game {
  heights = List.filled_by(tile_count, tile => if grid.row_of(tile) == 19 { -5000 } else { 1000 })
  var rng = random.new(0)
  Game.on(Coast { heights, docks: [790], homes, vents: [0] }, edit rng)
}

test "the harbor is held once the last lava has hardened, and not before" {
  var game = plain([])
  game.run(game.eruption.surges[0].end)
  expect game.phase() == :spent and game.outcome() is none
  game.finish()
  expect game.outcome() == :held and not game.land.has_molten_lava()
}

test "lava burns the homes that it reaches, and the rest score" {
  var game = plain([1, 400, 401])
  game.finish()
  expect game.homes.map(home => home.is_standing) == [false, true, true]
  expect game.score() == 200
}

test "molten lava across the channel isn't a loss until it hardens, which ends the game" {
  var game = plain([400, 401])
  game.land.erupt(790, 30_000)
  _ = game.advance()
  expect game.passage == :blocked and game.outcome() is none

  // The heap slumps into the sea on both sides.
  game.run(100)
  expect game.passage is :open(_) and game.outcome() is none

  for tile in 760..800 { game.land.erupt(tile, 5100) }
  game.finish()
  expect game.outcome() == :lost and game.passage == :sealed and game.score() == 50

  ended = game
  _ = game.advance()
  expect game.give(each(Order.all), 500) fails :game_over
  expect game == ended
}

test "a barrier can't go on a home or a vent" {
  var game = plain([400])
  expect game.give(:barrier, 400) fails :on_home
  expect game.give(:barrier, 0) fails :on_vent
}

test "a low barrier is overtopped, and a higher one saves the home behind it" {
  lifts = each(1, 2)
  var game = plain([5])
  for _ in 0..lifts {
    for tile in [4, 45, 6] { game.give(:barrier, tile) }
  }

  game.finish()
  expect game.homes[0].is_standing == (lifts == 2)
}
