// Counts the coasts that simple play holds, for the figures that README.md gives. If the game is
// retuned on purpose, change them here and there together.
import /src/game { Game, Order }
import /src/grid { column_of, tile_at }

// Plays coasts 0 to 99. At the start, a pump is set on row 11 at each of these distances from the
// middle vent's column, and no order follows.
fn harbors_held(offsets: [Int]) -> Int {
  var held = 0
  for seed in 0..100 {
    var game = Game.new(u32(seed))
    middle = column_of(game.eruption.surges[0].vent)
    for offset in offsets {
      for order in [Order.hose, :pump] { game.give(order, tile_at(middle + offset, 11)) }
    }

    while game.outcome() is none { _ = game.advance() }
    if game.outcome() == some(:held) { held += 1 }
  }

  held
}

fn main() {
  (idle, pumped) = (harbors_held([]), harbors_held([0, -3, 3]))
  if (idle, pumped) != (1, 42) { panic("doing nothing held {idle}, and fixed pumps {pumped}") }
}
