// Catches a change to the rules that nobody meant. The numbers say only that the games are the same
// as when they were recorded, and not that they're right.
//
// Record them anew only after you change a rule, a coast or the tuning on purpose, or reword a
// message in orders.stet to another length. Copy each new number from the test's failure, and say
// why in the commit. Any other failure here is a bug.
import random
import ./game { Game, Order }
import ./test_helpers/queue { site_of_each_job }
import ./test_helpers/terrain { beside_valley }

// Plays a game of random orders, none of which is for leveling, and sums up how it went: the land,
// the bulldozer's queue, the stores and the score every 4 seconds, and the length of the message of
// each refusal and setback.
fn fingerprint(seed: u32) -> Int {
  var game = Game.new(seed), rng = random.new(seed), facts = List<Int>()
  while game.outcome() is none {
    tile = beside_valley(game, rng.between(-4, 4), rng.between(5, 11))
    for _ in 0..3 {
      order = Order.all[rng.below(4)]
      is_ordered =
        game.bulldozer.has_job_at(tile) or game.hoses.lines.any(hose => hose.path.has(tile))
      if order == :take_back and not is_ordered and game.land.cells[tile].earth > 0 { continue }
      game.give(order, tile) catch refusal { facts.push(refusal.message.size) }
    }

    for _ in 0..40 {
      facts.extend(game.advance().map(setback => setback.message.size))
    }

    facts.extend(site_of_each_job(game.bulldozer).map(site => Int(site)))
    facts.extend([game.tick, game.score(), game.hoses.free_length(), game.hoses.free_pumps()])
    for cell in game.land.cells {
      facts.extend([cell.earth, cell.barrier, cell.rock, cell.lava, cell.heat])
    }
  }

  var hash = 0
  for fact in facts { hash = (hash * 31 + fact) % 1_000_000_007 }
  hash
}

test "four games of random orders play as they were recorded" {
  (seed, recorded) =
    each<(u32, Int)>((1, 179_905_352), (2, 575_885_336), (15, 524_981_052), (25, 432_947_361))
  expect fingerprint(seed) == recorded
}
