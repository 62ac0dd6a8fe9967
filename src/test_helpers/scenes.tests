// Small made-up games, whose course is easy to work out by hand. Their clocks are running.
import ../cell { meter }
import ../coast { Coast }
import ../eruption { Surge }
import ../grid { row_of, tile_at, tile_count }
import ./player { Player }

// The only water, from the dock to the edge of the map. It's 2 m deep, between high banks.
pub const channel = [tile_at(20, 17), tile_at(20, 18), tile_at(20, 19)]

// After a second, this much lava lands in the middle of the channel. Any `later` surges follow.
pub fn channel_with(lava: Size, later: [Surge] = []) -> Player {
  coast = Coast {
    heights: List.filled_by(tile_count, tile => if channel.has(tile) {
      -2 * meter
    } else {
      20 * meter
    }),
    docks: [channel[0]],
    homes: [100, 101],
    vents: [channel[1]],
  }

  Player.running_on(
    coast,
    [Surge { number: 1, vent: channel[1], start: 10, end: 11, rate: lava }] + later,
  )
}

// A plain above a strip of sea. A short surge comes from each vent in turn, and then from the first
// again, 20 seconds apart.
pub fn plain_by_the_sea() -> Player {
  vents = [tile_at(10, 3), tile_at(30, 5), tile_at(4, 9)]
  coast = Coast {
    heights: List.filled_by(tile_count, tile => if row_of(tile) >= 15 { -5000 } else { 1000 }),
    docks: [tile_at(5, 15), tile_at(8, 15)],
    homes: [tile_at(11, 3), tile_at(25, 12)],
    vents: copy vents[..],
  }

  surges = List.filled_by(4, index => {
    start = 50 + 200 * index
    Surge { number: index + 1, vent: vents[index % 3], start, end: start + 20, rate: 400 }
  })

  Player.running_on(coast, surges)
}
