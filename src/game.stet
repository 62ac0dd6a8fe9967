// One game, from the first tremor to the verdict. It knows nothing about the screen or the clock.
import random
import ./coast { Coast }
import ./grid { Tile }
import ./land { Land }

pub type Game {
  pub readonly land: Land,
  pub readonly docks: List<Tile>,
  pub readonly homes: List<Tile>,
  pub readonly vents: List<Tile>,
  pub readonly tick: Size = 0,
}

pub fn Game.new(seed: u32) -> Game {
  var rng = random.new(seed)
  coast = Coast.new(edit rng)
  Game { land: Land.new(coast.heights), docks: coast.docks, homes: coast.homes, vents: coast.vents }
}
