// One game, from the first tremor to the verdict. It knows nothing about the screen or the clock.
import random
import ./bulldozer { Bulldozer, Job, has_built }
import ./cell { Jets }
import ./coast { Coast }
import ./eruption { Eruption, Phase }
import ./flow_law { has_flowed }
import ./grid { Tile }
import ./harbor { Passage, Sounding, is_free_of_rock, is_sailable }
import ./hoses { Hoses, are_spared, is_sound }
import ./land { Land, has_erupted, keeps_rock }
import ./orders { Refusal, Setback }

pub const points_for_harbor = 1000
pub const points_per_home = 100

pub data Home { tile: Tile, is_standing: Bool = true }

pub type Outcome = held | lost

pub type Game {
  pub readonly land: Land,
  pub readonly docks: List<Tile>,
  pub readonly homes: List<Home>,
  pub readonly eruption: Eruption,
  pub readonly passage: Passage,
  soundings: List<Sounding>,
  pub readonly bulldozer: Bulldozer = Bulldozer.new(),
  pub readonly hoses: Hoses = Hoses.new(),
  pub readonly tick: Size = 0,
}
  // **The verdict on the harbor is true,** and is never left over from an earlier state of the
  // land.
  claim match @passage {
    :open(route) => is_sailable(route, @land, @docks)
    :blocked => (every path: List<Tile> { not is_sailable(path, @land, @docks) })
      and any path: List<Tile> { is_free_of_rock(path, @land, @docks) }
    :sealed => every path: List<Tile> { not is_free_of_rock(path, @land, @docks) }
  }
  claim @soundings == harbor.soundings(@land)
  // The docks and the timetable are fixed for the whole game.
  claim every method { @docks == old @docks and @eruption == old @eruption }

pub fn Game.new(seed: u32) -> Game {
  var rng = random.new(seed)
  coast = Coast.new(edit rng)
  Game.on(coast, Eruption.new(coast.vents, edit rng))
}

pub fn Game.on(coast: Coast, take eruption: Eruption) -> Game {
  land = Land.new(coast.heights)
  Game {
    passage: harbor.passage(land, coast.docks),
    soundings: harbor.soundings(land),
    land,
    docks: coast.docks,
    homes: coast.homes.map(tile => Home { tile }),
    eruption,
  }
}

pub fn Game.phase(self) -> Phase { @eruption.phase(@tick) }

// The eruption ends when its last lava has hardened.
fn Game.has_eruption_ended(self) -> Bool {
  claim result
    == ((every surge in @eruption.surges { surge.end <= @tick })
      and every cell in @land.cells { cell.lava == 0 })

  @phase() is :spent and not @land.has_molten_lava()
}

// Returns none while the game goes on.
pub fn Game.outcome(self) -> Outcome? {
  claim if result == some(:lost) {
    every path: List<Tile> { not is_sailable(path, @land, @docks) }
  }

  claim if result == some(:held) {
    @has_eruption_ended() and @passage is :open(route) and is_sailable(route, @land, @docks)
  }

  claim if @has_eruption_ended() { result is not none }

  // **A game ends early only if rock has sealed the channel,** and then it always does.
  claim if not @has_eruption_ended() {
    (result is none) == any path: List<Tile> { is_free_of_rock(path, @land, @docks) }
  }

  if @passage is :sealed { return :lost }
  if not @has_eruption_ended() { return none }
  if @passage is :open(_) { :held } else { :lost }
}

pub fn Game.homes_standing(self) -> Size { @homes.count(home => home.is_standing) }

// Only a harbor that's been held scores.
pub fn Game.score(self) -> Int {
  if @outcome() != some(:held) { return 0 }
  points_for_harbor + points_per_home * @homes_standing()
}

// **Giving up never pays.** A held harbor outscores a lost one, whatever is left of the two towns.
pub proof fn holding_outscores_losing(held: Game, lost: Game) {
  require held.outcome() == some(:held) and lost.outcome() == some(:lost)

  claim held.score() > lost.score()
}

// **Every home counts.** Of two held harbors, the one with more homes scores more.
pub proof fn more_homes_score_more(more: Game, fewer: Game) {
  require more.outcome() == some(:held) and fewer.outcome() == some(:held)
  require more.homes.count(home => home.is_standing) > fewer.homes.count(home => home.is_standing)

  claim more.score() > fewer.score()
}

pub type Order = barrier | hose | pump | take_back

// Fails with a Refusal if the order can't be carried out on that tile.
pub fn Game.give(edit self, order: Order, tile: Tile) {
  // Only time changes the land and the town.
  claim identical(@land, old @land) and @tick == old @tick and @homes == old @homes

  // An order that's refused changes nothing.
  claim if fails { identical(self, old self) }

  // **Only taking back orders a leveling,** and only of the tile that was chosen.
  claim every job in @bulldozer.jobs {
    if job.task == :level and not (old @bulldozer.jobs).has(job) {
      order == :take_back and job.site == tile
    }
  }

  if @outcome() is not none { fail Refusal.game_over }
  match order {
    :barrier => {
      if @homes.has(Home { tile, is_standing: true }) { fail Refusal.on_home }
      if @eruption.surges.any(surge => surge.vent == tile) { fail Refusal.on_vent }
      @bulldozer.order_lift(@land, tile)
    }
    :hose => @hoses.lay(@land, tile)
    :pump => @hoses.switch_pump(tile)
    // Taking back undoes just one thing, which is the first of these that's on the tile.
    :take_back if @bulldozer.has_job_at(tile) => @bulldozer.cancel(tile)
    :take_back if @hoses.index_at(tile) is some(index) => @hoses.take_up(index)
    :take_back if @land.cells[tile].has_barrier() => @bulldozer.order_leveling(@land, tile)
    :take_back => fail Refusal.nothing_there
  }
}

// Whether lava came from the vent that the timetable names, if any, and from nowhere else.
spec fn is_fed(before: Land, after: Land, phase: Phase) -> Bool {
  if phase is :erupting(surge) {
    has_erupted(before.cells, after.cells, surge.vent, surge.rate)
  } else {
    after.cells == before.cells
  }
}

// Runs one tick, unless the game is over, and returns what went wrong for the town in it.
pub fn Game.advance(edit self) -> List<Setback> {
  // **Rock stays** from one tick to the next, and never sinks.
  claim every tile: Tile { keeps_rock(old @land.cells[tile], @land.cells[tile]) }

  // **No ground is lowered but by a leveling that was ordered there,** in the tick that it's due.
  claim every tile: Tile {
    if @land.cells[tile].floor() < (old @land.cells[tile]).floor() {
      (old @bulldozer).due_job() == some(Job { task: :level, site: tile })
    }
  }

  claim every job in @bulldozer.jobs { (old @bulldozer.jobs).has(job) }

  // The clock moves on until there's a verdict, and then nothing changes.
  claim if (old self).outcome() is none {
    @tick == old @tick + 1
  } else {
    identical(self, old self)
  }

  // **A tick applies the laws to every tile,** and does nothing else to the land. The vent erupts,
  // the lava runs, the bulldozer works, and the lava cools under the jets that reach it. A hose
  // that the lava hasn't reached stays at work.
  claim if (old self).outcome() is none {
    any fed: Land, run: Land, built: Land {
      is_fed(old @land, fed, (old self).phase())
        and has_flowed(fed.cells, run.cells)
        and has_built(run, built, (old @bulldozer).due_job())
        and are_spared(old @hoses.lines, @hoses.lines, built)
        and every tile: Tile {
          @land.cells[tile] == built.cells[tile].cooled(Jets(@hoses.jets_on(tile)))
        }
    }
  }

  // **Those jets come through sound hoses,** as the land now lies.
  claim if (old self).outcome() is none {
    every hose in @hoses.lines { is_sound(hose, @land) }
  }

  var setbacks = List<Setback>()
  if @outcome() is not none { return setbacks }

  if @phase() is :erupting(surge) { @land.erupt(surge.vent, surge.rate) }
  spec fed = @land
  @land.flow()
  spec run = @land
  @bulldozer.work(edit @land, edit setbacks)
  spec built = @land
  for edit home in @homes {
    if home.is_standing and @land.cells[home.tile].lava > 0 {
      home.is_standing = false
      setbacks.push(:home_burned)
    }
  }

  spray = @hoses.work(@land, edit setbacks)
  @land.cool(spray)

  // These are the three stages of the land that the claim says exist.
  prove is_fed(old @land, fed, (old self).phase())
    and has_flowed(fed.cells, run.cells)
    and has_built(run, built, (old @bulldozer).due_job())
    and are_spared(old @hoses.lines, @hoses.lines, built)

  prove every tile: Tile {
    @land.cells[tile] == built.cells[tile].cooled(Jets(@hoses.jets_on(tile)))
  }

  // The search is the slowest part of a tick, and few ticks move the shore.
  soundings = harbor.soundings(@land)

  // With the same soundings, every tile is as open to a boat as it was.
  prove if soundings == @soundings {
    every tile: Tile {
      (@land.cells[tile].surface() < 0) == ((old @land.cells[tile]).surface() < 0)
        and (@land.cells[tile].floor() < 0) == ((old @land.cells[tile]).floor() < 0)
    }
  }

  if soundings != @soundings {
    (@passage, @soundings) = (harbor.passage(@land, @docks), soundings)
  }

  @tick += 1
  setbacks
}
