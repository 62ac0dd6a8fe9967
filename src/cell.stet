// One tile's ground and the lava on it, and the laws by which that lava runs and cools. Heights and
// depths are in millimeters, and heights are measured from sea level.

pub const meter = 1000

// Lava erupts at `max_heat`, and hardens at 0.
pub const max_heat = 10_000

pub type Heat = Int where 0 <= it <= max_heat

// The number of hoses that are spraying a tile.
pub type Jets = u8

pub data Cell {
  bedrock: Int,
  earth: Size = 0,
  // The part of `earth` that no lava has hardened on top of.
  barrier: Size = 0,
  rock: Size = 0,
  lava: Size = 0,
  heat: Heat = 0,
}

// The height of the solid ground, with its barrier and its hardened lava.
pub fn Cell.floor(self) -> Int { @bedrock + @earth + @rock }

pub fn Cell.surface(self) -> Int { @floor() + @lava }

// Lava that's creeping along the seabed doesn't stop a boat until it breaks the surface.
pub fn Cell.is_open_water(self) -> Bool { @surface() < 0 }

// Whether a barrier has been built here and not leveled. It may be standing, buried, or some of
// each.
pub fn Cell.has_barrier(self) -> Bool { @earth > 0 }

// Whether lava has hardened over all of the barrier that's here.
pub fn Cell.is_barrier_buried(self) -> Bool { @has_barrier() and @barrier == 0 }

// Lava stands still until its depth times its drop, in square millimeters, passes its strength.
const hot_strength = 900_000
const strength_per_lost_heat = 450

// The higher this is, the slower all lava runs.
const viscosity = 140_000_000

// What `outflow` works out, in numbers that can't overflow, for claims about the whole map.
pub spec fn law_of_flow(from: Cell, to: Cell) -> Int {
  opaque

  claim 0 <= 4 * result <= from.lava

  (bed, sill) = (from.bedrock + from.earth + from.rock, to.bedrock + to.earth + to.rock)
  drop = bed + from.lava - (sill + to.lava)
  depth = bed + from.lava - max(bed, sill)
  if drop <= 0 or depth <= 0 { return 0 }

  strength = hot_strength + strength_per_lost_heat * (max_heat - from.heat)
  min(max(depth * drop - strength, 0) * from.heat / viscosity, min(depth, drop) / 8)
}

// Returns how much lava runs from one tile to the next in a tick.
pub fn outflow(from: Cell, to: Cell) -> Size {
  claim result == law_of_flow(from, to)

  // It only runs downhill, and only the part that stands above the next tile's ground.
  claim if result > 0 { to.surface() + result <= from.surface() - result }

  // A tile has enough for all four of its neighbors.
  claim 4 * result <= from.lava

  drop = from.surface() - to.surface()
  depth = from.surface() - max(from.floor(), to.floor())
  if drop <= 0 or depth <= 0 { return 0 }

  strength = hot_strength + strength_per_lost_heat * (max_heat - from.heat)
  push = max(depth * drop - strength, 0)

  // Any more than an eighth could overshoot the level, and the lava would slosh back and forth.
  min(push * from.heat / viscosity, min(depth, drop) / 8)
}

// Mixes more lava into what's here.
pub fn Cell.add_lava(edit self, amount: Size, heat: Heat) {
  claim self == Cell { ..old self, lava: old @lava + amount, heat: @heat }

  if amount == 0 { return }
  @heat = (@heat * @lava + heat * amount) / (@lava + amount)
  @lava += amount
}

// What each of these takes from a tile in a tick, in heat times millimeters.
const air_chill = 30_000
const sea_chill = 90_000
const jet_chill = 260_000

// Even the deepest pool loses this much heat in a tick, so every eruption comes to an end.
const least_heat_loss = 13

// Thin lava cools faster than deep lava.
fn Cell.heat_loss(self, jets: Jets) -> Size {
  chill = air_chill + jet_chill * Int(jets) + if @floor() < 0 { sea_chill } else { 0 }
  least_heat_loss + chill / (@lava + meter / 2)
}

// Returns this cell after a tick of cooling. Lava that has lost all of its heat is rock.
pub fn Cell.cooled(self, jets: Jets) -> Cell {
  claim result.rock + result.lava == @rock + @lava and result.rock >= @rock
  claim result.bedrock == @bedrock and result.earth == @earth
  claim result.lava == 0 or result.heat < @heat

  if @lava == 0 { return self }
  heat = @heat - @heat_loss(jets)
  if heat > 0 {
    Cell { ..self, heat }
  } else {
    Cell { ..self, barrier: 0, rock: @rock + @lava, lava: 0, heat: 0 }
  }
}

// Nothing in the cell measures over 10 km, so its arithmetic can't overflow.
spec fn Cell.is_earthly(self) -> Bool { @bedrock.abs() + @earth + @rock + @lava <= 10_000 * meter }

pub proof fn spray_never_warms(cell: Cell, fewer: Jets, more: Jets) {
  require fewer <= more and cell.is_earthly()
  claim cell.cooled(more).heat <= cell.cooled(fewer).heat
  claim cell.cooled(more).rock >= cell.cooled(fewer).rock
}

pub proof fn cooler_lava_is_no_faster(from: Cell, to: Cell, cooler: Heat) {
  require cooler <= from.heat
  claim outflow(Cell { ..from, heat: cooler }, to) <= outflow(from, to)
}

// Whether lava is sure to run, given the lesser of its depth and its drop. A meter and a half will
// do for hot lava, and two and a half for any that isn't about to harden.
pub spec fn is_piled_up(height: Int, heat: Heat) -> Bool {
  (height >= 1500 and heat >= 7500) or (height >= 2500 and heat >= 200)
}

// However high a barrier is, lava that piles up above it spills over.
pub proof fn piled_lava_spills(from: Cell, to: Cell) {
  spec (bed, sill) = (from.bedrock + from.earth + from.rock, to.bedrock + to.earth + to.rock)
  spec drop = bed + from.lava - (sill + to.lava)

  require is_piled_up(min(from.lava, drop), from.heat)

  claim law_of_flow(from, to) > 0

  spec depth = bed + from.lava - max(bed, sill)
  spec strength = hot_strength + strength_per_lost_heat * (max_heat - from.heat)
  spec push = max(depth * drop - strength, 0)
  prove push * from.heat >= viscosity by {
    if from.heat >= 7500 {
      product_grows(1500, 1500, depth, drop)
    } else {
      product_grows(2500, 2500, depth, drop)
    }
  }
}
