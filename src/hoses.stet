// The hoses that carry seawater from the shore, and the few pumps that drive them.
import ./cell { Jets }
import ./grid { Tile, are_adjacent, column_of, columns, row_of, tile_count }
import ./land { Land }
import ./orders { Refusal, Setback }
import ./paths

pub const pump_count = 3

// How many tiles of land the town's hose can cover at one time.
pub const hose_stock = 24

const ticks_per_length = 5

// A hose's path runs from its intake, in the water, to its nozzle.
type HosePath = List<Tile> where it.size >= 2

// The first `laid` tiles of the path have hose on them so far.
pub data Hose { path: HosePath, laid: Size = 1, has_pump: Bool = false }

pub fn Hose.nozzle(self) -> Tile { @path[@path.size - 1] }

pub fn Hose.is_laid(self) -> Bool { @laid >= @path.size }

pub fn Hose.is_spraying(self) -> Bool { @has_pump and @is_laid() }

// A jet covers a rough circle, two tiles out from its nozzle.
pub fn is_in_reach(nozzle: Tile, tile: Tile) -> Bool {
  claim if result { (tile - nozzle).abs() <= reach_span }

  (across, down) = (column_of(tile) - column_of(nozzle), row_of(tile) - row_of(nozzle))
  prove if across * across + down * down <= 5 { across.abs() <= 2 and down.abs() <= 2 }
  across * across + down * down <= 5
}

// No tile in reach has a number that's further than this from the nozzle's.
const reach_span = 2 * columns + 2

spec fn is_joined(path: [Tile]) -> Bool {
  every i in 1..path.size { are_adjacent(path[i - 1], path[i]) }
}

spec fn end_apart(hoses: [Hose]) -> Bool {
  every j in 0..hoses.size {
    every i in 0..j { hoses[i].nozzle() != hoses[j].nozzle() }
  }
}

// Whether the intake is under water, and no lava lies on the rest of the hose.
pub spec fn is_sound(hose: Hose, land: Land) -> Bool {
  land.cells[hose.path[0]].surface() < 0
    and every i in 1..hose.path.size { land.cells[hose.path[i]].lava == 0 }
}

// Every hose that's sound is still there, with any pump that it had, and no less of it is laid.
pub spec fn are_spared(before: [Hose], after: [Hose], land: Land) -> Bool {
  every hose in before {
    if is_sound(hose, land) {
      any kept in after {
        kept.path == hose.path and kept.has_pump == hose.has_pump and kept.laid >= hose.laid
      }
    }
  }
}

// `progress` is how many ticks the crew has spent on the next length of hose.
pub type Hoses { pub readonly lines: List<Hose> = [], progress: Size = 0 }
  // **There are only so many pumps,** and only so much hose.
  claim @lines.count(hose => hose.has_pump) <= pump_count
  claim @lines.sum(hose => hose.path.size - 1) <= hose_stock
  // **No hose has a gap in it.**
  claim every hose in @lines { is_joined(hose.path) }
  // **Each hose has a nozzle tile to itself,** where the player can see it and give it orders.
  claim end_apart(@lines)

pub fn Hoses.new() -> Hoses { Hoses {} }

pub fn Hoses.free_pumps(self) -> Int { pump_count - @lines.count(hose => hose.has_pump) }

pub fn Hoses.free_length(self) -> Int { hose_stock - @lines.sum(hose => hose.path.size - 1) }

pub fn Hoses.has_nozzle_at(self, tile: Tile) -> Bool { @lines.any(hose => hose.nozzle() == tile) }

// Orders a hose to this tile from the nearest water, by a way that keeps off molten lava.
pub fn Hoses.lay(edit self, land: Land, nozzle: Tile) {
  if land.cells[nozzle].is_open_water() { fail Refusal.in_water }
  if land.cells[nozzle].lava > 0 { fail Refusal.on_lava }
  if @has_nozzle_at(nozzle) { fail Refusal.has_nozzle }

  is_water = paths.mask(tile => land.cells[tile].is_open_water())
  is_clear = paths.mask(tile => is_water[tile] or land.cells[tile].lava == 0)
  way = paths.shortest([nozzle], is_clear, is_water) else fail Refusal.no_way_to_shore
  if way.size - 1 > @free_length() { fail Refusal.out_of_hose }
  @lines.push(Hose { path: way.reversed() })
}

// Where hoses overlap, an order goes to one that ends on the tile, and then to one with a pump.
pub fn Hoses.index_at(self, tile: Tile) -> Size? {
  index =
    try @lines.find_max_by(hose => (hose.path.has(tile), hose.nozzle() == tile, hose.has_pump))
  if @lines[index].path.has(tile) { index } else { none }
}

// Puts a free pump on the hose at this tile, or frees the one that it has.
pub fn Hoses.switch_pump(edit self, tile: Tile) {
  // **Any hose can be given a free pump,** or have its own freed, by an order at its nozzle.
  claim @lines.size == old @lines.size and every at, hose in old @lines {
    if hose.nozzle() == tile and (hose.has_pump or (old self).free_pumps() > 0) {
      succeeds and @lines[at].has_pump != hose.has_pump
    }
  }

  index = @index_at(tile) else fail Refusal.no_hose
  if not @lines[index].has_pump and @free_pumps() == 0 { fail Refusal.out_of_pumps }
  @lines[index].has_pump = not @lines[index].has_pump
}

// Puts this one of the lines back in store, with its pump.
pub fn Hoses.take_up(edit self, index: Size) {
  require index < @lines.size

  @lines.remove(index)
}

// Returns what the lava has left of a hose. Its crew falls back to the last tile before the lava
// that isn't `taken` by a nozzle.
fn remains_of(hose: Hose, land: Land, taken: [Tile]) -> Hose? {
  claim if result is some(rest) {
    is_sound(rest, land) and rest.path.is_prefix_of(hose.path) and rest.has_pump == hose.has_pump
  }

  claim if result is some(rest) { rest == hose or not taken.has(rest.nozzle()) }
  claim if is_sound(hose, land) { result == some(hose) }

  if not land.cells[hose.path[0]].is_open_water() { return none }
  burned = hose.path[1..].find_where(tile => land.cells[tile].lava > 0) else return hose
  length = 1 + try hose.path[1..=burned].find_last_where(tile => not taken.has(tile))
  Hose { ..hose, path: hose.path[..=length], laid: min(hose.laid, length + 1) }
}

fn Hoses.take_damage(edit self, land: Land, edit setbacks: List<Setback>) {
  claim every hose in @lines { is_sound(hose, land) }
  claim every hose in old @lines {
    if is_sound(hose, land) { @lines.has(hose) }
  }

  var kept = List<Hose>()
  for at, hose in @lines {
    invariant kept.count(each => each.has_pump) <= @lines[..at].count(each => each.has_pump)
    invariant kept.sum(each => each.path.size - 1) <= @lines[..at].sum(each => each.path.size - 1)

    // A hose that's cut back never ends where one that's still to be looked at does.
    invariant every each in kept {
      every later in at..@lines.size { each.nozzle() != @lines[later].nozzle() }
    }

    taken = kept.map(each => each.nozzle()) + @lines[at + 1..].map(each => each.nozzle())
    rest = remains_of(hose, land, taken) else {
      setbacks.push(if hose.has_pump { :pump_freed } else { :hose_lost })
      continue
    }

    if rest != hose { setbacks.push(:hose_burned) }
    kept.push(rest)
  }

  @lines = kept
}

// One crew lays the hoses, in the order that they were asked for.
fn Hoses.unroll(edit self) {
  index = @lines.find_where(hose => not hose.is_laid()) else {
    @progress = 0
    return
  }

  @progress = (@progress + 1) % ticks_per_length
  if @progress == 0 { @lines[index].laid += 1 }
}

// How many hoses have a pump, are fully laid and reach this tile.
pub spec fn Hoses.jets_on(self, tile: Tile) -> Int {
  @lines.count(
    hose => hose.has_pump and hose.laid >= hose.path.size and is_in_reach(hose.nozzle(), tile)
  )
}

// Returns how many hoses are spraying each tile.
pub fn Hoses.spray(self) -> List<Jets> {
  claim result.size == tile_count and every tile: Tile { result[tile] == @jets_on(tile) }

  nozzles = @lines.filter(hose => hose.is_spraying()).map(hose => hose.nozzle())
  var spray = List.filled(tile_count, Jets(0))
  for at, nozzle in nozzles {
    invariant spray.size == tile_count and every tile: Tile {
      spray[tile] == nozzles[..at].count(each => is_in_reach(each, tile))
    }

    add_jet(edit spray, nozzle)
  }

  spray
}

fn add_jet(edit spray: [Jets], nozzle: Tile) {
  require spray.size == tile_count
  claim every tile: Tile {
    spray[tile] == old spray[tile] + Int(is_in_reach(nozzle, tile))
  }

  for tile in max(nozzle - reach_span, 0)..min(nozzle + reach_span + 1, tile_count) {
    if is_in_reach(nozzle, tile) { spray[tile] += 1 }
  }
}

// Works for a tick, and returns how many hoses are spraying each tile.
pub fn Hoses.work(edit self, land: Land, edit setbacks: List<Setback>) -> List<Jets> {
  // **Water only comes through a sound hose that has a pump.** Every hose that's left is sound, and
  // the jets are just those of the hoses that have a pump and are laid.
  claim every hose in @lines { is_sound(hose, land) }
  claim result.size == tile_count and every tile: Tile { result[tile] == @jets_on(tile) }

  // **Only lava takes a hose or its pump away.**
  claim are_spared(old @lines, @lines, land)

  @unroll()
  @take_damage(land, edit setbacks)
  @spray()
}
