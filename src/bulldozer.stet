// The town's one bulldozer, which raises barriers in the order that they were asked for.
import ./cell { Cell, meter }
import ./grid { Tile }
import ./land { Land }
import ./orders { Refusal, Setback }

// Each order raises one tile by this much.
const lift = 3 * meter
const max_barrier = 3 * lift
const ticks_per_lift = 60

// `progress` is how many ticks it has spent on the first of its sites.
pub type Bulldozer { pub readonly sites: List<Tile> = [], progress: Size = 0 }

pub fn Bulldozer.new() -> Bulldozer { Bulldozer {} }

pub fn Bulldozer.order(edit self, land: Land, tile: Tile) {
  cell = land.cells[tile]
  if cell.is_open_water() { fail Refusal.in_water }
  if cell.lava > 0 { fail Refusal.on_lava }

  planned = cell.barrier + lift * @sites.count(site => site == tile)
  if planned + lift > max_barrier { fail Refusal.high_enough }
  @sites.push(tile)
}

// Takes back all of the orders for this tile.
pub fn Bulldozer.cancel(edit self, tile: Tile) {
  if @sites.first() == some(tile) { @progress = 0 }
  @sites.retain(site => site != tile)
}

// Each tile is as it was, unless it's a site with no lava on it, which may have gone up by a lift.
pub spec fn has_built(before: Land, after: Land, sites: [Tile]) -> Bool {
  after.erupted == before.erupted and every tile: Tile {
    (was, now) = (before.cells[tile], after.cells[tile])
    now == was
      or (sites.has(tile)
        and was.lava == 0
        and now.earth == was.earth + lift
        and now.barrier == was.barrier + lift
        and now == Cell { ..was, earth: now.earth, barrier: now.barrier })
  }
}

// Works for a tick, after giving up any sites that lava has reached.
pub fn Bulldozer.work(edit self, edit land: Land, edit setbacks: List<Setback>) {
  claim has_built(old land, land, old @sites)

  overrun = @sites.filter(each => land.cells[each].lava > 0)
  for at, site in overrun {
    invariant every each in @sites { (old @sites).has(each) and not overrun[..at].has(each) }

    @cancel(site)
    setbacks.push(:site_overrun)
  }

  site = @sites.first() else return
  @progress += 1
  if @progress < ticks_per_lift { return }
  land.pile_earth(site, lift)
  @sites.remove(0)
  @progress = 0
}
