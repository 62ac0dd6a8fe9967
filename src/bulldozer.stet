// The town's one bulldozer, which raises barriers in the order that they were asked for.
import ./cell { meter }
import ./grid { Tile }
import ./land { Land }
import ./orders { Refusal, Setback }

// Each order raises one tile by this much.
const lift = 3 * meter
const max_barrier = 3 * lift
const ticks_per_lift = 60

// `progress` is how many ticks it has spent on the first of its sites.
pub type Bulldozer { pub readonly sites: List<Tile> = [], progress: Size = 0 }

pub fn Bulldozer.new() -> Bulldozer { Bulldozer {} }

pub fn Bulldozer.order(edit self, land: Land, tile: Tile) {
  cell = land.cells[tile]
  if cell.is_open_water() { fail Refusal.in_water }
  if cell.lava > 0 { fail Refusal.on_lava }

  planned = cell.barrier + lift * @sites.count(site => site == tile)
  if planned + lift > max_barrier { fail Refusal.high_enough }
  @sites.push(tile)
}

// Takes back all of the orders for this tile.
pub fn Bulldozer.cancel(edit self, tile: Tile) {
  if @sites.first() == some(tile) { @progress = 0 }
  @sites.retain(site => site != tile)
}

// Works for a tick, after giving up any sites that lava has reached.
pub fn Bulldozer.work(edit self, edit land: Land, edit setbacks: List<Setback>) {
  for site in @sites.filter(each => land.cells[each].lava > 0) {
    @cancel(site)
    setbacks.push(:site_overrun)
  }

  site = @sites.first() else return
  @progress += 1
  if @progress < ticks_per_lift { return }
  land.pile_earth(site, lift)
  @sites.remove(0)
  @progress = 0
}
