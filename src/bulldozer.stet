// The town's one bulldozer, which raises and levels barriers in the order that it was asked to.
import ./cell { Cell, meter }
import ./grid { Tile }
import ./land { Land }
import ./orders { Refusal, Setback }

// Each order to raise a tile adds this much.
const lift = 3 * meter
const max_barrier = 3 * lift
const ticks_per_job = 60

pub type Task = raise | level

pub data Job { task: Task, site: Tile }

// `progress` is how many ticks it has spent on the first of its jobs.
pub type Bulldozer { pub readonly jobs: List<Job> = [], progress: Size = 0 }

pub fn Bulldozer.new() -> Bulldozer { Bulldozer {} }

pub fn Bulldozer.has_job_at(self, tile: Tile) -> Bool { @jobs.any(job => job.site == tile) }

pub fn Bulldozer.job_count_at(self, tile: Tile) -> Size { @jobs.count(job => job.site == tile) }

pub fn Bulldozer.order_lift(edit self, land: Land, tile: Tile) {
  cell = land.cells[tile]
  if cell.is_open_water() { fail Refusal.in_water }
  if cell.lava > 0 { fail Refusal.on_lava }
  if @jobs.has(Job { task: :level, site: tile }) { fail Refusal.coming_down }

  planned = cell.barrier + lift * @job_count_at(tile)
  if planned + lift > max_barrier { fail Refusal.high_enough }
  @jobs.push(Job { task: :raise, site: tile })
}

// A barrier that lava has hardened over can't be leveled, since rock stays where it is.
pub fn Bulldozer.order_leveling(edit self, land: Land, tile: Tile) {
  require land.cells[tile].has_barrier()

  cell = land.cells[tile]
  if cell.lava > 0 { fail Refusal.on_lava }
  if cell.is_barrier_buried() { fail Refusal.buried }
  @jobs.push(Job { task: :level, site: tile })
}

// Takes back all of the orders for this tile.
pub fn Bulldozer.cancel(edit self, tile: Tile) {
  if @jobs.first()?.site == some(tile) { @progress = 0 }
  @jobs.retain(job => job.site != tile)
}

// The job that's next in line, if it has had all but one tick of its time.
pub spec fn Bulldozer.due_job(self) -> Job? {
  if @progress + 1 >= ticks_per_job { @jobs.first() } else { none }
}

// Each tile is as it was, except that the job that was due is done if there's no lava on its site.
pub spec fn has_built(before: Land, after: Land, due: Job?) -> Bool {
  after.erupted == before.erupted and every tile: Tile {
    (was, now) = (before.cells[tile], after.cells[tile])
    if due is some(job) and job.site == tile and was.lava == 0 {
      is_done(job.task, was, now)
    } else {
      now == was
    }
  }
}

// The barrier has gone up by a lift, or is gone, and nothing else on the tile has changed.
spec fn is_done(task: Task, was: Cell, now: Cell) -> Bool {
  now.barrier == (if task == :raise { was.barrier + lift } else { 0 })
    and now.earth - was.earth == now.barrier - was.barrier
    and now == Cell { ..was, earth: now.earth, barrier: now.barrier }
}

// Works for a tick, after giving up any sites that lava has reached.
pub fn Bulldozer.work(edit self, edit land: Land, edit setbacks: List<Setback>) {
  claim has_built(old land, land, (old self).due_job())

  // It makes up no job.
  claim every job in @jobs { (old @jobs).has(job) }

  overrun = @jobs.filter(each => land.cells[each.site].lava > 0)
  for at, job in overrun {
    invariant every each in @jobs { (old @jobs).has(each) and not overrun[..at].has(each) }

    // The first job keeps its place and its progress, unless it's given up.
    invariant (@jobs.first() == (old @jobs).first() and @progress == old @progress)
      or (@progress == 0 and land.cells[(old @jobs)[0].site].lava > 0)

    @cancel(job.site)
    setbacks.push(:site_overrun)
  }

  job = @jobs.first() else return
  @progress += 1
  if @progress < ticks_per_job { return }
  match job.task {
    :raise => land.pile_earth(job.site, lift)
    :level => land.level(job.site)
  }

  @jobs.remove(0)
  @progress = 0
}
