// Reads the bulldozer's queue.
import ../bulldozer { Bulldozer }
import ../grid { Tile }

// The site of each job in turn, so a tile is there once for each of its jobs.
pub fn site_of_each_job(bulldozer: Bulldozer) -> List<Tile> { bulldozer.jobs.map(job => job.site) }
