// Finds a way across the map, for a boat or a hose.
import ./grid { Tile, are_adjacent, neighbors, tile_count }

// Says yes or no for each tile.
pub type Mask = List<Bool> where it.size == tile_count

pub fn mask(is_included: fn(Tile) -> Bool) -> Mask {
  List.filled_by(tile_count, tile => is_included(tile))
}

// Whether the path begins at one of `starts`, and steps from one passable tile to the next.
pub spec fn is_walk(path: [Tile], starts: [Tile], is_passable: [Bool]) -> Bool {
  path.size > 0
    and starts.has(path[0])
    and (every i in 0..path.size { is_passable[path[i]] })
    and (every i in 1..path.size { are_adjacent(path[i - 1], path[i]) })
}

// Returns a shortest walk from a start to a goal, or none if there's no such walk at all.
pub fn shortest(starts: [Tile], is_passable: Mask, is_goal: Mask) -> List<Tile>? {
  claim if result is some(path) {
    is_walk(path, starts, is_passable) and is_goal[path[path.size - 1]]
  }

  claim if result is none {
    every path: List<Tile> {
      if is_walk(path, starts, is_passable) { not is_goal[path[path.size - 1]] }
    }
  }

  // Each tile's route is empty until the search gets there.
  var routes = List.filled(tile_count, List<Tile>()), queue = List<Tile>()
  for at, start in starts {
    invariant every tile: Tile { queue.has(tile) == (routes[tile].size > 0) }
    invariant have_routes(routes, starts[..at], is_passable)

    if not is_passable[start] { continue }
    routes[start] = [start]
    queue.push(start)
  }

  while not queue.is_empty() {
    invariant are_walks(routes, starts, is_passable) and have_routes(routes, starts, is_passable)
    invariant every tile: Tile {
      queue.has(tile) or is_settled(tile, routes, is_passable, is_goal)
    }

    here = queue[0]
    if is_goal[here] { return routes[here] }
    around = neighbors(here)
    for at, next in around {
      invariant queue.size > 0
        and queue[0] == here
        and every tile in queue { routes[tile].size > 0 }
      invariant every tile: Tile {
        queue.has(tile) or is_settled(tile, routes, is_passable, is_goal)
      }

      invariant have_routes(routes, around[..at], is_passable)

      if not is_passable[next] or not routes[next].is_empty() { continue }
      routes[next] = routes[here] + [next]
      queue.push(next)
    }

    queue.remove(0)
  }

  prove every path: List<Tile> {
    if is_walk(path, starts, is_passable) { not is_goal[path[path.size - 1]] }
  } by {
    walk_is_found(path, path.size - 1, routes, starts, is_passable, is_goal)
  }

  none
}

spec fn are_walks(routes: [List<Tile>], starts: [Tile], is_passable: [Bool]) -> Bool {
  every tile: Tile {
    routes[tile].size == 0
      or (is_walk(routes[tile], starts, is_passable)
        and routes[tile][routes[tile].size - 1] == tile)
  }
}

spec fn have_routes(routes: [List<Tile>], tiles: [Tile], is_passable: [Bool]) -> Bool {
  every tile in tiles { not is_passable[tile] or routes[tile].size > 0 }
}

// Whether the search has nothing left to do at this tile.
spec fn is_settled(tile: Tile, routes: [List<Tile>], is_passable: [Bool], is_goal: [Bool]) -> Bool {
  routes[tile].size == 0
    or (not is_goal[tile] and every next: Tile {
      if are_adjacent(tile, next) and is_passable[next] { routes[next].size > 0 }
    })
}

// Once every tile is settled, no walk can leave the tiles that have a route.
proof fn walk_is_found(
  path: [Tile],
  step: Int,
  routes: [List<Tile>],
  starts: [Tile],
  is_passable: Mask,
  is_goal: Mask,
) {
  require routes.size == tile_count and 0 <= step < path.size and is_walk(path, starts, is_passable)
  require have_routes(routes, starts, is_passable)
  require every tile: Tile { is_settled(tile, routes, is_passable, is_goal) }
  claim routes[path[step]].size > 0 and not is_goal[path[step]]

  if step > 0 {
    walk_is_found(path, step - 1, routes, starts, is_passable, is_goal)
  }
}
