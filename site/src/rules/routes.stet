// Finds the dampest way across the rock to every patch.
import ./grid { Spot, columns, neighbors, patch_count, touches }

// What the star loses on each patch, in the order of the spots.
pub type Dryness = List<Size> where it.size == patch_count

// A walk begins at one of `starts`, and goes from each patch to one that touches it.
pub spec fn is_walk(steps: [Spot], starts: [Spot], end: Spot) -> Bool {
  steps.size > 0
    and starts.has(steps[0])
    and steps[steps.size - 1] == end
    and (every i in 1..steps.size { touches(steps[i - 1], steps[i]) })
}

pub spec fn drying(steps: [Spot], dryness: Dryness) -> Int { steps.sum(spot => dryness[spot]) }

pub data Route { steps: List<Spot>, cost: Int }

// The best route that's known to each spot.
pub type Routes = List<Route?> where it.size == patch_count

pub spec fn are_real(routes: Routes, starts: [Spot], dryness: Dryness) -> Bool {
  every spot: Spot {
    if routes[spot] is some(route) {
      is_walk(route.steps, starts, spot) and route.cost == drying(route.steps, dryness)
    }
  }
}

pub spec fn costs_at_most(route: Route?, limit: Int) -> Bool {
  route is some(found) and found.cost <= limit
}

spec fn has_starts(routes: Routes, starts: [Spot], dryness: Dryness) -> Bool {
  every start in starts { costs_at_most(routes[start], dryness[start]) }
}

spec fn has_no_shortcut(routes: Routes, from: Spot, dryness: Dryness) -> Bool {
  every to: Spot {
    if touches(from, to) and routes[from] is some(route) {
      costs_at_most(routes[to], route.cost + dryness[to])
    }
  }
}

// No route can be bettered by a step from a neighbor. `no_walk_is_cheaper` shows that this is
// enough.
pub spec fn are_settled(routes: Routes, starts: [Spot], dryness: Dryness) -> Bool {
  has_starts(routes, starts, dryness)
    and (every from: Spot { has_no_shortcut(routes, from, dryness) })
}

pub proof fn no_walk_is_cheaper(
  routes: Routes,
  starts: [Spot],
  dryness: Dryness,
  steps: [Spot],
  end: Spot,
) {
  require are_settled(routes, starts, dryness) and is_walk(steps, starts, end)
  claim costs_at_most(routes[end], drying(steps, dryness))

  if steps.size > 1 {
    no_walk_is_cheaper(routes, starts, dryness, steps[..steps.size - 1], steps[steps.size - 2])
  }
}

// The rock is all of one piece: each patch is joined to the first by those above or before it.
proof fn is_joined_to_first(routes: Routes, starts: [Spot], dryness: Dryness, spot: Spot) {
  require are_settled(routes, starts, dryness)
  claim (routes[spot] is none) == (routes[0] is none)

  if spot > 0 {
    nearer: Spot = if spot >= columns { spot - columns } else { spot - 1 }
    is_joined_to_first(routes, starts, dryness, nearer)
  }
}

pub proof fn reaches_everywhere(
  routes: Routes,
  starts: [Spot],
  dryness: Dryness,
  start: Spot,
  spot: Spot,
) {
  require are_settled(routes, starts, dryness) and starts.has(start)
  claim routes[spot] is not none

  // The start has a route, so the first patch has one, and so this spot does.
  is_joined_to_first(routes, starts, dryness, start)
  is_joined_to_first(routes, starts, dryness, spot)
}

spec fn unreached(routes: Routes) -> Int { routes.count(route => route is none) }

spec fn total_cost(routes: Routes) -> Int { routes.sum(route => max(route?.cost else 0, 0)) }

spec fn total_steps(routes: Routes) -> Int { routes.sum(route => route?.steps.size else 0) }

// More patches have a route, or else the routes are damper, or else they're shorter. None of these
// can go on for ever.
spec fn is_progress(before: Routes, after: Routes) -> Bool {
  (unreached(after), total_cost(after), total_steps(after))
    < (unreached(before), total_cost(before), total_steps(before))
}

// Sweeps the rock until no route gets any better, as in the Bellman-Ford algorithm.
pub fn cheapest_routes(starts: [Spot], dryness: Dryness) -> Routes {
  claim are_real(result, starts, dryness) and are_settled(result, starts, dryness)
  claim terminates

  var routes: Routes = List.filled_by(patch_count, spot => {
    if starts.has(spot) { some(Route { steps: [spot], cost: dryness[spot] }) } else { none }
  })

  loop {
    decreases (unreached(routes), total_cost(routes), total_steps(routes))

    spec before = routes

    var has_improved = false
    for from in 0..patch_count {
      invariant if has_improved { is_progress(before, routes) } else { routes == before }
      invariant has_improved or (every done in 0..from { has_no_shortcut(before, done, dryness) })

      if step_from(edit routes, from, starts, dryness) { has_improved = true }
    }

    if not has_improved { return routes }
  }
}

// Tries going on from one spot to each of its neighbors. Returns whether that bettered a route.
fn step_from(edit routes: Routes, from: Spot, starts: [Spot], dryness: Dryness) -> Bool {
  proved require are_real(routes, starts, dryness) and has_starts(routes, starts, dryness)
  claim are_real(routes, starts, dryness) and has_starts(routes, starts, dryness)
  claim if result { is_progress(old routes, routes) }
  claim result or (routes == old routes and has_no_shortcut(routes, from, dryness))

  route = copy routes[from] else return false
  var has_improved = false
  around = neighbors(from)
  for done, to in around {
    invariant if has_improved { is_progress(old routes, routes) } else { routes == old routes }
    invariant every other in around[..done] {
      costs_at_most(routes[other], route.cost + dryness[other])
    }

    cost = route.cost + dryness[to]
    if is_better(cost, route.steps.size + 1, routes[to]) {
      routes[to] = Route { steps: route.steps + [to], cost }
      has_improved = true
    }
  }

  has_improved
}

// Water costs nothing, so the number of steps breaks a tie, or the star would wander about the
// pool.
fn is_better(cost: Int, step_count: Int, known: Route?) -> Bool {
  route = known else return true
  cost < route.cost or (cost == route.cost and step_count < route.steps.size)
}
