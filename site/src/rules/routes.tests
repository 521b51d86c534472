test "a route goes the long way round when that's damper" {
  var dryness: Dryness = List.filled(patch_count, 5)
  for spot in [0, 13, 14, 15, 3] { dryness[spot] = 1 }
  expect cheapest_routes([0], dryness)[3] == Route { steps: [0, 13, 14, 15, 3], cost: 5 }
}

test "a route through water is straight" {
  dryness: Dryness = List.filled(patch_count, 0)
  expect cheapest_routes([56], dryness)[52] == Route { steps: [56, 55, 54, 53, 52], cost: 0 }
}

test "a route begins at whichever start is nearer" {
  routes = cheapest_routes([0, 12], List.filled(patch_count, 2))
  expect routes[10] == Route { steps: [12, 11, 10], cost: 6 }
  expect routes.all(route => route is not none)
}

test "with nowhere to start, there are no routes" {
  expect cheapest_routes([], List.filled(patch_count, 1)).all(route => route is none)
}
