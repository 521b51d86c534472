// How the star chooses its meal.
import ./grid { Spot, patch_count, spots }
import ./growth { Bed }
import ./patch { Owner, Patch, Stage }
import ./routes {
  Dryness, are_real, are_settled, cheapest_routes, drying, is_walk, no_walk_is_cheaper,
  reaches_everywhere,
}
import ./species { Species }
import ./stones { Stones, ground_at }

// How good a meal a patch is. It's 0 if the star won't eat what's there.
pub fn worth(patch: Patch) -> Size {
  claim (result > 0) == (patch.species() is some(:mussel | :acorn_barnacle | :goose_barnacle))

  // Mussels are grown at 3 tides and old at 10. Even young ones beat barnacles.
  claim match patch.owner {
    some(Owner { species: :mussel, age }) => result
      == if age >= 10 { 4 } else if age >= 3 { 3 } else { 2 }
    else => result <= 1
  }

  owner = patch.owner else return 0
  meal_worth(owner.species, owner.stage())
}

table meal_worth(species: Species, stage: Stage) -> Size {
  :mussel                            | :old   => 4
  :mussel                            | :grown => 3
  :mussel                            | :young => 2
  :acorn_barnacle or :goose_barnacle | _      => 1
  _                                  | _      => 0
}

// The lie of the land at one low tide, as the star finds it.
pub data Outlook { start: Spot, dryness: Dryness, resting_places: List<Spot>, moisture: Int }

pub fn outlook(bed: Bed, stones: Stones, start: Spot, moisture: Int) -> Outlook {
  claim result.start == start and result.moisture == moisture
  claim every spot: Spot {
    result.dryness[spot] == ground_at(bed, stones, spot).dryness()
      and result.resting_places.has(spot) == ground_at(bed, stones, spot).is_resting_place()
  }

  Outlook {
    start,
    dryness: List.filled_by(patch_count, spot => ground_at(bed, stones, spot).dryness()),
    resting_places: spots.filter(spot => ground_at(bed, stones, spot).is_resting_place()),
    moisture,
  }
}

// A trip goes out to a patch and back to a resting place. Both walks are written so as to end at
// that patch, so the star takes `back` in reverse. The patch counts in both, for the time spent
// feeding.
pub data Trip { meal: Spot, out: List<Spot>, back: List<Spot>, cost: Int }

pub spec fn is_real(trip: Trip, outlook: Outlook) -> Bool {
  is_walk(trip.out, [outlook.start], trip.meal)
    and is_walk(trip.back, outlook.resting_places, trip.meal)
    and trip.cost == drying(trip.out, outlook.dryness) + drying(trip.back, outlook.dryness)
}

// The star can make this trip, and be back in shelter before it dries out.
pub spec fn is_safe(trip: Trip, outlook: Outlook) -> Bool {
  is_real(trip, outlook) and trip.cost <= outlook.moisture
}

// The cheapest trip to each spot, whether or not the star could survive it.
pub fn cheapest_trips(outlook: Outlook) -> List<Trip> {
  claim every trip in result { is_real(trip, outlook) }
  claim every other: Trip {
    if is_real(other, outlook) {
      any trip in result { trip.meal == other.meal and trip.cost <= other.cost }
    }
  }

  claim every trip in result {
    every other: Trip {
      if other.meal == trip.meal and is_real(other, outlook) { trip.cost <= other.cost }
    }
  }

  claim if outlook.resting_places.has(outlook.start) {
    every spot: Spot {
      any trip in result { trip.meal == spot }
    }
  }

  outward = cheapest_routes([outlook.start], outlook.dryness)
  homeward = cheapest_routes(outlook.resting_places, outlook.dryness)
  prove every other: Trip {
    if is_real(other, outlook) {
      routes.costs_at_most(outward[other.meal], drying(other.out, outlook.dryness))
        and routes.costs_at_most(homeward[other.meal], drying(other.back, outlook.dryness))
    }
  } by {
    if is_real(other, outlook) {
      // Neither half of the other trip can beat the route that was found for it.
      no_walk_is_cheaper(outward, [outlook.start], outlook.dryness, other.out, other.meal)
      no_walk_is_cheaper(homeward, outlook.resting_places, outlook.dryness, other.back, other.meal)
    }
  }

  prove every spot: Spot {
    if outlook.resting_places.has(outlook.start) {
      outward[spot] is not none and homeward[spot] is not none
    }
  } by {
    // The star's own place is a start for both searches.
    reaches_everywhere(outward, [outlook.start], outlook.dryness, outlook.start, spot)
    reaches_everywhere(homeward, outlook.resting_places, outlook.dryness, outlook.start, spot)
  }

  var trips = List<Trip>()
  for meal in 0..patch_count {
    invariant every trip in trips {
      outward[trip.meal] is some(out)
        and homeward[trip.meal] is some(back)
        and trip.cost == out.cost + back.cost
    }

    invariant every done in 0..meal {
      if outward[done] is some(out) and homeward[done] is some(back) {
        any trip in trips { trip.meal == done and trip.cost == out.cost + back.cost }
      }
    }

    if outward[meal] is some(out) and homeward[meal] is some(back) {
      trips.push(Trip { meal, out: out.steps, back: back.steps, cost: out.cost + back.cost })
    }
  }

  trips
}

// The star prefers the richer meal, and between equals, the one that dries it less.
pub spec fn is_as_good(trip: Trip, other: Trip, bed: Bed) -> Bool {
  worth(bed[trip.meal]) > worth(bed[other.meal])
    or (worth(bed[trip.meal]) == worth(bed[other.meal]) and trip.cost <= other.cost)
}

// It's none if no meal is within reach.
pub fn best_trip(bed: Bed, outlook: Outlook) -> Trip? {
  claim if result is some(trip) { is_safe(trip, outlook) and worth(bed[trip.meal]) > 0 }
  claim every other: Trip {
    if is_safe(other, outlook) and worth(bed[other.meal]) > 0 {
      result is some(trip) and is_as_good(trip, other, bed)
    }
  }

  meals = cheapest_trips(outlook)
    .filter(trip => trip.cost <= outlook.moisture and worth(bed[trip.meal]) > 0)
  meals.min_by(trip => (-worth(bed[trip.meal]), trip.cost, trip.out.size))
}
