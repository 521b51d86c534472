import ./patch { Owner }

// The star is in a pool of one patch, at the left end of a row of bare low shore. Its row has the
// spots from 52 to 64.
const home = 52

fn shore_with(owners: [(Spot, Species, Int)]) -> Bed {
  var bed: Bed = List.filled(patch_count, Patch.bare(:low))
  bed[home] = Patch.bare(:pool)
  for (spot, species, age) in owners {
    bed[spot] = Patch.held(:low, Owner { species, age: age.clamp(0, 99) })
  }

  bed
}

fn trip_for(owners: [(Spot, Species, Int)], moisture: Int, places: [Spot] = []) -> Trip? {
  var stones = Stones()

  // The stones that aren't needed go along the bottom row, where they make no nook.
  for stone in 0..stones.places.size { _ = stones.shift(stone, 110 + stone) }
  for stone, place in places { _ = stones.shift(stone, place) }
  bed = shore_with(owners)
  best_trip(bed, outlook(bed, stones, home, moisture))
}

test "the star passes a poor meal to get to a better one" {
  expect trip_for([(53, :acorn_barnacle, 9), (54, :mussel, 0)], 10)
    == Trip { meal: 54, out: [52, 53, 54], back: [52, 53, 54], cost: 8 }
  expect trip_for([(53, :mussel, 9), (54, :mussel, 10)], 10)?.meal == 54
  expect trip_for([(53, :mussel, 2), (54, :mussel, 3)], 10)?.meal == 54
}

test "of two equal meals, it takes the one that dries it less" {
  expect trip_for([(41, :mussel, 50), (65, :mussel, 20)], 12)?.meal == 65
}

test "of two meals that tie in worth and cost, it takes the one that's first along the rows" {
  expect trip_for([(65, :mussel, 50), (39, :mussel, 20), (53, :mussel, 99)], 12)?.meal == 39
}

test "a shorter way out breaks a tie before that does" {
  expect trip_for([(40, :mussel, 20)], 12, places: [27])?.cost == 4
  expect trip_for([(40, :mussel, 20), (65, :mussel, 20)], 12, places: [27])
    == Trip { meal: 65, out: [52, 65], back: [52, 65], cost: 4 }
}

test "it won't go to a meal that it could reach but not return from" {
  expect trip_for([(55, :mussel, 20)], 11) is none
  expect trip_for([(55, :mussel, 20)], 12)?.cost == 12
}

test "it doesn't eat weeds, sponges or anemones" {
  expect trip_for([(53, :sea_lettuce, 5), (39, :sponge, 5), (65, :coralline, 5)], 10) is none
}

test "a damp route brings a meal within reach" {
  expect trip_for([(55, :mussel, 20)], 8) is none
  expect trip_for([(55, :mussel, 20)], 8, places: [40])?.cost == 8
}

test "a nook saves it the way home" {
  expect trip_for([(57, :mussel, 20)], 8, places: [42, 43])
    == Trip { meal: 57, out: [52, 53, 54, 55, 56, 57], back: [56, 57], cost: 7 }
}
