import random
import ./grid
import ./species { Height }

fn bed_of(height: Height, owner: Owner?) -> Bed {
  patch = if owner is some(found) and found.species.can_bear(height) {
    Patch.held(height, found)
  } else {
    Patch.bare(height)
  }

  List.filled(patch_count, patch)
}

fn after_tides(bed: Bed, count: Int, shade: [Spot] = []) -> Bed {
  var dice = random.new(1), grown = bed
  for _ in 0..count { grown = grow(grown, shade, :spring, edit dice) }
  grown
}

test "bare rock is settled by the pioneers that can bear its height" {
  expect residents(after_tides(bed_of(:pool, none), 1)) == [:sea_lettuce]
  high = residents(after_tides(bed_of(:high, none), 1))
  expect high.size == 2 and high.has(:nori) and high.has(:acorn_barnacle)
}

test "a newcomer isn't overgrown until it has grown up" {
  lettuce = bed_of(:low, Owner { species: :sea_lettuce })
  expect residents(after_tides(lettuce, 3)) == [:sea_lettuce]
  expect residents(after_tides(lettuce, 4)).has(:coralline)
}

test "a sponge settles only in shade, and dies without it" {
  barnacles = bed_of(:low, Owner { species: :acorn_barnacle, age: 5 })
  expect cover(after_tides(barnacles, 1), :sponge) == 0
  expect cover(after_tides(barnacles, 1, shade: grid.spots), :sponge) > 0

  sponges = after_tides(bed_of(:low, Owner { species: :sponge }), 1, shade: [7])
  expect cover(sponges, :sponge) == 1 and sponges[7].species() == :sponge
}

test "a weed dies at the end of its lifespan, and a mussel never does" {
  weed = Patch.held(:low, Owner { species: :sea_lettuce, age: 9 })
  expect weed.aged(false).owner?.age == 10
  expect weed.aged(false).aged(false).owner is none

  mussels = bed_of(:low, Owner { species: :mussel, age: 98 })
  expect after_tides(mussels, 3) == bed_of(:low, Owner { species: :mussel, age: 99 })
}

test "mussels close a lone gap sooner than they cross open ground" {
  ringed = List.filled(6, Species.mussel)
  expect chance(:mussel, :spring, ringed) > 10.0 * chance(:mussel, :spring, [:nori, :sponge])
}

test "left alone, mussels take every inch of the rock" (height: Height) {
  expect cover(after_tides(bed_of(height, none), 240), :mussel) == patch_count
}
