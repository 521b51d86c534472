import ./grid { neighbors, patch_count, spots }
import ./growth { cover }
import ./samples { kinds_of }
import ./species { Height, Species }

type Step = shift(Stone, Spot) | pass_tide

fn pass_tides(edit pool: Pool, count: Int) {
  for _ in 0..count {
    _ = pool.forage()
    pool.flood()
  }
}

test "every pool has the same amount of rock at each height" (seed: Int) {
  bed = Pool(seed).bed
  expect Height.all.map(height => bed.count(patch => patch.height == height)) == [12, 24, 38, 43]
}

test "the count is the star, each kind of animal, and each species that holds a patch" (
  seed: u8,
  steps: List<Step>,
) {
  var pool = Pool(seed)
  for step in steps {
    match step {
      :shift(stone, place) => _ = pool.shift_stone(stone, place)
      :pass_tide => pass_tides(edit pool, 1)
    }

    attached = Species.all.count(species => cover(pool.bed, species) > 0)
    expect pool.species_count() == 1 + attached + kinds_of(pool.animals)
  }
}

test "a pool reads back as it was saved" (seed: Int) {
  var pool = Pool(seed)
  pass_tides(edit pool, 3)
  expect json.try_decode<Pool>(json.encode(pool)) == pool
}

test "a saved pool whose star is out in the open isn't read" {
  saved = json.encode(Pool(1))
  expect saved.contains(`"star":71`)
  expect json.try_decode<Pool>(saved.replace(`"star":71`, `"star":0`)) is none
}

test "a saved pool isn't read if two stones share a place, or an owner can't bear its height" {
  saved = json.encode(Pool(2))
  (sound, damaged) = each(
    (`"places":[14,4,`, `"places":[14,14,`),
    (
      `"height":"high","owner":{"species":"rockweed"`,
      `"height":"high","owner":{"species":"sponge"`,
    ),
  )
  expect saved.contains(sound)
  expect json.try_decode<Pool>(saved.replace(sound, damaged)) is none
}

test "opening the star's nook drops it into the water" {
  var pool = Pool(1)
  _ = pool.shift_stone(1, 15)
  pool.star = 28
  _ = pool.shift_stone(2, 100)
  expect pool.star == 28
  _ = pool.shift_stone(1, 16)
  expect pool.star == deep_end
}

test "the star keeps room for others, and without it the mussels take over" {
  for seed in 1..=5 {
    var pool = Pool(seed)

    // The last corner falls by chance, and can hold out for several years.
    pass_tides(edit pool, 192)
    expect cover(pool.starless, :mussel) == patch_count and pool.starless_count() == 1
    expect pool.species_count() >= 5
  }
}

test "the twin has the same luck, so it only differs by what the star eats" (seed: u8) {
  var pool = Pool(seed)
  for _ in 0..4 { pool.flood() }
  expect pool.bed == pool.starless and pool.bed != Pool(seed).bed
}

test "once the star has fed, a patch still has the twin's luck unless it's near a difference" (
  seed: u8,
) {
  var pool = Pool(seed), compared = 0
  for _ in 0..8 {
    _ = pool.forage()
    alike = spots.filter(spot => {
      (neighbors(spot) + [spot]).all(near => pool.bed[near] == pool.starless[near])
    })

    pool.flood()
    expect alike.all(spot => pool.bed[spot] == pool.starless[spot])
    compared += alike.count(spot => pool.bed[spot].species() != :mussel)
  }

  expect pool.bed != pool.starless and compared > 0
}
