import ./animals { Animals }
import ./samples { after_moves, after_two_moves, bare_rock, planted }
import ./stones { Stones }

// Where a well-fed limpet on 18 grazes, given these patches of nori and of mussels.
fn meal_from_18(nori: [Spot], mussels: [Spot] = []) -> Spot? {
  meal_on(planted(planted(bare_rock(), :nori, nori), :mussel, mussels))
}

fn meal_on(bed: Bed) -> Spot? {
  Animals { limpet: Limpet { spot: 18 } }.after_tide(bed, Stones()).grazed()
}

test "it grazes the nearest food, and of two as near, the first along the rows" {
  expect meal_from_18([16, 20]) == 16 and meal_from_18([16, 20], mussels: [17]) == 20
  expect meal_from_18([5, 18]) == 18 and meal_from_18([16, 19]) == 19
  expect meal_on(planted(planted(bare_rock(), :nori, [20]), :nori, [16], age: 2)) == 20
}

test "it goes round mussels, for three steps and no more" {
  expect meal_from_18([16], mussels: [17]) == 16
  expect meal_from_18([21]) == 21 and meal_from_18([22]) is none
  walled = planted(planted(bare_rock(), :nori, [16]), :mussel, [4, 17, 30])
  expect next_limpet(Limpet { spot: 18 }, walled) == Limpet { spot: 18, tides_unfed: 1 }
}

test "its walk is the shortest way round the mussels, and begins on its meal if it has just come" {
  bed = planted(planted(bare_rock(), :nori, [16]), :mussel, [4, 17])
  for (earlier, steps) in [
    (Animals { limpet: Limpet { spot: 18 } }, "18 31 30 16"),
    (Animals {}, "16"),
  ] {
    later = earlier.after_tide(bed, Stones())
    grazed = later.graze(bed)
    expect later.limpet_walk(earlier, grazed)?.map(step => "{step}").join(" ") == steps
    expect later.after_tide(grazed, Stones()).limpet_walk(later, grazed) is none
  }
}

test "it crosses the low shore but not the pool, and eats on neither" {
  expect bare_rock()[60].height == :pool and bare_rock()[47].height == :low
  expect crawls(bare_rock(), 34, 3).any(crawl => crawl.steps == [34, 47, 61, 74])
  expect not crawls(bare_rock(), 34, 3).any(crawl => bare_rock()[crawl.end].height == :pool)
  lettuce = planted(bare_rock(), :sea_lettuce, [47, 60])
  expect nearest_food(lettuce, 34) is none and next_limpet(none, lettuce) is none
  expect nearest_food(planted(lettuce, :sea_lettuce, [48]), 34) == 48
}

test "it's lost when mussels take its patch, and no other comes or grazes at that tide" {
  bed = planted(planted(bare_rock(), :nori, [16, 19]), :mussel, [18])
  animals = Animals { limpet: Limpet { spot: 18 } }.after_tide(bed, Stones())
  expect animals.limpet is none and animals.graze(bed) == bed
  expect animals.after_tide(bed, Stones()).limpet == Limpet { spot: 16 }
}

test "a meal at the sixth tide saves it, and food that's out of range doesn't" {
  starving = Limpet { spot: 18, tides_unfed: 5 }
  expect next_limpet(starving, planted(bare_rock(), :nori, [21])) == Limpet { spot: 21 }
  expect next_limpet(starving, planted(bare_rock(), :nori, [22])) is none
}

test "after the two moves it grazes the only nori, and is lost six tides later" {
  expect after_two_moves(5).pool.bed[36].species() == :nori
  pool = after_two_moves(6).pool
  expect pool.animals.limpet == Limpet { spot: 36 } and pool.bed[36].owner is none
  expect pool.bed.all(patch => patch.species() != :nori) and pool.starless_animals.limpet is none
  expect after_two_moves(7).pool.bed[36].species() == :acorn_barnacle
  expect after_two_moves(11).pool.animals.limpet?.spot == 36
  expect after_two_moves(12).pool.animals.limpet is none
}

test "with stones on 20 and 19 it arrives, stays put, and then grazes four patches in turn" {
  var game = after_moves(20, 19, 3)
  expect game.pool.animals.limpet is none
  for (spot, has_fed) in [(20, true), (20, false), (18, true), (31, true), (33, true), (35, true)] {
    game.pass_tides(1)
    expect game.pool.animals.limpet?.spot == spot
    expect (game.pool.animals.grazed() == spot) == has_fed
    expect not has_fed or game.pool.bed[spot].owner is none
  }
}
