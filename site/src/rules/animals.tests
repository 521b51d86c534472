import ./game { Game }
import ./journal
import ./pool { Pool }
import ./samples { after_two_moves, bare_rock, planted, save_before_animals, shift, untouched }

test "a new pool has no animals" (seed: Int) {
  expect Pool(seed).animals == Animals {} and Pool(seed).starless_animals == Animals {}
}

test "left alone, the first pool gains a sculpin at the 14th tide, which stays with less room" {
  (tides, room, has_sculpin) = each((13, 9, false), (14, 10, true), (20, 9, true))
  pool = untouched(tides).pool
  expect open_water(pool.bed) == room and pool.animals.has_sculpin == has_sculpin
  expect not pool.starless_animals.has_sculpin
}

test "a sculpin comes to ten free patches and stays with eight, whether they're bare or weedy" {
  water = spots.filter(spot => bare_rock()[spot].height == :pool)
  rock = each(bare_rock(), planted(bare_rock(), :coralline, water))
  for free in 0..=12 {
    bed = planted(rock, :mussel, water[free..])
    expect Animals {}.after_tide(bed, Stones()).has_sculpin == (free >= 10)
    expect Animals { has_sculpin: true }.after_tide(bed, Stones()).has_sculpin == (free >= 8)
  }
}

fn slug_after(slug: Spot?, sponges: [Spot]) -> Spot? {
  Animals { slug }.after_tide(planted(bare_rock(), :sponge, sponges), Stones()).slug
}

test "a slug comes to three sponges, keeps to its own, and stays while any lives" {
  expect slug_after(none, [47, 48]) is none and slug_after(none, [35, 47, 48]) == 35
  expect slug_after(48, [35, 47, 48]) == 48 and slug_after(35, [47, 48]) == 47
  expect slug_after(35, [48]) == 48 and slug_after(35, []) is none
}

test "after the two moves, the slug comes with the third sponge and goes with the last" {
  expect after_two_moves(8).pool.animals.slug is none
  var game = after_two_moves(9)
  expect spots.filter(spot => game.pool.bed[spot].species() == :sponge) == [35, 47, 48]
  expect game.pool.animals.slug == 35

  is_all_dry = each(false, true)
  shift(edit game, 35, 8)
  if is_all_dry { shift(edit game, 48, 4) }
  expect game.pool.animals.slug == 35
  game.pass_tides(1)
  expect game.pool.animals.slug == if is_all_dry { none } else { some(48) }
}

test "a crab comes at the sixth tide, but not to a stone whose low shore is all mussels" {
  expect after_two_moves(5).pool.animals.crabs == []
  pool = after_two_moves(6).pool
  expect pool.animals.crabs == [35] and pool.starless_animals.crabs == [35]
  expect low_shore_by(pool.bed, 48) == [61, 62]
  expect [61, 62].all(spot => pool.bed[spot].species() == :mussel)

  // That crack's six tides have counted all the same.
  expect after_two_moves(7).pool.animals.crabs == [35, 48]
}

test "no crab comes to stones that shade no low shore" {
  for tides in [13, 14, 20] { expect untouched(tides).pool.animals.crabs == [] }

  var stones = Stones(), animals = Animals {}
  _ = stones.shift(0, 58)
  for _ in 0..8 { animals = animals.after_tide(bare_rock(), stones) }
  expect animals.cracks[58] == 6 and animals.crabs == []
}

test "a crab goes when mussels take the last of its low shore, and is back when they've gone" {
  Pool { animals, stones, .. } = after_two_moves(7).pool
  expect animals.after_tide(planted(bare_rock(), :mussel, [61]), stones).crabs == [35, 48]
  crowded = animals.after_tide(planted(bare_rock(), :mussel, [61, 62]), stones)
  expect crowded.crabs == [35] and crowded.after_tide(bare_rock(), stones).crabs == [35, 48]
}

type Rescue = same_stone | another_stone | undo

test "an uncovered crab stays until the sea comes in, and any stone saves it" {
  var game = after_two_moves(9)
  before = copy game.pool
  shift(edit game, 35, 8)
  expect game.pool.animals == before.animals and game.pool.animals.crabs == [35, 48]
  match each(Rescue.all) {
    :same_stone => shift(edit game, 8, 35)
    :another_stone => shift(edit game, 14, 35)
    :undo => game.take_back(before)
  }

  game.pass_tides(1)
  expect game.pool.animals.crabs == [35, 48] and cover(game.pool.bed, :sponge) == 3
}

test "a crack that's open at one high tide loses its crab, and needs all six again" {
  var game = after_two_moves(9)
  shift(edit game, 35, 8)
  game.pass_tides(1)
  expect game.pool.animals.crabs == [48]
  shift(edit game, 8, 35)
  game.pass_tides(5)
  expect not game.pool.animals.crabs.has(35)
  game.pass_tides(1)
  expect game.pool.animals.crabs.has(35)
}

test "each kind counts once, in its own pool and in the journal" {
  (game, with_star, starless) = each((untouched(14), 10, 6), (after_two_moves(6), 11, 8))
  expect (game.pool.species_count(), game.pool.starless_count()) == (with_star, starless)
  expect game.journal.counts.last() == journal.Count { tide: game.pool.tide, with_star, starless }
  expect [7, 9].map(tides => after_two_moves(tides).pool.species_count()) == [11, 12]
  expect untouched(13).pool.animals.kinds() == []
}

test "a pool that was saved before the animals came has none until the sea comes in" {
  var game = json.try_decode<Game>(save_before_animals) else panic("the save can't be read")
  expect game.pool.animals == Animals {} and game.pool.starless_animals == Animals {}
  expect game.pool.species_count() == 9
  game.pass_tides(1)
  expect game.pool.animals.slug == 35
  game.pass_tides(4)
  expect game.pool.animals.crabs == []
  game.pass_tides(1)
  expect game.pool.animals.crabs == [35, 48]
}
