import random
import ./game { Game }
import ./grid { neighbors }
import ./journal { Arrival, Count }

fn is_varied(arrivals: [Species]) -> Bool {
  gap = Gap { tide: 0, spot: 0, arrivals: arrivals.map(species => Arrival { species, tide: 1 }) }
  Goal.succession.is_met(Pool(2), Journal { gaps: [gap] })
}

test "a succession counts each species once, and never the mussels" {
  expect is_varied([:sea_lettuce, :acorn_barnacle, :sea_sac, :sponge])
  expect not is_varied([:sea_lettuce, :acorn_barnacle, :sea_sac, :mussel])
  expect not is_varied([:sea_lettuce, :sea_sac, :sea_lettuce, :coralline])
}

fn is_good(counts: [Int]) -> Bool {
  is_good_year(Journal {
    counts: counts.map(with_star => Count { tide: 0, with_star, starless: 1 }),
  })
}

test "a good year is 24 low tides in a row" {
  expect is_good([9] + List.filled(24, 10))
  expect not is_good(List.filled(23, 12)) and not is_good(List.filled(23, 12) + [9, 12])
}

// This keeper wants mussels eaten, at whichever height has the fewest gaps, and beside other gaps.
// They also like to keep something in the shade.
fn appeal(pool: Pool) -> Int {
  trip = pool.plan() else return -999
  meal = pool.bed[trip.meal]
  if meal.species() != :mussel { return -500 }
  gaps = pool.bed.count(patch => patch.height == meal.height and patch.species() != :mussel)
  beside = neighbors(trip.meal).count(spot => pool.bed[spot].species() != :mussel)
  shaded = pool.stones.shade().filter_map(spot => pool.bed[spot].species())
  sheltered = shaded.count(species => species is :acorn_barnacle | :sea_sac | :sponge)
  min(sheltered, 2) * 4 + beside * 2 - gaps * if meal.height == :pool { 6 } else { 3 }
}

test "a keeper who tries a few moves at each tide can meet every goal" {
  set_time_limit(120s)
  var game = Game("Test", 2), dice = random.new(1)
  while game.goals.size < Goal.all.size and game.pool.tide < 10 * tides_a_year {
    for _ in 0..25 {
      var tried = copy game
      _ = tried.shift_stone(dice.below(6), dice.below(117))
      if appeal(tried.pool) >= appeal(game.pool) { game = tried }
    }

    game.pass_tides(1)
  }

  expect game.goals.sorted_by(goal => Int(goal)) == Goal.all
}
