import random
import ./animals { Animals, suits_crab }
import ./game { Game }
import ./grid { Spot, neighbors, spots }
import ./growth { Bed }
import ./journal { Arrival, Count }
import ./limpet { Limpet }
import ./patch { Owner, Patch }
import ./samples { after_two_moves }

// The first pool's rock, with one patch for each of these species and the rest bare.
fn rock_with(living: [Species]) -> Bed {
  var bed: Bed = Pool(2).bed.map(patch => Patch.bare(patch.height))
  for species in living {
    spot = bed.find_where(patch => patch.owner is none and species.can_bear(patch.height))
      else panic("there's room at every height")
    bed[spot] = Patch.held(bed[spot].height, Owner { species })
  }

  bed
}

// No tide would make just these rocks, so the pool is read from a save.
fn pool_with(
  own: [Species],
  twin: [Species],
  animals: Animals = Animals {},
  twin_animals: Animals = Animals {},
) -> Pool {
  (first, none_yet) = (json.encode(Pool(2).bed), json.encode(Animals {}))
  saved = json.encode(Pool(2))
    .replace("\"bed\":{first}", "\"bed\":{json.encode(rock_with(own))}")
    .replace("\"starless\":{first}", "\"starless\":{json.encode(rock_with(twin))}")
    .replace("\"animals\":{none_yet}", "\"animals\":{json.encode(animals)}")
    .replace("\"starless_animals\":{none_yet}", "\"starless_animals\":{json.encode(twin_animals)}")
  json.try_decode<Pool>(saved) else panic("the save can't be read")
}

fn goals_met(pool: Pool, journal: Journal = Journal {}) -> List<Goal> {
  Goal.all.filter(goal => goal.is_met(pool, journal))
}

test "animals can't make up for a missing attached species" {
  var game = Game("Test", 0)
  _ = game.shift_stone(1, 48)
  _ = game.shift_stone(2, 35)
  game.pass_tides(5)
  expect residents(game.pool.bed).size == 10 and game.pool.animals.kinds() == [:limpet]
  expect game.pool.species_count() == 12 and not game.goals.has(:everyone)
  twelve = after_two_moves(9)
  expect twelve.pool.species_count() == 12 and not twelve.goals.has(:everyone)
}

test "all eleven means every one of them, on the keeper's own rock" {
  expect goals_met(pool_with(Species.all, [])).has(:everyone)
  for missing in Species.all {
    others = Species.all.filter(species => species != missing)
    expect not goals_met(pool_with(others, Species.all)).has(:everyone)
  }
}

test "all sixteen means every attached species and every animal, in the keeper's own pool" {
  all = Animals { crabs: [35, 48], has_sculpin: true, slug: 35, limpet: Limpet { spot: 36 } }
  expect goals_met(pool_with(Species.all, [], animals: all)) == [:sponge, :everyone, :sixteen]
  for missing in Species.all {
    others = Species.all.filter(species => species != missing)
    met = goals_met(pool_with(others, Species.all, animals: all, twin_animals: all))
    expect not met.has(:sixteen) and not met.has(:everyone)
  }

  for animals in [
    Animals { ..all, crabs: [] },
    Animals { ..all, has_sculpin: false },
    Animals { ..all, slug: none },
    Animals { ..all, limpet: none },
  ] {
    pool = pool_with(Species.all, Species.all, animals: animals, twin_animals: all)
    expect goals_met(pool) == [:sponge, :everyone]
  }
}

test "one sponge on the keeper's own rock is sheltered, and one in the twin isn't" {
  expect goals_met(pool_with([], [:sponge])) == []
  expect goals_met(pool_with([:sponge], [])) == [:sponge]
  expect goals_met(pool_with(Species.all.filter(species => species != :sponge), [:sponge])) == []
}

test "a gap counts for the height that it's at, and no other, even once it's closed" {
  pool = Pool(2)
  expect goals_met(pool) == []
  for spot in spots {
    wanted: List<Goal> = match pool.bed[spot].height {
      :pool | :low => [:first_gap]
      :middle => [:first_gap, :middle_gap]
      :high => [:first_gap, :high_gap]
    }

    closed = Gap { tide: 1, spot, arrivals: [Arrival { species: :mussel, tide: 2 }] }
    in_pool = Gap { tide: 3, spot: 71 }
    for gaps in [List.filled(1, Gap { tide: 1, spot }), [closed], [in_pool, closed, in_pool]] {
      expect (spot, goals_met(pool, journal: Journal { gaps })) == (spot, wanted)
    }
  }
}

fn after_a_tide_with_stones_on(places: [Spot]) -> Game {
  var game = Game("Test", 2)
  for stone, place in places { _ = game.shift_stone(stone, place) }
  game.pass_tides(1)
  game
}

test "the star has to rest in the nook, and water between two stones isn't one" {
  expect after_a_tide_with_stones_on([48, 35]).goals.has(:nook)
  expect not after_a_tide_with_stones_on([48]).goals.has(:nook)

  unused = after_a_tide_with_stones_on([0, 1])
  expect unused.pool.ground(13) == :nook and not unused.goals.has(:nook)

  var flanked = Pool(2)
  for stone, place in [58, 71] { _ = flanked.shift_stone(stone, place) }
  expect flanked.stones.count_beside(flanked.star) == 2 and goals_met(flanked) == []
}

fn is_varied(arrivals: [Species]) -> Bool {
  gap = Gap { tide: 0, spot: 0, arrivals: arrivals.map(species => Arrival { species, tide: 1 }) }
  Goal.succession.is_met(Pool(2), Journal { gaps: [gap] })
}

test "a succession counts each species once, and never the mussels" {
  expect is_varied([:sea_lettuce, :acorn_barnacle, :sea_sac, :sponge])
  expect not is_varied([:sea_lettuce, :acorn_barnacle, :sea_sac, :mussel])
  expect not is_varied([:sea_lettuce, :sea_sac, :sea_lettuce, :coralline])
}

test "the limpet isn't one of a gap's four species" {
  arrivals = Species.all[..3].map(species => Arrival { species, tide: 1 })
  grazed = Gap { tide: 0, spot: 36, arrivals, grazings: [5, 9] }
  expect not Goal.succession.is_met(Pool(2), Journal { gaps: [grazed] })
}

test "four species have to come to one gap, which may be any, and more will do" {
  gaps = List.filled_by(4, tide => {
    Gap {
      tide,
      spot: 71,
      arrivals: Species.all[tide..tide + 3].map(species => Arrival { species, tide }),
    }
  })

  expect not Goal.succession.is_met(Pool(2), Journal { gaps })
  var longer = copy gaps
  longer[1].arrivals.push(Arrival { species: :sponge, tide: 5 })
  expect Goal.succession.is_met(Pool(2), Journal { gaps: longer })
  expect is_varied(Species.all[..5]) and is_varied(Species.all[..4] + [Species.mussel])
}

fn is_good(counts: [Int], starless: Int = 1, goal: Goal = :good_year) -> Bool {
  goal.is_met(Pool(2), Journal {
    counts: counts.map(with_star => Count { tide: 0, with_star, starless }),
  })
}

test "a good year is 24 low tides in a row" {
  expect is_good([9] + List.filled(24, 10))
  expect not is_good(List.filled(23, 12)) and not is_good(List.filled(23, 12) + [9, 12])
}

test "a good year has ten species or more at each of its tides, whatever the twin has" {
  expect is_good(List.filled(24, 10)) and is_good(List.filled(24, 12)) and not is_good([])
  for lapse in 0..24 {
    expect not is_good(List.filled_by(24, tide => if tide == lapse { 9 } else { 12 }), starless: 11)
  }
}

test "the last goal takes thirteen species or more at each of 24 low tides in a row" {
  expect is_good([12] + List.filled(24, 13), goal: :great_year)
  expect is_good(List.filled(24, 16), goal: :great_year)
  expect not is_good(List.filled(23, 16), goal: :great_year)
  for lapse in 0..24 {
    counts = List.filled_by(24, tide => if tide == lapse { 12 } else { 16 })
    expect not is_good(counts, starless: 15, goal: :great_year)
  }
}

// This keeper wants mussels eaten, at whichever height has the fewest gaps, and beside other gaps.
// They also like to keep something in the shade.
fn appeal(pool: Pool) -> Int {
  trip = pool.plan() else return -999
  meal = pool.bed[trip.meal]
  if meal.species() != :mussel { return -500 }
  gaps = pool.bed.count(patch => patch.height == meal.height and patch.species() != :mussel)
  beside = neighbors(trip.meal).count(spot => pool.bed[spot].species() != :mussel)
  shaded = pool.stones.shade().filter_map(spot => pool.bed[spot].species())
  sheltered = shaded.count(species => species is :acorn_barnacle | :sea_sac | :sponge)
  animal_appeal(pool)
    + min(sheltered, 2) * 4
    + beside * 2
    - gaps * if meal.height == :pool { 6 } else { 3 }
}

// And they're slow to take a stone from a crab's crack, or from the slug's sponges.
fn animal_appeal(pool: Pool) -> Int {
  homely = pool.stones.places.filter(place => suits_crab(pool.bed, place))
  longest_stay = homely.map(place => pool.animals.cracks[place] + 1).max() else 0
  sponges = pool.stones.shade().count(spot => pool.bed[spot].species() == :sponge)
  longest_stay * 3 + min(sponges, 3) * 5
}

test "a keeper who tries a few moves at each tide can meet every goal" {
  set_time_limit(120s)
  var game = Game("Test", 2), dice = random.new(1)
  while game.goals.size < Goal.all.size and game.pool.tide < 10 * tides_a_year {
    for _ in 0..25 {
      var tried = copy game
      _ = tried.shift_stone(dice.below(6), dice.below(117))
      if appeal(tried.pool) >= appeal(game.pool) { game = tried }
    }

    game.pass_tides(1)
  }

  expect game.goals.sorted_by(goal => Int(goal)) == Goal.all
}
