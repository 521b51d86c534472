// A whole pool, and the three things that happen to it: a stone is shifted, the star forages, and
// the tide comes in.
import json { Json }
import random
import ./animals { Animal, Animals }
import ./grid { Spot, spots }
import ./growth { Bed, grow, is_living, may_follow, residents }
import ./limpet { Limpet, is_food }
import ./patch { Patch }
import ./season { Season, season_of }
import ./shore { deep_end, first_bed }
import ./species { Species }
import ./star {
  Outlook, Trip, best_trip, cheapest_trips, is_as_good, is_real, is_safe, outlook, worth,
}
import ./stones { Ground, Stone, Stones, ground_at }

// The attached species, the star and the other animals.
pub const most_species = Species.all.size + 1 + Animal.all.size

pub type Pool {
  pub readonly seed: Int,
  pub readonly tide: Size = 0,
  pub readonly bed: Bed,
  // The same rock, under the same stones and the same tides, had there never been a star.
  pub readonly starless: Bed,
  pub readonly stones: Stones,
  pub readonly star: Spot,
  pub readonly animals: Animals = Animals {},
  pub readonly starless_animals: Animals = Animals {},
}
  // The star is never left out in the open.
  claim ground_at(@bed, @stones, @star).is_resting_place()
  claim @bed[deep_end].height == :pool

pub Pool is Json

pub fn Pool.new(seed: Int) -> Pool {
  bed = first_bed(seed)
  Pool { seed, bed, starless: bed, stones: Stones(), star: deep_end }
}

pub fn Pool.season(self) -> Season { season_of(@tide) }

// Whether two pools differ in no more than where their stones and their stars lie.
pub fn Pool.is_same_low_tide(self, other: Pool) -> Bool {
  @seed == other.seed
    and @tide == other.tide
    and @bed == other.bed
    and @starless == other.starless
    and @animals == other.animals
    and @starless_animals == other.starless_animals
}

pub fn Pool.ground(self, spot: Spot) -> Ground { ground_at(@bed, @stones, spot) }

pub fn Pool.outlook(self) -> Outlook {
  claim result.start == @star and result.moisture == season_of(@tide).moisture
  claim every spot: Spot {
    result.dryness[spot] == @ground(spot).dryness()
      and result.resting_places.has(spot) == @ground(spot).is_resting_place()
  }

  outlook(@bed, @stones, @star, @season().moisture)
}

// The trip that the star will make at this low tide, if the stones stay as they are.
pub fn Pool.plan(self) -> Trip? {
  claim if result is some(trip) { is_safe(trip, @outlook()) and worth(@bed[trip.meal]) > 0 }

  best_trip(@bed, @outlook())
}

// The patches that the star could get to and return from.
pub fn Pool.reach(self) -> List<Spot> {
  claim every trip: Trip {
    if is_safe(trip, @outlook()) { result.has(trip.meal) }
  }

  claim every spot in result {
    any trip: Trip { trip.meal == spot and is_safe(trip, @outlook()) }
  }

  cheapest_trips(@outlook()).filter(trip => trip.cost <= @season().moisture).map(trip => trip.meal)
}

// The moisture that the cheapest trip to a patch and back would take.
pub fn Pool.cost_to(self, spot: Spot) -> Int? {
  claim any trip: Trip {
    trip.meal == spot and is_real(trip, @outlook()) and result == trip.cost
  }

  claim every trip: Trip {
    if trip.meal == spot and is_real(trip, @outlook()) {
      result is some(cost) and cost <= trip.cost
    }
  }

  @trip_to(spot)?.cost
}

// The trip that the star would make to a patch, if it had the moisture.
pub fn Pool.trip_to(self, spot: Spot) -> Trip? {
  cheapest_trips(@outlook()).first_where(trip => trip.meal == spot)
}

// The patches that are too dry are just those outside the dashed line.
pub proof fn reach_agrees_with_cost(pool: Pool, spot: Spot) {
  claim pool.reach().has(spot)
    == (pool.cost_to(spot) is some(cost) and cost <= pool.season().moisture)
}

// The star's meal is inside the dashed line, and the forecast gives the least that it could cost.
pub proof fn plan_agrees_with_reach(pool: Pool) {
  claim if pool.plan() is some(trip) {
    pool.reach().has(trip.meal) and pool.cost_to(trip.meal) == trip.cost
  }
}

// The star is alive in the pool too, so it counts.
pub fn Pool.species_count(self) -> Int {
  claim result == 1 + Species.all.count(species => is_living(species, @bed)) + @animals.kind_count()

  residents(@bed).size + 1 + @animals.kinds().size
}

pub fn Pool.starless_count(self) -> Int {
  claim result
    == Species.all.count(species => is_living(species, @starless)) + @starless_animals.kind_count()

  residents(@starless).size + @starless_animals.kinds().size
}

// The species that live in this pool and not in the other. The star is in both.
pub fn Pool.species_not_in(self, other: Pool) -> (List<Species>, List<Animal>) {
  claim every species: Species {
    result.0.has(species) == (is_living(species, @bed) and not is_living(species, other.bed))
  }

  claim every animal: Animal {
    result.1.has(animal)
      == (@animals.homes(animal).size > 0 and other.animals.homes(animal).size == 0)
  }

  (attached, animals) = (residents(other.bed), other.animals.kinds())
  (
    residents(@bed).filter(it => not attached.has(it)),
    @animals.kinds().filter(it => not animals.has(it)),
  )
}

// The crabs and the sponges that will be lost at the next high tide, if the stones stay as they
// are.
pub fn Pool.uncovered_crabs(self) -> List<Spot> {
  claim every place: Spot {
    result.has(place) == (@animals.crabs.has(place) and not @stones.places.has(place))
  }

  @animals.crabs.filter(place => @stones.at(place) is none)
}

pub fn Pool.uncovered_sponges(self) -> List<Spot> {
  claim every spot: Spot {
    result.has(spot) == (@bed[spot].species() == :sponge and not @stones.are_shading(spot))
  }

  spots.filter(spot => @bed[spot].species() == :sponge and @stones.count_beside(spot) == 0)
}

// Returns false if another stone is there. If the star's nook is opened, it drops into the water.
pub fn Pool.shift_stone(edit self, stone: Stone, place: Spot) -> Bool {
  claim result == not (old @stones).places.has(place)
  claim if result { @stones.places[stone] == place } else { self == old self }
  claim every other: Stone {
    other == stone or @stones.places[other] == (old @stones).places[other]
  }

  claim identical(self, Pool { ..old self, stones: @stones, star: @star })
  claim @star == if @ground(old @star).is_resting_place() { old @star } else { deep_end }

  var shifted = copy @stones
  has_moved = shifted.shift(stone, place)
  @lay_stones(shifted)
  has_moved
}

// The stones all move at once, so they can trade places, and the star keeps a nook that's still
// there afterward.
pub fn Pool.lay_stones(edit self, stones: Stones) {
  claim identical(self, Pool { ..old self, stones, star: @star })
  claim @star == if @ground(old @star).is_resting_place() { old @star } else { deep_end }

  @stones = stones
  if not ground_at(@bed, @stones, @star).is_resting_place() { @star = deep_end }
}

// The pool as it would be if a stone were set down there.
pub fn Pool.with_stone(self, stone: Stone, place: Spot) -> Pool {
  var shifted = copy self
  _ = shifted.shift_stone(stone, place)
  shifted
}

// Only the star can tell that a stone was shifted and put back, since its nook may have been
// opened.
pub proof fn putting_back_loses_nobody(pool: Pool, stone: Stone, place: Spot) {
  spec restored = pool.with_stone(stone, place).with_stone(stone, pool.stones.places[stone])
  claim restored == Pool { ..pool, star: restored.star }
}

pub proof fn star_ignores_animals(a: Pool, b: Pool) {
  require a.tide == b.tide and a.bed == b.bed and a.stones == b.stones and a.star == b.star
  claim a.plan() == b.plan()
}

// The star eats its meal down to bare rock, and goes to rest. Returns the trip that it made.
pub fn Pool.forage(edit self) -> Trip? {
  spec before = old self

  // Meals often tie, so being the best isn't enough: it's the very trip that was forecast.
  claim result == before.plan()
  claim if result is some(trip) {
    is_safe(trip, before.outlook()) and worth(before.bed[trip.meal]) > 0 and @star == trip.back[0]
  }

  claim every other: Trip {
    if is_safe(other, before.outlook()) and worth(before.bed[other.meal]) > 0 {
      result is some(trip) and is_as_good(trip, other, before.bed)
    }
  }

  claim if result is none { identical(self, before) }
  claim identical(self, Pool { ..before, bed: @bed, star: @star })

  // The star is never sent where it would dry out.
  claim if result is some(trip) {
    trip.out[0] == before.star
      and trip.out.sum(spot => before.ground(spot).dryness())
          + trip.back.sum(spot => before.ground(spot).dryness())
        <= before.season().moisture
  }

  claim every spot: Spot {
    @bed[spot]
      == if result?.meal == spot { Patch.bare(before.bed[spot].height) } else { before.bed[spot] }
  }

  trip = try @plan()
  @bed[trip.meal] = Patch.bare(@bed[trip.meal].height)
  @star = trip.back[0]
  trip
}

// A bed as the coming tide will change it, before the animals have their turn.
pub fn Pool.grown(self, bed: Bed) -> Bed {
  var dice = random.stream(@seed, @tide)
  grow(bed, @stones.shade(), season_of(@tide), edit dice)
}

// A patch changes as the sea allows, except for the one where the limpet has just fed. That one is
// bare, and would have been its food.
spec fn may_become(spot: Spot, before: Bed, after: Bed, stones: Stones, animals: Animals) -> Bool {
  if animals.limpet == Limpet { spot, tides_unfed: 0 } {
    after[spot] == Patch.bare(before[spot].height) and is_food(before[spot].aged(true))
  } else {
    may_follow(before[spot], after[spot], stones.are_shading(spot))
  }
}

// The sea covers the rock, and brings its newcomers. Then the animals come, move and go.
pub fn Pool.flood(edit self) {
  claim @tide == old @tide + 1 and @star == old @star and @stones == old @stones
  claim @seed == old @seed
  claim every spot: Spot {
    may_become(spot, old @bed, @bed, @stones, @animals)
      and may_become(spot, old @starless, @starless, @stones, @starless_animals)
  }

  // Each pool's animals follow its own rock, by the same rules.
  claim @animals == (old @animals).after_tide((old self).grown(old @bed), @stones)
  claim @starless_animals
    == (old @starless_animals).after_tide((old self).grown(old @starless), @stones)

  claim @bed == @animals.graze((old self).grown(old @bed))
  claim @starless == @starless_animals.graze((old self).grown(old @starless))

  // No animal is left where it can't live.
  claim every place in @animals.crabs { @stones.places.has(place) }
  claim if @animals.slug is some(spot) { @bed[spot].species() == :sponge }
  claim if @animals.limpet is some(limpet) { @bed[limpet.spot].species() != :mussel }

  // Only the star can make room: no tide takes a patch from the mussels.
  claim every spot: Spot {
    if (old @bed)[spot].species() == :mussel { @bed[spot].species() == :mussel }
  }

  // Mussels never become a poorer meal for waiting.
  claim every spot: Spot {
    if (old @bed)[spot].species() == :mussel { worth(@bed[spot]) >= worth((old @bed)[spot]) }
  }

  // The sea never leaves a sponge in the open.
  claim every spot: Spot {
    if @bed[spot].species() == :sponge { @stones.are_shading(spot) }
  }

  // Both beds get the same luck, so that the star is the only difference between them.
  claim if old @bed == old @starless and old @animals == old @starless_animals {
    @bed == @starless and @animals == @starless_animals
  }

  (bed, starless) = (@grown(@bed), @grown(@starless))
  @animals = @animals.after_tide(bed, @stones)
  @starless_animals = @starless_animals.after_tide(starless, @stones)
  @bed = @animals.graze(bed)
  @starless = @starless_animals.graze(starless)
  @tide += 1
}

// These let a claim speak of what `forage` and `flood` would do.
pub fn Pool.after_meal(self) -> Pool {
  var fed = copy self
  _ = fed.forage()
  fed
}

pub fn Pool.after_flood(self) -> Pool {
  var flooded = copy self
  flooded.flood()
  flooded
}

// In each tide the star forages once, and then the sea comes in.
pub spec fn after_tides(pool: Pool, count: Int) -> Pool {
  if count <= 0 { pool } else { after_tides(pool, count - 1).after_meal().after_flood() }
}
