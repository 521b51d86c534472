// The animals of both pools, against a plain model that's written from the README. It shares no
// figure and no helper with their rules.
import random
import ./animals { Animals }
import ./game { Game }
import ./grid { Spot, spots }
import ./growth { Bed }
import ./limpet { Limpet }
import ./patch { Owner, Patch }
import ./samples { bare_rock }
import ./stones { Stone, Stones }

data Model {
  stones_at_each_tide: List<List<Spot>> = [],
  crabs: List<Spot> = [],
  has_sculpin: Bool = false,
  slug: Spot? = none,
  limpet: Spot? = none,
  last_meal: Int = 0,
}

fn is_just_below(spot: Int, above: Int) -> Bool {
  left = if above / 13 % 2 == 0 { above % 13 - 1 } else { above % 13 }
  spot / 13 == above / 13 + 1 and left <= spot % 13 <= left + 1
}

fn are_adjacent(a: Int, b: Int) -> Bool {
  (a / 13 == b / 13 and (a - b).abs() == 1) or is_just_below(a, b) or is_just_below(b, a)
}

fn is_free(patch: Patch) -> Bool { patch.owner?.species != :mussel }

fn first_food(bed: Bed, among: [Spot]) -> Spot? {
  among.first_where(spot => {
    bed[spot].height is :middle | :high
      and bed[spot].owner is some(Owner { species: :sea_lettuce | :nori, age: 3..=99 })
  })
}

// Spreads out from the limpet a step at a time, until there's food.
fn food_near(bed: Bed, limpet: Spot) -> Spot? {
  var reached: List<Spot> = [limpet]
  for _ in 0..3 {
    if first_food(bed, reached) is not none { break }
    reached = spots.filter(spot => {
      is_open = bed[spot].height != :pool and is_free(bed[spot])
      is_open and reached.any(other => are_adjacent(spot, other))
    })
  }

  first_food(bed, reached)
}

// Takes the rock as the sea has changed it, and returns it as the limpet leaves it.
fn Model.pass_tide(edit self, bed: Bed, stones: Stones) -> Bed {
  @stones_at_each_tide.push(stones.places)
  now = @stones_at_each_tide.size
  @crabs = stones.places.sorted().filter(place => {
    shaded = spots.filter(spot => spot == place or is_just_below(spot, place))
    now >= 6
      and @stones_at_each_tide[now - 6..].all(places => places.has(place))
      and shaded.any(spot => bed[spot].height == :low and is_free(bed[spot]))
  })

  taken = bed.count(patch => patch.height == :pool and not is_free(patch))
  if taken <= 2 { @has_sculpin = true }
  if taken > 4 { @has_sculpin = false }

  sponges = spots.filter(spot => bed[spot].owner?.species == :sponge)
  if @slug is none and sponges.size >= 3 { @slug = sponges[0] }
  if @slug is some(spot) and not sponges.has(spot) { @slug = sponges.first() }

  var meal: Spot? = none, grazed: Bed = bed
  match copy @limpet {
    none => meal = first_food(bed, spots)
    some(spot) if is_free(bed[spot]) => meal = food_near(bed, spot)
    else => @limpet = none
  }

  if meal is some(spot) {
    grazed[spot] = Patch.bare(bed[spot].height)
    @limpet = spot
    @last_meal = now
  }

  if now - @last_meal == 6 { @limpet = none }
  grazed
}

fn Model.expect_same(self, animals: Animals) {
  expect (animals.crabs, animals.has_sculpin, animals.slug, animals.limpet?.spot)
    == (@crabs, @has_sculpin, @slug, @limpet)
}

type Step = shift(Stone, Spot) | undo | pass_tide | pass_seven_tides
type Steps = List<Step> where it.size <= 12

// Returns the models of the keeper's pool at each step.
fn tend(seed: Int, steps: [Step]) -> List<Model> {
  var game = Game("Test", seed), own = Model {}, twin = Model {}, seen = List<Model>()
  var earlier = copy game.pool
  for step in steps {
    match step {
      :shift(stone, place) => earlier = game.shift_stone(stone, place) else earlier
      :undo => game.take_back(earlier)
      :pass_tide | :pass_seven_tides => for _ in 0..if step == :pass_tide { 1 } else { 7 } {
        fed = game.pool.after_meal()
        game.pass_tides(1)
        expect game.pool.bed == own.pass_tide(fed.grown(fed.bed), fed.stones)
        expect game.pool.starless == twin.pass_tide(fed.grown(fed.starless), fed.stones)
      }
    }

    own.expect_same(game.pool.animals)
    twin.expect_same(game.pool.starless_animals)
    seen.push(own)
  }

  seen
}

test "the animals are as modeled, however a pool is tended" (seed: Int, steps: Steps) {
  _ = tend(seed, steps)
}

test "the animals are as modeled over years in which each kind comes and goes" {
  set_time_limit(120s)
  var seen = List<Model>()
  for seed in 0..6 {
    var dice = random.new(seed), steps = List<Step>()
    for _ in 0..120 {
      if dice.chance(0.3) { steps.push(:shift(dice.below(6), 30 + dice.below(70))) }
      if dice.chance(0.1) { steps.push(:undo) }
      steps.push(:pass_tide)
    }

    seen.append(tend(seed, steps))
  }

  kinds = seen.map(it => [it.crabs != [], it.has_sculpin, it.slug != none, it.limpet != none])
  for kind in 0..4 {
    losses = List.filled_by(kinds.size - 1, i => kinds[i][kind] and not kinds[i + 1][kind])
    expect losses.count(is_lost => is_lost) >= 3
  }
}

test "the limpet is as modeled from every patch of a rock that's a maze of mussels" (seed: u8) {
  var dice = random.new(seed)
  bed: Bed = bare_rock().map(patch => match dice.below(10) {
    0..=2 => Patch.held(patch.height, Owner { species: :mussel })
    3 if patch.height != :high => Patch.held(patch.height, Owner { species: :sea_lettuce, age: 4 })
    4 if patch.height is :middle | :high =>
      Patch.held(patch.height, Owner { species: :nori, age: 2 + dice.below(2) })
    else => patch
  })

  for spot in spots {
    if bed[spot].height is :pool | :low { continue }
    var model = Model { limpet: spot }
    animals = Animals { limpet: Limpet { spot } }.after_tide(bed, Stones())
    expect animals.graze(bed) == model.pass_tide(bed, Stones())
    model.expect_same(animals)
  }
}
