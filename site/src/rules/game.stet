// An adopted pool, with all that its keeper has written down about it.
import json { Json }
import ./goals { Goal }
import ./grid { Spot }
import ./journal { Gap, Journal }
import ./pool { Pool, after_tides }
import ./star { Trip }
import ./stones { Stone, Stones }

// The page can only change a game by the methods here, so their claims cover all that it does.
pub type Game {
  pub readonly name: Text,
  pub readonly pool: Pool,
  pub readonly journal: Journal,
  pub readonly goals: List<Goal> = [],
  // Where the stones lay when the keeper last remembered them.
  pub readonly remembered: Stones? = none,
}

pub Game is Json

pub fn Game.new(name: Str, seed: Int) -> Game {
  claim result.pool.tide == 0 and result.journal.is_up_to_date(result.pool)
  claim result.remembered is none

  var game = Game { name, pool: Pool(seed), journal: Journal {} }
  game.journal.note_low_tide(game.pool)
  game
}

// Returns the pool as it was, for `take_back`, or none if a stone is there already.
pub fn Game.shift_stone(edit self, stone: Stone, place: Spot) -> Pool? {
  claim result == if (old @pool).stones.places.has(place) { none } else { some(old @pool) }
  claim @pool == (old @pool).with_stone(stone, place)
  claim identical(self, Game { ..old self, pool: @pool })

  // No time passes, and no owner or animal changes, so the move can be taken back.
  claim (old @pool).is_same_low_tide(@pool)

  before = copy @pool
  if @pool.shift_stone(stone, place) { before } else { none }
}

pub fn Game.remember_stones(edit self) {
  claim identical(self, Game { ..old self, remembered: (old @pool).stones })

  @remembered = @pool.stones
}

pub fn Game.can_return_stones(self) -> Bool {
  claim result
    == (@remembered is some(stones)
      and any stone: Stone { @pool.stones.places[stone] != stones.places[stone] })

  @remembered is some(stones) and stones != @pool.stones
}

// Returns the pool as it was, for `take_back`, or none if there's no stone to return.
pub fn Game.return_stones(edit self) -> Pool? {
  claim result == if (old self).can_return_stones() { some(old @pool) } else { none }
  claim if result is none { identical(self, old self) }
  claim identical(self, Game { ..old self, pool: @pool })

  // Every stone lies just where it was remembered.
  claim if @remembered is some(stones) {
    every stone: Stone { @pool.stones.places[stone] == stones.places[stone] }
  }

  // No time passes, and no owner or animal changes, so the move can be taken back.
  claim (old @pool).is_same_low_tide(@pool)
  claim @pool.tide == (old @pool).tide and @pool.bed == (old @pool).bed
  claim @pool.animals == (old @pool).animals

  // The star is only disturbed if its nook has gone.
  claim if @pool.ground((old @pool).star).is_resting_place() { @pool.star == (old @pool).star }

  if not @can_return_stones() { return none }
  before = copy @pool
  @pool.lay_stones(try @remembered)
  before
}

// Puts the stones and the star back as they were, unless a tide has come in since.
pub fn Game.take_back(edit self, earlier: Pool) {
  claim @pool == if earlier.is_same_low_tide(old @pool) { earlier } else { old @pool }
  claim identical(self, Game { ..old self, pool: @pool })

  // Whatever it's given, no tide and no meal is undone.
  claim @pool.tide == (old @pool).tide and @pool.bed == (old @pool).bed

  // Nor does any animal come, move or go.
  claim @pool.animals == (old @pool).animals
  claim @pool.starless_animals == (old @pool).starless_animals

  if earlier.is_same_low_tide(@pool) { @pool = earlier }
}

pub fn Game.forage(edit self) -> Trip? {
  claim result == (old @pool).plan() and @pool == (old @pool).after_meal()
  claim identical(self, Game { ..old self, pool: @pool, journal: @journal })
  claim @journal.counts == (old @journal).counts
  claim match result {
    some(trip) => @journal.gaps.last() == Gap { tide: @pool.tide, spot: trip.meal }
    none => @journal == old @journal
  }

  trip = try @pool.forage()
  @journal.note_meal(@pool.tide, trip.meal)
  trip
}

pub fn Game.flood(edit self) {
  claim @pool == (old @pool).after_flood() and @name == old @name
  claim @remembered == old @remembered
  claim identical(@journal, with_low_tide(old @journal, @pool)) and @journal.is_up_to_date(@pool)
  claim every goal in old @goals { @goals.has(goal) }

  // A goal is ticked off when it's met, and not before.
  claim every goal: Goal {
    @goals.has(goal) == ((old @goals).has(goal) or goal.is_met(@pool, @journal))
  }

  @pool.flood()
  @journal.note_low_tide(@pool)
  for goal in Goal.all {
    if not @goals.has(goal) and goal.is_met(@pool, @journal) { @goals.push(goal) }
  }
}

pub fn Game.pass_tides(edit self, count: Size) {
  claim @pool == after_tides(old @pool, count) and @name == old @name
  claim @remembered == old @remembered
  claim if count > 0 { @journal.is_up_to_date(@pool) }
  claim every goal in old @goals { @goals.has(goal) }

  // Just that many tides pass, and the player's stones stay where they were put.
  claim @pool.tide == (old @pool).tide + count and @pool.stones == (old @pool).stones

  for passed in 0..count {
    invariant @pool == after_tides(old @pool, passed)
    invariant if passed > 0 { @journal.is_up_to_date(@pool) }

    _ = @forage()
    @flood()
  }
}

// The next three let a claim speak of what one tide would do.
fn with_low_tide(journal: Journal, pool: Pool) -> Journal {
  var written = copy journal
  written.note_low_tide(pool)
  written
}

fn Game.after_meal(self) -> Game {
  var fed = copy self
  _ = fed.forage()
  fed
}

fn Game.after_flood(self) -> Game {
  var flooded = copy self
  flooded.flood()
  flooded
}

spec fn Game.fares_as(self, other: Game) -> Bool {
  identical(@pool, other.pool)
    and identical(@journal, other.journal)
    and every goal: Goal { @goals.has(goal) == other.goals.has(goal) }
}

// A tide takes no notice of what's remembered. If two games have the same pool, journal and goals,
// a meal or a flood keeps them so, and so does any number of tides.
pub proof fn meals_ignore_what_is_remembered(a: Game, b: Game) {
  require a.fares_as(b)
  claim if a.after_meal() returns first and b.after_meal() returns second { first.fares_as(second) }
}

pub proof fn floods_ignore_what_is_remembered(a: Game, b: Game) {
  require a.fares_as(b)
  claim if a.after_flood() returns first
      and b.after_flood() returns second
      and with_low_tide(a.journal, first.pool) returns _ {
    first.fares_as(second)
  }
}
