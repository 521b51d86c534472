// An adopted pool, with all that its keeper has written down about it.
import json { Json }
import ./goals { Goal }
import ./journal { Journal }
import ./pool { Pool }
import ./star { Trip }

pub data Game { name: Text, pool: Pool, journal: Journal, goals: List<Goal> = [] }
pub Game is Json

pub fn Game.new(name: Str, seed: Int) -> Game {
  var game = Game { name, pool: Pool(seed), journal: Journal {} }
  game.journal.note_low_tide(game.pool)
  game
}

pub fn Game.forage(edit self) -> Trip? {
  trip = try @pool.forage()
  @journal.note_meal(@pool.tide, trip.meal)
  trip
}

pub fn Game.flood(edit self) {
  @pool.flood()
  @journal.note_low_tide(@pool)
  for goal in Goal.all {
    if not @goals.has(goal) and goal.is_met(@pool, @journal) { @goals.push(goal) }
  }
}

pub fn Game.pass_tides(edit self, count: Int) {
  for _ in 0..count {
    _ = @forage()
    @flood()
  }
}
