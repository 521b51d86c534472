import ./game { Game }
import ./growth { Bed }
import ./samples { after_two_moves, kinds_of }
import ./stones { Stone }

// Works out a gap's story afterward, by comparing the bed at each tide with the one before.
fn story(tide: Size, spot: Spot, beds: [Bed], meals: [Spot?], limpets: [Spot?]) -> Gap {
  var gap = Gap { tide, spot }
  for later in tide + 1..beds.size {
    before = if later == tide + 1 { none } else { beds[later - 1][spot].species() }
    if beds[later][spot].species() is some(species) and before != species {
      gap.arrivals.push(Arrival { species, tide: later })
      if species == :mussel { break }
    }

    // Weed that has gone from under the limpet was grazed.
    if before is some(:sea_lettuce | :nori)
        and beds[later][spot].owner is none
        and limpets[later] == spot {
      gap.grazings.push(later)
    }

    if meals.get(later) is some(meal) and meal == spot {
      return Gap { ..gap, is_cleared_again: true }
    }
  }

  gap
}

fn expect_true_journal(seed: Int, shifts: [(Stone, Spot)], tides: Int) {
  var game = Game("Test", seed), meals = List<Spot?>()
  var beds: List<Bed> = [game.pool.bed], limpets: List<Spot?> = [none]
  var kinds: List<Int> = [0]
  for tide in 0..tides {
    if shifts.get(tide) is some((stone, place)) { _ = game.shift_stone(stone, place) }
    meals.push(game.forage()?.meal)
    game.flood()
    beds.push(game.pool.bed)
    kinds.push(kinds_of(game.pool.animals))
    limpets.push(game.pool.animals.limpet?.spot)
  }

  var stories = List<Gap>()
  for tide, meal in meals {
    if meal is some(spot) { stories.push(story(tide, spot, beds, meals, limpets)) }
  }

  expect game.journal.gaps == stories
  expect game.journal.counts.map(count => count.with_star) == List.filled_by(
    beds.size,
    tide => 1 + kinds[tide] + Set.of(beds[tide].filter_map(patch => patch.species())).size,
  )
}

test "the journal tells what happened in each gap" (seed: u8, shifts: List<(Stone, Spot)>) {
  expect_true_journal(seed, shifts, 12)
}

test "the journal stays true for years" {
  for seed in 0..6 { expect_true_journal(seed, [], 150) }
}

test "the journal stays true while a limpet grazes among the gaps" {
  for places in [(48, 35), (20, 19), (33, 34)] {
    expect_true_journal(2, [(1, places.0), (2, places.1)], 48)
  }
}

test "grazing opens no gap, and is told only by the one that's open there" {
  journal = after_two_moves(7).journal
  expect journal.gaps.map(gap => gap.tide) == [0, 1, 2, 3, 4, 5, 6]
  expect journal.gaps.filter(gap => not gap.grazings.is_empty()) == [
    Gap {
      tide: 2,
      spot: 36,
      arrivals: [
        Arrival { species: :nori, tide: 3 },
        Arrival { species: :acorn_barnacle, tide: 7 },
      ],
      grazings: [6],
    },
  ]

  var ended = Journal { gaps: [Gap { tide: 1, spot: 36, is_cleared_again: true }] }
  ended.note_low_tide(after_two_moves(6).pool)
  expect ended.gaps.map(gap => gap.grazings.size) == [0]
}

test "a gap is given up when the star eats the barnacles in it" {
  var journal = Journal {}
  journal.note_meal(0, 5)
  journal.note_meal(1, 6)
  journal.note_meal(2, 5)
  expect journal.gaps.map(gap => gap.is_open()) == [false, true, true]
}

test "the journal keeps ten years, and the game can still be saved" {
  var game = Game("Test", 1)
  game.pass_tides(tides_kept + 30)
  expect game.journal.counts[0].tide == 30 and game.journal.gaps.all(gap => gap.tide >= 30)
  saved = json.encode(game)
  expect saved.size < 100_000 and json.try_decode<Game>(saved) == game
}
