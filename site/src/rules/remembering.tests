// Remembering the stones and returning them, as plain values.
import json
import ./game { Game }
import ./grid { Spot }
import ./samples { after_two_moves, save_before_remembering, shift }
import ./shore { deep_end }
import ./stones { Stone }

test "stones that have traded places each go back to their own" {
  var game = Game("Test", 2)
  game.remember_stones()
  for (from, to) in [(4, 48), (8, 4), (48, 8)] { shift(edit game, from, to) }
  expect game.pool.stones.places == [14, 8, 4, 23, 39, 51] and game.can_return_stones()
  expect game.return_stones() is not none and game.pool.stones.places == [14, 4, 8, 23, 39, 51]
  expect game.return_stones() is none
}

test "the star drops from a nook that returning opens, and Undo puts it back" {
  var game = Game("Test", 2)
  game.remember_stones()
  for (from, to) in [(4, 48), (8, 35)] { shift(edit game, from, to) }
  game.pass_tides(1)
  before = game.return_stones() else panic("two stones are away")
  expect before.star == 48 and game.pool.star == deep_end
  game.take_back(before)
  expect game.pool == before
}

test "the star keeps a nook whose two stones only trade places" {
  var game = after_two_moves(0)
  game.remember_stones()
  for (from, to) in [(48, 4), (35, 48), (4, 35)] { shift(edit game, from, to) }
  game.pass_tides(1)
  expect game.return_stones() is not none and game.pool.star == 48
}

type Step = shift(Stone, Spot) | tide | remember | return_stones

test "a keeper who remembers and returns fares as one who keeps the places on paper" (
  steps: List<Step>,
) {
  var game = after_two_moves(5), plain = after_two_moves(5), paper: List<Spot>? = none
  for step in steps {
    match step {
      :shift(stone, place) => {
        _ = game.shift_stone(stone, place)
        _ = plain.shift_stone(stone, place)
      }
      :tide => {
        game.pass_tides(1)
        plain.pass_tides(1)
      }
      :remember => {
        game.remember_stones()
        paper = plain.pool.stones.places
      }
      :return_stones => {
        places = paper else plain.pool.stones.places
        expect (game.return_stones() is none) == (places == plain.pool.stones.places)
        expect game.pool.stones.places == places
        plain.take_back(game.pool)
      }
    }

    expect (game.pool, game.journal, game.goals) == (plain.pool, plain.journal, plain.goals)
    expect game.remembered?.places == paper
  }

  expect json.try_decode<Game>(json.encode(game)) == game
}

test "a save from before stones could be remembered opens as it was, with none" {
  game = json.try_decode<Game>(save_before_remembering) else panic("the save can't be read")
  expect game == after_two_moves(9) and game.remembered is none and not game.can_return_stones()
}

test "a save is refused unless its arrangement is six different places on the rock" {
  (places, is_sound) = each(
    ("1,2,3,4,5,6", true),
    ("1,2,3,4,5,5", false),
    ("1,2,3,4,5", false),
    ("1,2,3,4,5,117", false),
  )
  saved =
    save_before_remembering.replace(`"goals":`, `"remembered":{"places":[` + places + `]},"goals":`)
  expect (json.try_decode<Game>(saved) is not none) == is_sound
}
