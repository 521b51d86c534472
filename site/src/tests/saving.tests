// Keeping a pool between visits: old saves, unreadable ones and full storage. The page never leaves
// the player thinking that an unsaved pool is saved.
import json
import random
import test_tabs { BrowserTab, css, wait }
import ../rules/game { Game }
import ../rules/samples { after_two_moves, save_before_animals, shift }
import ./helpers {
  date, drag_by_finger, drag_stone, is_in_view, make_two_moves, open_game, open_page, pass_season,
  pass_tide, places, saved_game, shows_star, text_of, tides_passed, touch_screen,
}

with test_tabs

test "a reload in the middle of a playback keeps the tide, the stones and the star" {
  tab = open_page()
  make_two_moves(tab)
  tab.click("Next low tide")
  tab.reload()
  expect date(tab) == "Spring, year 1. Low tide 2 of 6"
  expect shows_star(tab, 48)
}

test "a pool from before the animals opens as it was, and they come in their own time" {
  tab = open_page(saved: save_before_animals, is_still: true)
  expect date(tab) == "Summer, year 1. Low tide 4 of 6"
    and text_of(tab, ".census h2") == "9 species"
  expect tab.texts(css(".tally")) == ["2", "4", "2", "4", "3", "4", "1", "96", "1"]
  expect tab.count(css(".gap")) == 9 and tab.is_visible("5 of 10 done")
  tab.click("Gap of spring, year 1, tide 3")
  expect text_of(tab, ".story")
    .contains("Nori came after 1 tide. Acorn barnacles came 4 tides later.")
  tab.press("n")
  expect text_of(tab, ".changes").contains("sea slug")
  for _ in 0..4 { tab.press("n") }
  tab.reload()
  expect saved_game(tab).pool.animals.crabs == []
  tab.press("n")
  expect text_of(tab, ".census li:nth-child(13) .tally") == "2"
}

test "a save that earned all twelve has earned all eleven attached, and not all sixteen" {
  tab = open_page(
    saved: save_before_animals.replace(`"goals":[`, `"goals":["everyone",`),
    is_still: true,
  )
  tab.click("6 of 10 done")
  expect tab.texts(css(".met strong")).last() == "Have all eleven attached species at once"
  expect tab.texts(css(".goals strong"))[8..]
    == ["Have all sixteen at once", "Keep thirteen species for a year"]
}

test "a save that can't be read is owned up to, and the first pool stands in" {
  tab = open_page()
  expect tab.count(css(".alert")) == 0
  tab.store(:local, "pool", `{"name":"Mine"}`)
  tab.reload()
  expect text_of(tab, ".alert").starts_with("Your saved pool couldn't be read")
  pass_tide(tab)
  expect date(tab) == "Spring, year 1. Low tide 2 of 6" and tab.count(css(".alert")) == 0
}

test "the pool can still be tended when the browser's storage is full" {
  tab = open_page()
  tab.set_storage_full(true)
  pass_tide(tab)
  pass_tide(tab)
  expect date(tab) == "Spring, year 1. Low tide 3 of 6"
  tab.click("New pool")
  tab.click("Adopt it")
  expect date(tab) == "Spring, year 1. Low tide 1 of 6"
}

test "a save that failed isn't taken for another tab's, and is made good by the next" {
  tab = open_page()
  pass_tide(tab)
  tab.set_storage_full(true)
  make_two_moves(tab)
  tab.click("Undo")
  pass_tide(tab)
  expect tides_passed(tab) == 1
  tab.set_storage_full(false)
  pass_tide(tab)
  expect tides_passed(tab) == 3
  expect places(tab) == [14, 48, 8, 23, 39, 51]
}

const unsaved = "Your changes couldn't be saved on this device."

fn says_unsaved(tab: BrowserTab) -> Bool { tab.is_visible(unsaved) }

fn dismiss_all(tab: BrowserTab) {
  for button in [css("[role=alert] button"), css(".news button")] {
    if tab.is_visible(button) { tab.click(button) }
  }
}

test "every change that isn't saved is owned up to, until a save that has them all" {
  set_time_limit(120s)
  tab = open_page()
  pass_season(tab)
  tab.set_storage_full(true)
  expect not says_unsaved(tab)
  for _ in 0..2 {
    pass_season(tab)
    expect says_unsaved(tab)
    dismiss_all(tab)
  }

  drag_stone(tab, 4, 48)
  expect says_unsaved(tab)
  dismiss_all(tab)
  tab.click("Remember stones")
  expect says_unsaved(tab) and tides_passed(tab) == 6

  tab.set_storage_full(false)
  pass_tide(tab)
  expect not says_unsaved(tab)
  tab.reload()
  expect date(tab) == "Winter, year 1. Low tide 2 of 6" and not says_unsaved(tab)
  game = saved_game(tab)
  expect game.pool.stones.places == [14, 48, 8, 23, 39, 51] and game.remembered == game.pool.stones
}

type Step = tide | season | shift | undo | remember | return_stones | look_away | play_elsewhere

// Takes a step on the page, and in `game`, which is the pool that the player now believes in.
// Returns whether the page had anything to save.
fn take_step(tab: BrowserTab, step: Step, edit game: Game) -> Bool {
  match step {
    :tide | :season => {
      tab.press(if step == :tide { "n" } else { "s" })
      game.pass_tides(if step == :tide { 1 } else { 6 - game.pool.tide % 6 })
    }
    :shift | :undo => {
      (from, before) = (game.pool.stones.places[0], copy game)
      to = if from == 14 { 100 } else { 14 }
      drag_stone(tab, from, to)
      shift(edit game, from, to)
      if step == :undo {
        dismiss_all(tab)
        tab.press("ctrl+z")
        game = before
      }
    }
    :remember => {
      tab.press("k")
      game.remember_stones()
    }
    :return_stones => {
      tab.press("r")
      return game.return_stones() is not none
    }
    :look_away => {
      tab.hide()
      wait(1m)
      tab.show()
      return false
    }
    :play_elsewhere => {
      was_unsaved = says_unsaved(tab)
      game = saved_game(tab)
      game.pass_tides(1)
      tab.store(:local, "pool", json.encode(game))
      wait(100ms)
      expect says_unsaved(tab) == was_unsaved

      // A tab with changes of its own only takes the other's pool at a reload.
      if was_unsaved { tab.reload() }
      return false
    }
  }

  true
}

test "whatever is done as the storage fills and empties, an unsaved pool is said to be so" {
  set_time_limit(120s)
  var dice = random.new(each(0..4)), game = after_two_moves(9), steps = Step.all[..] + Step.all
  tab = open_game(game, screen: touch_screen(1280, 800))
  dice.shuffle(edit steps)
  for step in steps {
    is_full = step != :play_elsewhere and dice.chance(0.6)
    tab.set_storage_full(is_full)
    had_change = take_step(tab, step, edit game)
    is_saved = saved_game(tab) == game
    expect (step, is_saved or says_unsaved(tab)) == (step, true)
    if had_change and not is_full {
      expect (step, is_saved, says_unsaved(tab)) == (step, true, false)
    }

    dismiss_all(tab)
  }
}

test "remembering the same stones again neither hides a failed save nor skips the next" {
  tab = open_game(after_two_moves(9), screen: touch_screen(1280, 800))
  for is_full in [true, true, false] {
    tab.set_storage_full(is_full)
    tab.press("k")
    expect says_unsaved(tab) == is_full and (saved_game(tab).remembered is none) == is_full
    dismiss_all(tab)
  }
}

test "an unsaved pool neither gives way to another tab's save nor erases it, and says so still" {
  tab = open_game(after_two_moves(0), screen: touch_screen(1280, 800))
  tab.set_storage_full(true)
  tab.press("n")
  tab.set_storage_full(false)
  tab.store(:local, "pool", json.encode(after_two_moves(9)), is_heard: each(true, false))
  wait(100ms)
  tab.press("n")
  expect date(tab) == "Spring, year 1. Low tide 3 of 6" and says_unsaved(tab)
  expect saved_game(tab) == after_two_moves(9)
}

test "a new pool that can't be saved is owned up to" {
  tab = open_game(after_two_moves(9), screen: touch_screen(1280, 800))
  tab.set_storage_full(true)
  tab.press("k")
  dismiss_all(tab)
  for button in ["New pool", "Adopt it"] { tab.click(button) }
  expect says_unsaved(tab) and saved_game(tab).name == "Otter Hollow"
}

test "the words stay in view as the page scrolls, and neither move nor cover the game" {
  set_time_limit(120s)
  (wide, tall) = each((320, 568), (667, 375), (1280, 800))
  tab = open_game(after_two_moves(9), screen: touch_screen(wide, tall))
  game = css("#pool, .masthead p, .masthead button, .stage button")
  before = tab.bounding_boxes(game)
  tab.set_storage_full(true)
  drag_by_finger(tab, 35, 8)
  words = css("[role=alert]", showing: unsaved)
  expect tab.bounding_boxes(game) == before
  expect before.filter(box => box.overlaps(tab.bounding_box(words))) == []
  for _ in 0..3 {
    expect is_in_view(tab, words, wide, tall)
    tab.scroll_by(css("html"), 0.0, 700.0)
    wait(500ms)
  }
}
