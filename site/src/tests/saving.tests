// Keeping a pool between visits, and adopting another.
import json
import test_tabs { BrowserTab, css, wait }
import ../rules/game { Game }
import ../rules/samples { old_save }
import ./helpers {
  date, drag_stone, make_two_moves, open_page, pass_season, pass_tide, places, saved_game,
  shows_star, text_of, tides_passed,
}

with test_tabs

test "a reload in the middle of a playback keeps the tide, the stones and the star" {
  tab = open_page()
  make_two_moves(tab)
  tab.click("Next low tide")
  tab.reload()
  expect date(tab) == "Spring, year 1. Low tide 2 of 6"
  expect shows_star(tab, 48)
}

test "a tide in another tab reaches this one, and Undo can't take it back" {
  tab = open_page()
  drag_stone(tab, 4, 48)
  pass_tide(open_page())
  wait(200ms)
  expect date(tab) == "Spring, year 1. Low tide 2 of 6" and tab.is_disabled("Undo")
}

test "stones that are remembered in another tab can be returned in this one" {
  tab = open_page()
  other = open_page()
  other.click("Remember stones")
  wait(200ms)
  drag_stone(tab, 4, 48)
  tab.click("Return stones")
  wait(200ms)
  expect places(tab) == [14, 4, 8, 23, 39, 51]
  expect other.is_disabled("Return stones") and not tab.is_disabled("Undo")
}

test "a pool from before the animals opens as it was, and they come in their own time" {
  tab = open_page(saved: old_save, is_still: true)
  expect date(tab) == "Summer, year 1. Low tide 4 of 6"
    and text_of(tab, ".census h2") == "9 species"
  expect tab.texts(css(".tally")) == ["2", "4", "2", "4", "3", "4", "1", "96", "1"]
  expect tab.count(css(".gap")) == 9 and tab.is_visible("5 of 10 done")
  tab.click("Gap of spring, year 1, tide 3")
  expect text_of(tab, ".story")
    .contains("Nori came after 1 tide. Acorn barnacles came 4 tides later.")
  tab.press("n")
  expect text_of(tab, ".changes").contains("sea slug")
  for _ in 0..4 { tab.press("n") }
  tab.reload()
  expect saved_game(tab).pool.animals.crabs == []
  tab.press("n")
  expect text_of(tab, ".census li:nth-child(13) .tally") == "2"
}

test "a save that earned all twelve has earned all eleven attached, and not all sixteen" {
  tab = open_page(saved: old_save.replace(`"goals":[`, `"goals":["everyone",`), is_still: true)
  tab.click("6 of 10 done")
  expect tab.texts(css(".met strong")).last() == "Have all eleven attached species at once"
  expect tab.texts(css(".goals strong"))[8..]
    == ["Have all sixteen at once", "Keep thirteen species for a year"]
}

test "a save that can't be read is owned up to, and the first pool stands in" {
  tab = open_page()
  expect tab.count(css(".alert")) == 0
  tab.store(:local, "pool", `{"name":"Mine"}`)
  tab.reload()
  expect text_of(tab, ".alert").starts_with("Your saved pool couldn't be read")
  pass_tide(tab)
  expect date(tab) == "Spring, year 1. Low tide 2 of 6" and tab.count(css(".alert")) == 0
}

test "the pool can still be tended when the browser's storage is full" {
  tab = open_page()
  tab.set_storage_full(true)
  pass_tide(tab)
  pass_tide(tab)
  expect date(tab) == "Spring, year 1. Low tide 3 of 6"
  tab.click("New pool")
  tab.click("Adopt it")
  expect date(tab) == "Spring, year 1. Low tide 1 of 6"
}

test "a save that failed isn't taken for another tab's, and is made good by the next" {
  tab = open_page()
  pass_tide(tab)
  tab.set_storage_full(true)
  make_two_moves(tab)
  tab.click("Undo")
  pass_tide(tab)
  expect tides_passed(tab) == 1
  tab.set_storage_full(false)
  pass_tide(tab)
  expect tides_passed(tab) == 3
  expect places(tab) == [14, 48, 8, 23, 39, 51]
}

// A tab that's frozen, or kept for the Back button, doesn't hear what another tab saves.
fn save_unheard(tab: BrowserTab, game: Game) {
  tab.store(:local, "pool", json.encode(game), is_heard: false)
}

fn pass_tides_unheard(tab: BrowserTab, count: Size) -> Game {
  var game = saved_game(tab)
  game.pass_tides(count)
  save_unheard(tab, game)
  game
}

test "Undo can't take back a tide that this tab didn't hear of" {
  tab = open_page()
  drag_stone(tab, 4, 48)
  later = pass_tides_unheard(tab, 2)
  tab.click("Undo")
  expect tides_passed(tab) == 2 and saved_game(tab) == later
  expect date(tab) == "Spring, year 1. Low tide 3 of 6" and tab.is_disabled("Undo")
}

test "a stone that's shifted once a tab has caught up is all that Undo takes back" {
  tab = open_page()
  pass_tide(tab)
  later = pass_tides_unheard(tab, 2)
  drag_stone(tab, 4, 48)
  expect saved_game(tab) == later and text_of(tab, ".toast").contains("has only caught up")
  drag_stone(tab, 4, 48)
  expect places(tab).has(48)
  tab.click("Undo")
  expect saved_game(tab) == later
}

test "a tab whose forecast is out of date catches up, and passes no tide on it" {
  tab = open_page()
  pass_tide(tab)
  later = pass_tides_unheard(tab, 2)
  tab.click(each("Next season", "Next low tide"))
  expect tides_passed(tab) == 3 and saved_game(tab) == later
  expect date(tab) == "Spring, year 1. Low tide 4 of 6"
  pass_season(tab)
  expect date(tab) == "Summer, year 1. Low tide 1 of 6"
}

test "Undo doesn't take back a stone that another tab shifted" {
  tab = open_page()
  drag_stone(tab, 4, 48)
  var later = saved_game(tab)
  _ = later.shift_stone(0, 100)
  save_unheard(tab, later)
  tab.click("Undo")
  expect saved_game(tab).pool.stones == later.pool.stones
}

test "adopting doesn't give up a pool other than the one that the dialog named" {
  tab = open_page()
  save_unheard(tab, Game("Nan's Sink", 7))
  tab.click("New pool")
  expect text_of(tab, "dialog p").contains("You'll leave Otter Hollow")
  tab.click("Adopt it")
  expect saved_game(tab).name == "Nan's Sink" and text_of(tab, ".pool-name") == "Nan's Sink"
}

test "a shift isn't blamed for a star that moved in another tab" {
  tab = open_page()
  pass_tide(tab)
  save_unheard(tab, Game("Nan's Sink", 7))
  drag_stone(tab, 4, 48)
  expect not text_of(tab, ".toast").contains("You opened the star's nook")
}

type Change = shift | undo | tide | season | adoption | remembering | returning

fn ask_for(tab: BrowserTab, change: Change) {
  match change {
    :shift => drag_stone(tab, 8, 35)
    :undo => tab.click("Undo")
    :tide => tab.click("Next low tide")
    :season => tab.click("Next season")
    :remembering => tab.click("Remember stones")
    :returning => tab.click("Return stones")
    :adoption => {
      tab.click("New pool")
      tab.click("Adopt it")
    }
  }
}

test "whatever a tab has missed, and whatever it's asked for, it only catches up" {
  set_time_limit(120s)
  missed = each(Change.shift, Change.tide, Change.adoption, Change.remembering)
  asked = each(Change.all)
  tab = open_page()
  tab.press("k")
  drag_stone(tab, 4, 48)
  var later = saved_game(tab)
  match missed {
    :shift | :undo | :returning => _ = later.shift_stone(0, 100)
    :remembering => later.remember_stones()
    :tide | :season => later.pass_tides(1)
    :adoption => later = Game("Nan's Sink", 7)
  }

  save_unheard(tab, later)
  ask_for(tab, asked)
  expect saved_game(tab) == later
  expect text_of(tab, ".pool-name") == later.name and tab.is_disabled("Undo")
  expect date(tab).ends_with("Low tide {later.pool.tide + 1} of 6")
}
