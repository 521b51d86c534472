// Two tabs with the same pool, which may or may not hear what the other saves.
import json
import test_tabs { BrowserTab, wait }
import ../rules/game { Game }
import ./helpers {
  date, drag_stone, open_page, pass_season, pass_tide, places, saved_game, text_of, tides_passed,
}

with test_tabs

test "a tide in another tab reaches this one, and Undo can't take it back" {
  tab = open_page()
  drag_stone(tab, 4, 48)
  pass_tide(open_page())
  wait(200ms)
  expect date(tab) == "Spring, year 1. Low tide 2 of 6" and tab.is_disabled("Undo")
}

test "stones that are remembered in another tab can be returned in this one" {
  tab = open_page()
  other = open_page()
  other.click("Remember stones")
  wait(200ms)
  drag_stone(tab, 4, 48)
  tab.click("Return stones")
  wait(200ms)
  expect places(tab) == [14, 4, 8, 23, 39, 51]
  expect other.is_disabled("Return stones") and not tab.is_disabled("Undo")
}

// A tab that's frozen, or kept for the Back button, doesn't hear what another tab saves.
fn save_unheard(tab: BrowserTab, game: Game) {
  tab.store(:local, "pool", json.encode(game), is_heard: false)
}

fn pass_tides_unheard(tab: BrowserTab, count: Size) -> Game {
  var game = saved_game(tab)
  game.pass_tides(count)
  save_unheard(tab, game)
  game
}

test "Undo can't take back a tide that this tab didn't hear of" {
  tab = open_page()
  drag_stone(tab, 4, 48)
  later = pass_tides_unheard(tab, 2)
  tab.click("Undo")
  expect tides_passed(tab) == 2 and saved_game(tab) == later
  expect date(tab) == "Spring, year 1. Low tide 3 of 6" and tab.is_disabled("Undo")
}

test "a stone that's shifted once a tab has caught up is all that Undo takes back" {
  tab = open_page()
  pass_tide(tab)
  later = pass_tides_unheard(tab, 2)
  drag_stone(tab, 4, 48)
  expect saved_game(tab) == later and text_of(tab, ".toast").contains("has only caught up")
  drag_stone(tab, 4, 48)
  expect places(tab).has(48)
  tab.click("Undo")
  expect saved_game(tab) == later
}

test "a tab whose forecast is out of date catches up, and passes no tide on it" {
  tab = open_page()
  pass_tide(tab)
  later = pass_tides_unheard(tab, 2)
  tab.click(each("Next season", "Next low tide"))
  expect tides_passed(tab) == 3 and saved_game(tab) == later
  expect date(tab) == "Spring, year 1. Low tide 4 of 6"
  pass_season(tab)
  expect date(tab) == "Summer, year 1. Low tide 1 of 6"
}

test "Undo doesn't take back a stone that another tab shifted" {
  tab = open_page()
  drag_stone(tab, 4, 48)
  var later = saved_game(tab)
  _ = later.shift_stone(0, 100)
  save_unheard(tab, later)
  tab.click("Undo")
  expect saved_game(tab).pool.stones == later.pool.stones
}

test "adopting doesn't give up a pool other than the one that the dialog named" {
  tab = open_page()
  save_unheard(tab, Game("Nan's Sink", 7))
  tab.click("New pool")
  expect text_of(tab, "dialog p").contains("You'll leave Otter Hollow")
  tab.click("Adopt it")
  expect saved_game(tab).name == "Nan's Sink" and text_of(tab, ".pool-name") == "Nan's Sink"
}

test "a shift isn't blamed for a star that moved in another tab" {
  tab = open_page()
  pass_tide(tab)
  save_unheard(tab, Game("Nan's Sink", 7))
  drag_stone(tab, 4, 48)
  expect not text_of(tab, ".toast").contains("You opened the star's nook")
}

type Change = shift | undo | tide | season | adoption | remembering | returning

fn ask_for(tab: BrowserTab, change: Change) {
  match change {
    :shift => drag_stone(tab, 8, 35)
    :undo => tab.click("Undo")
    :tide => tab.click("Next low tide")
    :season => tab.click("Next season")
    :remembering => tab.click("Remember stones")
    :returning => tab.click("Return stones")
    :adoption => {
      tab.click("New pool")
      tab.click("Adopt it")
    }
  }
}

test "whatever a tab has missed, and whatever it's asked for, it only catches up" {
  set_time_limit(120s)
  missed = each(Change.shift, Change.tide, Change.adoption, Change.remembering)
  asked = each(Change.all)
  tab = open_page()
  tab.press("k")
  drag_stone(tab, 4, 48)
  var later = saved_game(tab)
  match missed {
    :shift | :undo | :returning => _ = later.shift_stone(0, 100)
    :remembering => later.remember_stones()
    :tide | :season => later.pass_tides(1)
    :adoption => later = Game("Nan's Sink", 7)
  }

  save_unheard(tab, later)
  ask_for(tab, asked)
  expect saved_game(tab) == later
  expect text_of(tab, ".pool-name") == later.name and tab.is_disabled("Undo")
  expect date(tab).ends_with("Low tide {later.pool.tide + 1} of 6")
}
