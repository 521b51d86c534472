// Giving up a pool for a new one.
import test_tabs { BrowserTab, css }
import ./helpers { Way, date, open_page, pass_season, pass_tide, saved_game, text_of }

with test_tabs

test "adopting a pool starts afresh under a new name, even during a playback" {
  tab = open_page()
  expect text_of(tab, ".pool-name") == "Otter Hollow"
  tab.click("Next season")
  tab.click("New pool")
  tab.type("Its name", "  Nan's Sink ")
  tab.click("Adopt it")
  expect text_of(tab, ".pool-name") == "Nan's Sink"
    and date(tab) == "Spring, year 1. Low tide 1 of 6"
  tab.reload()
  expect text_of(tab, ".pool-name") == "Nan's Sink"
}

test "a new pool needs a name, and thinking better of it changes nothing" {
  tab = open_page()
  pass_season(tab)
  tab.click("New pool")
  tab.type("Its name", "  ")
  expect tab.is_disabled("Adopt it")
  tab.press("enter")
  tab.press("n")
  tab.click("Keep my pool")
  expect text_of(tab, ".pool-name") == "Otter Hollow"
    and date(tab) == "Summer, year 1. Low tide 1 of 6"
}

test "a pool can be adopted by the keys alone" {
  tab = open_page()
  tab.press_in("New pool", "enter")
  tab.press("tab")
  expect tab.is_focused("Its name")
  name = tab.value("Its name")
  tab.press("enter")
  expect saved_game(tab).name == name and name != "Otter Hollow"
}

test "pressing Enter twice on New pool doesn't give up the old one" {
  tab = open_page()
  pass_season(tab)
  tended = saved_game(tab)
  tab.press_in("New pool", "enter")
  tab.press("enter")
  expect saved_game(tab).name == "Otter Hollow" and saved_game(tab) == tended
}

// Each press lands on whatever the one before has put in its way.
fn press_repeatedly(tab: BrowserTab, target: Str, way: Way) {
  if way == :mouse { return tab.double_click(target) }
  tab.focus(target)
  for _ in 0..3 { tab.press(way.name) }
}

test "giving up a pool takes a second choice, however often one control is pressed" {
  set_time_limit(120s)
  way = each(Way.enter, Way.space, Way.mouse)
  tab = open_page()
  pass_tide(tab)
  for target in ["New pool", "How it works", css(".notebook .link"), css(".tide"), css("#pool")] {
    press_repeatedly(tab, target, way)
    tab.press("escape")
    expect (target, saved_game(tab).name, saved_game(tab).pool.seed) == (target, "Otter Hollow", 2)
  }
}
