// Time only passes when the player says so, and once for each time that they say it.
import test_tabs { css, wait }
import ./helpers {
  Way, date, open_page, pass_season, pass_tide, press_slowly, tides_passed, wait_out_playback,
}

with test_tabs

test "Next season stops at the season's first tide, when the star has less moisture" {
  tab = open_page()
  pass_tide(tab)
  pass_season(tab)
  expect date(tab) == "Summer, year 1. Low tide 1 of 6" and tab.count(css(".drops i")) == 10
  for _ in 0..3 { pass_season(tab) }
  expect date(tab) == "Spring, year 2. Low tide 1 of 6"
}

test "a double click passes one tide" {
  tab = open_page()
  tab.double_click(css(".tide"))
  wait_out_playback(tab)
  expect date(tab) == "Spring, year 1. Low tide 2 of 6"
}

test "a double click passes one tide or one season, with or without motion" {
  tab = open_page(is_still: each(false, true))
  (button, tides) = each(("Next low tide", 1), ("Next season", 6))
  tab.double_click(button)
  expect tides_passed(tab) == tides
}

test "a slow press does what the button said when the press began" {
  set_time_limit(120s)
  way = each(Way.mouse, Way.finger, Way.space)
  tab = open_page()
  tab.set_frame_rate(2)
  tab.press("n")
  var tides = 1
  for (label, time) in [
    ("Skip ahead", 10s),
    ("Next low tide", 1s),
    ("Skip ahead", 1s),
    ("Next low tide", 1s),
  ] {
    expect tab.is_visible("Skip ahead") == (label == "Skip ahead")
    press_slowly(tab, label, way, () => wait(time))
    if label == "Next low tide" { tides += 1 }
    expect tides_passed(tab) == tides
    wait(1s)
  }
}

test "a held key passes one tide or one season, and works again once it's let go" {
  set_time_limit(120s)
  tab = open_page(is_still: each(false, true))
  (key, tides) = each(("n", 1), ("s", 6))
  tab.set_frame_rate(1)
  tab.key_down(key)
  for _ in 0..10 { tab.key_repeat(key) }
  wait_out_playback(tab, within: 60s)
  for _ in 0..10 { tab.key_repeat(key) }
  tab.key_up(key)
  expect tides_passed(tab) == tides
  tab.press(key)
  expect tides_passed(tab) == 2 * tides
}

test "holding Enter on a button presses it once" {
  tab = open_page(is_still: true)
  tab.focus("Next low tide")
  tab.key_down("enter")
  for _ in 0..5 { tab.key_repeat("enter") }
  tab.key_up("enter")
  expect tides_passed(tab) == 1
}

test "separate clicks each pass a tide" {
  tab = open_page(is_still: true)
  for _ in 0..3 { tab.click("Next low tide") }
  expect date(tab) == "Spring, year 1. Low tide 4 of 6"
}

test "a double tap passes one tide, and a later tap passes another" {
  tab = open_page(is_still: true)
  tab.tap("Next low tide")
  wait(200ms)
  tab.tap("Next low tide")
  expect tides_passed(tab) == 1
  wait(500ms)
  tab.tap("Next low tide")
  expect tides_passed(tab) == 2
}

test "a run of quick taps passes one tide, even if it outlasts the playback" {
  set_time_limit(120s)
  tab = open_page()
  for _ in 0..30 {
    tab.finger_down("Next low tide", 40.0, 15.0)
    tab.finger_up()
    wait(250ms)
  }

  expect tides_passed(tab) == 1 and not tab.is_visible("Skip ahead")
}

test "no tide passes while the page is left open, hidden or closed" {
  tab = open_page()
  tab.click("Next low tide")
  wait(10s)
  tab.hide()
  wait(48h)
  tab.show()
  tab.close()
  wait(48h)
  expect date(open_page()) == "Spring, year 1. Low tide 2 of 6"
}

test "a control that passes time has no other job, and none for a press begun in a playback" {
  set_time_limit(120s)
  way = each(Way.all)
  (button, tides) = each(("Next low tide", 2), ("Next season", 6))
  tab = open_page()
  tab.set_frame_rate(2)
  tab.press("n")
  press_slowly(tab, button, way, () => wait(500ms))
  expect tab.is_visible("Skip ahead") and tides_passed(tab) == 1

  // Another key, pressed after the playback, doesn't make the press a new one.
  press_slowly(tab, button, way, () => {
    wait_out_playback(tab)
    tab.press("escape")
  })

  expect tides_passed(tab) == 1

  wait(1s)
  press_slowly(tab, button, way, () => wait(500ms))
  expect tides_passed(tab) == tides
}
