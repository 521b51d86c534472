// Time only passes when the player says so, and once for each time that they say it.
import test_tabs { wait }
import ./helpers { Way, date, open_page, press_slowly, tides_passed, wait_out_playback }

with test_tabs

test "a double click passes one tide or one season, with or without motion" {
  tab = open_page(is_still: each(false, true))
  (button, tides) = each(("Next low tide", 1), ("Next season", 6))
  tab.double_click(button)
  expect tides_passed(tab) == tides
}

test "a double click on Skip ahead only skips" {
  tab = open_page()
  tab.click("Next low tide")
  wait(1s)
  tab.double_click("Skip ahead")
  expect tides_passed(tab) == 1 and not tab.is_visible("Skip ahead")
}

test "a click on Skip ahead passes no tide if the playback ends before it's let go" {
  tab = open_page()
  tab.click("Next low tide")
  wait(1s)
  press_slowly(tab, "Skip ahead", :mouse, () => wait_out_playback(tab, within: 10s))
  expect tides_passed(tab) == 1
}

test "a slow press does what the button said when the press began" {
  set_time_limit(120s)
  way = each(Way.mouse, Way.finger, Way.space)
  tab = open_page()
  tab.set_frame_rate(2)
  tab.press("n")
  var tides = 1
  for (label, time) in [
    ("Skip ahead", 10s),
    ("Next low tide", 1s),
    ("Skip ahead", 1s),
    ("Next low tide", 1s),
  ] {
    expect tab.is_visible("Skip ahead") == (label == "Skip ahead")
    press_slowly(tab, label, way, () => wait(time))
    if label == "Next low tide" { tides += 1 }
    expect tides_passed(tab) == tides
    wait(1s)
  }
}

test "a held key passes one tide or one season, and works again once it's let go" {
  set_time_limit(120s)
  tab = open_page(is_still: each(false, true))
  (key, tides) = each(("n", 1), ("s", 6))
  tab.set_frame_rate(1)
  tab.key_down(key)
  for _ in 0..10 { tab.key_repeat(key) }
  wait_out_playback(tab, within: 60s)
  for _ in 0..10 { tab.key_repeat(key) }
  tab.key_up(key)
  expect tides_passed(tab) == tides
  tab.press(key)
  expect tides_passed(tab) == 2 * tides
}

test "holding Enter on a button presses it once" {
  tab = open_page(is_still: true)
  tab.focus("Next low tide")
  tab.key_down("enter")
  for _ in 0..5 { tab.key_repeat("enter") }
  tab.key_up("enter")
  expect tides_passed(tab) == 1
}

test "separate clicks each pass a tide" {
  tab = open_page(is_still: true)
  for _ in 0..3 { tab.click("Next low tide") }
  expect date(tab) == "Spring, year 1. Low tide 4 of 6"
}

test "a double tap passes one tide, and a later tap passes another" {
  tab = open_page(is_still: true)
  tab.tap("Next low tide")
  wait(200ms)
  tab.tap("Next low tide")
  expect tides_passed(tab) == 1
  wait(500ms)
  tab.tap("Next low tide")
  expect tides_passed(tab) == 2
}

test "a run of quick taps passes one tide, even if it outlasts the playback" {
  set_time_limit(120s)
  tab = open_page()
  for _ in 0..30 {
    tab.finger_down("Next low tide", 40.0, 15.0)
    tab.finger_up()
    wait(250ms)
  }

  expect tides_passed(tab) == 1 and not tab.is_visible("Skip ahead")
}

test "no tide passes while the page is left open, hidden or closed" {
  tab = open_page()
  tab.click("Next low tide")
  wait(10s)
  tab.hide()
  wait(48h)
  tab.show()
  tab.close()
  wait(48h)
  expect date(open_page()) == "Spring, year 1. Low tide 2 of 6"
}
