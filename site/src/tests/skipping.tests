// Asking to skip never passes time, however early or late it's asked.
import test_tabs { BoundingBox, BrowserTab, css, wait }
import ../art/layout { middle }
import ./helpers {
  Screen, Way, date, open_page, pass_tide, point_at, press, press_slowly, scrolled, text_of,
  tides_passed, wait_out_playback,
}

with test_tabs

// Asks to skip as someone would who last saw Skip ahead in `place`, whatever is there now.
fn ask_to_skip(tab: BrowserTab, way: Way, place: BoundingBox) {
  page = tab.bounding_box(css("html"))
  (x, y) = (place.x + place.width / 2.0 - page.x, place.y + place.height / 2.0 - page.y)
  match way {
    :mouse => {
      tab.point_at(css("html"), x, y)
      tab.pointer_down()
      tab.pointer_up()
    }
    :finger => {
      tab.finger_down(css("html"), x, y)
      tab.finger_up()
    }
    :enter | :space | :shortcut => press(tab, "Skip ahead", way)
  }
}

test "asking to skip a tenth of a second after the playback ends passes no tide" {
  set_time_limit(120s)
  way = each(Way.mouse, Way.finger, Way.shortcut)
  (button, tides, shown) = each(
    ("Next low tide", 1, "Spring, year 1. Low tide 2 of 6"),
    ("Next season", 6, "Summer, year 1. Low tide 1 of 6"),
  )
  tab = open_page()
  if way == :finger { tab.resize(390, 800) }
  tab.set_frame_rate(2)
  tab.click(button)
  place = tab.bounding_box("Skip ahead")
  wait_out_playback(tab, within: 60s)
  wait(100ms)
  ask_to_skip(tab, way, place)
  expect tides_passed(tab) == tides and date(tab) == shown
}

// A finger that lands on nothing is taken to mean the nearest button, so a miss isn't enough.
fn with_margin(box: BoundingBox) -> BoundingBox {
  BoundingBox {
    x: box.x - 32.0,
    y: box.y - 32.0,
    width: box.width + 64.0,
    height: box.height + 64.0,
  }
}

test "Skip ahead keeps well away from wherever a button that passes time is or will be" {
  set_time_limit(120s)
  tab = open_page(screen: Screen { is_touch: each(false, true) })
  for (wide, tall) in [(320, 640), (390, 800), (640, 360), (641, 900), (900, 700), (1280, 800)] {
    tab.resize(wide, tall)
    var skips = List<BoundingBox>(), passers = List<BoundingBox>()
    tab.press("n")
    for is_playing in [true, false] {
      // The caption's length can move the buttons, and that of 27 is among the longest.
      for spot in [71, 27] {
        point_at(tab, middle(spot))
        expect tab.is_visible("Skip ahead") == is_playing
        if is_playing { skips.push(on_page(tab, "Skip ahead")) }
        passers.extend([on_page(tab, css(".tide")), on_page(tab, "Next season")])
      }

      if is_playing { tab.click("Skip ahead") }
    }

    for skip in skips {
      expect not skip.overlaps(on_page(tab, css(".twin-switch")))
      expect (wide, passers.filter(box => box.overlaps(with_margin(skip)))) == (wide, [])
    }
  }
}

// Where something is from the page's corner, however the page is scrolled.
fn on_page(tab: BrowserTab, target: Str) -> BoundingBox {
  (box, page) = (tab.bounding_box(target), tab.bounding_box(css("html")))
  BoundingBox { ..box, x: box.x - page.x, y: box.y - page.y }
}

test "N and S leave a playback alone, Escape ends it, and Enter keeps its button" {
  tab = open_page()
  tab.press("n")
  wait(1s)
  tab.press("n")
  tab.press("s")
  expect tab.is_visible("Skip ahead") and date(tab) == "Spring, year 1. Low tide 1 of 6"
  tab.press("escape")
  expect not tab.is_visible("Skip ahead") and date(tab) == "Spring, year 1. Low tide 2 of 6"

  tab.press_in("Next low tide", "enter")
  wait_out_playback(tab)
  expect tab.is_focused("Next low tide")
  tab.press("enter")
  expect tides_passed(tab) == 3
}

test "Escape leaves the focus where it was, and still lets go of a chosen species" {
  tab = open_page()
  button = each("Next low tide", "Next season")
  tab.click(css(".entry", showing: "Nori"))
  tab.press_in(button, "enter")
  expect text_of(tab, ".lore").starts_with("Nori.") and tab.is_visible("Skip ahead")
  tab.press("escape")
  expect not text_of(tab, ".lore").starts_with("Nori.") and not tab.is_visible("Skip ahead")
  expect tab.is_focused(button)
}

test "when Skip ahead goes, its focus isn't given to a button that passes time" {
  set_time_limit(120s)
  is_late = each(false, true)
  tab = open_page()
  tab.press_in("Next low tide", "enter")
  tab.focus("Skip ahead")
  if is_late { wait_out_playback(tab) }
  for key in ["enter", "enter", "space"] {
    tab.press(key)
    expect not tab.is_visible("Skip ahead") and tab.count(css(".controls :focus")) == 0
    wait(1s)
  }

  expect tides_passed(tab) == 1
}

test "skipping doesn't scroll the page" {
  tab = open_page()
  tab.resize(390, 800)
  tab.scroll_by(css("html"), 0.0, 250.0)
  wait(400ms)
  pass_tide(tab)
  wait(400ms)
  expect scrolled(tab) == 250.0
}

test "a double click on Skip ahead only skips" {
  tab = open_page()
  tab.click("Next low tide")
  wait(1s)
  tab.double_click("Skip ahead")
  expect tides_passed(tab) == 1 and not tab.is_visible("Skip ahead")
}

test "a click on Skip ahead passes no tide if the playback ends before it's let go" {
  tab = open_page()
  tab.click("Next low tide")
  wait(1s)
  press_slowly(tab, "Skip ahead", :mouse, () => wait_out_playback(tab, within: 10s))
  expect tides_passed(tab) == 1
}
