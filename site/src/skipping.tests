// Asking to skip never passes time, however early or late it's asked.
import test_tabs { BoundingBox, BrowserTab, becomes_true, css, wait }
import ./helpers { date, open_pool, saved_game }

with test_tabs

fn wait_out_playback(tab: BrowserTab) {
  expect becomes_true(60s, () => not tab.is_visible("Skip ahead"))
}

type Way = mouse | finger | escape

// Asks to skip as someone would who last saw Skip ahead in `place`, whatever is there now.
fn ask_to_skip(tab: BrowserTab, way: Way, place: BoundingBox) {
  page = tab.bounding_box(css("html"))
  (x, y) = (place.x + place.width / 2.0 - page.x, place.y + place.height / 2.0 - page.y)
  match way {
    :mouse => {
      tab.point_at(css("html"), x, y)
      tab.pointer_down()
      tab.pointer_up()
    }
    :finger => {
      tab.finger_down(css("html"), x, y)
      tab.finger_up()
    }
    :escape => tab.press("escape")
  }
}

test "asking to skip a tenth of a second after the playback ends passes no tide" {
  set_time_limit(120s)
  way = each(Way.all)
  (button, tides, shown) = each(
    ("Next low tide", 1, "Spring, year 1. Low tide 2 of 6"),
    ("Next season", 6, "Summer, year 1. Low tide 1 of 6"),
  )
  tab = open_pool()
  if way == :finger { tab.resize(390, 800) }
  tab.set_frame_rate(2)
  tab.click(button)
  place = tab.bounding_box("Skip ahead")
  wait_out_playback(tab)
  wait(100ms)
  ask_to_skip(tab, way, place)
  expect saved_game(tab).pool.tide == tides and date(tab) == shown
}
