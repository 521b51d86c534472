// On a phone the panorama is wider than its frame, and scrolls sideways in it.
import test_tabs { BrowserTab, css, open_blank_tab, wait }
import ./helpers { date, pass_season }

with test_tabs

fn open_phone() -> BrowserTab {
  tab = open_blank_tab()
  tab.resize(390, 800)
  tab.set_frame_rate(5)
  tab.visit("/")
  wait(400ms)
  tab
}

fn is_in_frame(tab: BrowserTab, target: Str) -> Bool {
  (frame, box) = (tab.bounding_box(css(".scroller")), tab.bounding_box(target))
  frame.x <= box.x and box.x + box.width <= frame.x + frame.width
}

// The panorama has a column for each of a year's tides, which are counted from 0.
fn column(index: Int) -> Text { css(".gaps > :nth-child({index + 1})") }

fn page_top(tab: BrowserTab) -> F64 { tab.bounding_box(css("html")).y }

test "after seven seasons a phone shows the present and the last gap, and a new pool its spring" {
  set_time_limit(120s)
  tab = open_phone()
  for _ in 0..7 { pass_season(tab) }
  for _ in 0..2 {
    wait(400ms)
    expect date(tab) == "Winter, year 2. Low tide 1 of 6"
    expect is_in_frame(tab, column(18)) and is_in_frame(tab, "Gap of autumn, year 2, tide 6")
    expect page_top(tab) == 0.0
    tab.reload()
  }

  tab.click("New pool")
  tab.click("Adopt it")
  wait(400ms)
  expect is_in_frame(tab, css(".season-names span", text: "Spring, year 1"))
}
