// What the page tests share.
import test_tabs { BrowserTab, TestColor, css, open_tab, wait }
import ./art/layout { Point, width }

// Every frame has to be painted, so the tests run at a low frame rate.
pub fn open_pool() -> BrowserTab {
  tab = open_tab("/")
  tab.resize(1280, 800)
  tab.set_frame_rate(5)
  wait(400ms)
  tab
}

// Turns the picture's units into the canvas's pixels.
pub fn on_screen(tab: BrowserTab, point: Point) -> Point {
  scale = tab.bounding_box(css("#pool")).width / width
  Point { x: point.x * scale, y: point.y * scale }
}

// Waits for the next frame, and reads a point of it.
pub fn color_at(tab: BrowserTab, point: Point) -> TestColor {
  wait(200ms)
  pixel = on_screen(tab, point)
  tab.color_at(css("#pool"), pixel.x, pixel.y)
}

pub fn is_orange(color: TestColor) -> Bool {
  color.r > 230 and 90 < color.g < 190 and color.b < 110
}

pub fn date(tab: BrowserTab) -> Text { tab.texts(css(".date > *")).join(". ") }

pub fn pass_tide(tab: BrowserTab) {
  tab.click("Next low tide")
  tab.click("Skip ahead")
}

pub fn pass_season(tab: BrowserTab) {
  tab.click("Next season")
  tab.click("Skip ahead")
}
