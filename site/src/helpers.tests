// What the page tests share.
import json
import test_tabs { BrowserTab, TestColor, becomes_true, css, open_blank_tab, open_tab, wait }
import ./art/layout { Point, stone_point, width }
import ./rules/game { Game }
import ./rules/grid { Spot }

// Every frame has to be painted, so the tests run at a low frame rate.
pub fn open_pool() -> BrowserTab {
  tab = open_tab("/")
  tab.resize(1280, 800)
  tab.set_frame_rate(5)
  wait(400ms)
  tab
}

// Opens a saved game on a sharp screen where nothing moves, so that thin lines can be read.
pub fn open_still(saved: Str) -> BrowserTab {
  tab = open_blank_tab()
  tab.store(:local, "pool", saved)
  tab.resize(1280, 800, pixel_ratio: 2.0)
  tab.set_reduced_motion(true)
  tab.set_frame_rate(5)
  tab.visit("/")
  expect tab.count(css(".alert")) == 0
  tab
}

// Opens a game on a touch screen, with reduced motion.
pub fn open_on_phone(game: Game, wide: Int, tall: Int) -> BrowserTab {
  tab = open_blank_tab()
  tab.add_touch_screen()
  tab.store(:local, "pool", json.encode(game))
  tab.resize(wide, tall)
  tab.set_reduced_motion(true)
  tab.set_frame_rate(2)
  tab.visit("/")
  tab
}

pub fn saved_game(tab: BrowserTab) -> Game {
  saved = tab.stored(:local, "pool") else panic("nothing has been saved")
  json.try_decode<Game>(saved) else panic("the save can't be read")
}

// Turns the picture's units into the canvas's pixels.
pub fn on_screen(tab: BrowserTab, point: Point) -> Point {
  scale = tab.bounding_box(css("#pool")).width / width
  Point { x: point.x * scale, y: point.y * scale }
}

// Waits for the next frame, and reads a point of it.
pub fn color_at(tab: BrowserTab, point: Point) -> TestColor {
  wait(200ms)
  pixel = on_screen(tab, point)
  tab.color_at(css("#pool"), pixel.x, pixel.y)
}

// A canvas, to be read at many points in its drawing's own units.
pub type Picture { tab: BrowserTab, target: Text, scale: F64 }

pub fn Picture.new(tab: BrowserTab, target: Str, units_wide: F64) -> Picture {
  Picture { tab, target, scale: tab.bounding_box(target).width / units_wide }
}

pub fn Picture.color_at(self, point: Point) -> TestColor {
  @tab.color_at(@target, point.x * @scale, point.y * @scale)
}

// The pool's next frame.
pub fn pool_picture(tab: BrowserTab) -> Picture {
  wait(200ms)
  Picture(tab, css("#pool"), width)
}

pub fn is_orange(color: TestColor) -> Bool {
  color.r > 230 and 90 < color.g < 190 and color.b < 110
}

pub fn date(tab: BrowserTab) -> Text { tab.texts(css(".date > *")).join(". ") }

pub fn pass_tide(tab: BrowserTab) {
  tab.click("Next low tide")
  tab.click("Skip ahead")
}

pub fn pass_season(tab: BrowserTab) {
  tab.click("Next season")
  tab.click("Skip ahead")
}

pub fn wait_out_playback(tab: BrowserTab, within: Duration = 20s) {
  expect becomes_true(within, () => not tab.is_visible("Skip ahead"))
}

pub fn point_at(tab: BrowserTab, point: Point) {
  pixel = on_screen(tab, point)
  tab.point_at(css("#pool"), pixel.x, pixel.y)
}

pub fn click_at(tab: BrowserTab, point: Point) {
  point_at(tab, point)
  tab.pointer_down()
  tab.pointer_up()
}

// Drags a stone from its place to a point, and doesn't let go.
pub fn carry_stone(tab: BrowserTab, from: Spot, to: Point) {
  point_at(tab, stone_point(from))
  tab.pointer_down()
  point_at(tab, to)
}

pub fn drag_stone(tab: BrowserTab, from: Spot, to: Spot) {
  carry_stone(tab, from, stone_point(to))
  tab.pointer_up()
}

// Puts a finger on a point of the picture, and slides it through places that are so many of the
// screen's pixels from there. It doesn't lift.
pub fn touch(tab: BrowserTab, point: Point, slips: [(F64, F64)] = []) {
  pixel = on_screen(tab, point)
  tab.finger_down(css("#pool"), pixel.x, pixel.y)
  for (right, down) in slips {
    tab.finger_move(css("#pool"), pixel.x + right, pixel.y + down)
  }
}

pub fn tap_at(tab: BrowserTab, point: Point, slips: [(F64, F64)] = []) {
  touch(tab, point, slips: slips)
  tab.finger_up()
}

pub fn carry_by_finger(tab: BrowserTab, from: Spot, to: Spot) {
  touch(tab, stone_point(from))
  pixel = on_screen(tab, stone_point(to))
  tab.finger_move(css("#pool"), pixel.x, pixel.y)
}

pub fn drag_by_finger(tab: BrowserTab, from: Spot, to: Spot) {
  carry_by_finger(tab, from, to)
  tab.finger_up()
}

pub fn text_of(tab: BrowserTab, selector: Str) -> Text { tab.texts(css(selector)).join(" ") }

pub fn is_in_view(tab: BrowserTab, target: Str, wide: Int, tall: Int) -> Bool {
  box = tab.bounding_box(target)
  0.0 <= box.x <= F64(wide) - box.width and 0.0 <= box.y <= F64(tall) - box.height
}

// How far down the page has been scrolled.
pub fn scrolled(tab: BrowserTab) -> F64 { -tab.bounding_box(css("html")).y }
