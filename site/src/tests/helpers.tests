// What the page tests share.
import json
import test_tabs { BrowserTab, TestColor, becomes_true, css, open_blank_tab, wait }
import ../art/layout { Point, middle, stone_point, width }
import ../art/panorama
import ../rules/game { Game }
import ../rules/grid { Spot }

// The window that a page opens in. A mouse and a finger both work in any, but only on a touch
// screen does the page lay itself out for a finger.
pub data Screen {
  wide: Int = 1280,
  tall: Int = 800,
  pixel_ratio: F64 = 1.0,
  is_touch: Bool = false,
  // Every frame has to be painted, so the tests have few in a second.
  frame_rate: Int = 5,
}

// Thin lines and small figures can be read on this one.
pub const sharp_screen = Screen { pixel_ratio: 2.0 }

pub fn touch_screen(wide: Int, tall: Int) -> Screen {
  Screen { wide, tall, is_touch: true, frame_rate: 2 }
}

// With no `saved` text, the browser keeps what it has, which in a new one brings the first pool.
// `is_still` asks for reduced motion, so that nothing sways and a tide has no playback.
pub fn open_page(
  screen: Screen = Screen {},
  saved: Str? = none,
  is_still: Bool = false,
) -> BrowserTab {
  tab = open_blank_tab()
  if screen.is_touch { tab.add_touch_screen() }
  if saved is some(text) { tab.store(:local, "pool", text) }
  if is_still { tab.set_reduced_motion(true) }
  tab.resize(screen.wide, screen.tall, pixel_ratio: screen.pixel_ratio)
  tab.set_frame_rate(screen.frame_rate)
  tab.visit("/")
  expect tab.count(css(".alert")) == 0
  tab
}

// Opens the page on a saved game, and keeps it still.
pub fn open_game(game: Game, screen: Screen = Screen {}) -> BrowserTab {
  open_page(screen: screen, saved: json.encode(game), is_still: true)
}

pub fn saved_game(tab: BrowserTab) -> Game {
  saved = tab.stored(:local, "pool") else panic("nothing has been saved")
  json.try_decode<Game>(saved) else panic("the save can't be read")
}

// Where the six stones lie in the save.
pub fn places(tab: BrowserTab) -> List<Spot> { saved_game(tab).pool.stones.places }

// A tide is saved at once, while the date on the page waits for the playback.
pub fn tides_passed(tab: BrowserTab) -> Int { saved_game(tab).pool.tide }

// Turns the picture's units into the canvas's pixels.
pub fn on_screen(tab: BrowserTab, point: Point) -> Point {
  scale = tab.bounding_box(css("#pool")).width / width
  Point { x: point.x * scale, y: point.y * scale }
}

// A canvas, to be read at many points in its drawing's own units.
pub type Picture { tab: BrowserTab, target: Text, scale: F64 }

pub fn Picture.new(tab: BrowserTab, target: Str, units_wide: F64) -> Picture {
  Picture { tab, target, scale: tab.bounding_box(target).width / units_wide }
}

pub fn Picture.color_at(self, point: Point) -> TestColor {
  @tab.color_at(@target, point.x * @scale, point.y * @scale)
}

// The pool's next frame.
pub fn pool_picture(tab: BrowserTab) -> Picture {
  wait(200ms)
  Picture(tab, css("#pool"), width)
}

// The same, for just one point.
pub fn color_at(tab: BrowserTab, point: Point) -> TestColor { pool_picture(tab).color_at(point) }

pub fn panorama_picture(tab: BrowserTab) -> Picture {
  wait(200ms)
  Picture(tab, css("#panorama"), panorama.width)
}

pub fn is_orange(color: TestColor) -> Bool {
  color.r > 230 and 90 < color.g < 190 and color.b < 110
}

// The dots of its route are orange too, and march through the middles of the patches.
pub fn shows_star(tab: BrowserTab, spot: Spot) -> Bool {
  color = color_at(tab, middle(spot))
  is_orange(color) and color != TestColor { r: 255, g: 177, b: 61, a: 255 }
}

pub fn date(tab: BrowserTab) -> Text { tab.texts(css(".date > *")).join(". ") }

// The ways to press a button. The last is the key that does the button's job.
pub type Way = mouse | finger | enter | space | shortcut

table shortcut_of(button: Str) -> Str {
  "Next low tide"   => "n"
  "Next season"     => "s"
  "Skip ahead"      => "escape"
  "Undo"            => "ctrl+z"
  "Remember stones" => "k"
  "Return stones"   => "r"
  else              => panic("that button has no shortcut")
}

pub fn press(tab: BrowserTab, button: Str, way: Way) {
  match way {
    :mouse => tab.click(button)
    :finger => tab.tap(button)
    :enter | :space => tab.press_in(button, way.name)
    :shortcut => tab.press(shortcut_of(button))
  }
}

// Holds a button down for as long as `meanwhile` takes, and a key repeats before it's let go.
// Unlike `press`, this doesn't mind if the button is disabled.
pub fn press_slowly(tab: BrowserTab, button: Str, way: Way, meanwhile: fn()) {
  match way {
    :mouse => {
      tab.hover(button)
      tab.pointer_down()
      meanwhile()
      tab.pointer_up()
    }
    :finger => {
      tab.finger_down(button, 40.0, 15.0)
      meanwhile()
      tab.finger_up()
    }
    :enter | :space | :shortcut => {
      key: Text = if way == :shortcut { shortcut_of(button) } else { way.name }
      if way != :shortcut { tab.focus(button) }
      tab.key_down(key)
      meanwhile()
      for _ in 0..3 { tab.key_repeat(key) }
      tab.key_up(key)
    }
  }
}

pub fn pass_tide(tab: BrowserTab) {
  tab.click("Next low tide")
  tab.click("Skip ahead")
}

pub fn pass_season(tab: BrowserTab) {
  tab.click("Next season")
  tab.click("Skip ahead")
}

pub fn wait_out_playback(tab: BrowserTab, within: Duration = 20s) {
  expect becomes_true(within, () => not tab.is_visible("Skip ahead"))
}

// The point of the picture that's so many of the screen's pixels to the right of another.
pub fn pixels_right(tab: BrowserTab, point: Point, pixels: F64) -> Point {
  Point { x: point.x + pixels * width / tab.bounding_box(css("#pool")).width, y: point.y }
}

pub fn point_at(tab: BrowserTab, point: Point) {
  pixel = on_screen(tab, point)
  tab.point_at(css("#pool"), pixel.x, pixel.y)
}

pub fn click_at(tab: BrowserTab, point: Point) {
  point_at(tab, point)
  tab.pointer_down()
  tab.pointer_up()
}

// Drags a stone from its place to a point, and doesn't let go.
pub fn carry_stone(tab: BrowserTab, from: Spot, to: Point) {
  point_at(tab, stone_point(from))
  tab.pointer_down()
  point_at(tab, to)
}

pub fn drag_stone(tab: BrowserTab, from: Spot, to: Spot) {
  carry_stone(tab, from, stone_point(to))
  tab.pointer_up()
}

// These are the moves of `samples.after_two_moves`, which make a nook on 48.
pub fn make_two_moves(tab: BrowserTab) {
  drag_stone(tab, 4, 48)
  drag_stone(tab, 8, 35)
}

// Puts a finger on a point of the picture, and slides it through places that are so many of the
// screen's pixels from there. It doesn't lift.
pub fn touch(tab: BrowserTab, point: Point, slips: [(F64, F64)] = []) {
  pixel = on_screen(tab, point)
  tab.finger_down(css("#pool"), pixel.x, pixel.y)
  for (right, down) in slips {
    tab.finger_move(css("#pool"), pixel.x + right, pixel.y + down)
  }
}

pub fn tap_at(tab: BrowserTab, point: Point, slips: [(F64, F64)] = []) {
  touch(tab, point, slips: slips)
  tab.finger_up()
}

pub fn carry_by_finger(tab: BrowserTab, from: Spot, to: Spot) {
  touch(tab, stone_point(from))
  pixel = on_screen(tab, stone_point(to))
  tab.finger_move(css("#pool"), pixel.x, pixel.y)
}

pub fn drag_by_finger(tab: BrowserTab, from: Spot, to: Spot) {
  carry_by_finger(tab, from, to)
  tab.finger_up()
}

pub fn is_holding(tab: BrowserTab) -> Bool { tab.count(css(".holding")) == 1 }

pub fn text_of(tab: BrowserTab, selector: Str) -> Text { tab.texts(css(selector)).join(" ") }

pub fn is_in_view(tab: BrowserTab, target: Str, wide: Int, tall: Int) -> Bool {
  box = tab.bounding_box(target)
  0.0 <= box.x <= F64(wide) - box.width and 0.0 <= box.y <= F64(tall) - box.height
}

// How far down the page has been scrolled.
pub fn scrolled(tab: BrowserTab) -> F64 { -tab.bounding_box(css("html")).y }

// The first pool's forecast, and what it becomes with a stone on 48.
pub const first_plan = "It will eat grown mussels on the low shore, and rest in the water."
pub const damp_plan = "It will eat old mussels on the middle shore, and rest in the water."

pub fn plan(tab: BrowserTab) -> Text { text_of(tab, ".plan") }

pub fn expect_nothing_moved(tab: BrowserTab) {
  expect plan(tab) == first_plan and tab.is_disabled("Undo") and not is_holding(tab)
}

// A save with the value of one field swapped for another.
pub fn swapped(saved: Str, field: Str, from: Str, to: Str) -> Text {
  expect saved.contains("\"{field}\":{from}")
  saved.replace("\"{field}\":{from}", "\"{field}\":{to}")
}
