// A finger on the rock. In the tended pool, the stones are on 14, 48, 35, 23, 39 and 51, and a
// touch on the sponge on 48 lifts the one on 35.
import math { tau }
import random { Rng }
import test_tabs { BrowserTab, css, wait }
import ../art/brush { between, polar }
import ../art/layout { Point, middle, stone_point, width }
import ../rules/grid { Spot }
import ../rules/samples { after_two_moves }
import ./helpers {
  damp_plan, drag_by_finger, is_holding, on_screen, open_game, open_page, pixels_right, places,
  plan, saved_game, tap_at, text_of, touch, touch_screen,
}

with test_tabs

const tended_places: List<Spot> = [14, 48, 35, 23, 39, 51]
const held = "This stone is held. Tap a new place to set it down, or here again to put it back."

test "a tap that slips only lifts a stone, and another in the same place puts it back" {
  set_time_limit(120s)
  (wide, tall) = each((390, 664), (320, 568))
  tab = open_game(after_two_moves(9), screen: touch_screen(wide, tall))
  for slip in [(0.0, -6.0), (0.0, -9.0), (0.0, 9.0), (-9.0, 0.0), (9.0, 0.0), (0.0, 0.0)] {
    tap_at(tab, middle(48), slips: [slip])
    expect places(tab) == tended_places and tab.is_disabled("Undo")
    expect is_holding(tab) and text_of(tab, ".caption").starts_with(held)
    tap_at(tab, middle(48))
    expect places(tab) == tended_places and tab.is_disabled("Undo") and not is_holding(tab)
  }

  tab.tap("Next low tide")
  pool = saved_game(tab).pool
  expect pool.tide == 10 and pool.animals.crabs.size == 2
  expect pool.bed.count(patch => patch.species() == :sponge) == 3
}

test "on the smallest phone a stone is dragged to the next crack, or tapped to a far one" {
  tab = open_game(after_two_moves(9), screen: touch_screen(320, 568))
  drag_by_finger(tab, 35, 36)
  expect places(tab) == [14, 48, 36, 23, 39, 51]
  tab.tap("Undo")
  expect places(tab) == tended_places
  tap_at(tab, stone_point(35))
  expect text_of(tab, ".caption").starts_with("{held} A shore crab lives under the stone here.")
  tap_at(tab, stone_point(8))
  expect places(tab) == [14, 48, 8, 23, 39, 51] and not is_holding(tab)
}

// From the smallest picture to one that's larger than its own units.
const screens: List<(Int, Int)> = [(320, 568), (390, 664), (844, 390), (768, 1024), (1920, 1200)]

fn somewhere_near(point: Point, radius: F64, edit dice: Rng) -> Point {
  offset = polar(radius * dice.float().sqrt(), tau * dice.float())
  Point { x: point.x + offset.x, y: point.y + offset.y }
}

// A finger wanders, and ends as far from where it began as a tap can.
fn wobble(edit dice: Rng) -> List<(F64, F64)> {
  [between(edit dice, 0.0, 10.0), 10.0].map(radius => {
    slip = polar(radius, tau * dice.float())
    (slip.x, slip.y)
  })
}

// What a tap leaves the player with. It's then taken back.
fn outcome(tab: BrowserTab) -> (List<Spot>, Bool, Text, Text) {
  seen = (places(tab), is_holding(tab), text_of(tab, ".caption"), text_of(tab, ".plan"))
  tab.press("ctrl+z")
  seen
}

test "wherever a tap lands and however it wobbles, it does what a steady one does" {
  set_time_limit(120s)
  (wide, tall) = each(screens)
  tab = open_game(after_two_moves(9), screen: touch_screen(wide, tall))
  var dice = random.new(wide)
  for round in 0..6 {
    // In every other round there's a stone in the hand already, which the tap may set down.
    has_stone = round % 2 == 1
    point = somewhere_near(stone_point([35, 48, 23][round / 2]), 80.0, edit dice)
    [steady, wobbly] = [[], wobble(edit dice)].map(slips => {
      if has_stone { tap_at(tab, stone_point(14)) }
      tap_at(tab, point, slips: slips)
      outcome(tab)
    }) else panic("there were two taps")

    expect (point, wobbly) == (point, steady)
    expect has_stone or wobbly.0 == tended_places
  }
}

test "wherever a tap lifts a stone, the caption says so, and a tap within 10 pixels puts it back" {
  set_time_limit(120s)
  (wide, tall) = each(screens)
  tab = open_game(after_two_moves(9), screen: touch_screen(wide, tall))
  ten_pixels = 10.0 * width / tab.bounding_box(css("#pool")).width
  var dice = random.new(tall)
  for place in [14, 48, 35, 23] {
    first = somewhere_near(stone_point(place), 55.0, edit dice)
    tap_at(tab, first, slips: wobble(edit dice))
    expect is_holding(tab) and text_of(tab, ".caption").starts_with(held)
    tap_at(tab, somewhere_near(first, ten_pixels, edit dice), slips: wobble(edit dice))
    expect (first, places(tab), is_holding(tab)) == (first, tended_places, false)
  }
}

test "a touch that has gone more than 10 pixels is a drag, even if it comes back" {
  tab = open_game(after_two_moves(9), screen: touch_screen(320, 568))
  if each(false, true) { tap_at(tab, middle(48)) }
  tap_at(tab, middle(48), slips: [(0.0, -11.0), (3.0, -6.0)])
  expect places(tab) == [14, 48, 36, 23, 39, 51] and not is_holding(tab)
}

test "a second finger that slips doesn't carry off the stone that the first has lifted" {
  tab = open_game(after_two_moves(9), screen: touch_screen(390, 664))
  touch(tab, stone_point(35))
  other = on_screen(tab, stone_point(8))
  tab.finger_down(css("#pool"), other.x, other.y, finger: 2)
  tab.finger_up()
  tab.finger_move(css("#pool"), other.x + 5.0, other.y, finger: 2)
  tab.finger_up(finger: 2)
  expect text_of(tab, ".caption").starts_with(held) and text_of(tab, ".uncovered") == ""
}

test "turning the phone with a finger on a stone puts it back, even in the middle of a drag" {
  is_dragging = each(false, true)
  tab = open_game(after_two_moves(9), screen: touch_screen(390, 664))
  touch(tab, stone_point(35), slips: if is_dragging { [(-60.0, 0.0)] } else { [] })
  tab.resize(667, 375)
  elsewhere = on_screen(tab, stone_point(8))
  if not is_dragging { tab.finger_move(css("#pool"), elsewhere.x, elsewhere.y) }
  tab.finger_up()
  expect places(tab) == tended_places and not is_holding(tab)
}

test "a finger can drag a stone" {
  tab = open_page()
  drag_by_finger(tab, 4, 48)
  expect plan(tab) == damp_plan and not tab.is_disabled("Undo")
}

test "a tap on the slug names it and the crab, though it lifts the stone beside it" {
  tab = open_game(after_two_moves(9))
  tab.resize(390, 800)
  tap_at(tab, middle(35))
  expect is_holding(tab)
  expect text_of(tab, ".caption")
    .ends_with("A shore crab lives under the stone here. A sea slug lives here.")
}

test "a tap lifts a stone from 33 pixels away, but not from 45" {
  tab = open_page(screen: touch_screen(1280, 800))
  tap_at(tab, pixels_right(tab, stone_point(4), 45.0))
  expect not is_holding(tab)
  tap_at(tab, pixels_right(tab, stone_point(4), 33.0))
  expect is_holding(tab)
}

test "a tapped stone goes back from the sky or another stone, but stays held as the phone turns" {
  tab = open_game(after_two_moves(9), screen: touch_screen(390, 664))
  tap_at(tab, stone_point(35))
  expect is_holding(tab)
  tap_at(tab, Point { x: 500.0, y: 30.0 })
  expect places(tab) == tended_places and not is_holding(tab)

  for place in [35, 14] { tap_at(tab, stone_point(place)) }
  expect text_of(tab, ".toast").contains("There's a stone there already.")
  expect not is_holding(tab) and tab.is_disabled("Undo")

  tap_at(tab, stone_point(35))
  tab.resize(664, 390)
  wait(500ms)
  expect is_holding(tab)
  tap_at(tab, stone_point(8))
  expect places(tab) == [14, 48, 8, 23, 39, 51] and not is_holding(tab)
}
