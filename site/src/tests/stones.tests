// Moving a stone by the mouse or the keys, and Undo. In the first pool the stones start on 14, 4,
// 8, 23, 39 and 51, and there are old mussels on 48, two steps from the water.
import test_tabs { css, wait }
import ../art/layout { Point, middle, stone_point }
import ./helpers {
  carry_stone, click_at, color_at, damp_plan, date, drag_stone, expect_nothing_moved, is_holding,
  make_two_moves, open_page, pass_tide, pixels_right, places, plan, point_at, shows_star, text_of,
}

with test_tabs

const nook_plan = "It will eat old mussels on the middle shore, and rest in a nook."

test "a dragged stone changes the forecast before it's let go, and Undo takes it back" {
  tab = open_page()
  before = color_at(tab, stone_point(48))
  carry_stone(tab, 4, stone_point(48))
  expect plan(tab) == damp_plan and tab.is_disabled("Undo") and is_holding(tab)
  tab.pointer_up()
  expect plan(tab) == damp_plan and color_at(tab, stone_point(48)) != before
  tab.click("Undo")
  expect_nothing_moved(tab)
}

test "one click lifts a stone, and another sets it down" {
  tab = open_page()
  click_at(tab, stone_point(4))
  click_at(tab, stone_point(48))
  point_at(tab, middle(100))
  expect plan(tab) == damp_plan and not tab.is_disabled("Undo")
}

test "clicking a stone twice isn't a move" {
  tab = open_page()
  click_at(tab, stone_point(4))
  click_at(tab, stone_point(4))
  expect_nothing_moved(tab)
}

test "a click lifts a stone from 25 pixels away, but not from 33" {
  tab = open_page()
  click_at(tab, pixels_right(tab, stone_point(4), 33.0))
  expect not is_holding(tab)
  click_at(tab, pixels_right(tab, stone_point(4), 25.0))
  expect is_holding(tab)
}

test "a press on a stone is still a click after 11 pixels, and a drag after 13" {
  tab = open_page()
  carry_stone(tab, 4, pixels_right(tab, stone_point(4), 11.0))
  tab.pointer_up()
  expect is_holding(tab)
  expect text_of(tab, ".caption").starts_with("A stone keeps three patches damp.")
  tab.press("escape")
  carry_stone(tab, 4, pixels_right(tab, stone_point(4), 13.0))
  tab.pointer_up()
  expect_nothing_moved(tab)
}

test "Tab puts back a stone that the keys hold, and Space does what Enter does" {
  tab = open_page()
  tab.focus(css("#pool"))
  point_at(tab, middle(4))
  for key in "enter up up right".words() { tab.press(key) }
  expect is_holding(tab)
  tab.press("tab")
  expect_nothing_moved(tab)
  expect tab.stored(:local, "pool") is none

  tab.focus(css("#pool"))
  point_at(tab, pixels_right(tab, middle(4), 1.0))
  for key in "space up up right space".words() { tab.press(key) }
  expect places(tab) == [14, 5, 8, 23, 39, 51]
}

test "the keys can move a stone" {
  tab = open_page()
  tab.focus(css("#pool"))
  for key in "right right right right right up enter left left left enter".words() {
    tab.press(key)
  }

  expect plan(tab) == damp_plan and not tab.is_disabled("Undo")
  tab.press("ctrl+z")
  expect_nothing_moved(tab)
}

test "the keys can lift a stone in the corner, though another lies beside it" {
  tab = open_page()
  drag_stone(tab, 4, 102)
  drag_stone(tab, 8, 116)
  point_at(tab, middle(116))
  for key in "enter left left enter".words() { tab.press_in(css("#pool"), key) }
  expect places(tab) == [14, 102, 114, 23, 39, 51]
}

test "a stone goes back if it's dropped in the sky or on another, or if Escape is pressed" {
  tab = open_page()
  carry_stone(tab, 4, Point { x: 500.0, y: 30.0 })
  expect text_of(tab, ".caption") == "That's off the rock, so the stone would go back where it was."
  tab.pointer_up()
  expect_nothing_moved(tab)

  drag_stone(tab, 4, 8)
  expect text_of(tab, ".toast").contains("There's a stone there already.")
  expect_nothing_moved(tab)

  carry_stone(tab, 4, stone_point(48))
  tab.press("escape")
  tab.pointer_up()
  expect_nothing_moved(tab)
}

test "lifting a stone ends a playback, and a tide can't be undone" {
  tab = open_page()
  drag_stone(tab, 4, 48)
  tab.click("Next low tide")
  wait(400ms)
  click_at(tab, stone_point(8))
  expect date(tab) == "Spring, year 1. Low tide 2 of 6" and tab.is_disabled("Undo")
}

test "the star rests in a nook, and drops into the water when that's opened" {
  tab = open_page()
  make_two_moves(tab)
  expect plan(tab) == nook_plan
  expect text_of(tab, ".cost") == "The trip takes 1 of its 12 drops of moisture."
  pass_tide(tab)
  expect shows_star(tab, 48)

  drag_stone(tab, 35, 8)
  expect text_of(tab, ".toast").contains("dropped back into the water")
  expect shows_star(tab, 71) and not shows_star(tab, 48)
  tab.click("Undo")
  expect shows_star(tab, 48)
}

test "Undo keeps the last fifty moves" {
  set_time_limit(120s)
  tab = open_page()
  tab.set_frame_rate(1)
  tab.focus(css("#pool"))
  point_at(tab, middle(4))
  for move in 0..51 {
    for key in ["enter", if move % 2 == 0 { "right" } else { "left" }, "enter"] { tab.press(key) }
  }

  for _ in 0..49 { tab.press("ctrl+z") }
  tab.click("Undo")
  expect tab.is_disabled("Undo") and places(tab) == [14, 5, 8, 23, 39, 51]
}
