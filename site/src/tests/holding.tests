// While a stone is held, the page shows a pool that isn't yet the player's. So no command may act
// on the real one, however the stone was lifted and however the command is given.
import test_tabs { BrowserTab, css, wait }
import ../art/layout { middle, stone_point }
import ./helpers {
  Way, carry_stone, click_at, damp_plan, drag_stone, expect_nothing_moved, is_holding,
  make_two_moves, open_page, pass_tide, plan, point_at, press, press_slowly, saved_game, shows_star,
  text_of, tides_passed,
}

with test_tabs

type Grip = dragged | clicked | keyed

// Holds the stone from 4 over 48, where it would change the star's meal.
fn hold_stone(tab: BrowserTab, grip: Grip) {
  match grip {
    :dragged => carry_stone(tab, 4, stone_point(48))
    :clicked => {
      click_at(tab, stone_point(4))
      point_at(tab, stone_point(48))
    }
    :keyed => {
      point_at(tab, middle(4))
      tab.focus(css("#pool"))
      for key in "enter down down down right right right right right".words() { tab.press(key) }
    }
  }
}

test "with a stone in the hand, a command only puts it back, and works when it's given again" {
  set_time_limit(120s)

  // A mouse that's dragging can't click as well.
  (grip, way) = each(
    (Grip.dragged, Way.shortcut),
    (Grip.clicked, Way.shortcut),
    (Grip.clicked, Way.mouse),
    (Grip.keyed, Way.shortcut),
    (Grip.keyed, Way.mouse),
    (Grip.keyed, Way.finger),
  )
  tab = open_page()
  tab.press("k")
  drag_stone(tab, 51, 116)
  before = saved_game(tab)
  forecast = text_of(tab, ".plan")
  for button in ["Remember stones", "Return stones", "Undo", "Next season", "Next low tide"] {
    hold_stone(tab, grip)
    expect text_of(tab, ".plan") != forecast
    press(tab, button, way)
    if grip == :dragged { tab.pointer_up() }
    expect (button, tides_passed(tab), saved_game(tab) == before) == (button, 0, true)
    expect text_of(tab, ".plan") == forecast and not is_holding(tab)
  }

  wait(1s)
  press(tab, "Next low tide", way)
  expect saved_game(tab).journal.gaps.map(gap => some(gap.spot)) == [before.pool.plan()?.meal]
}

test "a tide that's asked for in the middle of a drag leaves the stone where it was" {
  tab = open_page()
  carry_stone(tab, 4, stone_point(48))
  tab.press("n")
  tab.pointer_up()
  expect text_of(tab, ".toast").contains("no tide has passed")
  pass_tide(tab)
  expect tab.is_disabled("Undo") and shows_star(tab, 57)
}

test "the star doesn't eat one meal while the forecast promises another" {
  tab = open_page()
  carry_stone(tab, 4, stone_point(48))
  expect plan(tab) == damp_plan
  tab.press("n")
  tab.pointer_up()
  expect tab.stored(:local, "pool") is none
  expect_nothing_moved(tab)
}

test "with a stone in the hand, the Undo button leaves the move before alone" {
  tab = open_page()
  drag_stone(tab, 4, 48)
  click_at(tab, stone_point(8))
  tab.click("Undo")
  expect plan(tab) == damp_plan and not is_holding(tab)
}

test "either button only puts back a held stone, even at a double click" {
  (button, is_double) = (each("Remember stones", "Return stones"), each(false, true))
  tab = open_page()
  tab.click("Remember stones")
  make_two_moves(tab)
  before = saved_game(tab)
  click_at(tab, stone_point(14))
  point_at(tab, stone_point(20))
  expect is_holding(tab)
  if is_double { tab.double_click(button) } else { tab.click(button) }
  expect saved_game(tab) == before and not is_holding(tab)
}

test "Return stones puts back a held stone even while it's disabled" {
  tab = open_page()
  click_at(tab, stone_point(14))
  expect is_holding(tab) and tab.is_disabled("Return stones")
  press_slowly(tab, "Return stones", :mouse, () => {})
  expect not is_holding(tab)
}
