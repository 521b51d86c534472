// While a stone is held, the page shows a pool that isn't yet the player's. So no command may act
// on the real one, however the stone was lifted and however the command is given.
import test_tabs { BrowserTab, css, wait }
import ../art/layout { middle, stone_point }
import ./helpers {
  Way, carry_stone, click_at, drag_stone, is_holding, open_page, point_at, press, saved_game,
  text_of, tides_passed,
}

with test_tabs

type Grip = dragged | clicked | keyed

// Holds the stone from 4 over 48, where it would change the star's meal.
fn hold_stone(tab: BrowserTab, grip: Grip) {
  match grip {
    :dragged => carry_stone(tab, 4, stone_point(48))
    :clicked => {
      click_at(tab, stone_point(4))
      point_at(tab, stone_point(48))
    }
    :keyed => {
      point_at(tab, middle(4))
      tab.focus(css("#pool"))
      for key in "enter down down down right right right right right".words() { tab.press(key) }
    }
  }
}

test "with a stone in the hand, a command only puts it back, and works when it's given again" {
  set_time_limit(120s)

  // A mouse that's dragging can't click as well.
  (grip, way) = each(
    (Grip.dragged, Way.shortcut),
    (Grip.clicked, Way.shortcut),
    (Grip.clicked, Way.mouse),
    (Grip.keyed, Way.shortcut),
    (Grip.keyed, Way.mouse),
    (Grip.keyed, Way.finger),
  )
  tab = open_page()
  tab.press("k")
  drag_stone(tab, 51, 116)
  before = saved_game(tab)
  forecast = text_of(tab, ".plan")
  for button in ["Remember stones", "Return stones", "Undo", "Next season", "Next low tide"] {
    hold_stone(tab, grip)
    expect text_of(tab, ".plan") != forecast
    press(tab, button, way)
    if grip == :dragged { tab.pointer_up() }
    expect (button, tides_passed(tab), saved_game(tab) == before) == (button, 0, true)
    expect text_of(tab, ".plan") == forecast and not is_holding(tab)
  }

  wait(1s)
  press(tab, "Next low tide", way)
  expect saved_game(tab).journal.gaps.map(gap => some(gap.spot)) == [before.pool.plan()?.meal]
}
