// The page never leaves the player thinking that an unsaved pool is saved.
import test_tabs { BrowserTab, css, wait }
import ./helpers { date, drag_stone, open_pool, pass_season, pass_tide, saved_game }

with test_tabs

const unsaved = "Your changes couldn't be saved on this device."

fn says_unsaved(tab: BrowserTab) -> Bool { tab.is_visible(unsaved) }

fn dismiss_all(tab: BrowserTab) {
  for button in [css("[role=alert] button"), css(".news button")] {
    if tab.is_visible(button) { tab.click(button) }
  }
}

test "every change that isn't saved is owned up to, until a save that has them all" {
  set_time_limit(120s)
  tab = open_pool()
  pass_season(tab)
  tab.set_storage_full(true)
  expect not says_unsaved(tab)
  for _ in 0..2 {
    pass_season(tab)
    expect says_unsaved(tab)
    dismiss_all(tab)
  }

  drag_stone(tab, 4, 48)
  expect says_unsaved(tab)
  dismiss_all(tab)
  tab.click("Remember stones")
  expect says_unsaved(tab) and saved_game(tab).pool.tide == 6

  tab.set_storage_full(false)
  pass_tide(tab)
  expect not says_unsaved(tab)
  tab.reload()
  expect date(tab) == "Winter, year 1. Low tide 2 of 6" and not says_unsaved(tab)
  game = saved_game(tab)
  expect game.pool.stones.places == [14, 48, 8, 23, 39, 51] and game.remembered == game.pool.stones
}
