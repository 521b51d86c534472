// What the page says of a picture that the browser has taken. test/graphics_restart.mjs tests that
// the pictures come back.
import test_tabs { BrowserTab, css, wait }
import ../rules/samples { after_two_moves }
import ./helpers { Screen, open_game, saved_game, touch_screen }

with test_tabs

fn asks_for_reload(tab: BrowserTab) -> Bool {
  tab.is_visible("A picture can't be drawn. The page needs a reload.")
}

const canvases: List<Text> = ["#pool", "#panorama", ".census li:first-child canvas"]

test "a picture that stays lost for three seconds is owned up to, until it's restored" {
  set_time_limit(120s)
  canvas = css(each(canvases))
  tab = open_game(after_two_moves(9), screen: touch_screen(390, 664))
  tab.fire_event(canvas, "contextlost")
  wait(2s)
  expect not asks_for_reload(tab)
  wait(2s)
  expect asks_for_reload(tab)
  tab.fire_event(canvas, "contextrestored")
  wait(1s)
  expect not asks_for_reload(tab) and saved_game(tab) == after_two_moves(9)
}

test "the page asks for a reload just when some picture isn't restored with the others" {
  set_time_limit(120s)
  restored = canvases[..each(2, 3)]
  tab = open_game(after_two_moves(9), screen: touch_screen(390, 664))
  for canvas in canvases { tab.fire_event(css(canvas), "contextlost") }
  wait(500ms)
  for canvas in restored { tab.fire_event(css(canvas), "contextrestored") }
  wait(5s)
  expect asks_for_reload(tab) == (restored.size == 2)
}

test "a lost picture and an unsaved pool are both owned up to, each for as long as it lasts" {
  unsaved = "Your changes couldn't be saved on this device."
  tab = open_game(after_two_moves(9), screen: Screen { frame_rate: 2 })
  tab.set_storage_full(true)
  tab.click("Remember stones")
  tab.fire_event(css("#pool"), "contextlost")
  wait(4s)
  expect tab.is_visible(unsaved) and asks_for_reload(tab)
  tab.fire_event(css("#pool"), "contextrestored")
  wait(1s)
  expect tab.texts(css(".alert")) == [unsaved]
}
