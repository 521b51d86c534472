// The line that names the species gained and lost since the player last passed time.
import json
import test_tabs { BrowserTab, css, wait }
import ../rules/samples { after_two_moves }
import ./helpers {
  drag_stone, make_two_moves, open_game, open_page, pass_tide, saved_game, text_of,
  wait_out_playback,
}

with test_tabs

const first_season = "Gained: acorn barnacles, red sponge, pink anemones, green anemone, shore crab and limpet. Lost: coralline weed."

fn changes(tab: BrowserTab) -> Text { text_of(tab, ".changes") }

test "a season's changes leave out the nori that came and went, and wait for the playback" {
  set_time_limit(120s)
  tab = open_page()
  tab.set_frame_rate(2)
  make_two_moves(tab)
  expect changes(tab) == ""
  tab.click("Next season")
  wait(2s)
  expect changes(tab) == ""
  if each(false, true) { tab.click("Skip ahead") } else { wait_out_playback(tab, within: 60s) }
  expect changes(tab) == first_season and text_of(tab, ".census h2") == "11 species"
  tab.click("Next low tide")
  expect changes(tab) == ""
}

test "each press has its own changes, or says that there were none" {
  tab = open_game(after_two_moves(7))
  tab.press("n")
  expect changes(tab) == "No species changed."
  tab.press("n")
  expect changes(tab) == "Gained: sea slug."
  drag_stone(tab, 35, 8)
  drag_stone(tab, 48, 4)
  tab.press("n")
  expect changes(tab) == "Lost: red sponge, shore crab and sea slug."
}

test "the changes outlast stones, Undo, Escape, the twin and a wait" {
  set_time_limit(120s)
  tab = open_game(after_two_moves(0))
  tab.set_frame_rate(1)
  tab.click("Next season")
  drag_stone(tab, 35, 8)
  expect changes(tab) == first_season
  tab.click("Undo")
  tab.press("escape")
  tab.click("Without the star")
  expect changes(tab) == "In your pool. {first_season}"
  tab.click("Your pool")
  wait(15s)
  expect changes(tab) == first_season
}

type Parting = reload | adoption | tide_elsewhere

test "the changes go with a reload, a new pool or another tab's tide, but not its stone" {
  tab = open_page()
  pass_tide(tab)
  var elsewhere = saved_game(tab)
  _ = elsewhere.shift_stone(0, 100)
  tab.store(:local, "pool", json.encode(elsewhere))
  wait(200ms)
  expect changes(tab).starts_with("Gained: ")
  match each(Parting.all) {
    :reload => tab.reload()
    :adoption => for button in ["New pool", "Adopt it"] { tab.click(button) }
    :tide_elsewhere => {
      elsewhere.pass_tides(1)
      tab.store(:local, "pool", json.encode(elsewhere))
    }
  }

  wait(200ms)
  expect changes(tab) == ""
}

test "the changes are in sight below the button that was pressed" {
  set_time_limit(120s)
  (wide, tall) = each((1280, 800), (390, 800), (320, 640))
  tab = open_game(after_two_moves(0))
  tab.resize(wide, tall)
  tab.press("s")
  line = tab.bounding_box(css(".changes"))
  expect line.y > tab.bounding_box(css(".tide")).y and line.y + line.height <= F64(tall)
}
