// Remember stones and Return stones, on the page.
import test_tabs { BrowserTab }
import ../art/layout { Point, stone_point }
import ../rules/grid { Spot, spots }
import ../rules/samples { after_two_moves, save_before_remembering }
import ./helpers {
  Way, click_at, date, drag_stone, make_two_moves, open_game, open_page, places, point_at,
  pool_picture, press, press_slowly, saved_game, sharp_screen, text_of, wait_out_playback,
}

with test_tabs

const first_places: List<Spot> = [14, 4, 8, 23, 39, 51]
const moved_places: List<Spot> = [14, 48, 35, 23, 39, 51]
const buttons: List<Text> = ["Remember stones", "Return stones"]

fn meal(tab: BrowserTab) -> Spot? { saved_game(tab).pool.plan()?.meal }

// A mark is a pale gray outline that's dark inside.
fn marks(tab: BrowserTab) -> List<Spot> {
  picture = pool_picture(tab)
  spots.filter(place => {
    at = stone_point(place)
    [(-19.0, 0.0), (19.0, 0.0), (0.0, -14.0)].all(((x, y)) => {
      color = picture.color_at(Point { x: at.x + x, y: at.y + y })
      color.g > 160 and color.b >= color.r >= color.g and color.b - color.g < 25
    }) and picture.color_at(at).g < 130
  })
}

// The first places are remembered, and then the two moves are made.
fn open_with_stones_away() -> BrowserTab {
  tab = open_page()
  tab.click("Remember stones")
  make_two_moves(tab)
  tab
}

// The crabs' cracks are remembered, and then their stones are sent off.
fn open_with_crabs_uncovered() -> BrowserTab {
  tab = open_game(after_two_moves(9), screen: sharp_screen)
  tab.click("Remember stones")
  drag_stone(tab, 35, 8)
  drag_stone(tab, 48, 4)
  tab
}

test "returning brings back every stone and the meal, and is one move for Undo" {
  set_time_limit(120s)
  tab = open_page()
  forecast = text_of(tab, ".forecast p")
  expect tab.is_disabled("Return stones")
  tab.click("Remember stones")
  expect text_of(tab, ".toast").contains("Stones remembered.")
  expect tab.is_disabled("Return stones") and tab.is_disabled("Undo")
  make_two_moves(tab)
  expect meal(tab) == 48 and not tab.is_disabled("Return stones") and marks(tab) == [4, 8]
  tab.click("Return stones")
  expect marks(tab) == []
  expect places(tab) == first_places and meal(tab) == 44 and tab.is_disabled("Return stones")
  expect text_of(tab, ".forecast p") == forecast and date(tab) == "Spring, year 1. Low tide 1 of 6"

  // With every stone in its place, it's no move at all.
  tab.press("r")
  tab.click("Undo")
  expect places(tab) == moved_places
  tab.click("Undo")
  expect places(tab) == [14, 48, 8, 23, 39, 51]
}

test "returning before the tide ends the warning, and saves the crabs and the sponges" {
  tab = open_with_crabs_uncovered()
  expect text_of(tab, ".uncovered") == "2 crabs and 3 sponges are left uncovered."
  expect meal(tab) == 46
  tab.click("Return stones")
  expect text_of(tab, ".uncovered") == "" and meal(tab) == 62
  tab.click("Next low tide")
  pool = saved_game(tab).pool
  expect pool.animals.crabs == [35, 48] and text_of(tab, ".census h2") == "12 species"
  expect [35, 47, 48].all(spot => pool.bed[spot].species() == :sponge)
}

test "returning after the tide brings nobody back, and the crabs need their six tides again" {
  tab = open_with_crabs_uncovered()
  tab.click("Next low tide")
  expect text_of(tab, ".census h2") == "9 species"
  tab.click("Return stones")
  pool = saved_game(tab).pool
  expect places(tab) == moved_places and text_of(tab, ".census h2") == "9 species"
  expect pool.animals.crabs == [] and pool.bed.all(patch => patch.species() != :sponge)
  expect text_of(tab, ".changes") == "Lost: red sponge, shore crab and sea slug."
  for _ in 0..5 { tab.press("n") }
  expect saved_game(tab).pool.animals.crabs == []
  tab.press("n")
  expect saved_game(tab).pool.animals.crabs == [35, 48]
}

test "remembering again replaces the arrangement, and Undo passes over it" {
  tab = open_page()
  for (from, to) in [(4, 48), (8, 35)] {
    drag_stone(tab, from, to)
    tab.click("Remember stones")
  }

  for _ in 0..2 { tab.click("Undo") }
  expect places(tab) == first_places and tab.is_disabled("Undo")
  tab.click("Return stones")
  expect places(tab) == moved_places
}

test "the arrangement outlasts a reload, and a new pool has none" {
  set_time_limit(120s)
  tab = open_with_stones_away()
  tab.reload()
  expect marks(tab) == [4, 8]
  tab.click("Return stones")
  expect places(tab) == first_places
  for button in ["New pool", "Adopt it"] { tab.click(button) }
  drag_stone(tab, 4, 48)
  expect places(tab).has(48) and tab.is_disabled("Return stones") and marks(tab) == []
}

test "a pool that was saved before has no arrangement, and is otherwise as it was" {
  tab = open_page(screen: sharp_screen, saved: save_before_remembering, is_still: true)
  expect text_of(tab, ".census h2") == "12 species" and tab.is_visible("5 of 10 done")
  drag_stone(tab, 14, 20)
  expect places(tab).has(20) and tab.is_disabled("Return stones") and marks(tab) == []
  tab.click("Undo")
  expect saved_game(tab) == after_two_moves(9)
}

test "a mark shows under a lifted stone, and goes under any stone, but never on the twin" {
  set_time_limit(120s)
  tab = open_with_stones_away()
  click_at(tab, stone_point(14))
  point_at(tab, stone_point(20))
  expect marks(tab) == [4, 8, 14]
  tab.click("Remember stones")
  expect marks(tab) == [4, 8]
  tab.click("Without the star")
  expect marks(tab) == []
  tab.click("Your pool")
  drag_stone(tab, 35, 4)
  expect marks(tab) == [8]
}

test "a mark can be seen in a crack that an uncovered crab is in" {
  expect marks(open_with_crabs_uncovered()) == [35, 48]
}

test "returning redraws the rock just as it was, dashed line and all" {
  set_time_limit(120s)
  tab = open_game(after_two_moves(9), screen: sharp_screen)
  tab.click("Remember stones")
  before = corner_colors(tab)
  drag_stone(tab, 35, 8)
  drag_stone(tab, 48, 4)
  expect corner_colors(tab) != before
  tab.click("Return stones")
  expect corner_colors(tab) == before
}

// The dashed line runs from crack to crack. The pointer is taken away, since it rings a patch.
fn corner_colors(tab: BrowserTab) -> List<test_tabs.TestColor> {
  tab.hover("Next low tide")
  picture = pool_picture(tab)
  spots.map(place => picture.color_at(stone_point(place)))
}

test "returning says so when it opens the star's nook" {
  tab = open_with_stones_away()
  helpers.pass_tide(tab)
  tab.click("Return stones")
  expect text_of(tab, ".toast").contains("dropped back into the water")
}

test "neither button does anything while the twin or a playback is shown" {
  is_twin = each(false, true)
  tab = open_with_stones_away()
  tab.click(if is_twin { "Without the star" } else { "Next season" })
  before = saved_game(tab)
  for button in buttons {
    expect tab.is_disabled(button)
    press_slowly(tab, button, :mouse, () => {})
    press(tab, button, :shortcut)
    expect saved_game(tab) == before and tab.is_visible("Skip ahead") != is_twin
  }

  tab.click(if is_twin { "Your pool" } else { "Skip ahead" })
  tab.press("r")
  expect places(tab) == first_places
}

test "a press that began during a playback does nothing when it's let go" {
  set_time_limit(120s)
  button = each(buttons)
  tab = open_with_stones_away()
  tab.set_frame_rate(2)
  tab.press("n")
  before = saved_game(tab)
  press_slowly(tab, button, :mouse, () => wait_out_playback(tab))
  expect saved_game(tab) == before
}

test "the keys do nothing behind a dialog" {
  tab = open_with_stones_away()
  before = saved_game(tab)
  tab.click("How it works")
  for button in buttons { press(tab, button, :shortcut) }
  expect saved_game(tab) == before
}

test "both work by finger and by key, and straight after a tap on Undo" {
  way = each(Way.finger, Way.enter, Way.space, Way.shortcut)
  tab = open_page()
  make_two_moves(tab)
  press(tab, "Remember stones", way)
  tab.tap("Undo")
  press(tab, "Return stones", way)
  expect places(tab) == moved_places
  if way is :enter | :space { expect tab.is_focused("Return stones") }
}
