// The forecast's warning. After the two moves and nine tides, there are crabs at 35 and 48, and
// sponges on 35, 47 and 48.
import test_tabs { BrowserTab, css }
import ../art/layout { Point, stone_point }
import ../rules/samples { after_two_moves }
import ../views/words
import ./helpers { carry_stone, drag_stone, open_game, point_at, saved_game, text_of }

fn warning(tab: BrowserTab) -> Text { text_of(tab, ".uncovered") }

test "the warning follows a held stone, and the forecast keeps its height" with test_tabs {
  tab = open_game(after_two_moves(9))
  tab.resize(each(1280, 320), 800)
  height = tab.bounding_box(css(".forecast")).height
  carry_stone(tab, 35, stone_point(8))
  expect warning(tab) == "1 crab and 2 sponges are left uncovered."
  expect tab.bounding_box(css(".forecast")).height == height
  point_at(tab, stone_point(34))
  expect warning(tab) == "1 crab and 1 sponge are left uncovered."

  // From the sky, it would go back where it was.
  point_at(tab, Point { x: 100.0, y: 30.0 })
  expect warning(tab) == ""
}

test "another stone or Undo ends the warning, and nobody is lost" with test_tabs {
  tab = open_game(after_two_moves(9))
  expect warning(tab) == ""
  drag_stone(tab, 35, 8)
  expect warning(tab) == "1 crab and 2 sponges are left uncovered."
  expect text_of(tab, ".census h2") == "12 species"
  if each(false, true) { tab.click("Undo") } else { drag_stone(tab, 14, 35) }
  expect warning(tab) == ""
  tab.click("Next low tide")
  pool = saved_game(tab).pool
  expect pool.tide == 10 and pool.animals.crabs == [35, 48]
  expect [35, 47, 48].all(spot => pool.bed[spot].species() == :sponge)
}

test "all that the forecast warned of is lost at the next tide" with test_tabs {
  tab = open_game(after_two_moves(9))
  drag_stone(tab, 35, 8)
  drag_stone(tab, 48, 4)
  expect warning(tab) == "2 crabs and 3 sponges are left uncovered."
  tab.click("Next low tide")
  expect warning(tab) == "" and text_of(tab, ".census h2") == "9 species"
}

test "the warning names only those that there are" {
  expect words.uncovered(after_two_moves(7).pool.with_stone(1, 4)) == "1 crab is left uncovered."
  expect words.uncovered(after_two_moves(5).pool.with_stone(2, 8)) == "1 sponge is left uncovered."
}
