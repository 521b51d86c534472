// The page as a whole. Each of its subjects has a file in tests/.
import test_tabs
import ./art/layout { Point, middle }
import ./tests/helpers { carry_stone, date, open_page, plan, point_at, text_of }

with test_tabs

test "nothing breaks under random clicks, keys and reloads" {
  set_time_limit(120s)
  open_page().run_random_steps(60)
}

// The stones are dropped by eye, as the README describes their places, and not on the very cracks.
test "the README's first season plays as it's shown" {
  tab = open_page(is_still: true)
  expect text_of(tab, ".census h2") == "6 species"
  point_at(tab, middle(48))
  expect text_of(tab, ".caption").contains("Too dry")

  (lettuce, clump) = (middle(47), middle(48))
  carry_stone(tab, 4, Point { x: clump.x, y: clump.y + 35.0 })
  tab.pointer_up()
  expect plan(tab) == "It will eat old mussels on the middle shore, and rest in the water."
  carry_stone(tab, 8, Point { x: lettuce.toward(clump, 0.5).x, y: lettuce.y - 30.0 })
  tab.pointer_up()
  expect plan(tab).ends_with("and rest in a nook.")

  tab.click("Next season")
  expect date(tab) == "Summer, year 1. Low tide 1 of 6"
  expect text_of(tab, ".census header") == "11 species 8 without the star"
  expect text_of(tab, ".changes")
    == "Gained: acorn barnacles, red sponge, pink anemones, green anemone, shore crab and limpet. Lost: coralline weed."
}
