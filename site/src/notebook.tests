// The goals, reached by doing what their hints say.
import test_tabs { css }
import ./helpers { drag_stone, open_pool, pass_tide, text_of }

with test_tabs

test "a goal is ticked off when it's met, stays so, and is announced once" {
  tab = open_pool()
  expect text_of(tab, ".notebook p").starts_with("Open a gap.") and tab.is_visible("0 of 8 done")
  pass_tide(tab)
  expect text_of(tab, ".toast").contains("Done: Open a gap.")
  expect text_of(tab, ".notebook p").starts_with("Open a gap on the middle shore.")

  drag_stone(tab, 4, 48)
  drag_stone(tab, 8, 35)
  pass_tide(tab)
  drag_stone(tab, 35, 8)
  tab.reload()
  expect tab.count(css(".toast")) == 0
  tab.click("3 of 8 done")
  expect tab.texts(css(".met strong"))
    == ["Open a gap", "Open a gap on the middle shore", "Rest the star in a nook"]
}
