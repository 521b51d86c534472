// A finger on the rock. In the tended pool, the stones are on 14, 48, 35, 23, 39 and 51, and a
// touch on the sponge on 48 lifts the one on 35.
import test_tabs { BrowserTab, css }
import ./art/layout { middle, stone_point }
import ./helpers { drag_by_finger, open_on_phone, saved_game, tap_at, text_of }
import ./rules/grid { Spot }
import ./rules/samples { after_two_moves }

with test_tabs

const tended_places: List<Spot> = [14, 48, 35, 23, 39, 51]
const held = "This stone is held. Tap a new place to set it down, or here again to put it back."

fn places(tab: BrowserTab) -> List<Spot> { saved_game(tab).pool.stones.places }

fn is_holding(tab: BrowserTab) -> Bool { tab.count(css(".holding")) == 1 }

test "a tap that slips only lifts a stone, and another in the same place puts it back" {
  set_time_limit(120s)
  (wide, tall) = each((390, 664), (320, 568))
  tab = open_on_phone(after_two_moves(9), wide, tall)
  for slip in [(0.0, -6.0), (0.0, -9.0), (0.0, 9.0), (-9.0, 0.0), (9.0, 0.0), (0.0, 0.0)] {
    tap_at(tab, middle(48), slips: [slip])
    expect places(tab) == tended_places and tab.is_disabled("Undo")
    expect is_holding(tab) and text_of(tab, ".caption").starts_with(held)
    tap_at(tab, middle(48))
    expect places(tab) == tended_places and tab.is_disabled("Undo") and not is_holding(tab)
  }

  tab.tap("Next low tide")
  pool = saved_game(tab).pool
  expect pool.tide == 10 and pool.animals.crabs.size == 2
  expect pool.bed.count(patch => patch.species() == :sponge) == 3
}

test "on the smallest phone a stone is dragged to the next crack, or tapped to a far one" {
  tab = open_on_phone(after_two_moves(9), 320, 568)
  drag_by_finger(tab, 35, 36)
  expect places(tab) == [14, 48, 36, 23, 39, 51]
  tab.tap("Undo")
  expect places(tab) == tended_places
  tap_at(tab, stone_point(35))
  expect text_of(tab, ".caption").starts_with("{held} A shore crab lives under the stone here.")
  tap_at(tab, stone_point(8))
  expect places(tab) == [14, 48, 8, 23, 39, 51] and not is_holding(tab)
}
