// What the caption says of a patch, of the animals, and of the stones that a crab could live under.
import test_tabs { BrowserTab, css }
import ../art/layout { Point, animal_point, middle, stone_point }
import ../rules/samples { after_two_moves, untouched }
import ./helpers { carry_stone, drag_stone, open_game, open_page, point_at, text_of }

with test_tabs

const has_crab = "A shore crab lives under the stone here."
const no_low_shore = "This place won't do for a crab: it has no low shore."
const all_mussels = "This place won't do for a crab: mussels hold its low shore."

fn caption_at(tab: BrowserTab, point: Point) -> Text {
  point_at(tab, point)
  text_of(tab, ".caption")
}

test "pointing at an animal's patch names it, in the pool that's shown" {
  tab = open_game(after_two_moves(9))
  expect caption_at(tab, middle(35))
    == "Red sponge on the middle shore, in the damp. The star doesn't eat this. A sea slug lives here. {has_crab}"
  expect caption_at(tab, middle(36)).ends_with(". A limpet lives here.")
  on_the_stone = stone_point(35).toward(middle(35), 0.5)
  expect caption_at(tab, on_the_stone) == "{has_crab} A sea slug lives here."
  expect not caption_at(tab, middle(47)).contains(" lives ")
  tab.click("Without the star")
  expect caption_at(tab, middle(35)) == "Old mussels on the middle shore. {has_crab}"
  expect caption_at(tab, middle(36)) == "Old mussels on the middle shore."
}

test "pointing at the pool's deepest patch names the sculpin, once it has come" {
  tab = open_game(untouched(13))
  expect not caption_at(tab, middle(71)).contains("sculpin")
  tab.click("Next low tide")
  expect caption_at(tab, middle(71)).ends_with(". A sculpin lives here.")
}

test "a stone tells of its crab, or how many more tides one needs, or why the place won't do" {
  set_time_limit(120s)
  tab = open_game(after_two_moves(0))
  expect caption_at(tab, stone_point(35)) == "A crab needs the stone here for 6 more tides."
  expect caption_at(tab, stone_point(14)) == no_low_shore
  for _ in 0..5 { tab.press("n") }
  expect caption_at(tab, stone_point(35)) == "A crab needs the stone here for 1 more tide."
  tab.press("n")
  expect caption_at(tab, stone_point(35)) == has_crab
  expect caption_at(tab, stone_point(48)) == all_mussels
  tab.press("n")
  expect caption_at(tab, stone_point(48)) == has_crab
  tab.click("Without the star")
  expect caption_at(tab, stone_point(48)) == all_mussels
}

test "an uncovered crab is named, and a stone that's held says what it would do for one" {
  tab = open_game(after_two_moves(9))
  drag_stone(tab, 35, 8)
  for point in [animal_point(:crab, 35), middle(35)] {
    expect caption_at(tab, point).contains("A shore crab is uncovered here")
  }

  carry_stone(tab, 14, stone_point(35))
  expect text_of(tab, ".caption").ends_with("where the star can rest. {has_crab}")
  expect caption_at(tab, stone_point(34)).ends_with("for 6 more tides.")
  expect caption_at(tab, stone_point(2)).ends_with(no_low_shore)
}

test "the keys point at a stone by way of its patch" {
  tab = open_game(after_two_moves(4))
  expect not caption_at(tab, middle(35)).contains("crab")
  tab.press_in(css("#pool"), "left")
  expect not text_of(tab, ".caption").contains("crab")
  tab.press("right")
  expect text_of(tab, ".caption").ends_with(". A crab needs the stone here for 2 more tides.")
}

test "a stone that Enter lifts from further off doesn't name the animal that was pointed at" {
  tab = open_game(untouched(14))
  expect caption_at(tab, middle(71)).contains("sculpin")
  tab.press_in(css("#pool"), "enter")
  expect text_of(tab, ".caption").ends_with(no_low_shore)
}

test "pointing at a patch says why the star will or won't go there" {
  tab = open_page()
  for (spot, words) in [
    (44, "Grown mussels on the low shore. This is the star's next meal."),
    (48, "Old mussels on the middle shore. Too dry: the trip takes 14 drops, and the star has 12."),
    (45, "Young mussels on the low shore. It's in reach, but so is a richer meal."),
    (32, "Grown mussels on the low shore. It's in reach for 8 drops, but as good a meal takes 4."),
    (56, "Grown mussels on the low shore. It ties with a meal that's fewer steps away."),
    (69, "Grown mussels on the low shore. It ties with a meal that comes first along the rows."),
    (47, "Sea lettuce on the low shore. The star doesn't eat this."),
    (
      27,
      "Old mussels on the high shore, in the damp. Too dry: the trip takes 28 drops, and the star has 12.",
    ),
    (71, "Bare rock in the pool. It's waiting for a newcomer."),
  ] {
    point_at(tab, middle(spot))
    expect text_of(tab, ".caption") == words
  }
}
