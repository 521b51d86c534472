// The species count and the field guide, read back against the pool that's behind them.
import test_tabs { BrowserTab, css }
import ../art/layout { middle }
import ../rules/animals { Animals }
import ../rules/patch { Patch }
import ../rules/pool { Pool }
import ../rules/samples { after_two_moves }
import ../rules/species { Species }
import ./helpers {
  color_at, drag_stone, is_orange, open_game, open_page, pass_season, point_at, shows_star, text_of,
}

with test_tabs

fn expect_census(tab: BrowserTab, bed: [Patch], animals: Animals, has_star: Bool) {
  var names = List<Text>(), tallies = List<Text>()
  for species in Species.all {
    patches = bed.count(patch => patch.owner?.species == species)
    if patches == 0 { continue }
    names.push(species.label)
    tallies.push("{patches}")
  }

  if has_star {
    names.push("Ochre star")
    tallies.push("1")
  }

  for (name, count) in [
    ("Shore crab", animals.crabs.size),
    ("Sculpin", if animals.has_sculpin { 1 } else { 0 }),
    ("Sea slug", if animals.slug is none { 0 } else { 1 }),
    ("Limpet", if animals.limpet is none { 0 } else { 1 }),
  ] {
    if count == 0 { continue }
    names.push(name)
    tallies.push("{count}")
  }

  expect tab.texts(css(".entry:not(.absent) .name")) == names
    and tab.texts(css(".tally")) == tallies
  expect text_of(tab, ".census h2") == "{names.size} species"
}

test "the first pool has five species on its rock, and the star" {
  tab = open_page()
  expect text_of(tab, ".census h2") == "6 species"
  expect text_of(tab, ".other-count") == "5 without the star"
  expect tab.texts(css(".tally")) == ["4", "3", "9", "10", "90", "1"]
}

test "the count follows what's living, with the star and without it" {
  tab = open_page()
  var pool = Pool(2)
  for _ in 0..3 {
    for _ in 0..3 { pass_season(tab) }
    for _ in 0..18 {
      _ = pool.forage()
      pool.flood()
    }

    expect_census(tab, pool.bed, pool.animals, true)
    tab.click("Without the star")
    expect_census(tab, pool.starless, pool.starless_animals, false)
    expect text_of(tab, ".other-count") == "{pool.species_count()} with the star"
    tab.click("Your pool")
  }
}

test "two crabs have a tally of two, and count as one species" {
  game = after_two_moves(7)
  tab = open_game(game)
  expect text_of(tab, ".census h2") == "11 species"
  expect text_of(tab, ".census li:nth-child(13) .tally") == "2"
  expect_census(tab, game.pool.bed, game.pool.animals, true)
  tab.click("Without the star")
  expect_census(tab, game.pool.starless, game.pool.starless_animals, false)
}

test "the twin has no star, and its stones can't be lifted" {
  tab = open_page()
  tab.click("Without the star")
  expect not is_orange(color_at(tab, middle(71)))
  drag_stone(tab, 4, 48)
  expect tab.is_disabled("Undo")
  point_at(tab, middle(44))
  expect text_of(tab, ".caption") == "Grown mussels on the low shore."
  tab.click("Your pool")
  expect shows_star(tab, 71)
}

test "choosing a species says what it needs, and dims the rest of the rock" {
  tab = open_page()
  (lettuce, sacs) = (color_at(tab, middle(47)), color_at(tab, middle(80)))
  tab.click(css(".entry", showing: "Sea lettuce"))
  expect text_of(tab, ".lore")
    .starts_with("Sea lettuce. Pool, low shore and middle shore. Settles on bare rock.")
  expect color_at(tab, middle(47)).g > lettuce.g - 30
  expect color_at(tab, middle(80)).g < sacs.g - 30

  tab.click(css(".entry", showing: "Sea lettuce"))
  expect color_at(tab, middle(80)) == sacs
}
