// The species count and the field guide, read back against the pool that's behind them.
import test_tabs { BrowserTab, css }
import ../art/layout { Point, middle }
import ../rules/animals { Animal, Animals }
import ../rules/game { Game }
import ../rules/patch { Patch }
import ../rules/pool { Pool }
import ../rules/samples { after_two_moves }
import ../rules/species { Species }
import ./colors { animals_by, species_at }
import ./helpers {
  Picture, color_at, drag_stone, is_orange, open_game, open_page, pass_season, point_at,
  sharp_screen, shows_star, text_of,
}

with test_tabs

fn expect_census(tab: BrowserTab, bed: [Patch], animals: Animals, has_star: Bool) {
  var names = List<Text>(), tallies = List<Text>()
  for species in Species.all {
    patches = bed.count(patch => patch.owner?.species == species)
    if patches == 0 { continue }
    names.push(species.label)
    tallies.push("{patches}")
  }

  if has_star {
    names.push("Ochre star")
    tallies.push("1")
  }

  for (name, count) in [
    ("Shore crab", animals.crabs.size),
    ("Sculpin", if animals.has_sculpin { 1 } else { 0 }),
    ("Sea slug", if animals.slug is none { 0 } else { 1 }),
    ("Limpet", if animals.limpet is none { 0 } else { 1 }),
  ] {
    if count == 0 { continue }
    names.push(name)
    tallies.push("{count}")
  }

  expect tab.texts(css(".entry:not(.absent) .name")) == names
    and tab.texts(css(".tally")) == tallies
  expect text_of(tab, ".census h2") == "{names.size} species"
}

test "the first pool has five species on its rock, and the star" {
  tab = open_page()
  expect text_of(tab, ".census h2") == "6 species"
  expect text_of(tab, ".other-count") == "5 without the star"
  expect tab.texts(css(".tally")) == ["4", "3", "9", "10", "90", "1"]
}

test "the count follows what's living, with the star and without it" {
  tab = open_page()
  var pool = Pool(2)
  for _ in 0..3 {
    for _ in 0..3 { pass_season(tab) }
    for _ in 0..18 {
      _ = pool.forage()
      pool.flood()
    }

    expect_census(tab, pool.bed, pool.animals, true)
    tab.click("Without the star")
    expect_census(tab, pool.starless, pool.starless_animals, false)
    expect text_of(tab, ".other-count") == "{pool.species_count()} with the star"
    tab.click("Your pool")
  }
}

test "two crabs have a tally of two, and count as one species" {
  game = after_two_moves(7)
  tab = open_game(game)
  expect text_of(tab, ".census h2") == "11 species"
  expect text_of(tab, ".census li:nth-child(13) .tally") == "2"
  expect_census(tab, game.pool.bed, game.pool.animals, true)
  tab.click("Without the star")
  expect_census(tab, game.pool.starless, game.pool.starless_animals, false)
}

test "the twin has no star, and its stones can't be lifted" {
  tab = open_page()
  tab.click("Without the star")
  expect not is_orange(color_at(tab, middle(71)))
  drag_stone(tab, 4, 48)
  expect tab.is_disabled("Undo")
  point_at(tab, middle(44))
  expect text_of(tab, ".caption") == "Grown mussels on the low shore."
  tab.click("Your pool")
  expect shows_star(tab, 71)
}

test "the field guide has each species' picture over its name" {
  tab = open_game(Game("Test", 2), screen: sharp_screen)
  for i, species in Species.all {
    entry = ".census li:nth-child({i + 1})"
    expect tab.texts(css("{entry} .name")) == [species.label]
    expect species_at(Picture(tab, css("{entry} canvas"), 112.0), Point { x: 56.0, y: 56.0 }, 24.0)
      == species
  }
}

test "the field guide has each animal's picture over its name" {
  tab = open_game(after_two_moves(9), screen: sharp_screen)
  for i, name in ["Shore crab", "Sculpin", "Sea slug", "Limpet"] {
    entry = ".census li:nth-child({i + 13})"
    expect text_of(tab, "{entry} .name") == name
    portrait = Picture(tab, css("{entry} canvas"), 112.0)
    expect animals_by(portrait, Point { x: 56.0, y: 56.0 }) == [Animal.all[i]]
  }
}

test "a species that's absent can be chosen, dims nothing, and stays chosen with the twin" {
  tab = open_game(after_two_moves(9))
  (nori, rock) = (css(".entry", showing: "Nori"), color_at(tab, Point { x: 10.0, y: 200.0 }))
  lore = "Nori. Middle shore and high shore. Settles on bare rock. Dries crisp at low tide, and comes with the cold."
  expect tab.count(css(".entry.absent", showing: "Nori")) == 1
  tab.click(nori)
  expect text_of(tab, ".lore") == lore and color_at(tab, Point { x: 10.0, y: 200.0 }) == rock
  tab.click("Without the star")
  expect text_of(tab, ".census h2") == "8 species"
  expect text_of(tab, ".other-count") == "12 with the star"
  expect text_of(tab, ".lore") == lore and tab.attribute(nori, "aria-pressed") == "true"
}

test "every entry but the star's is a button, and the twin's guide grays the star" {
  tab = open_game(after_two_moves(9))
  star = ".entry:not(button)"
  expect tab.count(css("button.entry")) == 15 and text_of(tab, "{star} .name") == "Ochre star"
  expect text_of(tab, "{star} .tally") == "1" and tab.count(css("{star}.absent")) == 0
  tab.click("Without the star")
  expect tab.count(css("{star} .tally")) == 0 and tab.count(css("{star}.absent")) == 1
}
