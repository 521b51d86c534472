// The animals on the rock. These tests know each by a color, which is written out here and not
// taken from art/.
import json
import test_tabs { BrowserTab, css }
import ../art/layout { Point, middle, stone_point }
import ../rules/animals { Animal }
import ../rules/game { Game }
import ../rules/grid { Spot }
import ../rules/samples { after_two_moves, untouched }
import ./colors { animals_by }
import ./helpers {
  Picture, drag_stone, is_orange, open_game, open_page, pool_picture, sharp_screen, text_of,
}

with test_tabs

// This looks less widely, so as not to see who's on the patches on either side.
fn animals_in_crack(picture: Picture, place: Spot) -> List<Animal> {
  animals_by(
    picture,
    Point { x: stone_point(place).x, y: stone_point(place).y + 28.0 },
    radius: 10.0,
  )
}

// What's in the cracks at 35 and 48, and on the patches 35, 36 and 71.
fn sightings(tab: BrowserTab) -> List<Text> {
  picture = pool_picture(tab)
  in_cracks = [35, 48].map(place => animals_in_crack(picture, place))
  on_patches = [35, 36, 71].map(spot => animals_by(picture, middle(spot)))
  (in_cracks + on_patches).map(found => found.map(animal => animal.name).join(" "))
}

test "each pool's own animals are drawn where they live, on a phone too" {
  set_time_limit(120s)
  tab = open_game(after_two_moves(9), screen: sharp_screen)
  tab.resize(each(1280, 320), 800, pixel_ratio: 2.0)
  expect sightings(tab) == ["crab", "crab", "slug", "limpet", ""]
  tab.click("Without the star")
  expect sightings(tab) == ["crab", "", "", "", ""]
}

test "the sculpin is drawn in the water once it has come" {
  tab = open_game(untouched(13), screen: sharp_screen)
  tab.resize(320, 800, pixel_ratio: 2.0)
  expect sightings(tab) == ["", "", "", "", ""]
  tab.click("Next low tide")
  expect sightings(tab) == ["", "", "", "", "sculpin"]
}

test "an uncovered crab is still drawn, until the sea comes in" {
  tab = open_game(after_two_moves(9), screen: sharp_screen)
  drag_stone(tab, 35, 8)
  expect sightings(tab) == ["crab", "crab", "slug", "limpet", ""]
  tab.click("Next low tide")
  expect sightings(tab) == ["", "crab", "", "limpet", ""]
  expect animals_by(pool_picture(tab), middle(48)) == [:slug]
}

test "a limpet on the star's patch leaves the star's body in sight" {
  var game = Game("Test", 2)
  for stone, place in [48, 35, 11, 24] { _ = game.shift_stone(stone, place) }
  game.pass_tides(6)
  expect game.pool.star == 24 and game.pool.animals.limpet?.spot == 24
  picture = pool_picture(open_game(game, screen: sharp_screen))
  expect animals_by(picture, middle(24)) == [:limpet]
  body = [-4.0, 0.0, 4.0].map(right => Point { x: middle(24).x + right, y: middle(24).y - 10.0 })
  expect body.any(point => is_orange(picture.color_at(point)))
}

test "the field guide has each animal's picture over its name" {
  tab = open_game(after_two_moves(9), screen: sharp_screen)
  for i, name in ["Shore crab", "Sculpin", "Sea slug", "Limpet"] {
    entry = ".census li:nth-child({i + 13})"
    expect text_of(tab, "{entry} .name") == name
    portrait = Picture(tab, css("{entry} canvas"), 112.0)
    expect animals_by(portrait, Point { x: 56.0, y: 56.0 }) == [Animal.all[i]]
  }
}

// A color that's dimmed is no longer the animal's own.
test "choosing an animal says what it needs, and dims all of the rock but its home" {
  set_time_limit(120s)
  saved = json.encode(after_two_moves(9))
  tab = open_page(
    screen: sharp_screen,
    saved: saved.replace(`"has_sculpin":false`, `"has_sculpin":true`),
    is_still: true,
  )
  for (name, needs, lit) in [
    ("Sculpin", "Comes when 10 of the pool's 12 patches", ["", "", "", "", "sculpin"]),
    ("Sea slug", "Comes when red sponge holds 3 patches", ["", "", "slug", "", ""]),
    ("Limpet", "Grazes sea lettuce or nori", ["", "", "", "limpet", ""]),
    // The slug is on one of the patches round a crab's crack.
    ("Shore crab", "Lives in a crack that a stone has covered", ["crab", "crab", "slug", "", ""]),
  ] {
    tab.click(css(".entry", showing: name))
    expect text_of(tab, ".lore").starts_with("{name}. {needs}")
    expect sightings(tab).join(",") == lit.join(",")
  }
}
