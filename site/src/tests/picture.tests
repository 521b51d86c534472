// What lives on the rock is drawn as itself and in its place, in a picture of any size. Choosing it
// in the field guide lights it up.
import json
import test_tabs { BrowserTab, css, wait }
import ../art/layout { Point, middle, stone_point }
import ../rules/animals { Animal }
import ../rules/game { Game }
import ../rules/grid { Spot, spots }
import ../rules/patch { Age, Owner, Patch }
import ../rules/samples { after_two_moves, untouched }
import ../rules/species { Species }
import ./colors { animals_by, species_at }
import ./helpers {
  Picture, Screen, color_at, drag_stone, is_orange, on_screen, open_game, open_page, pass_season,
  pool_picture, saved_game, sharp_screen, shows_star, swapped, text_of,
}

with test_tabs

test "the pool is drawn as water below dry rock, with the star in it" {
  tab = open_page()
  water = color_at(tab, Point { x: 605.0, y: 487.0 })
  rock = color_at(tab, Point { x: 10.0, y: 200.0 })
  expect water.b > water.r + 40 and rock.r > rock.b
  expect shows_star(tab, 71)
}

// That's the width that a canvas has until it's given one.
test "the star is where it should be in a picture that's just 300 pixels wide" {
  tab = open_page(screen: Screen { wide: 318, tall: 740 })
  expect tab.bounding_box(css("#pool")).width == 300.0
  expect shows_star(tab, 71)
}

test "the picture has a pixel for each of the screen's, whatever window it opens in" {
  set_time_limit(120s)
  (wide, pixel_ratio) = each((317, 1.0), (318, 1.0), (218, 1.5), (390, 2.0), (900, 1.25))
  tab = open_page(screen: Screen { wide, tall: 740, pixel_ratio })
  wait(400ms)
  box = tab.bounding_box(css("#pool"))
  for (side, length) in [("width", box.width), ("height", box.height)] {
    pixels = tab.attribute(css("#pool"), side)?.to_float() else 0.0
    expect (pixels - length * pixel_ratio).abs() <= 1.0
  }
}

// Only mussels are dark blue. It looks at several points, since a clump has holes.
fn shows_mussels(tab: BrowserTab, spot: Spot) -> Bool {
  [(0.0, 0.0), (-7.0, -5.0), (7.0, -5.0), (0.0, 7.0)].any(((x, y)) => {
    pixel = on_screen(tab, Point { x: middle(spot).x + x, y: middle(spot).y + y })
    color = tab.color_at(css("#pool"), pixel.x, pixel.y)
    color.r < 90 and color.g < 100 and color.b > color.g + 12
  })
}

test "mussels are drawn on just the patches that they hold, in both pools" {
  set_time_limit(120s)
  tab = open_page()
  for _ in 0..3 { pass_season(tab) }
  var game = Game("", 2)
  game.pass_tides(18)

  for (button, bed) in [("Without the star", game.pool.starless), ("Your pool", game.pool.bed)] {
    tab.click(button)
    test_tabs.wait(200ms)

    // The star and its route would be in the way, and the water changes the colors.
    route = game.pool.plan()?.out else []
    in_view = spots.filter(spot => game.pool.ground(spot) is :open(_) and not route.has(spot))
    expect in_view.filter(spot => shows_mussels(tab, spot))
      == in_view.filter(spot => bed[spot].species() == :mussel)
  }
}

// Deals out bare rock, and each species at each stage, over the patches that it can bear. `start`
// is how far along each height's deal it begins.
fn sampler(rock: [Patch], start: Size) -> List<Patch> {
  ages: List<Age> = [0, 5, 10]
  var bed = List<Patch>()
  for patch in rock {
    var choices: List<Patch> = [Patch.bare(patch.height)]
    for age in ages {
      for species in Species.all {
        if species.can_bear(patch.height) {
          choices.push(Patch.held(patch.height, Owner { species, age }))
        }
      }
    }

    dealt = bed.count(other => other.height == patch.height)
    bed.push(choices[(start + dealt) % choices.size])
  }

  bed
}

test "every patch shows its own species, or bare rock, in both pools" {
  set_time_limit(120s)
  var game = Game("Test", 2)

  // Along the bottom row, the stones are out of the way.
  for stone in 0..6 { _ = game.shift_stone(stone, 111 + stone) }
  (bed, starless) = (sampler(game.pool.bed, 0), sampler(game.pool.bed, 3))
  first = json.encode(game.pool.bed)
  saved = swapped(
    swapped(json.encode(game), "bed", first, json.encode(bed)),
    "starless",
    first,
    json.encode(starless),
  )
  tab = open_page(screen: sharp_screen, saved: saved, is_still: true)
  trip = saved_game(tab).pool.plan() else panic("there are mussels in reach")

  var looked_at = Set<Owner>()
  for (button, shown, hidden) in [
    ("Without the star", starless, List<Spot>()),
    ("Your pool", bed, trip.out + trip.back),
  ] {
    tab.click(button)
    picture = pool_picture(tab)
    for spot, patch in shown[..111] {
      if hidden.has(spot) { continue }
      drawn = species_at(picture, middle(spot), 24.0, is_underwater: patch.height == :pool)
      expect (spot, drawn) == (spot, patch.species())
      if patch.owner is some(owner) { looked_at.add(owner) }
    }
  }

  expect looked_at.size == 3 * Species.all.size
}

// This looks less widely, so as not to see who's on the patches on either side.
fn animals_in_crack(picture: Picture, place: Spot) -> List<Animal> {
  animals_by(
    picture,
    Point { x: stone_point(place).x, y: stone_point(place).y + 28.0 },
    radius: 10.0,
  )
}

// What's in the cracks at 35 and 48, and on the patches 35, 36 and 71.
fn sightings(tab: BrowserTab) -> List<Text> {
  picture = pool_picture(tab)
  in_cracks = [35, 48].map(place => animals_in_crack(picture, place))
  on_patches = [35, 36, 71].map(spot => animals_by(picture, middle(spot)))
  (in_cracks + on_patches).map(found => found.map(animal => animal.name).join(" "))
}

test "each pool's own animals are drawn where they live, on a phone too" {
  set_time_limit(120s)
  tab = open_game(after_two_moves(9), screen: sharp_screen)
  tab.resize(each(1280, 320), 800, pixel_ratio: 2.0)
  expect sightings(tab) == ["crab", "crab", "slug", "limpet", ""]
  tab.click("Without the star")
  expect sightings(tab) == ["crab", "", "", "", ""]
}

test "the sculpin is drawn in the water once it has come" {
  tab = open_game(untouched(13), screen: sharp_screen)
  tab.resize(320, 800, pixel_ratio: 2.0)
  expect sightings(tab) == ["", "", "", "", ""]
  tab.click("Next low tide")
  expect sightings(tab) == ["", "", "", "", "sculpin"]
}

test "an uncovered crab is still drawn, until the sea comes in" {
  tab = open_game(after_two_moves(9), screen: sharp_screen)
  drag_stone(tab, 35, 8)
  expect sightings(tab) == ["crab", "crab", "slug", "limpet", ""]
  tab.click("Next low tide")
  expect sightings(tab) == ["", "crab", "", "limpet", ""]
  expect animals_by(pool_picture(tab), middle(48)) == [:slug]
}

test "a limpet on the star's patch leaves the star's body in sight" {
  var game = Game("Test", 2)
  for stone, place in [48, 35, 11, 24] { _ = game.shift_stone(stone, place) }
  game.pass_tides(6)
  expect game.pool.star == 24 and game.pool.animals.limpet?.spot == 24
  picture = pool_picture(open_game(game, screen: sharp_screen))
  expect animals_by(picture, middle(24)) == [:limpet]
  body = [-4.0, 0.0, 4.0].map(right => Point { x: middle(24).x + right, y: middle(24).y - 10.0 })
  expect body.any(point => is_orange(picture.color_at(point)))
}

test "choosing a species says what it needs, and dims the rest of the rock" {
  tab = open_page()
  (lettuce, sacs) = (color_at(tab, middle(47)), color_at(tab, middle(80)))
  tab.click(css(".entry", showing: "Sea lettuce"))
  expect text_of(tab, ".lore")
    .starts_with("Sea lettuce. Pool, low shore and middle shore. Settles on bare rock.")
  expect color_at(tab, middle(47)).g > lettuce.g - 30
  expect color_at(tab, middle(80)).g < sacs.g - 30

  tab.click(css(".entry", showing: "Sea lettuce"))
  expect color_at(tab, middle(80)) == sacs
}

// A color that's dimmed is no longer the animal's own.
test "choosing an animal says what it needs, and dims all of the rock but its home" {
  set_time_limit(120s)
  saved = json.encode(after_two_moves(9))
  tab = open_page(
    screen: sharp_screen,
    saved: saved.replace(`"has_sculpin":false`, `"has_sculpin":true`),
    is_still: true,
  )
  for (name, needs, lit) in [
    ("Sculpin", "Comes when 10 of the pool's 12 patches", ["", "", "", "", "sculpin"]),
    ("Sea slug", "Comes when red sponge holds 3 patches", ["", "", "slug", "", ""]),
    ("Limpet", "Grazes sea lettuce or nori", ["", "", "", "limpet", ""]),
    // The slug is on one of the patches round a crab's crack.
    ("Shore crab", "Lives in a crack that a stone has covered", ["crab", "crab", "slug", "", ""]),
  ] {
    tab.click(css(".entry", showing: name))
    expect text_of(tab, ".lore").starts_with("{name}. {needs}")
    expect sightings(tab).join(",") == lit.join(",")
  }
}
