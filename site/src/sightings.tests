// The animals on the rock. These tests know each by a color, which is written out here and not
// taken from art/.
import json
import test_tabs { BrowserTab, TestColor }
import ./art/layout { Point, middle, stone_point }
import ./helpers { Picture, drag_stone, open_still, pool_picture }
import ./rules/animals { Animal }
import ./rules/grid { Spot }
import ./rules/samples { after_two_moves, untouched }

with test_tabs

table whose_color(red: Int, green: Int, blue: Int) -> Animal? {
  168 | 50  | 204 => :crab
  185 | 131 | 74  => :sculpin
  255 | 242 | 0   => :slug
  43  | 111 | 143 => :limpet
  _   | _   | _   => none
}

// The animals that show near a point.
fn animals_by(picture: Picture, center: Point, radius: F64 = 20.0) -> List<Animal> {
  var seen = Set<Animal>()
  for i in 0..40 {
    (distance, angle) = (radius * (F64(i) / 40.0).sqrt(), F64(i) * 2.4)
    point = Point { x: center.x + distance * angle.cos(), y: center.y + distance * angle.sin() }
    TestColor { r, g, b, .. } = picture.color_at(point)
    if whose_color(r, g, b) is some(animal) { seen.add(animal) }
  }

  Animal.all.filter(animal => seen.has(animal))
}

// This looks less widely, so as not to see who's on the patches on either side.
fn animals_in_crack(picture: Picture, place: Spot) -> List<Animal> {
  animals_by(
    picture,
    Point { x: stone_point(place).x, y: stone_point(place).y + 28.0 },
    radius: 10.0,
  )
}

// What's in the cracks at 35 and 48, and on the patches 35, 36 and 71.
fn sightings(tab: BrowserTab) -> List<Text> {
  picture = pool_picture(tab)
  in_cracks = [35, 48].map(place => animals_in_crack(picture, place))
  on_patches = [35, 36, 71].map(spot => animals_by(picture, middle(spot)))
  (in_cracks + on_patches).map(found => found.map(animal => animal.name).join(" "))
}

test "each pool's own animals are drawn where they live, on a phone too" {
  set_time_limit(120s)
  tab = open_still(json.encode(after_two_moves(9)))
  tab.resize(each(1280, 320), 800, pixel_ratio: 2.0)
  expect sightings(tab) == ["crab", "crab", "slug", "limpet", ""]
  tab.click("Without the star")
  expect sightings(tab) == ["crab", "", "", "", ""]
}

test "the sculpin is drawn in the water once it has come" {
  tab = open_still(json.encode(untouched(13)))
  tab.resize(320, 800, pixel_ratio: 2.0)
  expect sightings(tab) == ["", "", "", "", ""]
  tab.click("Next low tide")
  expect sightings(tab) == ["", "", "", "", "sculpin"]
}

test "an uncovered crab is still drawn, until the sea comes in" {
  tab = open_still(json.encode(after_two_moves(9)))
  drag_stone(tab, 35, 8)
  expect sightings(tab) == ["crab", "crab", "slug", "limpet", ""]
  tab.click("Next low tide")
  expect sightings(tab) == ["", "crab", "", "limpet", ""]
  expect animals_by(pool_picture(tab), middle(48)) == [:slug]
}
