// The first pool is always the same. Its star is on spot 71, and its first meal is on spot 44.
import test_tabs { css, wait }
import ./art/layout { Point }
import ./tests/helpers { Screen, color_at, open_page, shows_star }

with test_tabs

test "the pool is drawn as water below dry rock, with the star in it" {
  tab = open_page()
  water = color_at(tab, Point { x: 605.0, y: 487.0 })
  rock = color_at(tab, Point { x: 10.0, y: 200.0 })
  expect water.b > water.r + 40 and rock.r > rock.b
  expect shows_star(tab, 71)
}

test "the forecast gives the meal and its cost" {
  tab = open_page()
  expect tab.texts(css(".forecast p")) == [
    "It will eat grown mussels on the low shore, and rest in the water.",
    "The trip takes 4 of its 12 drops of moisture.",
  ]
  expect tab.count(css(".drops i")) == 12 and tab.count(css(".drops .spent")) == 4
}

// That's the width that a canvas has until it's given one.
test "the star is where it should be in a picture that's just 300 pixels wide" {
  tab = open_page(screen: Screen { wide: 318, tall: 740 })
  expect tab.bounding_box(css("#pool")).width == 300.0
  expect shows_star(tab, 71)
}

test "the picture has a pixel for each of the screen's, whatever window it opens in" {
  set_time_limit(120s)
  (wide, pixel_ratio) = each((317, 1.0), (318, 1.0), (218, 1.5), (390, 2.0), (900, 1.25))
  tab = open_page(screen: Screen { wide, tall: 740, pixel_ratio })
  wait(400ms)
  box = tab.bounding_box(css("#pool"))
  for (side, length) in [("width", box.width), ("height", box.height)] {
    pixels = tab.attribute(css("#pool"), side)?.to_float() else 0.0
    expect (pixels - length * pixel_ratio).abs() <= 1.0
  }
}

test "nothing breaks under random clicks, keys and reloads" {
  set_time_limit(120s)
  open_page().run_random_steps(60)
}
