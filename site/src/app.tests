// The first pool is always the same. Its star is on spot 71, and its first meal is on spot 44.
import test_tabs { css, wait }
import ./art/layout { Point }
import ./rules/game { Game }
import ./rules/grid { Spot }
import ./rules/season { Season }
import ./tests/helpers { Screen, color_at, open_page, pass_season, shows_star, touch_screen }

with test_tabs

test "the pool is drawn as water below dry rock, with the star in it" {
  tab = open_page()
  water = color_at(tab, Point { x: 605.0, y: 487.0 })
  rock = color_at(tab, Point { x: 10.0, y: 200.0 })
  expect water.b > water.r + 40 and rock.r > rock.b
  expect shows_star(tab, 71)
}

test "the forecast gives the meal and its cost" {
  tab = open_page()
  expect tab.texts(css(".forecast p")) == [
    "It will eat grown mussels on the low shore, and rest in the water.",
    "The trip takes 4 of its 12 drops of moisture.",
  ]
  expect tab.count(css(".drops i")) == 12 and tab.count(css(".drops .spent")) == 4
}

test "the help gives the star's figures" {
  tab = open_page()
  tab.click("How it works")
  expect tab.has_text(
    css(".costs"),
    "12 drops of moisture in spring and autumn, 10 in summer and 13 in winter",
  )
  expect tab.has_text(
    css(".costs"),
    "2 on the low shore, 5 on the middle shore and 6 on the high shore",
  )
  expect Season.autumn.moisture == Season.spring.moisture
  tab.click("Back to the pool")
  expect tab.count(css("dialog[open]")) == 0
}

test "the help gives the animals' figures" {
  tab = open_page()
  tab.click("How it works")
  for figure in [
    "there can be 16",
    "covered at the last 6 high tides",
    "when 10 of the pool's 12 patches are free of mussels, and stays while 8 are",
    "when red sponge holds 3 patches",
    "up to 3 steps a tide",
    "after 6 tides without a meal",
    "young for its first 3 tides",
  ] {
    expect tab.has_text(css(".help .animals"), figure)
  }
}

test "the help tells of remembering and returning the stones, and gives their keys" {
  tab = open_page()
  tab.click("How it works")
  for button in ["Remember stones", "Return stones"] {
    expect tab.has_text(css(".help .remembering"), button) and tab.has_text(css(".help dl"), button)
  }
}

test "the page fits a phone" {
  tab = open_page()
  tab.resize(360, 740)
  pass_season(tab)
  expect not tab.overflows_horizontally(css("html"))
  expect shows_star(tab, star_after(6))
}

test "the tide's buttons hold their words on a narrow touch screen" {
  tab = open_page(screen: touch_screen(320, 640))
  for wide in [320, 344, 360, 375, 385, 390] {
    tab.resize(wide, 640)
    (season, tide) = (tab.bounding_box("Next season"), tab.bounding_box(css(".tide")))
    expect season.y == tide.y and season.height == tide.height and tide.height >= 44.0
    for target in ["Next season", css(".tide"), css(".controls"), css("html")] {
      expect (wide, target, tab.overflows_horizontally(target)) == (wide, target, false)
    }
  }
}

// That's the width that a canvas has until it's given one.
test "the star is where it should be in a picture that's just 300 pixels wide" {
  tab = open_page(screen: Screen { wide: 318, tall: 740 })
  expect tab.bounding_box(css("#pool")).width == 300.0
  expect shows_star(tab, 71)
}

test "the picture has a pixel for each of the screen's, whatever window it opens in" {
  set_time_limit(120s)
  (wide, pixel_ratio) = each((317, 1.0), (318, 1.0), (218, 1.5), (390, 2.0), (900, 1.25))
  tab = open_page(screen: Screen { wide, tall: 740, pixel_ratio })
  wait(400ms)
  box = tab.bounding_box(css("#pool"))
  for (side, length) in [("width", box.width), ("height", box.height)] {
    pixels = tab.attribute(css("#pool"), side)?.to_float() else 0.0
    expect (pixels - length * pixel_ratio).abs() <= 1.0
  }
}

fn star_after(tides: Int) -> Spot {
  var game = Game("", 2)
  game.pass_tides(tides)
  game.pool.star
}

test "nothing breaks under random clicks, keys and reloads" {
  set_time_limit(120s)
  open_page().run_random_steps(60)
}
