// The playback of a tide. In the first pool the star is on 71, and its first meal is on 44.
import test_tabs { BrowserTab, TestColor, becomes_true, css, wait }
import ../art/layout { Point, middle, width }
import ../rules/game { Game }
import ../rules/grid { Spot }
import ../rules/samples { after_moves }
import ./colors { animal_colored }
import ./helpers {
  Picture, color_at, date, is_orange, on_screen, open_game, open_page, sharp_screen, shows_star,
  wait_out_playback,
}

with test_tabs

test "the star goes to its meal and back, and then the tide turns" {
  tab = open_page()
  tab.click("Next low tide")
  wait(1200ms)
  expect shows_star(tab, 44) and not is_orange(color_at(tab, middle(71)))
  expect date(tab) == "Spring, year 1. Low tide 1 of 6"

  wait(4s)
  expect shows_star(tab, 57) and not is_orange(color_at(tab, middle(44)))
  expect date(tab) == "Spring, year 1. Low tide 2 of 6" and not tab.is_visible("Skip ahead")
}

test "the playback visits the start, the meal and the resting place in that order" {
  set_time_limit(120s)
  tab = open_page()
  tab.set_frame_rate(20)
  tab.click("Next low tide")
  places = [71, 44, 57].map(spot => (spot, on_screen(tab, middle(spot))))
  var visited = List<Int>()
  for _ in 0..42 {
    wait(50ms)
    for (spot, pixel) in places {
      is_here = is_orange(tab.color_at(css("#pool"), pixel.x + 3.0, pixel.y + 3.0))
      if is_here and visited.last() != spot { visited.push(spot) }
    }
  }

  expect visited == [71, 44, 57]
}

test "a season plays to its end by itself" {
  tab = open_page()
  tab.click("Next season")
  expect tab.is_disabled("Next season")
  wait_out_playback(tab)
  expect date(tab) == "Summer, year 1. Low tide 1 of 6"
}

test "a playback ends on the pool that was saved" {
  set_time_limit(120s)
  tab = open_page()
  tab.click("Next season")
  expect becomes_true(20s, () => date(tab).starts_with("Summer"))
  expect tab.is_visible("Skip ahead")
  played = tab.texts(css(".entry"))
  tab.reload()
  expect tab.texts(css(".entry")) == played
}

test "someone who asks for less motion gets the next tide at once" {
  tab = open_page()
  tab.set_reduced_motion(true)
  tab.click("Next low tide")
  expect date(tab) == "Spring, year 1. Low tide 2 of 6" and not tab.is_visible("Skip ahead")
}

// Which of some patches the limpet is seen on during a playback, in order.
fn limpet_trail(tab: BrowserTab, watched: [Spot]) -> List<Spot> {
  tab.resize(640, 800, pixel_ratio: 2.0)
  tab.set_reduced_motion(false)
  tab.set_frame_rate(10)
  tab.click("Next low tide")
  var trail = List<Spot>()
  picture = Picture(tab, css("#pool"), width)
  while tab.is_visible("Skip ahead") and trail.size < watched.size {
    wait(100ms)
    for spot in watched {
      if trail.last() != spot and shows_limpet(picture, spot) { trail.push(spot) }
    }
  }

  trail
}

// This looks along a line across its ribs, which is quicker.
fn shows_limpet(picture: Picture, spot: Spot) -> Bool {
  [-10.0, -6.0, -2.0, 2.0, 6.0].any(right => {
    point = Point { x: middle(spot).x + right, y: middle(spot).y + 30.0 }
    TestColor { r, g, b, .. } = picture.color_at(point)
    animal_colored(r, g, b) == :limpet
  })
}

test "the playback shows the limpet's walk, a patch at a time" {
  set_time_limit(120s)
  tab = open_game(after_moves(20, 19, 5), screen: sharp_screen)
  expect limpet_trail(tab, [18, 19, 20]) == [20, 19, 18]
}

test "the twin's playback shows its own limpet's walk, and not the keeper's" {
  set_time_limit(120s)
  tab = open_game(after_moves(20, 19, 5), screen: sharp_screen)
  tab.click("Without the star")
  expect limpet_trail(tab, [18, 19, 20]) == []

  var game = Game("Test", 15)
  game.pass_tides(36)
  grazed = open_game(game, screen: sharp_screen)
  grazed.click("Without the star")
  expect limpet_trail(grazed, [12, 25, 38]) == [12, 25, 38]
}
