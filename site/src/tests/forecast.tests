// The star's next meal, in words and as a ring on the rock.
import test_tabs { BrowserTab, css }
import ../art/layout { Point, middle }
import ../rules/game { Game }
import ../rules/grid { Spot, spots }
import ../rules/samples { untouched }
import ../rules/star { worth }
import ./helpers {
  Picture, color_at, date, drag_stone, is_orange, open_game, open_page, pool_picture, saved_game,
  sharp_screen, shows_star,
}

with test_tabs

test "the forecast gives the meal and its cost" {
  tab = open_page()
  expect tab.texts(css(".forecast p")) == [
    "It will eat grown mussels on the low shore, and rest in the water.",
    "The trip takes 4 of its 12 drops of moisture.",
  ]
  expect tab.count(css(".drops i")) == 12 and tab.count(css(".drops .spent")) == 4
}

fn is_ringed(tab: BrowserTab, spot: Spot) -> Bool {
  is_orange(color_at(tab, Point { x: middle(spot).x, y: middle(spot).y - 39.0 }))
}

test "the orange ring is round the star's next meal" {
  tab = open_page()
  tab.set_reduced_motion(true)
  expect is_ringed(tab, 44) and not is_ringed(tab, 48)
  drag_stone(tab, 4, 48)
  expect is_ringed(tab, 48) and not is_ringed(tab, 44)
}

// The star is drawn over the ring, so from next door it may hide one of these four points.
fn shows_ring(picture: Picture, spot: Spot) -> Bool {
  var misses = 0
  for (x, y) in [(0.0, -39.0), (0.0, 39.0), (-39.0, 0.0), (39.0, 0.0)] {
    point = Point { x: middle(spot).x + x, y: middle(spot).y + y }
    if not is_orange(picture.color_at(point)) { misses += 1 }
    if misses > 1 { return false }
  }

  true
}

test "the star eats the patch that was ringed, even when another meal ties with it" {
  set_time_limit(120s)
  tab = open_game(Game("Test", 2), screen: sharp_screen)
  var ties = 0
  for _ in 0..12 {
    before = saved_game(tab).pool
    picture = pool_picture(tab)
    ringed = spots.filter(spot => shows_ring(picture, spot))
    tab.click("Next low tide")
    eaten = saved_game(tab).journal.gap_at(before.tide)?.spot else panic("the star went hungry")
    expect ringed == [eaten]
    rivals = before.reach().filter(spot => worth(before.bed[spot]) == worth(before.bed[eaten]))
    if rivals.count(spot => before.cost_to(spot) == before.cost_to(eaten)) > 1 { ties += 1 }
  }

  expect ties >= 4
}

test "a star with no meal in reach is said to go hungry, and stays where it is" {
  tab = open_game(untouched(52))
  expect date(tab) == "Spring, year 3. Low tide 5 of 6" and tab.count(css(".drops i")) == 0
  expect tab.texts(css(".forecast p")) == [
    "It can't reach a meal and get back, so it will go hungry.",
    "Lay stones toward the mussels to give it a damp route.",
  ]
  tab.click("Next low tide")
  expect date(tab) == "Spring, year 3. Low tide 6 of 6" and shows_star(tab, 84)
  for game in [untouched(52), saved_game(tab)] {
    expect game.pool.star == 84 and game.journal.gaps.size == 52
  }
}
