// The picture of the pool, read back against the pool that's behind it.
import test_tabs { BrowserTab, css }
import ../art/layout { Point, middle, outline }
import ../art/scene { scene_of, starless_scene_of }
import ../rules/game { Game }
import ../rules/grid { Spot, spots }
import ../rules/pool { Pool }
import ../rules/star { worth }
import ./helpers {
  color_at, drag_stone, is_orange, on_screen, open_game, open_page, pass_season, pool_picture,
  saved_game, sharp_screen,
}

test "with no help from a stone, the star reaches the pool and the low shore" {
  pool = Pool(2)
  near = spots.filter(spot => pool.bed[spot].height is :pool | :low)
  expect pool.reach() == near and scene_of(pool).reach == outline(near)
}

test "the scene marks the damp and the nooks, and the twin's has no star" {
  var pool = Pool(2)
  for stone, place in [35, 48, 113, 114, 115, 116] { _ = pool.shift_stone(stone, place) }
  expect scene_of(pool).nooks == [48]
  expect scene_of(pool).damp == outline([35, 47, 48, 61, 62, 113, 114, 115, 116])

  _ = pool.forage()
  twin = starless_scene_of(pool)
  expect twin.bed == Pool(2).bed and twin.star is none and twin.trip is none
}

fn is_ringed(tab: BrowserTab, spot: Spot) -> Bool {
  is_orange(color_at(tab, Point { x: middle(spot).x, y: middle(spot).y - 39.0 }))
}

test "the orange ring is round the star's next meal" with test_tabs {
  tab = open_page()
  tab.set_reduced_motion(true)
  expect is_ringed(tab, 44) and not is_ringed(tab, 48)
  drag_stone(tab, 4, 48)
  expect is_ringed(tab, 48) and not is_ringed(tab, 44)
}

// The star is drawn over the ring, so from next door it may hide one of these four points.
fn shows_ring(picture: helpers.Picture, spot: Spot) -> Bool {
  var misses = 0
  for (x, y) in [(0.0, -39.0), (0.0, 39.0), (-39.0, 0.0), (39.0, 0.0)] {
    point = Point { x: middle(spot).x + x, y: middle(spot).y + y }
    if not is_orange(picture.color_at(point)) { misses += 1 }
    if misses > 1 { return false }
  }

  true
}

test "the star eats the patch that was ringed, even when another meal ties with it" with test_tabs {
  set_time_limit(120s)
  tab = open_game(Game("Test", 2), screen: sharp_screen)
  var ties = 0
  for _ in 0..12 {
    before = saved_game(tab).pool
    picture = pool_picture(tab)
    ringed = spots.filter(spot => shows_ring(picture, spot))
    tab.click("Next low tide")
    eaten = saved_game(tab).journal.gap_at(before.tide)?.spot else panic("the star went hungry")
    expect ringed == [eaten]
    rivals = before.reach().filter(spot => worth(before.bed[spot]) == worth(before.bed[eaten]))
    if rivals.count(spot => before.cost_to(spot) == before.cost_to(eaten)) > 1 { ties += 1 }
  }

  expect ties >= 4
}

// Only mussels are dark blue. It looks at several points, since a clump has holes.
fn shows_mussels(tab: BrowserTab, spot: Spot) -> Bool {
  [(0.0, 0.0), (-7.0, -5.0), (7.0, -5.0), (0.0, 7.0)].any(((x, y)) => {
    pixel = on_screen(tab, Point { x: middle(spot).x + x, y: middle(spot).y + y })
    color = tab.color_at(css("#pool"), pixel.x, pixel.y)
    color.r < 90 and color.g < 100 and color.b > color.g + 12
  })
}

test "mussels are drawn on just the patches that they hold, in both pools" with test_tabs {
  set_time_limit(120s)
  tab = open_page()
  for _ in 0..3 { pass_season(tab) }
  var game = Game("", 2)
  game.pass_tides(18)

  for (button, bed) in [("Without the star", game.pool.starless), ("Your pool", game.pool.bed)] {
    tab.click(button)
    test_tabs.wait(200ms)

    // The star and its route would be in the way, and the water changes the colors.
    route = game.pool.plan()?.out else []
    in_view = spots.filter(spot => game.pool.ground(spot) is :open(_) and not route.has(spot))
    expect in_view.filter(spot => shows_mussels(tab, spot))
      == in_view.filter(spot => bed[spot].species() == :mussel)
  }
}
