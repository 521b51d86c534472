// The rims that tell the heights apart. Their colors are written out here, and not taken from art/.
import test_tabs { TestColor, css }
import ../art/layout { Point, corners, middle }
import ../art/rock { contour, rim_width }
import ../rules/game { Game }
import ../rules/grid { Spot, neighbors, spots }
import ../rules/shore { first_bed }
import ../rules/species { Height }
import ./helpers { Picture, Screen, open_game, pool_picture, sharp_screen }

// The pool's own rim is under water, which changes its color.
table whose_rim(red: Int, green: Int, blue: Int) -> Height? {
  236 | 220 | 154 => :high
  201 | 120 | 92  => :middle
  63  | 125 | 88  => :low
  _   | _   | _   => none
}

// The rims that are crossed on the way from one patch to another, in order.
fn rims_between(picture: Picture, from: Spot, to: Spot) -> List<Height> {
  var crossed = List<Height>()
  for step in 8..=22 {
    TestColor { r, g, b, .. } = picture.color_at(middle(from).toward(middle(to), F64(step) / 30.0))
    if whose_rim(r, g, b) is some(rim) and crossed.last() != rim { crossed.push(rim) }
  }

  crossed
}

test "an edge parts the old mussels on 5 from those on 18, but not from those on 6" with test_tabs {
  set_time_limit(120s)
  tab = open_game(Game("Test", 2), screen: Screen { ..sharp_screen, wide: each(1280, 390) })
  for button in ["Your pool", "Without the star"] {
    tab.click(button)
    picture = pool_picture(tab)
    expect rims_between(picture, 5, 18) == [:high, :middle] and rims_between(picture, 5, 6) == []
  }
}

test "the key names each rim's color, and fits a small phone" with test_tabs {
  tab = open_game(Game("Test", 2), screen: Screen { ..sharp_screen, wide: 320 })
  expect tab.texts(css(".heights li")) == ["High shore", "Middle shore", "Low shore", "Pool"]
  for i, color in ["236, 220, 154", "201, 120, 92", "63, 125, 88"] {
    expect tab.attribute(css(".heights li:nth-child({i + 1}) i"), "style")
      == "background-color: rgb({color});"
  }

  expect not tab.overflows_horizontally(css(".strip"))
}

// In the pool of seed 1, the high shore touches the low shore and the middle shore touches the
// pool.
test "touching patches have their two rims between them just when their heights differ"
    with test_tabs {
  set_time_limit(120s)
  game = Game("Test", each(2, 1))
  tab = open_game(game, screen: Screen { ..sharp_screen, wide: 390 })

  // The twin has no dashed line or route to lie over the rims, but it has the stones.
  tab.click("Without the star")
  picture = pool_picture(tab)
  shade = game.pool.stones.shade()
  for from in spots {
    for to in neighbors(from) {
      if to < from or shade.has(from) or shade.has(to) { continue }
      heights = [from, to].map(spot => game.pool.bed[spot].height)
      wanted = if heights[0] == heights[1] { [] } else { heights.filter(it => it != :pool) }
      expect (from, to, rims_between(picture, from, to)) == (from, to, wanted)
    }
  }
}

test "in any pool, the rims keep clear of the middle of every patch" (seed: Int) {
  for level in [Height.middle, Height.low, Height.pool] {
    for points in contour(first_bed(seed), level) {
      for i, point in points {
        // The line passes through the middle of each side, and cuts each corner.
        before = point.toward(points[(i + points.size - 1) % points.size], 0.5)
        after = point.toward(points[(i + 1) % points.size], 0.5)
        for at in [after, point.toward(before.toward(after, 0.5), 0.5)] {
          expect spots.all(spot => middle(spot).distance_to(at) - rim_width >= 18.0)
        }
      }
    }
  }
}

fn brightness(color: TestColor) -> Int { (3 * color.r + 6 * color.g + color.b) / 10 }

// Reads across the middle of the side between two patches, a unit at a time.
fn colors_across(picture: Picture, from: Spot, to: Spot) -> List<TestColor> {
  ends = corners(from).filter(corner => corners(to).has(corner)).map(corner => corner.point())
  (center, length) = (ends[0].toward(ends[1], 0.5), ends[0].distance_to(ends[1]))
  (right, down) = ((ends[1].y - ends[0].y) / length, (ends[0].x - ends[1].x) / length)
  List.filled_by(21, i => {
    picture.color_at(Point { x: center.x + F64(i - 10) * right, y: center.y + F64(i - 10) * down })
  })
}

test "the dashed line is wider and brighter than the palest rim, with a dark edge" with test_tabs {
  set_time_limit(120s)
  tab = open_game(Game("Test", 2), screen: Screen { ..sharp_screen, wide: each(1280, 320) })
  picture = pool_picture(tab)
  rims = colors_across(picture, 5, 18)
  palest = brightness(TestColor { r: 236, g: 220, b: 154, a: 255 })
  expect rims.map(brightness).max() == palest

  // Each of these sides is on the line, though some fall between two dashes.
  sides = [(30, 43), (42, 43), (54, 55), (67, 68), (33, 46), (34, 47)]
  dashes = sides.map(((from, to)) => colors_across(picture, from, to).map(brightness))
  expect dashes.any(across => {
    across.count(it => it > palest + 20) > rims.count(it => brightness(it) > palest - 20)
      and across[..10].any(it => it < 60)
      and across[11..].any(it => it < 60)
  })
}
