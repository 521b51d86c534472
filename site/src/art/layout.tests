import ../rules/grid { neighbors }
import ../rules/stones { shades }

test "pointing at a patch, or at a stone's place, finds it" {
  for spot in spots {
    expect patch_at(middle(spot)) == spot and stone_place_at(stone_point(spot)) == spot
  }

  expect patch_at(Point { x: 500.0, y: 40.0 }) is none
  expect stone_place_at(Point { x: -1.0, y: 400.0 }) is none
}

test "a stone is drawn among the patches that it shades" {
  for place in spots {
    near = spots.filter(spot => middle(spot).distance_to(stone_point(place)) < 68.0)
    expect near == spots.filter(spot => shades(place, spot))
  }
}

test "an outline has a loop for each part and each hole" {
  expect outline([]).is_empty()
  expect outline([30, 31]).map(points => points.size) == [10]
  expect outline([30, 32]).map(points => points.size) == [6, 6]
  expect outline(neighbors(30)).map(points => points.size).sorted() == [6, 18]
}
