test "with no help from a stone, the star reaches the pool and the low shore" {
  pool = Pool(2)
  near = spots.filter(spot => pool.bed[spot].height is :pool | :low)
  expect pool.reach() == near and scene_of(pool).reach == outline(near)
}

test "the scene marks the damp and the nooks, and the twin's has no star" {
  var pool = Pool(2)
  for stone, place in [35, 48, 113, 114, 115, 116] { _ = pool.shift_stone(stone, place) }
  expect scene_of(pool).nooks == [48]
  expect scene_of(pool).damp == outline([35, 47, 48, 61, 62, 113, 114, 115, 116])

  _ = pool.forage()
  twin = starless_scene_of(pool)
  expect twin.bed == Pool(2).bed and twin.star is none and twin.trip is none
}
