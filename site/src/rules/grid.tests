test "a patch has six neighbors, and fewer at the edge of the rock" {
  expect neighbors(14) == [1, 2, 13, 15, 27, 28]
  expect neighbors(27) == [13, 14, 26, 28, 39, 40]
  expect neighbors(0) == [1, 13]
  expect neighbors(25) == [12, 24, 38]
  expect neighbors(116) == [102, 103, 115]
}

test "a row doesn't wrap around to the next" {
  expect not touches(12, 13)
  expect spot_at(13, 0) is none and spot_at(0, -1) is none
  expect spot_at(2, 1) == 15
}
