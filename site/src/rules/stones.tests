import ./grid { patch_count }
import ./patch { Patch }

test "a stone shades the three patches that meet under it" {
  expect spots.filter(spot => shades(14, spot)) == [14, 27, 28]
  expect spots.filter(spot => shades(27, spot)) == [27, 39, 40]
  expect spots.filter(spot => shades(0, spot)) == [0, 13]
  expect spots.filter(spot => shades(110, spot)) == [110]
}

test "one stone makes a patch damp, and two make a nook" {
  bed: Bed = List.filled(patch_count, Patch.bare(:middle))
  stones = Stones { places: [42, 43, 113, 114, 115, 116] }
  expect [55, 56, 57, 58].map(spot => ground_at(bed, stones, spot))
    == [Ground.damp, Ground.nook, Ground.damp, Ground.open(:middle)]
  expect [55, 56, 58].map(spot => ground_at(bed, stones, spot).dryness()) == [1, 0, 5]
  expect stones.shade() == [42, 43, 55, 56, 57, 113, 114, 115, 116]
}

test "a stone can't be put on another" {
  var stones = Stones()
  expect not stones.shift(0, 4) and stones == Stones()
  expect stones.shift(0, 60) and stones.at(60) == 0 and stones.at(14) is none
}
