// The rock is divided into six-sided patches, in rows from the top down. Every odd row is shifted
// half a patch to the right.

pub const columns = 13
pub const rows = 9
pub const patch_count = columns * rows

// A patch's place on the rock, counted along the rows.
pub type Spot = Int where 0 <= it < patch_count

pub const spots: List<Spot> = List.filled_by(patch_count, i => i)

// A claim about every spot needs this when its code filters `spots`, since the prover doesn't see
// by itself that the list leaves none out.
pub proof fn every_spot_is_listed() {
  claim every spot: Spot { spots[spot] == spot and spots.has(spot) }
}

pub fn row_of(spot: Spot) -> Int { spot / columns }

pub fn column_of(spot: Spot) -> Int { spot % columns }

// How far along its row a patch is, in half patches.
pub fn across(spot: Spot) -> Int { 2 * column_of(spot) + row_of(spot) % 2 }

pub fn spot_at(column: Int, row: Int) -> Spot? {
  if 0 <= column < columns and 0 <= row < rows { row * columns + column } else { none }
}

// Whether two patches share a side.
pub fn touches(a: Spot, b: Spot) -> Bool {
  sideways = (across(a) - across(b)).abs()
  upward = (row_of(a) - row_of(b)).abs()
  (upward == 0 and sideways == 2) or (upward == 1 and sideways == 1)
}

pub proof fn touching_is_mutual(a: Spot, b: Spot) { claim touches(a, b) == touches(b, a) }

pub fn neighbors(spot: Spot) -> List<Spot> {
  claim every other: Spot { result.has(other) == touches(spot, other) }

  shift = row_of(spot) % 2
  above = spot - columns + shift
  below = spot + columns + shift
  var found = List<Spot>()
  for other in [above - 1, above, spot - 1, spot + 1, below - 1, below] {
    if 0 <= other < patch_count and touches(spot, other) { found.push(other) }
  }

  found
}
