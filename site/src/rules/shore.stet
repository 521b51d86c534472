// Makes the rock of a new pool, and the life that's on it when it's adopted.
import math { tau }
import random { Rng }
import ./grid { Spot, across, patch_count, row_of, spots }
import ./growth { Bed }
import ./patch { Age, Owner, Patch }
import ./species { Height, Species }

// The deepest patch, which is under water in every pool.
pub const deep_end: Spot = 71

// The heights are dealt out from the deep end, so each pool has the same amount of each.
table height_by_rank(rank: Int) -> Height {
  0..12  => :pool
  12..36 => :low
  36..74 => :middle
  else   => :high
}

// Two waves around the rim push the bowl out of round.
data Lobes { first: F64, second: F64 }

fn distance_from_deep_end(spot: Spot, lobes: Lobes) -> F64 {
  x = F64(across(spot) - across(deep_end)) / 3.0
  y = F64(row_of(spot) - row_of(deep_end))
  angle = y.atan2(x)
  x.hypot(y)
    * (1.0 + 0.16 * (2.0 * angle + lobes.first).sin() + 0.16 * (3.0 * angle + lobes.second).sin())
}

// Mussels have most of the rock already, and only a few of the others are holding on. The
// star has been cropping those near the water, so the old ones are the player's to lead it to.
table first_mussels(height: Height) -> (F64, Age) {
  :pool => (0.25, 0)
  :low  => (0.75, 4)
  else  => (0.8, 24)
}

fn first_patch(height: Height, edit dice: Rng) -> Patch {
  claim result.height == height

  (share, greatest_age) = first_mussels(height)
  if dice.chance(share) {
    return Patch.held(height, Owner { species: :mussel, age: dice.below(greatest_age + 1) })
  }

  Patch.held(height, Owner { species: holdout(height, dice.chance(0.5)), age: dice.below(8) })
}

// None of these leads to nori or goose barnacles, which need a gap far from the water.
table holdout(height: Height, is_heads: Bool) -> Species {
  :pool            | false => :coralline
  :pool or :low    | true  => :sea_lettuce
  :low             | false => :acorn_barnacle
  :middle          | false => :sea_sac
  :middle or :high | _     => :rockweed
}

pub fn first_bed(seed: Int) -> Bed {
  claim result[deep_end].height == :pool

  var dice = random.new(seed)
  lobes = Lobes { first: dice.float() * tau, second: dice.float() * tau }
  outward =
    spots.filter(spot => spot != deep_end).sorted_by(spot => distance_from_deep_end(spot, lobes))

  var bed: Bed = List.filled(patch_count, Patch.bare(:pool))
  for index, spot in outward {
    bed[spot] = first_patch(height_by_rank(index + 1), edit dice)
  }

  bed
}
