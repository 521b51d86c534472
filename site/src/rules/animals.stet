// The animals that own no patch, and how they come, move and go at a high tide.
import json { Json }
import ./grid { Spot }
import ./growth { Bed, cover }

// How many of the pool's patches have to be free of mussels for a sculpin to come, and to stay.
pub const sculpin_comes_at = 10
pub const sculpin_stays_at = 8

// How many patches of sponge bring a sea slug.
pub const slug_comes_at = 3

pub data Animals { has_sculpin: Bool = false, slug: Spot? = none }
pub Animals is Json

// The animals after a high tide. `bed` is the rock as that tide has changed it.
pub fn Animals.after_tide(self, bed: Bed) -> Animals {
  spec room = bed.count(patch => patch.height == :pool and patch.species() != :mussel)
  claim result.has_sculpin == (room >= 10 or (@has_sculpin and room >= 8))

  spec sponges = bed.count(patch => patch.species() == :sponge)
  claim (result.slug is not none) == (sponges >= 3 or (@slug is not none and sponges > 0))
  claim if result.slug is some(spot) { bed[spot].species() == :sponge }
  claim if @slug is some(spot) and bed[spot].species() == :sponge { result.slug == spot }

  Animals {
    has_sculpin: open_water(bed) >= if @has_sculpin { sculpin_stays_at } else { sculpin_comes_at },
    slug: next_slug(@slug, bed),
  }
}

fn open_water(bed: Bed) -> Size {
  bed.count(patch => patch.height == :pool and patch.species() != :mussel)
}

fn next_slug(slug: Spot?, bed: Bed) -> Spot? {
  if slug is some(spot) and bed[spot].species() == :sponge { return spot }
  if slug is none and cover(bed, :sponge) < slug_comes_at { return none }
  try bed.find_where(patch => patch.species() == :sponge)
}
