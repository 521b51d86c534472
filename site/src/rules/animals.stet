// The animals that own no patch, and how they come, move and go at a high tide.
import json { Json }
import ./grid { Spot, patch_count, spots }
import ./growth { Bed, cover }
import ./limpet { Limpet, next_limpet, way_to }
import ./patch { Patch }
import ./shore { deep_end }
import ./stones { Stones, shades }

pub table Animal | label: Str {
  crab           | "Shore crab"
  sculpin        | "Sculpin"
  slug           | "Sea slug"
  limpet         | "Limpet"
}

// How many high tides running a stone has to cover a crack for a crab to move in.
pub const crab_comes_at = 6

// How many of the pool's patches have to be free of mussels for a sculpin to come, and to stay.
pub const sculpin_comes_at = 10
pub const sculpin_stays_at = 8

// How many patches of sponge bring a sea slug.
pub const slug_comes_at = 3

// Nothing changes once a crab could come, so the count stops there.
pub type TidesCovered = Int where 0 <= it <= crab_comes_at

// For each crack, how many of the last high tides running a stone has covered it.
pub type Cracks = List<TidesCovered> where it.size == patch_count

pub data Animals {
  cracks: Cracks = List.filled(patch_count, 0),
  crabs: List<Spot> = [],
  has_sculpin: Bool = false,
  slug: Spot? = none,
  limpet: Limpet? = none,
}

pub Animals is Json

// Where each animal of a kind lives. For a crab that's a crack, and for the others a patch.
pub fn Animals.homes(self, animal: Animal) -> List<Spot> {
  match animal {
    :crab => @crabs
    :sculpin => if @has_sculpin { [deep_end] } else { [] }
    :slug => if @slug is some(spot) { [spot] } else { [] }
    :limpet => if @limpet is some(limpet) { [limpet.spot] } else { [] }
  }
}

// The kinds that are living here.
pub fn Animals.kinds(self) -> List<Animal> {
  claim result.size == @kind_count()

  Animal.all.filter(animal => not @homes(animal).is_empty())
}

// Each kind counts once, however many of it there are.
pub spec fn Animals.kind_count(self) -> Int {
  one_if(@crabs.size > 0)
    + one_if(@has_sculpin)
    + one_if(@slug is not none)
    + one_if(@limpet is not none)
}

spec fn one_if(is_true: Bool) -> Int {
  if is_true { 1 } else { 0 }
}

// The animals after a high tide. `bed` is the rock as that tide has changed it.
pub fn Animals.after_tide(self, bed: Bed, stones: Stones) -> Animals {
  claim every place: Spot {
    result.cracks[place] == if stones.places.has(place) { min(@cracks[place] + 1, 6) } else { 0 }
  }

  claim every place: Spot {
    result.crabs.has(place)
      == (result.cracks[place] == 6
        and (any spot: Spot {
          shades(place, spot) and bed[spot].height == :low and bed[spot].species() != :mussel
        }))
  }

  spec room = bed.count(patch => patch.height == :pool and patch.species() != :mussel)
  claim result.has_sculpin == (room >= 10 or (@has_sculpin and room >= 8))

  spec sponges = bed.count(patch => patch.species() == :sponge)
  claim (result.slug is not none) == (sponges >= 3 or (@slug is not none and sponges > 0))
  claim if result.slug is some(spot) { bed[spot].species() == :sponge }
  claim if @slug is some(spot) and bed[spot].species() == :sponge { result.slug == spot }

  claim result.limpet == next_limpet(@limpet, bed)

  proof grid.every_spot_is_listed()
  cracks: Cracks = List.filled_by(patch_count, place => {
    if stones.places.has(place) { min(@cracks[place] + 1, crab_comes_at) } else { 0 }
  })

  Animals {
    cracks,
    crabs: spots.filter(place => cracks[place] == crab_comes_at and suits_crab(bed, place)),
    has_sculpin: open_water(bed) >= if @has_sculpin { sculpin_stays_at } else { sculpin_comes_at },
    slug: next_slug(@slug, bed),
    limpet: next_limpet(@limpet, bed),
  }
}

// The patch that the limpet grazed at the last high tide.
pub fn Animals.grazed(self) -> Spot? {
  if @limpet is some(Limpet { spot, tides_unfed: 0 }) { spot } else { none }
}

// The limpet's steps to that meal, given the animals of the tide before. One that has just arrived
// begins on its meal.
pub fn Animals.limpet_walk(self, earlier: Animals, bed: Bed) -> List<Spot>? {
  meal = try @grazed()
  way_to(bed, earlier.limpet?.spot else meal, meal)?.steps
}

// The rock once the limpet has had its meal.
pub fn Animals.graze(self, take bed: Bed) -> Bed {
  var grazed: Bed = bed
  if @grazed() is some(spot) { grazed[spot] = Patch.bare(grazed[spot].height) }
  grazed
}

// The patches of low shore that a stone in this crack would shade.
pub fn low_shore_by(bed: Bed, place: Spot) -> List<Spot> {
  claim every spot: Spot {
    result.has(spot) == (shades(place, spot) and bed[spot].height == :low)
  }

  proof grid.every_spot_is_listed()
  spots.filter(spot => shades(place, spot) and bed[spot].height == :low)
}

pub fn suits_crab(bed: Bed, place: Spot) -> Bool {
  low_shore_by(bed, place).any(spot => bed[spot].species() != :mussel)
}

fn open_water(bed: Bed) -> Size {
  bed.count(patch => patch.height == :pool and patch.species() != :mussel)
}

fn next_slug(slug: Spot?, bed: Bed) -> Spot? {
  if slug is some(spot) and bed[spot].species() == :sponge { return spot }
  if slug is none and cover(bed, :sponge) < slug_comes_at { return none }
  try bed.find_where(patch => patch.species() == :sponge)
}
