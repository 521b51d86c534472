// How life spreads over the rock between one low tide and the next.
import random { Rng }
import ./grid { Spot, neighbors, patch_count }
import ./patch { Owner, Patch, oldest }
import ./season { Season }
import ./species { Species, overgrows }

// All of the rock, in the order of its spots.
pub type Bed = List<Patch> where it.size == patch_count

// The chance, in thousandths, that the tide brings a species to a patch that has room for it.
table drift(species: Species, season: Season) -> Int {
  :sea_lettuce    | :spring or :summer => 650
  :sea_lettuce    | _                  => 400
  :nori           | :autumn or :winter => 650
  :nori           | _                  => 400
  :acorn_barnacle | :spring            => 300
  :acorn_barnacle | _                  => 200
  :coralline      | _                  => 180
  :sea_sac        | :winter            => 100
  :sea_sac        | _                  => 220
  :rockweed       | _                  => 180
  :goose_barnacle | :winter            => 320
  :goose_barnacle | _                  => 200
  :sponge         | _                  => 220
  :pink_anemone   | :summer            => 240
  :pink_anemone   | _                  => 140
  :green_anemone  | _                  => 200
  :mussel         | _                  => 8
}

// Each neighbor of the same species adds this much to the chance. It's how mussels mostly spread,
// so a wide clearing outlasts a lone gap.
const creep = 20

fn chance(species: Species, season: Season, around: [Species]) -> F64 {
  F64(drift(species, season) + creep * around.count(other => other == species)) / 1000.0
}

spec fn may_settle(newcomer: Owner, is_shaded: Bool) -> Bool {
  newcomer.age == 0 and (newcomer.species != :sponge or is_shaded)
}

spec fn is_dying(owner: Owner, is_shaded: Bool) -> Bool {
  (owner.species.lifespan is some(lifespan) and owner.age >= lifespan)
    or (owner.species == :sponge and not is_shaded)
}

// The ways in which a patch may change in one tide, if the star leaves it alone. This doesn't call
// `stage`, `aged` or `has_room_for`, so that it can't share their mistakes.
pub spec fn may_follow(before: Patch, after: Patch, is_shaded: Bool) -> Bool {
  after.height == before.height and match (before.owner, after.owner) {
    (none, none) => true
    (none, some(newcomer)) => newcomer.species.is_pioneer() and may_settle(newcomer, is_shaded)
    (some(owner), none) => owner.species != :mussel and is_dying(owner, is_shaded)
    (some(owner), some(next)) if next.species == owner.species =>
      not is_dying(owner, is_shaded) and next.age == min(owner.age + 1, oldest)
    (some(owner), some(newcomer)) => owner.age >= 3
      and overgrows(newcomer.species, owner.species)
      and may_settle(newcomer, is_shaded)
  }
}

// When several species arrive on one tide, the one that comes latest in the succession wins.
fn next_patch(
  patch: Patch,
  is_shaded: Bool,
  around: [Species],
  season: Season,
  edit dice: Rng,
) -> Patch {
  claim may_follow(patch, result, is_shaded)

  arrivals = Species.all.filter(species => dice.chance(chance(species, season, around)))
  winner = arrivals.last_where(species => patch.has_room_for(species, is_shaded))
  Patch.held(patch.height, Owner { species: winner else return patch.aged(is_shaded) })
}

// The bed after one high tide. `shade` lists the patches that stones keep damp.
pub fn grow(bed: Bed, shade: [Spot], season: Season, edit dice: Rng) -> Bed {
  claim every spot: Spot { may_follow(bed[spot], result[spot], shade.has(spot)) }

  var next = List<Patch>()
  for spot in 0..patch_count {
    around = neighbors(spot).filter_map(other => bed[other].species())
    next.push(next_patch(bed[spot], shade.has(spot), around, season, edit dice))
  }

  next
}

// How many patches a species holds.
pub fn cover(bed: [Patch], species: Species) -> Size {
  bed.count(patch => patch.species() == species)
}

pub spec fn is_living(species: Species, bed: [Patch]) -> Bool {
  any patch in bed { patch.species() == species }
}

// The species that are attached to the rock, in the order of succession.
pub fn residents(bed: [Patch]) -> List<Species> {
  claim result == Species.all.filter(species => is_living(species, bed))

  prove every species: Species { (cover(bed, species) > 0) == is_living(species, bed) }
  Species.all.filter(species => cover(bed, species) > 0)
}
