// One patch of rock, and whoever is attached to it.
import json { Json }
import ./species { Height, Species, overgrows }

// Ages are in tides. Nothing changes after the oldest, so the count stops there.
pub const oldest = 99

pub type Age = Int where 0 <= it <= oldest

pub data Owner { species: Species, age: Age = 0 }
pub Owner is Json

pub type Stage = young | grown | old

// An owner is young until it reaches this age.
pub const grown_at = 3

pub fn Owner.stage(self) -> Stage {
  if @age < grown_at { :young } else if @age < 10 { :grown } else { :old }
}

// A patch has room for one owner and no more, and that owner can always bear the patch's height.
pub type Patch { pub readonly height: Height, pub readonly owner: Owner? = none }
  claim if @owner is some(owner) { owner.species.can_bear(@height) }

pub Patch is Json

pub fn Patch.bare(height: Height) -> Patch { Patch { height } }

pub fn Patch.held(height: Height, owner: Owner) -> Patch {
  proved require owner.species.can_bear(height)

  Patch { height, owner }
}

pub fn Patch.species(self) -> Species? { @owner?.species }

// Whether a newcomer could take this patch, from its owner if it has one.
pub fn Patch.has_room_for(self, newcomer: Species, is_shaded: Bool) -> Bool {
  claim if result { newcomer.can_bear(@height) }
  claim if result and @owner is some(owner) { overgrows(newcomer, owner.species) }
  claim if result and @owner is none { newcomer.is_pioneer() }

  if not newcomer.can_bear(@height) { return false }
  if newcomer.needs_shade() and not is_shaded { return false }
  owner = @owner else return newcomer.is_pioneer()

  // An owner gets to grow up first, so that each stage of a succession can be seen.
  owner.stage() != :young and overgrows(newcomer, owner.species)
}

// The patch one tide later, if nobody takes it. Its owner is older, or has died.
pub fn Patch.aged(self, is_shaded: Bool) -> Patch {
  owner = @owner else return self
  has_worn_out = owner.species.lifespan is some(lifespan) and owner.age >= lifespan
  has_dried_out = owner.species.needs_shade() and not is_shaded
  if has_worn_out or has_dried_out { return Patch.bare(@height) }

  Patch.held(@height, Owner { ..owner, age: min(owner.age + 1, oldest) })
}
