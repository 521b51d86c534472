// Who can live on the rock, at what heights, and who can overgrow whom.
import json { Json }

// `dryness` is the moisture that the star loses on an open patch at that height.
pub table Height | label: Str     | dryness: Size {
  pool           | "pool"         | 0
  low            | "low shore"    | 2
  middle         | "middle shore" | 5
  high           | "high shore"   | 6
}

pub Height is Json

// These are in the order of succession, from the first to settle a gap to the last. `lifespan` is
// in tides, and is none for a species that never dies of age.
pub table Species | label: Str        | lowest: Height | highest: Height | lifespan: Int? {
  sea_lettuce     | "Sea lettuce"     | :pool          | :middle         | 10
  nori            | "Nori"            | :middle        | :high           | 14
  acorn_barnacle  | "Acorn barnacles" | :low           | :high           | 24
  coralline       | "Coralline weed"  | :pool          | :low            | 30
  sea_sac         | "Sea sacs"        | :low           | :middle         | 16
  rockweed        | "Rockweed"        | :middle        | :high           | 30
  goose_barnacle  | "Goose barnacles" | :high          | :high           | 40
  sponge          | "Red sponge"      | :low           | :middle         | 40
  pink_anemone    | "Pink anemones"   | :middle        | :middle         | 40
  green_anemone   | "Green anemone"   | :pool          | :pool           | 40
  mussel          | "Mussels"         | :pool          | :high           | none
}

pub Species is Json

pub fn Species.can_bear(self, height: Height) -> Bool {
  Int(@lowest) <= Int(height) <= Int(@highest)
}

// Only the pioneers can get a hold on bare rock. The rest need someone to have come before.
pub fn Species.is_pioneer(self) -> Bool { self is :sea_lettuce | :nori | :acorn_barnacle }

pub fn Species.needs_shade(self) -> Bool { self == :sponge }

pub table overgrows(newcomer: Species, owner: Species) -> Bool {
  _               | :mussel                                   => false
  :mussel         | _                                         => true
  :acorn_barnacle | :sea_lettuce or :nori                     => true
  :coralline      | :sea_lettuce or :acorn_barnacle           => true
  :sea_sac        | :sea_lettuce or :acorn_barnacle           => true
  :rockweed       | :nori or :acorn_barnacle                  => true
  :goose_barnacle | :acorn_barnacle                           => true
  :sponge         | :acorn_barnacle or :coralline or :sea_sac => true
  :pink_anemone   | :acorn_barnacle or :sea_sac or :rockweed  => true
  :green_anemone  | :coralline                                => true
  _               | _                                         => false
}

// Succession runs one way, so no two species can trade a patch back and forth.
claim every newcomer: Species {
  every owner: Species {
    if overgrows(newcomer, owner) { Int(newcomer) > Int(owner) }
  }
}

// Mussels could take every inch of the rock.
claim every height: Height { Species.mussel.can_bear(height) }
claim every owner: Species { owner == :mussel or overgrows(:mussel, owner) }

// Every species has a way in, at each height that it can bear.
claim every species: Species {
  every height: Height {
    if species.can_bear(height) and not species.is_pioneer() {
      any owner: Species { owner.can_bear(height) and overgrows(species, owner) }
    }
  }
}
