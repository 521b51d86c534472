// What the picture of the pool has in it. This only changes when the pool does, unlike the frames
// that are painted from it.
import ../rules/animals { Animals }
import ../rules/grid { Spot, spots }
import ../rules/growth { Bed }
import ../rules/pool { Pool }
import ../rules/season { Season }
import ../rules/star { Trip }
import ../rules/stones { Stone, Stones }
import ./layout { Outline, outline }

pub data Scene {
  season: Season,
  bed: Bed,
  animals: Animals,
  stones: List<Spot>,
  damp: Outline,
  nooks: List<Spot> = [],
  // The remembered places that no stone covers.
  vacancies: List<Spot> = [],
  star: Spot? = none,
  reach: Outline = [],
  trip: Trip? = none,
}

// The patch that the player is pointing at, the stone that they're holding, and any patches that
// they've asked to have picked out.
pub data Pointing { spot: Spot?, stone: Stone?, picked_out: List<Spot> }

pub fn scene_of(pool: Pool, remembered: Stones? = none) -> Scene {
  claim result.trip == pool.plan() and result.star == pool.star and result.bed == pool.bed
  claim result.animals == pool.animals
  claim every place: Spot {
    result.vacancies.has(place)
      == (remembered is some(stones) and stones.places.has(place) and not result.stones.has(place))
  }

  Scene {
    season: pool.season(),
    bed: pool.bed,
    animals: pool.animals,
    stones: pool.stones.places,
    damp: damp_outline(pool),
    nooks: spots.filter(spot => pool.ground(spot) == :nook),
    vacancies: (remembered?.places else []).filter(place => not pool.stones.places.has(place)),
    star: pool.star,
    reach: outline(pool.reach()),
    trip: pool.plan(),
  }
}

pub fn starless_scene_of(pool: Pool) -> Scene {
  claim result.vacancies.is_empty()

  Scene {
    season: pool.season(),
    bed: pool.starless,
    animals: pool.starless_animals,
    stones: pool.stones.places,
    damp: damp_outline(pool),
  }
}

fn damp_outline(pool: Pool) -> Outline {
  outline(spots.filter(spot => pool.ground(spot) is :damp | :nook))
}
