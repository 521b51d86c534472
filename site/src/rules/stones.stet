// The player's stones, and the damp and shelter that they give.
import json { Json }
import ./grid { Spot, across, row_of, spots }
import ./growth { Bed }
import ./species { Height }

pub const stone_count = 6

pub type Stone = Int where 0 <= it < stone_count

// A stone lies in the crack at the bottom corner of a spot, where three patches meet. So it takes
// no patch from its owner.
pub type Stones { pub readonly places: List<Spot> }
  claim @places.size == stone_count
  claim every later in 0..stone_count {
    every earlier in 0..later { @places[earlier] != @places[later] }
  }

pub Stones is Json

// The stones start far apart, and well above the water.
pub fn Stones.new() -> Stones { Stones { places: [14, 4, 8, 23, 39, 51] } }

pub fn Stones.at(self, place: Spot) -> Stone? { @places.find(place) }

// Returns false, and moves nothing, if a stone is already there.
pub fn Stones.shift(edit self, stone: Stone, place: Spot) -> Bool {
  claim result == not (old @places).has(place)
  claim every other: Stone {
    @places[other] == if result and other == stone { place } else { (old @places)[other] }
  }

  if @places.has(place) { return false }
  @places[stone] = place
  true
}

// Whether a stone at `place` shades a patch. It shades its own, and the two just below.
pub fn shades(place: Spot, spot: Spot) -> Bool {
  spot == place or (row_of(spot) == row_of(place) + 1 and (across(spot) - across(place)).abs() == 1)
}

pub spec fn Stones.are_shading(self, spot: Spot) -> Bool {
  any place in @places { shades(place, spot) }
}

pub fn Stones.count_beside(self, spot: Spot) -> Size {
  claim (result > 0) == @are_shading(spot)

  @places.count(place => shades(place, spot))
}

pub fn Stones.shade(self) -> List<Spot> {
  claim every spot: Spot { result.has(spot) == @are_shading(spot) }

  proof grid.every_spot_is_listed()
  spots.filter(spot => @count_beside(spot) > 0)
}

// What a patch is like for the star at low tide.
pub type Ground = water | nook | damp | open(Height)

pub fn ground_at(bed: Bed, stones: Stones, spot: Spot) -> Ground {
  ground(bed[spot].height, stones.count_beside(spot))
}

table ground(height: Height, stones_beside: Size) -> Ground {
  :pool | _ => :water
  _     | 0 => :open(height)
  _     | 1 => :damp
  _     | _ => :nook
}

// The moisture that the star loses on a patch.
pub fn Ground.dryness(self) -> Size {
  match self {
    :water | :nook => 0
    :damp => 1
    :open(height) => height.dryness
  }
}

pub fn Ground.is_resting_place(self) -> Bool { self is :water | :nook }

// Another stone never makes a patch worse for the star.
claim every height: Height {
  every count in 0..stone_count {
    ground(height, count + 1).dryness() <= ground(height, count).dryness()
  }
}
