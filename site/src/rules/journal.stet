// The record of each gap that the star has opened, and of the species count at each tide.
import json { Json }
import ./grid { Spot }
import ./growth { is_living }
import ./pool { Pool }
import ./season { tides_a_year }
import ./species { Species }

// Older entries are dropped, so that a pool can be tended for ever and still be saved.
pub const tides_kept = 10 * tides_a_year

pub data Arrival { species: Species, tide: Size }

// The star eats once a tide at most, so the tide names the gap. It's followed until mussels close
// it, or until the star clears that patch again and starts another.
pub data Gap {
  key tide: Size,
  spot: Spot,
  arrivals: List<Arrival> = [],
  is_cleared_again: Bool = false,
}

pub fn Gap.is_closed(self) -> Bool { @arrivals.last()?.species == :mussel }

pub fn Gap.is_open(self) -> Bool { not @is_closed() and not @is_cleared_again }

pub data Count { tide: Size, with_star: Int, starless: Int }

pub data Journal { gaps: List<Gap> = [], counts: List<Count> = [] }
pub Journal is Json

pub fn Journal.gap_at(self, tide: Size) -> Gap? { @gaps.first_where(gap => gap.tide == tide) }

pub fn Journal.note_meal(edit self, tide: Size, spot: Spot) {
  for edit gap in @gaps {
    if gap.spot == spot and gap.is_open() { gap.is_cleared_again = true }
  }

  @gaps.push(Gap { tide, spot })
}

// The last count is of this tide, and is what's living in each of the two beds.
pub spec fn Journal.is_up_to_date(self, pool: Pool) -> Bool {
  @counts.last() is some(count)
    and count.tide == pool.tide
    and count.with_star == 1 + Species.all.count(species => is_living(species, pool.bed))
    and count.starless == Species.all.count(species => is_living(species, pool.starless))
}

// Writes down what a low tide uncovers.
pub fn Journal.note_low_tide(edit self, pool: Pool) {
  claim @is_up_to_date(pool)

  for edit gap in @gaps {
    if gap.is_open() and pool.bed[gap.spot].owner is some(owner) and owner.age == 0 {
      gap.arrivals.push(Arrival { species: owner.species, tide: pool.tide })
    }
  }

  @counts.push(Count {
    tide: pool.tide,
    with_star: pool.species_count(),
    starless: pool.starless_count(),
  })

  @gaps.retain(gap => gap.tide >= pool.tide - tides_kept)
  @counts.retain(count => count.tide >= pool.tide - tides_kept)
}
