// The record of each gap that the star has opened, and of the species count at each tide.
import json { Json }
import ./grid { Spot }
import ./growth { is_living }
import ./patch { Owner }
import ./pool { Pool }
import ./season { tides_a_year }
import ./species { Species }

// Older entries are dropped, so that a pool can be tended for ever and still be saved.
pub const tides_kept = 10 * tides_a_year

pub data Arrival { species: Species, tide: Size }

// The star eats once a tide at most, so the tide names the gap. It's followed until mussels close
// it, or until the star clears that patch again and starts another.
pub data Gap {
  key tide: Size,
  spot: Spot,
  arrivals: List<Arrival> = [],
  // The tides at which the limpet grazed it bare.
  grazings: List<Size> = [],
  is_cleared_again: Bool = false,
}

pub fn Gap.is_closed(self) -> Bool { @arrivals.last()?.species == :mussel }

pub fn Gap.is_open(self) -> Bool { not @is_closed() and not @is_cleared_again }

pub data Count { tide: Size, with_star: Int, starless: Int }

pub data Journal { gaps: List<Gap> = [], counts: List<Count> = [] }
pub Journal is Json

pub fn Journal.gap_at(self, tide: Size) -> Gap? { @gaps.first_where(gap => gap.tide == tide) }

pub fn Journal.note_meal(edit self, tide: Size, spot: Spot) {
  // The stories so far are kept, and the only one that ends is that of the same patch.
  claim @gaps.size == (old @gaps).size + 1
  claim every i, gap in old @gaps {
    @gaps[i]
      == if gap.spot == spot and gap.is_open() {
        Gap { ..gap, is_cleared_again: true }
      } else {
        gap
      }
  }

  for edit gap in @gaps {
    if gap.spot == spot and gap.is_open() { gap.is_cleared_again = true }
  }

  @gaps.push(Gap { tide, spot })
}

// The last count is of this tide, and is what's living in each of the two pools.
pub spec fn Journal.is_up_to_date(self, pool: Pool) -> Bool {
  @counts.last() is some(count)
    and count.tide == pool.tide
    and count.with_star
      == 1 + Species.all.count(species => is_living(species, pool.bed)) + pool.animals.kind_count()
    and count.starless
      == Species.all.count(species => is_living(species, pool.starless))
        + pool.starless_animals.kind_count()
}

// A story gains a line just when its gap is open and someone has newly settled or grazed there.
spec fn is_continued(gap: Gap, later: Gap, pool: Pool) -> Bool {
  is_grazed = gap.is_open() and pool.animals.grazed() == gap.spot
  later == Gap { ..gap, arrivals: later.arrivals, grazings: later.grazings }
    and (if is_grazed {
      later.grazings == gap.grazings + [pool.tide]
    } else {
      later.grazings == gap.grazings
    })
    and match pool.bed[gap.spot].owner {
      some(Owner { species, age: 0 }) if gap.is_open() =>
        later.arrivals == gap.arrivals + [Arrival { species, tide: pool.tide }]
      else => later.arrivals == gap.arrivals
    }
}

// Writes down what a low tide uncovers.
pub fn Journal.note_low_tide(edit self, pool: Pool) {
  claim @is_up_to_date(pool)

  // No gap of the last ten years is lost, and none is made up.
  claim every gap in old @gaps {
    gap.tide < pool.tide - tides_kept or (any later in @gaps { is_continued(gap, later, pool) })
  }

  claim every later in @gaps {
    any gap in old @gaps { is_continued(gap, later, pool) }
  }

  for edit gap in @gaps {
    if gap.is_open() and pool.animals.grazed() == gap.spot { gap.grazings.push(pool.tide) }
    if gap.is_open() and pool.bed[gap.spot].owner is some(owner) and owner.age == 0 {
      gap.arrivals.push(Arrival { species: owner.species, tide: pool.tide })
    }
  }

  @counts.push(Count {
    tide: pool.tide,
    with_star: pool.species_count(),
    starless: pool.starless_count(),
  })

  @gaps.retain(gap => gap.tide >= pool.tide - tides_kept)
  @counts.retain(count => count.tide >= pool.tide - tides_kept)
}
