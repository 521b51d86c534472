// Things for a keeper to try, which teach the pool in order.
import json { Json }
import ./growth { cover, is_living, residents }
import ./journal { Gap, Journal }
import ./pool { Pool, most_species }
import ./season { tides_a_year }
import ./species { Height, Species }

pub table Goal | title: Str                                 | hint: Str {
  first_gap    | "Open a gap"                               | "Press Next low tide, and watch the star feed."
  middle_gap   | "Open a gap on the middle shore"           | "Drag a stone between the water and some big old mussels."
  nook         | "Rest the star in a nook"                  | "Set two stones side by side, right by its meal."
  high_gap     | "Open a gap on the high shore"             | "Lay a damp trail outward, or lead the star from nook to nook."
  sponge       | "Shelter a red sponge"                     | "Leave a stone by barnacles on the low or middle shore."
  succession   | "See four species in one gap"              | "Mussels don't count. A gap lasts longer among other gaps."
  everyone     | "Have all eleven attached species at once" | "Some live only in the pool, and some only on the high shore."
  good_year    | "Keep ten species for a year"              | "Open gaps at every height, or the pioneers will run out."
  sixteen      | "Have all sixteen at once"                 | "Choose each animal in the field guide to see what it needs."
  great_year   | "Keep thirteen species for a year"         | "Leave a crab its stone, and keep mussels out of the water."
}

pub Goal is Json

pub fn Goal.is_met(self, pool: Pool, journal: Journal) -> Bool {
  claim if self == :sponge { result == is_living(:sponge, pool.bed) }
  claim if self == :everyone {
    result == (every species: Species { is_living(species, pool.bed) })
  }

  claim if self == :sixteen {
    result
      == (pool.animals.kind_count() == 4
        and (every species: Species { is_living(species, pool.bed) }))
  }

  match self {
    :first_gap => not journal.gaps.is_empty()
    :middle_gap => has_gap(pool, journal, :middle)
    :nook => pool.ground(pool.star) == :nook
    :high_gap => has_gap(pool, journal, :high)
    :sponge => cover(pool.bed, :sponge) > 0
    :succession => journal.gaps.any(gap => variety(gap) >= 4)
    :everyone => residents(pool.bed).size == Species.all.size
    :good_year => has_kept(journal, 10)
    :sixteen => pool.species_count() == most_species
    :great_year => has_kept(journal, 13)
  }
}

// Whatever lives in the twin, and whatever was counted there, it earns nothing and loses nothing.
pub proof fn twin_earns_no_goal(goal: Goal, a: Pool, a_notes: Journal, b: Pool, b_notes: Journal) {
  require a.bed == b.bed and a.stones == b.stones and a.star == b.star and a.animals == b.animals
  require a_notes.gaps == b_notes.gaps and a_notes.counts.size == b_notes.counts.size
  require every i, count in a_notes.counts { count.with_star == b_notes.counts[i].with_star }
  claim goal.is_met(a, a_notes) == goal.is_met(b, b_notes)
}

fn has_gap(pool: Pool, journal: Journal, height: Height) -> Bool {
  journal.gaps.any(gap => pool.bed[gap.spot].height == height)
}

fn variety(gap: Gap) -> Size {
  Species.all.count(
    species => species != :mussel and gap.arrivals.any(arrival => arrival.species == species)
  )
}

// Whether there have been so many species at every low tide for a year.
fn has_kept(journal: Journal, species: Int) -> Bool {
  start = journal.counts.size - tides_a_year
  start >= 0 and journal.counts[start..].all(count => count.with_star >= species)
}
