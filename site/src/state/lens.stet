// How the player has chosen to look at the pool. None of this changes it.
import ../rules/species { Species }
import ./hand
import ./visit

// Whether the page shows the twin that never had a star.
pub var is_starless = false

// The species that's open in the field guide, and ringed on the rock.
pub var species: Species? = none

pub live bed = if @is_starless { visit.shown.starless } else { visit.shown.bed }

pub fn show_starless(is_wanted: Bool) {
  hand.put_back()
  @is_starless = is_wanted
}

pub fn toggle_species(chosen: Species) {
  @species = if @species == chosen { none } else { chosen }
}

pub fn clear_species() { @species = none }
