// How the player has chosen to look at the pool. None of this changes it.
import ../rules/grid { Spot, spots }
import ../rules/journal { Gap }
import ../rules/species { Species }
import ./hand
import ./visit

// Whether the page shows the twin that never had a star.
pub var is_starless = false

pub live bed = if @is_starless { visit.shown.starless } else { visit.shown.bed }

// What's lit up on the rock: a species from the field guide, or a gap from the panorama.
pub type Pick = nothing | species(Species) | gap(tide: Size)

var pick = Pick.nothing

pub live species: Species? = if @pick is :species(chosen) { chosen } else { none }
pub live gap: Gap? = if @pick is :gap(tide) { visit.shown_game.journal.gap_at(tide) } else { none }

pub live lit: List<Spot> = match (@species, @gap) {
  (some(chosen), _) => spots.filter(spot => @bed[spot].species() == chosen)
  (_, some(opened)) => [opened.spot]
  else => []
}

pub fn show_starless(is_wanted: Bool) {
  hand.put_back()
  @is_starless = is_wanted
}

pub fn toggle(chosen: Pick) {
  @pick = if @pick == chosen { :nothing } else { chosen }
}

pub fn clear_pick() { @pick = :nothing }
