// How the player has chosen to look at the pool. None of this changes it.
import ../rules/animals { Animal }
import ../rules/grid { Spot, spots }
import ../rules/journal { Gap }
import ../rules/species { Species }
import ../rules/stones { shades }
import ./hand
import ./visit

// Whether the page shows the twin that never had a star.
pub var is_starless = false

pub live bed = if @is_starless { visit.shown.starless } else { visit.shown.bed }
pub live animals = if @is_starless { visit.shown.starless_animals } else { visit.shown.animals }

// What's lit up on the rock: a species from the field guide, or a gap from the panorama.
pub type Pick = nothing | species(Species) | animal(Animal) | gap(tide: Size)

pub var pick = Pick.nothing

pub live species: Species? = if @pick is :species(chosen) { chosen } else { none }
pub live animal: Animal? = if @pick is :animal(chosen) { chosen } else { none }
pub live gap: Gap? = if @pick is :gap(tide) { visit.shown_game.journal.gap_at(tide) } else { none }

pub live lit: List<Spot> = match @pick {
  :nothing => []
  :species(chosen) => spots.filter(spot => @bed[spot].species() == chosen)
  :animal(:crab) => spots.filter(spot => @animals.crabs.any(crack => shades(crack, spot)))
  :animal(chosen) => @animals.homes(chosen)
  :gap(_) => if @gap is some(opened) { [opened.spot] } else { [] }
}

pub fn show_starless(is_wanted: Bool) {
  hand.put_back()
  @is_starless = is_wanted
}

pub fn toggle(chosen: Pick) {
  @pick = if @pick == chosen { :nothing } else { chosen }
}

pub fn clear_pick() { @pick = :nothing }
