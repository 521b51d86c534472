// The sentences that describe a pool.
import ../rules/grid { Spot }
import ../rules/patch { Patch }
import ../rules/pool { Pool }
import ../rules/season { season_of, tide_in_season, tides_a_season, year_of }
import ../rules/species { Height }
import ../rules/star { Trip }

pub fn season_and_year(tide: Size) -> Text { "{season_of(tide).label}, year {year_of(tide)}" }

pub fn tide_number(tide: Size) -> Text { "Low tide {tide_in_season(tide)} of {tides_a_season}" }

pub fn whereabouts(height: Height) -> Text {
  if height == :pool { "in the pool" } else { "on the {height.label}" }
}

// A mussel's age is given, since the star cares about it.
pub fn occupant(patch: Patch) -> Text {
  owner = patch.owner else return "bare rock"
  if owner.species == :mussel {
    "{owner.stage().name} mussels"
  } else {
    owner.species.label.lower_ascii()
  }
}

pub fn plan(pool: Pool, trip: Trip) -> Text {
  meal = pool.bed[trip.meal]
  shelter = if pool.ground(trip.back[0]) == :nook { "a nook" } else { "the water" }
  "It will eat {occupant(meal)} {whereabouts(meal.height)}, and rest in {shelter}."
}
