// The sentences that describe a pool.
import ../rules/animals { Animal, Animals, crab_comes_at, low_shore_by, suits_crab }
import ../rules/grid { Spot }
import ../rules/growth { Bed }
import ../rules/journal { Gap }
import ../rules/patch { Patch }
import ../rules/pool { Pool }
import ../rules/season { season_of, tide_in_season, tides_a_season, year_of }
import ../rules/species { Height }
import ../rules/star { Trip, worth }
import ../rules/stones { Ground }
import ../state/hand { Hold }

pub fn season_and_year(tide: Size) -> Text { "{season_of(tide).label}, year {year_of(tide)}" }

pub fn tide_number(tide: Size) -> Text { "Low tide {tide_in_season(tide)} of {tides_a_season}" }

pub fn whereabouts(height: Height) -> Text {
  if height == :pool { "in the pool" } else { "on the {height.label}" }
}

// A mussel's age is given, since the star cares about it.
pub fn occupant(patch: Patch) -> Text {
  owner = patch.owner else return "bare rock"
  if owner.species == :mussel {
    "{owner.stage().name} mussels"
  } else {
    owner.species.label.lower_ascii()
  }
}

pub fn plan(pool: Pool, trip: Trip) -> Text {
  meal = pool.bed[trip.meal]
  shelter = if pool.ground(trip.back[0]) == :nook { "a nook" } else { "the water" }
  "It will eat {occupant(meal)} {whereabouts(meal.height)}, and rest in {shelter}."
}

// It's empty if the stones cover them all.
pub fn uncovered(pool: Pool) -> Text {
  (crabs, sponges) = (pool.uncovered_crabs().size, pool.uncovered_sponges().size)
  var groups = List<Text>()
  if crabs > 0 { groups.push(crabs.with_noun("crab", "crabs")) }
  if sponges > 0 { groups.push(sponges.with_noun("sponge", "sponges")) }
  if groups.is_empty() { return "" }
  "{groups.join(" and ")} {if crabs + sponges == 1 { "is" } else { "are" }} left uncovered."
}

pub fn capitalized(text: Str) -> Text { text[..1].upper_ascii() + text[1..] }

table shelter_note(ground: Ground) -> Str {
  :nook => ", in a nook"
  :damp => ", in the damp"
  else  => ""
}

pub fn describe(patch: Patch) -> Text {
  "{capitalized(occupant(patch))} {whereabouts(patch.height)}"
}

// Says what's on a patch, and why the star will or won't go there.
pub fn closer_look(pool: Pool, spot: Spot) -> Text {
  "{describe(pool.bed[spot])}{shelter_note(pool.ground(spot))}. {verdict(pool, spot)}"
}

fn verdict(pool: Pool, spot: Spot) -> Text {
  patch = pool.bed[spot]
  if patch.owner is none { return "It's waiting for a newcomer." }
  if worth(patch) == 0 { return "The star doesn't eat this." }

  cost = pool.cost_to(spot) else panic("every patch is joined to every other")
  moisture = pool.season().moisture
  if cost > moisture {
    return "Too dry: the trip takes {cost} drops, and the star has {moisture}."
  }

  chosen = pool.plan() else panic("a star that can reach a meal has a plan")
  if chosen.meal == spot { return "This is the star's next meal." }
  if worth(pool.bed[chosen.meal]) > worth(patch) {
    return "It's in reach, but so is a richer meal."
  }

  if chosen.cost < cost {
    return "It's in reach for {cost.with_noun("drop", "drops")}, but as good a meal takes {chosen.cost}."
  }

  trip = pool.trip_to(spot) else panic("a patch that has a cost has a trip")
  if chosen.out.size < trip.out.size { return "It ties with a meal that's fewer steps away." }
  "It ties with a meal that comes first along the rows."
}

pub fn holding(pool: Pool, held: Hold) -> Text {
  target = held.place else return "That's off the rock, so the stone would go back where it was."
  if pool.stones.at(target) is some(other) and other != held.stone {
    return "There's a stone there already."
  }

  crab = under_stone(pool.bed, pool.animals, target)
  if held.grip is :tapped(_) {
    return "This stone is held. Tap a new place to set it down, or here again to put it back. {crab}"
  }

  "A stone keeps three patches damp. Two side by side make a nook where the star can rest. {crab}"
}

pub const uncovered_crab =
  "A shore crab is uncovered here, and will go with the tide unless a stone is put back."

// Tells of the crab under a stone in this crack, or of what one would need there.
pub fn under_stone(bed: Bed, animals: Animals, place: Spot) -> Text {
  if animals.crabs.has(place) { return "A shore crab lives under the stone here." }

  if low_shore_by(bed, place).is_empty() {
    return "This place won't do for a crab: it has no low shore."
  }

  if not suits_crab(bed, place) {
    return "This place won't do for a crab: mussels hold its low shore."
  }

  // In a playback, the star may have just made room by a stone that has lain long enough.
  wait = max(crab_comes_at - animals.cracks[place], 1)
  "A crab needs the stone here for {wait.with_noun("more tide", "more tides")}."
}

// A sentence for each animal on a patch, with a space before it. A crab is in a crack instead.
pub fn visitors(animals: Animals, spot: Spot) -> Text {
  here = Animal.all.filter(animal => animal != :crab and animals.homes(animal).has(spot))
  here.map(animal => " A {animal.label.lower_ascii()} lives here.").join("")
}

pub fn listed(items: [Str]) -> Text {
  last = items.last() else return ""
  if items.size == 1 { last } else { "{items[..items.size - 1].join(", ")} and {last}" }
}

pub fn changes(before: Pool, after: Pool) -> Text {
  var sentences = List<Text>()
  for (heading, (attached, animals)) in [
    ("Gained", after.species_not_in(before)),
    ("Lost", before.species_not_in(after)),
  ] {
    names = attached.map(species => species.label) + animals.map(animal => animal.label)
    if not names.is_empty() { sentences.push("{heading}: {listed(names).lower_ascii()}.") }
  }

  if sentences.is_empty() { "No species changed." } else { sentences.join(" ") }
}

pub fn date(tide: Size) -> Text {
  "{season_and_year(tide).lower_ascii()}, tide {tide_in_season(tide)}"
}

pub fn story(gap: Gap, height: Height) -> Text {
  var text = "Opened {whereabouts(height)} in {date(gap.tide)}."
  var previous = gap.tide
  arrivals = gap.arrivals.map(arrival => (arrival.tide, "{arrival.species.label} came"))
  grazings = gap.grazings.map(tide => (tide, Text("A limpet grazed it bare")))
  for i, (tide, event) in (arrivals + grazings).sorted_by(line => line.0) {
    wait = (tide - previous).with_noun("tide", "tides")
    text.add(" {event} {if i == 0 { "after {wait}" } else { "{wait} later" }}.")
    previous = tide
  }

  "{text} {ending(gap)}"
}

fn ending(gap: Gap) -> Str {
  if gap.is_closed() { return "That closed it." }
  if gap.is_cleared_again { return "Then the star cleared it again." }
  if gap.arrivals.is_empty() { "Nobody has come yet." } else { "It's still open." }
}

test "a gap's story gives each wait from the arrival before" {
  arrivals = [
    journal.Arrival { species: :nori, tide: 8 },
    journal.Arrival { species: :mussel, tide: 13 },
  ]
  expect story(Gap { tide: 7, spot: 0, arrivals }, :high)
    == "Opened on the high shore in summer, year 1, tide 2. Nori came after 1 tide. Mussels came 5 tides later. That closed it."
  expect story(Gap { tide: 0, spot: 0 }, :pool)
    == "Opened in the pool in spring, year 1, tide 1. Nobody has come yet."
}
