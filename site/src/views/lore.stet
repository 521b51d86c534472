// What the field guide says about each species. The facts come from the rules' own tables.
import ../rules/animals { Animal, crab_comes_at, sculpin_comes_at, sculpin_stays_at, slug_comes_at }
import ../rules/limpet { limpet_starves_at, limpet_steps }
import ../rules/patch { grown_at }
import ../rules/species { Height, Species, overgrows }
import ./words

pub table note(species: Species) -> Str {
  :sea_lettuce    => "Two cells thick, and quickest in spring and summer."
  :nori           => "Dries crisp at low tide, and comes with the cold."
  :acorn_barnacle => "The footing for much that follows. The star eats them at a pinch."
  :coralline      => "A pink weed in chalk armor."
  :sea_sac        => "Each one holds its own seawater."
  :rockweed       => "Hangs in wet curtains until the sea lifts it."
  :goose_barnacle => "Fond of winter surf. The star eats them at a pinch."
  :sponge         => "Lives only in the damp of a stone, and dies if that's moved."
  :pink_anemone   => "Clones itself into a carpet."
  :green_anemone  => "Farms algae inside its own tentacles."
  :mussel         => "The older they are, the more the star wants them."
}

pub fn range(species: Species) -> Text {
  heights = Height.all.filter(height => species.can_bear(height)).map(height => height.label)
  if heights.size == Height.all.size { return "Bears any height." }
  "{words.capitalized(words.listed(heights))}{if heights.size == 1 { " only" } else { "" }}."
}

pub fn foothold(species: Species) -> Text {
  if species == :mussel { return "Overgrows everything." }
  victims = Species.all.filter(owner => overgrows(species, owner)).map(owner => owner.label)
  if victims.is_empty() { return "Settles on bare rock." }
  start = if species.is_pioneer() { "Settles on bare rock, and overgrows" } else { "Overgrows" }
  "{start} {words.listed(victims).lower_ascii()}."
}

pub fn needs(animal: Animal) -> Text {
  match animal {
    :crab => "Lives in a crack that a stone has covered at the last {crab_comes_at} high tides, while that stone shades low shore that's free of mussels."
    :sculpin => "Comes when {sculpin_comes_at} of the pool's 12 patches are free of mussels, and stays while {sculpin_stays_at} are."
    :slug => "Comes when red sponge holds {slug_comes_at} patches, and stays while any lives."
    :limpet => "Grazes sea lettuce or nori that's no longer young, on the middle or high shore. It walks up to {limpet_steps} steps a tide, and is lost to mussels or after {limpet_starves_at} tides without a meal."
  }
}

// What How it works adds to that.
pub fn fine_print(animal: Animal) -> Text {
  match animal {
    :crab => " Any stone will do. An uncovered crab stays until the sea comes in, so putting a stone back saves it."
    :sculpin | :slug => ""
    :limpet => " Weed is young for its first {grown_at} tides. The limpet arrives on the first food along the rows. Then it goes to the nearest, never entering the pool or crossing mussels, and grazes that one patch bare."
  }
}

expect range(:sea_lettuce) == "Pool, low shore and middle shore."
expect range(:green_anemone) == "Pool only."
expect foothold(:nori) == "Settles on bare rock."
expect foothold(:acorn_barnacle) == "Settles on bare rock, and overgrows sea lettuce and nori."
expect foothold(:sponge) == "Overgrows acorn barnacles, coralline weed and sea sacs."
