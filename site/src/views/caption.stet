// The caption under the rock, which tells of whatever is held or pointed at.
import ../rules/grid { Spot }
import ../rules/stones { shades }
import ../state/hand { Hold }
import ../state/lens
import ../state/visit
import ./words

live caption = choose_caption()

pub view Caption() {
  <p class="caption" aria-live="polite">{@caption}</p>
}

fn choose_caption() -> Text {
  if hand.hold is some(held) { return holding_caption(held) }
  if hand.pointed_at is some(spot) { return patch_caption(spot) }
  if lens.is_starless {
    return "The same rock, the same stones and the same tides, had there never been a star."
  }

  "Drag a stone to give the star a damp route. It can reach anything inside the dashed line."
}

// A finger can't touch a patch that's beside a stone without lifting that stone, so its animals are
// named until the stone is moved.
fn holding_caption(held: Hold) -> Text {
  text = words.holding(visit.pool, held)
  (home, spot) = (visit.pool.stones.places[held.stone], hand.pointed_at else return text)
  if held.place != home or not shades(home, spot) { return text }
  text + words.visitors(visit.pool.animals, spot)
}

fn crack_caption(place: Spot) -> Text {
  is_covered = visit.shown.stones.places.has(place)
  if lens.animals.crabs.has(place) and not is_covered { return words.uncovered_crab }
  words.under_stone(lens.bed, lens.animals, place)
}

fn patch_caption(spot: Spot) -> Text {
  visitors = words.visitors(lens.animals, spot)
  if hand.pointed_crack is some(place) { return crack_caption(place) + visitors }

  has_choice = not lens.is_starless and not visit.is_playing
  var text = if has_choice {
    words.closer_look(visit.shown, spot)
  } else {
    "{words.describe(lens.bed[spot])}."
  }

  text.add(visitors)

  // The keys point at a stone by way of its patch.
  is_at_stone = hand.is_by_keys and visit.shown.stones.places.has(spot)
  if is_at_stone or lens.animals.crabs.has(spot) { text.add(" {crack_caption(spot)}") }
  text
}
