// Each species is drawn as itself: on the rock, in a gap's succession and in the field guide. These
// tests know a species by its colors, which are written out here and not taken from art/.
import json
import test_tabs { BrowserTab, css }
import ../art/layout { Point, middle }
import ../art/panorama { bead_point }
import ../rules/game { Game }
import ../rules/grid { Spot }
import ../rules/journal { Arrival, Gap, Journal }
import ../rules/patch { Age, Owner, Patch }
import ../rules/species { Species }
import ./colors { species_at }
import ./helpers {
  Picture, open_game, open_page, panorama_picture, pool_picture, saved_game, sharp_screen,
}

with test_tabs

// Deals out bare rock, and each species at each stage, over the patches that it can bear. `start`
// is how far along each height's deal it begins.
fn sampler(rock: [Patch], start: Size) -> List<Patch> {
  ages: List<Age> = [0, 5, 10]
  var bed = List<Patch>()
  for patch in rock {
    var choices: List<Patch> = [Patch.bare(patch.height)]
    for age in ages {
      for species in Species.all {
        if species.can_bear(patch.height) {
          choices.push(Patch.held(patch.height, Owner { species, age }))
        }
      }
    }

    dealt = bed.count(other => other.height == patch.height)
    bed.push(choices[(start + dealt) % choices.size])
  }

  bed
}

// A save with the value of one field swapped for another.
fn swapped(saved: Str, field: Str, from: Str, to: Str) -> Text {
  expect saved.contains("\"{field}\":{from}")
  saved.replace("\"{field}\":{from}", "\"{field}\":{to}")
}

test "every patch shows its own species, or bare rock, in both pools" {
  set_time_limit(120s)
  var game = Game("Test", 2)

  // Along the bottom row, the stones are out of the way.
  for stone in 0..6 { _ = game.shift_stone(stone, 111 + stone) }
  (bed, starless) = (sampler(game.pool.bed, 0), sampler(game.pool.bed, 3))
  first = json.encode(game.pool.bed)
  saved = swapped(
    swapped(json.encode(game), "bed", first, json.encode(bed)),
    "starless",
    first,
    json.encode(starless),
  )
  tab = open_page(screen: sharp_screen, saved: saved, is_still: true)
  trip = saved_game(tab).pool.plan() else panic("there are mussels in reach")

  var looked_at = Set<Owner>()
  for (button, shown, hidden) in [
    ("Without the star", starless, List<Spot>()),
    ("Your pool", bed, trip.out + trip.back),
  ] {
    tab.click(button)
    picture = pool_picture(tab)
    for spot, patch in shown[..111] {
      if hidden.has(spot) { continue }
      drawn = species_at(picture, middle(spot), 24.0, is_underwater: patch.height == :pool)
      expect (spot, drawn) == (spot, patch.species())
      if patch.owner is some(owner) { looked_at.add(owner) }
    }
  }

  expect looked_at.size == 3 * Species.all.size
}

fn expect_beads(tab: BrowserTab, gaps: [Gap], first_tide: Int) {
  picture = panorama_picture(tab)
  for gap in gaps {
    count = gap.arrivals.size
    beads = List.filled_by(
      count,
      i => species_at(picture, bead_point(gap.tide - first_tide, i, count), 16.0),
    )
    expect beads == gap.arrivals.map(arrival => some(arrival.species))
  }
}

test "every species has a bead of its own" {
  set_time_limit(120s)
  var game = Game("Test", 2)
  game.pass_tides(12)
  gaps = List.filled_by(9, tide => {
    Gap {
      tide,
      spot: tide,
      arrivals: Species.all[tide..tide + 3].map(species => Arrival { species, tide: 12 }),
    }
  })

  saved =
    swapped(json.encode(game), "journal", json.encode(game.journal), json.encode(Journal { gaps }))
  tab = open_page(screen: sharp_screen, saved: saved, is_still: true)
  expect_beads(tab, gaps, 0)
}

test "each gap's beads are its newcomers in order, after a season passes and a year back" {
  set_time_limit(120s)
  var game = Game("Test", 2)
  game.pass_tides(36)
  tab = open_game(game, screen: sharp_screen)
  tab.click("Next season")
  gaps = saved_game(tab).journal.gaps
  expect gaps.size == 42 and gaps.any(gap => gap.arrivals.size >= 4)
  expect_beads(tab, gaps[24..], 24)
  tab.click("Earlier")
  expect_beads(tab, gaps[..24], 0)
}

test "the field guide has each species' picture over its name" {
  tab = open_game(Game("Test", 2), screen: sharp_screen)
  for i, species in Species.all {
    entry = ".census li:nth-child({i + 1})"
    expect tab.texts(css("{entry} .name")) == [species.label]
    expect species_at(Picture(tab, css("{entry} canvas"), 112.0), Point { x: 56.0, y: 56.0 }, 24.0)
      == species
  }
}
