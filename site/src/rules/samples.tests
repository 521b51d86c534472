// Pools and rocks that many tests start from.
import ./animals { Animals }
import ./game { Game }
import ./grid { Spot }
import ./growth { Bed }
import ./patch { Age, Owner, Patch }
import ./shore { first_bed }
import ./species { Species }

// Moves the stone that's on `from`.
pub fn shift(edit game: Game, from: Spot, to: Spot) {
  stone = game.pool.stones.at(from) else panic("there's no stone there")
  _ = game.shift_stone(stone, to) else panic("there's a stone there already")
}

// The first pool, so many tides after the stones on 4 and 8 have gone to these places.
pub fn after_moves(first: Spot, second: Spot, tides: Size, name: Str = "Otter Hollow") -> Game {
  var game = Game(name, 2)
  shift(edit game, 4, first)
  shift(edit game, 8, second)
  game.pass_tides(tides)
  game
}

// The two moves make a nook on 48, which soon brings crabs, sponges, a limpet and a slug.
pub fn after_two_moves(tides: Size) -> Game { after_moves(48, 35, tides) }

// The last version without animals wrote this, after the two moves and nine tides.
pub const save_before_animals: Str = embed "../samples/before_animals.json"

// The last version that couldn't remember stones wrote this, at the same tide.
pub const save_before_remembering: Str = embed "../samples/before_remembering.json"

pub fn untouched(tides: Size) -> Game {
  var game = Game("Otter Hollow", 2)
  game.pass_tides(tides)
  game
}

// The first pool's rock, with nothing on it.
pub fn bare_rock() -> Bed { first_bed(2).map(patch => Patch.bare(patch.height)) }

// The same rock, with a species on some more of its patches.
pub fn planted(bed: Bed, species: Species, held: [Spot], age: Age = 3) -> Bed {
  var next: Bed = bed
  for spot in held {
    if not species.can_bear(bed[spot].height) { panic("it can't bear that height") }
    next[spot] = Patch.held(bed[spot].height, Owner { species, age })
  }

  next
}

// How many kinds of animal there are, counted with no help from the rules.
pub fn kinds_of(animals: Animals) -> Int {
  Animals { crabs, has_sculpin, slug, limpet, .. } = animals
  [crabs != [], has_sculpin, slug != none, limpet != none].count(is_here => is_here)
}
