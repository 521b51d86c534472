// Paints one frame of the pool, from the sky to the animals.
import browser
import math { pi }
import ../rules/animals { Animal }
import ../rules/grid { Spot }
import ../rules/growth { Bed }
import ./brush { Pen, placed, sheet }
import ./clumps { Stamps }
import ./creatures
import ./figures
import ./layout { Outline, Point, animal_drop, animal_point, height, middle, stone_point, width }
import ./marks
import ./motion { Grazer, Motion }
import ./rock
import ./scene { Pointing, Scene }
import ./sky

// A painter keeps the drawings that last from frame to frame. It's made for one pool's rock.
pub type Painter {
  bare_rock: HTMLCanvasElement,
  rims: HTMLCanvasElement,
  waterline: Outline,
  stamps: Stamps,
}

pub fn Painter.new(bed: Bed) -> Painter {
  bare_rock = sheet(width, height, 2.0, pen => rock.draw_rock(pen, bed))
  rims = sheet(width, height, 2.0, pen => rock.draw_rims(pen, bed))
  Painter { bare_rock, rims, waterline: rock.contour(bed, :pool), stamps: Stamps() }
}

// `moving` is none while the pool waits for the player.
pub fn Painter.paint(
  edit self,
  pen: Pen,
  scene: Scene,
  pointing: Pointing,
  moving: Motion?,
  seconds: F64,
) {
  grazer = moving?.grazer(scene.star is none)
  sky.draw_sky(pen, scene.season, seconds)
  pen.draw_image(@bare_rock, 0, 0, width, height)
  marks.draw_damp(pen, scene.damp)
  @paint_life(pen, scene, moving, grazer?.meal, seconds)
  pen.draw_image(@rims, 0, 0, width, height)
  rock.draw_water(pen, @waterline, seconds)
  marks.draw_damp_edge(pen, scene.damp)
  if moving is none { marks.draw_reach(pen, scene.reach) }
  for place in scene.vacancies { marks.draw_vacancy(pen, place) }
  if pointing.stone is none and pointing.spot is some(spot) {
    marks.draw_ring(pen, spot, 43.0, "white", 2.0)
  }

  paint_stones(pen, scene, pointing)
  for nook in scene.nooks { marks.draw_nook(pen, nook) }
  if moving is none and scene.trip is some(trip) { marks.draw_trip(pen, trip, seconds) }
  paint_star(pen, scene, moving, seconds)
  paint_animals(pen, scene, grazer is not none)
  if not pointing.picked_out.is_empty() { marks.draw_spotlight(pen, pointing.picked_out) }
  if moving is some(tide) and tide.sea_level() > 0.0 {
    rock.draw_flood(pen, tide.sea_level(), seconds)
  }

  if grazer is some(limpet) { @paint_grazer(pen, scene, limpet) }
}

fn Painter.paint_life(
  edit self,
  pen: Pen,
  scene: Scene,
  moving: Motion?,
  grazed: Spot?,
  seconds: F64,
) {
  for spot, patch in scene.bed {
    if spot == grazed { continue }
    owner = patch.owner else continue
    current = (seconds * 1.2 + F64(spot)).sin() * if patch.height == :pool { 2.0 } else { 0.6 }

    // A meal shrinks as it's eaten, and a newcomer springs up as the sea goes out.
    size = match moving {
      some(Motion { phase: :feeding(meal), progress }) if meal == spot and scene.star is not none =>
        1.0 - progress
      some(Motion { phase: :ebbing, progress }) if owner.age == 0 => progress
      else => 1.0
    }

    placed(
      pen,
      middle(spot),
      () => @stamps.stamp(pen, owner.species, owner.stage(), variety(spot), current),
      size: size,
    )
  }
}

fn variety(spot: Spot) -> Int { spot * 7 / 3 }

// The limpet walks at high tide, so it and its meal are drawn over the sea.
fn Painter.paint_grazer(edit self, pen: Pen, scene: Scene, grazer: Grazer) {
  Grazer { point, meal, left } = grazer
  if scene.bed[meal].owner is some(weed) {
    placed(
      pen,
      middle(meal),
      () => @stamps.stamp(pen, weed.species, weed.stage(), variety(meal), 0.0),
      size: left,
    )
  }

  at = Point { x: point.x, y: point.y + animal_drop(:limpet) }
  placed(pen, at, () => creatures.draw_animal(pen, :limpet))
}

fn paint_stones(pen: Pen, scene: Scene, pointing: Pointing) {
  for stone, place in scene.stones {
    is_held = pointing.stone == stone
    (lift, size) = if is_held { (16.0, 1.15) } else { (0.0, 1.0) }
    placed(pen, stone_point(place), () => figures.draw_stone(pen, stone, lift), size: size)
  }
}

fn paint_star(pen: Pen, scene: Scene, moving: Motion?, seconds: F64) {
  resting_place = scene.star else return
  at = moving?.star_point() else middle(resting_place)
  hunch = if moving is some(Motion { phase: :feeding(_), progress }) {
    (progress * pi).sin()
  } else {
    0.0
  }

  // Its arms work as it travels, and it turns a little as it goes.
  travel = at.x + at.y
  placed(
    pen,
    at,
    () => figures.draw_star(pen, seconds * 0.8 + travel / 14.0, hunch: hunch),
    angle: travel / 260.0,
  )
}

// These go over the stones and the star, so that none is ever hidden.
fn paint_animals(pen: Pen, scene: Scene, is_limpet_walking: Bool) {
  for animal in Animal.all {
    if animal == :limpet and is_limpet_walking { continue }
    for home in scene.animals.homes(animal) {
      placed(pen, animal_point(animal, home), () => creatures.draw_animal(pen, animal))
    }
  }
}
