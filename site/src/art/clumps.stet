// A patch's owner is drawn as a clump of its kind, which thickens as it ages.
import browser
import random { Rng }
import ../rules/patch { Stage }
import ../rules/species { Species }
import ./brush { Pen, between, placed, polar, sheet }
import ./layout { Point }
import ./shells
import ./weeds

// A clump fits in a square with this side.
pub const clump_size = 112.0

// `count` and `size` are for an old clump, and `sway` is how far it leans in moving water.
data Habit { count: Int, size: F64, sway: F64 = 0.0 }

table habit(species: Species) -> Habit {
  :sea_lettuce    => Habit { count: 7, size: 1.05, sway: 0.06 }
  :nori           => Habit { count: 8, size: 1.05, sway: 0.03 }
  :acorn_barnacle => Habit { count: 15, size: 1.05 }
  :coralline      => Habit { count: 9, size: 1.05, sway: 0.04 }
  :sea_sac        => Habit { count: 11, size: 1.0, sway: 0.05 }
  :rockweed       => Habit { count: 7, size: 1.05, sway: 0.03 }
  :goose_barnacle => Habit { count: 10, size: 1.1 }
  :sponge         => Habit { count: 6, size: 1.15 }
  :pink_anemone   => Habit { count: 5, size: 1.15, sway: 0.02 }
  :green_anemone  => Habit { count: 1, size: 2.7, sway: 0.05 }
  :mussel         => Habit { count: 14, size: 1.08 }
}

table growth(stage: Stage) -> F64 {
  :young => 0.6
  :grown => 0.8
  :old   => 1.0
}

fn draw_one(pen: Pen, species: Species, edit dice: Rng) {
  match species {
    :sea_lettuce => weeds.draw_sea_lettuce(pen, edit dice)
    :nori => weeds.draw_nori(pen, edit dice)
    :acorn_barnacle => shells.draw_acorn_barnacle(pen, edit dice)
    :coralline => weeds.draw_coralline(pen, edit dice)
    :sea_sac => weeds.draw_sea_sac(pen, edit dice)
    :rockweed => weeds.draw_rockweed(pen, edit dice)
    :goose_barnacle => shells.draw_goose_barnacle(pen, edit dice)
    :sponge => shells.draw_sponge(pen, edit dice)
    :pink_anemone => shells.draw_pink_anemone(pen, edit dice)
    :green_anemone => shells.draw_green_anemone(pen, edit dice)
    :mussel => shells.draw_mussel(pen, edit dice)
  }
}

// Spreads points over a disc as a sunflower does its seeds, from the back of the picture to the
// front.
fn scatter(count: Int, radius: F64, edit dice: Rng) -> List<Point> {
  turn = between(edit dice, 0.0, 6.0)
  var points = List<Point>()
  for i in 0..count {
    points.push(polar(radius * (F64(i) / F64(count)).sqrt(), turn + F64(i) * 2.4))
  }

  points.sorted_by(point => point.y.to_int_clamped(-99, 99))
}

// Mussels lie on a dark mat of their own threads, which joins neighbors into one bed.
fn draw_threads(pen: Pen, share: F64) {
  mat = pen.create_radial_gradient(0, 0, 14, 0, 0, 22.0 + 32.0 * share)
  mat.add_color_stop(0, "rgb(18 24 44 / 0.5)")
  mat.add_color_stop(1, "rgb(18 24 44 / 0)")
  pen.fill_style = mat
  pen.fill_rect(-clump_size / 2.0, -clump_size / 2.0, clump_size, clump_size)
}

// Each `variety` gives another arrangement.
pub fn draw_clump(pen: Pen, species: Species, stage: Stage, variety: Int) {
  var dice = random.stream(variety, Int(species))
  form = habit(species)
  share = growth(stage)
  count = (F64(form.count) * share).ceil().to_int_clamped(1, 99)
  if species == :mussel { draw_threads(pen, share) }
  for point in scatter(count, 14.0 + 19.0 * share, edit dice) {
    size = form.size * share * between(edit dice, 0.88, 1.1)
    placed(pen, point, () => draw_one(pen, species, edit dice), size: size)
  }
}

// Clumps take too long to draw in every frame, so each is drawn once and then stamped.
pub type Stamps { made: Map<(Species, Stage, Int), HTMLCanvasElement> = Map() }

pub fn Stamps.new() -> Stamps { Stamps {} }

const varieties = 5

// Stamps a clump about the origin. `current` is from -1 to 1, and leans the soft ones.
pub fn Stamps.stamp(
  edit self,
  pen: Pen,
  species: Species,
  stage: Stage,
  variety: Int,
  current: F64,
) {
  key = (species, stage, variety % varieties)
  if not @made.has(key) { @made[key] = new_stamp(species, stage, variety % varieties) }
  pen.transform(1, 0, current * habit(species).sway, 1, 0, 0)
  pen.draw_image(@made[key], -clump_size / 2.0, -clump_size / 2.0, clump_size, clump_size)
}

fn new_stamp(species: Species, stage: Stage, variety: Int) -> HTMLCanvasElement {
  sheet(clump_size, clump_size, 2.0, pen => {
    pen.translate(clump_size / 2.0, clump_size / 2.0)
    draw_clump(pen, species, stage, variety)
  })
}
