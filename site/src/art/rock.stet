// The bare rock, which steps down in ledges to the pool, and the water that's left in it.
import browser
import random { Rng }
import ../rules/grid { spots }
import ../rules/growth { Bed }
import ../rules/species { Height }
import ./layout { Outline, Point, height, outline, skyline, width }
import ./brush { Pen, between, blob, disc, downward, fill, placed, rounded, stroke }

// The colors of a ledge's floor, and of the wall that leads down to it.
table ledge_colors(level: Height) -> (Str, Str) {
  :high   => ("#d0c6b2", "#e8e0ce")
  :middle => ("#ab9a82", "#6b5a47")
  :low    => ("#7d887c", "#434d46")
  :pool   => ("#3f8288", "#1f4149")
}

// Each height is rimmed in a color of its own, which the key under the picture names.
pub table rim_color(level: Height) -> Literal {
  :high   => "#ecdc9a"
  :middle => "#c9785c"
  :low    => "#3f7d58"
  :pool   => "#49b3c0"
}

pub const rim_width = 7.0

// The edge of all the rock that's no higher than `level`. A ledge that reaches the bottom row runs
// on out of the picture.
pub fn contour(bed: Bed, level: Height) -> Outline {
  edge = outline(spots.filter(spot => Int(bed[spot].height) <= Int(level)))
  edge.map(points => points.map(run_on))
}

fn run_on(point: Point) -> Point {
  if point.y < height - 62.0 { return point }
  Point { x: point.x, y: height + 50.0 }
}

pub fn draw_rock(pen: Pen, bed: Bed) {
  var dice = random.new(11)
  rock = silhouette(edit dice)
  stroke(pen, rock, "rgb(255 255 255 / 0.6)", 9.0)
  draw_ledge(pen, rock, :high)
  for level in [Height.middle, Height.low, Height.pool] {
    draw_ledge(pen, rounded(contour(bed, level)), level)
  }

  pen.save()
  pen.clip(rock)
  draw_mottling(pen, edit dice)
  draw_grain(pen, edit dice)
  pen.restore()
}

fn silhouette(edit dice: Rng) -> Path2D {
  path = Path2D("M-20 {height + 20.0}")
  for step in 0..=36 {
    path.line_to(F64(step) * 32.0 - 16.0, skyline + between(edit dice, -12.0, 6.0))
  }

  path.line_to(width + 20.0, height + 20.0)
  path
}

// The floor is the same shape as the rim, but lower in the picture, which shows the far wall.
fn draw_ledge(pen: Pen, rim: Path2D, level: Height) {
  (floor, wall) = ledge_colors(level)
  stroke(pen, rim, "rgb(255 248 228 / 0.35)", 5.0)
  fill(pen, rim, wall)
  pen.save()
  pen.clip(rim)
  pen.translate(0, 13)
  fill(pen, rim, floor)
  stroke(pen, rim, "rgb(20 20 20 / 0.1)", 8.0)
  pen.restore()
}

fn draw_mottling(pen: Pen, edit dice: Rng) {
  for i in 0..260 {
    at = Point { x: between(edit dice, 0.0, width), y: between(edit dice, skyline, height) }
    color = if i % 2 == 0 { "rgb(40 40 50 / 0.07)" } else { "rgb(255 245 225 / 0.08)" }
    stain = blob(between(edit dice, 18.0, 64.0), 9, 0.55, edit dice)
    placed(pen, at, () => fill(pen, stain, color))
  }
}

fn draw_grain(pen: Pen, edit dice: Rng) {
  for i in 0..2600 {
    color = if i % 2 == 0 { "rgb(30 24 16 / 0.13)" } else { "rgb(255 250 235 / 0.16)" }
    disc(
      pen,
      between(edit dice, 0.0, width),
      between(edit dice, 120.0, height),
      between(edit dice, 0.6, 2.2),
      color,
    )
  }

  for _ in 0..60 {
    var crack = "M{between(edit dice, 0.0, width)} {between(edit dice, skyline, height)}"
    for _ in 0..4 {
      crack.add("l{between(edit dice, 4.0, 20.0)} {between(edit dice, -7.0, 11.0)}")
    }

    stroke(pen, Path2D(crack), "rgb(40 30 20 / 0.16)", 1.2)
  }
}

// Mussels hide the ledges, so this goes on a clear sheet that's laid over what lives there.
pub fn draw_rims(pen: Pen, bed: Bed) {
  var above = Height.high
  for level in [Height.middle, Height.low, Height.pool] {
    edge = rounded(contour(bed, level))
    stroke(pen, edge, rim_color(above), 2.0 * rim_width)

    // The rest is all drawn inside this edge, so a ledge that's missing here gets no rim.
    pen.clip(edge)
    pen.clear_rect(0, 0, width, height)
    stroke(pen, edge, rim_color(level), 2.0 * rim_width)
    above = level
  }
}

// The water is drawn over whatever lives in it.
pub fn draw_water(pen: Pen, edge: Outline, seconds: F64) {
  surface = rounded(edge)
  pen.save()
  pen.clip(surface)
  pen.fill_style = downward(pen, 400.0, 680.0, ["rgb(30 170 190 / 0.3)", "rgb(110 230 220 / 0.24)"])
  pen.fill(surface)
  for band in 0..16 {
    stroke(pen, ripple(F64(band), seconds), "rgb(225 255 250 / 0.2)", 2.0)
  }

  pen.restore()
  stroke(pen, surface, "rgb(205 250 245 / 0.8)", 2.5)
}

fn ripple(band: F64, seconds: F64) -> Path2D {
  path = Path2D()
  for step in 0..=60 {
    x = 200.0 + F64(step) * 12.0
    sway = 7.0 * (x / 31.0 + band * 2.4 + seconds * 0.9).sin()
      + 6.0 * (x / 53.0 - band - seconds * 0.6).sin()
    path.line_to(x, 370.0 + band * 22.0 + sway)
  }

  path
}

// The sea comes up from the bottom of the picture. `level` is from 0 to 1.
pub fn draw_flood(pen: Pen, level: F64, seconds: F64) {
  for wave in [0.0, 1.0, 2.0] {
    top = (height + 30.0) * (1.0 - level) + 96.0 * level + wave * 46.0 * (1.1 - level)
    crest = Path2D("M-20 {height + 60.0}")
    for step in 0..=58 {
      x = F64(step) * 20.0 - 20.0
      crest.line_to(
        x,
        top
          + 9.0 * (x / 70.0 + seconds * 3.0 + wave * 2.0).sin()
          + 4.0 * (x / 27.0 - seconds * 2.0).sin(),
      )
    }

    crest.line_to(width + 20.0, height + 60.0)
    fill(pen, crest, "rgb(36 142 165 / 0.4)")
    stroke(pen, crest, "rgb(255 255 255 / {0.8 - wave * 0.28})", 7.0 - wave * 2.0)
  }
}
