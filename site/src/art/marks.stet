// What's drawn over the rock to explain it: the damp, the stones' remembered places, the star's
// reach and its route.
import browser
import math { tau }
import ../rules/grid { Spot }
import ../rules/star { Trip }
import ./brush { Pen, fill, rounded, stroke }
import ./layout { Outline, height, middle, outline, stone_point, width }

const ink = "rgb(12 18 30 / 0.7)"

// The damp lies under what lives there, and only its edge is drawn on top.
pub fn draw_damp(pen: Pen, edge: Outline) { fill(pen, rounded(edge), "rgb(70 175 215 / 0.5)") }

pub fn draw_damp_edge(pen: Pen, edge: Outline) {
  stroke(pen, rounded(edge), "rgb(175 232 250 / 0.6)", 1.5)
}

// A nook is marked with a crescent moon, as somewhere to rest.
pub fn draw_nook(pen: Pen, spot: Spot) {
  at = middle(spot)
  moon = Path2D("M{at.x + 3.0} {at.y - 8.0}a13 13 0 1 0 11 18a11.5 11.5 0 0 1-11-18z")
  stroke(pen, moon, ink, 5.0)
  fill(pen, moon, "#d9f6ff")
}

// A remembered place has the outline of a small stone. It's dimmed inside, since a rim or the
// dashed line often runs through a crack.
pub fn draw_vacancy(pen: Pen, place: Spot) {
  at = stone_point(place)
  pebble = Path2D()
  pebble.ellipse(at.x, at.y, 19.0, 14.0, 0, 0, tau)
  fill(pen, pebble, "rgb(12 18 30 / 0.55)")
  stroke(pen, pebble, ink, 8.5)
  stroke(pen, pebble, "#dedae6", 5.0)
}

// This is the plainest line in the picture: wider than a height's rim, and white on black. It often
// runs along an edge, whose rims show between the dashes.
pub fn draw_reach(pen: Pen, edge: Outline) {
  path = rounded(edge)
  pen.save()
  pen.line_cap = :butt
  for (color, border) in [("#0c121e", 2.5), ("#fffdf5", 0.0)] {
    pen.set_line_dash([22.0 + 2.0 * border, 16.0 - 2.0 * border])
    pen.line_dash_offset = border
    pen.stroke_style = color
    pen.line_width = 10.0 + 2.0 * border
    pen.stroke(path)
  }

  pen.restore()
}

// The dots march the way that the star will go. The way back is only drawn if it's different.
pub fn draw_trip(pen: Pen, trip: Trip, seconds: F64) {
  if trip.back != trip.out {
    draw_dashes(pen, line_through(trip.back), "#d9f6ff", 5.5, [0.1, 13.0], seconds * 14.0)
  }

  draw_dashes(pen, line_through(trip.out), "#ffb13d", 8.0, [0.1, 16.0], -seconds * 18.0)
  draw_ring(pen, trip.meal, 39.0 + 2.0 * (seconds * 3.0).sin(), "#ffb13d", 4.5)
}

pub fn draw_ring(pen: Pen, spot: Spot, radius: F64, color: Str, thickness: F64) {
  ring = Path2D()
  ring.arc(middle(spot).x, middle(spot).y, radius, 0, tau)
  stroke(pen, ring, ink, thickness + 3.0)
  stroke(pen, ring, color, thickness)
}

fn line_through(steps: [Spot]) -> Path2D {
  path = Path2D()
  for step in steps { path.line_to(middle(step).x, middle(step).y) }
  path
}

fn draw_dashes(pen: Pen, path: Path2D, color: Str, thickness: F64, dashes: [F64], offset: F64) {
  pen.save()
  pen.set_line_dash(dashes)
  pen.line_dash_offset = offset
  stroke(pen, path, ink, thickness + 3.0)
  stroke(pen, path, color, thickness)
  pen.restore()
}

// Dims all of the picture but some patches.
pub fn draw_spotlight(pen: Pen, lit: [Spot]) {
  edge = rounded(outline(lit))
  shadow = Path2D(edge)
  shadow.rect(0, 0, width, height)
  pen.fill_style = "rgb(10 18 30 / 0.55)"
  pen.fill(shadow, :evenodd)
  stroke(pen, edge, "white", 2.5)
}
