// The animals that own no patch. Each is drawn about the origin, large and with a white edge, so
// that it stands out from the rock on a phone.
import browser
import math { tau }
import ../rules/animals { Animal }
import ./brush { Pen, disc, fill, oval, polar, stroke }

pub fn draw_animal(pen: Pen, animal: Animal) {
  match animal {
    :crab => draw_crab(pen)
    :sculpin => draw_sculpin(pen)
    :slug => draw_slug(pen)
    :limpet => draw_limpet(pen)
  }
}

const ink = "#231a26"

fn draw_edge(pen: Pen, shape: Path2D, thickness: F64 = 0.0) {
  stroke(pen, shape, "white", thickness + 8.0)
}

fn draw_part(pen: Pen, shape: Path2D, color: Str) {
  stroke(pen, shape, ink, 3.0)
  fill(pen, shape, color)
}

fn draw_eye(pen: Pen, x: F64, y: F64, radius: F64) {
  disc(pen, x, y, radius, "white")
  disc(pen, x, y, radius * 0.6, ink)
}

// A shape for the right side, together with its reflection.
fn paired(right: Str) -> Path2D {
  both = Path2D(right)
  both.add_path(Path2D(right), DOMMatrix().scale(-1, 1))
  both
}

fn draw_crab(pen: Pen) {
  legs = paired("M14 1L28-1L35 6M14 6L26 8L31 17M11 11L20 15L22 24M13-4L22-9L22-14")
  claws = paired("M23-12C31-16 30-27 21-31L20-22L12-26C10-17 15-11 23-12z")
  shell = Path2D("M-17-7Q0-13 17-7Q22 3 13 13Q0 17-13 13Q-22 3-17-7z")
  pen.scale(0.85, 0.85)
  draw_edge(pen, legs, thickness: 3.0)
  for part in [claws, shell] { draw_edge(pen, part) }
  stroke(pen, legs, ink, 6.0)
  stroke(pen, legs, "#c25ae0", 3.5)
  draw_part(pen, claws, "#c25ae0")
  draw_part(pen, shell, "#a832cc")
  stroke(pen, Path2D("M-6 2Q0 8 6 2"), "#6d1a8a", 1.8)
  for side in [-1.0, 1.0] { draw_eye(pen, side * 6.0, -10.0, 3.6) }
}

fn draw_sculpin(pen: Pen) {
  fins = Path2D("M24 0L41-13Q46 0 41 13zM-17-12L-14-24L-9-18L-5-24L-1-16L6-20L11-13L18-13L21-3z")
  body = Path2D("M-40 3C-38-13-22-17-8-14Q12-9 28-3L28 3Q10 12-12 15C-28 17-39 13-40 3z")
  fan = Path2D("M-16 4Q-2 0 4 9Q1 21-11 21z")
  for part in [fins, body, fan] { draw_edge(pen, part) }
  draw_part(pen, fins, "#e3c08a")
  draw_part(pen, body, "#b9834a")

  // It's known by the dark saddles on its back.
  stroke(pen, Path2D("M-12-12L-11-5M0-9L1-3M11-6L11 1M21-3L21 1"), "#553318", 5.0)
  draw_part(pen, fan, "#e3c08a")
  stroke(pen, Path2D("M-14 6L0 10M-14 6L-5 17M-39 5Q-33 8-27 6"), "#553318", 1.6)
  draw_eye(pen, -27.0, -5.0, 5.0)
}

// It's a sea lemon, with two horns in front and a plume of gills behind.
fn draw_slug(pen: Pen) {
  horns = Path2D("M-21-4L-27-18M-14-6L-15-21")
  gills = Path2D("M13-4L4-16M13-4L11-20M13-4L19-19M13-4L25-13")
  body = Path2D("M-30 7C-32-5-18-11-2-11C14-11 24-3 33 9Q18 14 0 13Q-26 15-30 7z")
  for part in [horns, gills] { draw_edge(pen, part, thickness: 3.0) }
  draw_edge(pen, body)
  for part in [horns, gills] { stroke(pen, part, ink, 6.5) }
  stroke(pen, horns, "#fff200", 3.8)
  stroke(pen, gills, "#fffbd0", 3.8)
  draw_part(pen, body, "#fff200")
  for (x, y) in [(-18.0, 4.0), (-7.0, -4.0), (1.0, 6.0), (10.0, -1.0), (19.0, 6.0)] {
    oval(pen, x, y, 2.3, 1.8, "#4d3d10")
  }
}

// A ribbed cone, seen from above and a little to the side.
fn draw_limpet(pen: Pen) {
  shell = Path2D("M-27 8L-5-21Q-2-24 1-21L27 8C25 23-25 23-27 8z")
  draw_edge(pen, shell)
  draw_part(pen, shell, "#d5e8ee")
  pen.save()
  pen.clip(shell)
  for rib in [-2.0, -1.0, 0.0, 1.0, 2.0] {
    angle = tau / 4.0 + rib * 0.3
    (left, right) = (polar(50.0, angle - 0.07), polar(50.0, angle + 0.07))
    fill(pen, Path2D("M-2-21l{left.x} {left.y}l{right.x - left.x} {right.y - left.y}z"), "#2b6f8f")
  }

  pen.restore()
}
