// The few strokes that every drawing is made of.
import browser
import math { tau }
import random { Rng }
import ./graphics
import ./layout { Outline, Point }

pub type Pen = CanvasRenderingContext2D

pub fn between(edit dice: Rng, low: F64, high: F64) -> F64 { low + (high - low) * dice.float() }

pub fn oval(pen: Pen, x: F64, y: F64, wide: F64, tall: F64, color: Str) {
  pen.fill_style = color
  pen.begin_path()
  pen.ellipse(x, y, wide, tall, 0, 0, tau)
  pen.fill()
}

pub fn disc(pen: Pen, x: F64, y: F64, radius: F64, color: Str) {
  oval(pen, x, y, radius, radius, color)
}

pub fn fill(pen: Pen, path: Path2D, color: Str) {
  pen.fill_style = color
  pen.fill(path)
}

pub fn stroke(pen: Pen, path: Path2D, color: Str, thickness: F64) {
  pen.stroke_style = color
  pen.line_width = thickness
  pen.line_cap = :round
  pen.line_join = :round
  pen.stroke(path)
}

// Draws with the origin at a point, and then puts the pen back as it was.
pub fn placed(pen: Pen, at: Point, draw: fn(), size: F64 = 1.0, angle: F64 = 0.0) {
  pen.save()
  pen.translate(at.x, at.y)
  pen.rotate(angle)
  pen.scale(size, size)
  draw()
  pen.restore()
}

// Spaces the colors evenly from one point to the other.
pub fn gradient(pen: Pen, from: Point, to: Point, colors: [Str]) -> CanvasGradient {
  blend = pen.create_linear_gradient(from.x, from.y, to.x, to.y)
  for i, color in colors { blend.add_color_stop(F64(i) / F64(colors.size - 1), color) }
  blend
}

pub fn downward(pen: Pen, top: F64, bottom: F64, colors: [Str]) -> CanvasGradient {
  gradient(pen, Point { x: 0.0, y: top }, Point { x: 0.0, y: bottom }, colors)
}

// A path round an outline, with its corners rounded off.
pub fn rounded(loops: Outline) -> Path2D {
  path = Path2D()
  for points in loops {
    start = points[points.size - 1].toward(points[0], 0.5)
    path.move_to(start.x, start.y)
    for i, point in points {
      end = point.toward(points[(i + 1) % points.size], 0.5)
      path.quadratic_curve_to(point.x, point.y, end.x, end.y)
    }

    path.close_path()
  }

  path
}

pub fn polar(radius: F64, angle: F64) -> Point {
  Point { x: radius * angle.cos(), y: radius * angle.sin() }
}

// An uneven round shape about the origin. `roughness` is from 0 to 1.
pub fn blob(radius: F64, corners: Size, roughness: F64, edit dice: Rng) -> Path2D {
  points = List.filled_by(corners, i => {
    polar(radius * between(edit dice, 1.0 - roughness, 1.0), tau * F64(i) / F64(corners))
  })

  rounded([points])
}

// A canvas that isn't on the page, for a drawing that's made once and used many times.
pub fn sheet(wide: F64, tall: F64, scale: F64, draw: fn(Pen)) -> HTMLCanvasElement {
  canvas = document.create_element("canvas")
  canvas.width = wide * scale
  canvas.height = tall * scale
  graphics.watch_sheet(canvas)
  if graphics.pen_of(canvas) is some(pen) {
    pen.scale(scale, scale)
    draw(pen)
  }

  canvas
}

// Gives a canvas a pixel for each of the screen's, and returns a clean pen that measures in the
// picture's own units.
pub fn fitted_pen(canvas: HTMLCanvasElement, wide: F64, tall: F64) -> Pen? {
  pixels = max(F64(canvas.client_width) * min(window.device_pixel_ratio, 2.0), 1.0).round()
  rows = (pixels * tall / wide).round()
  if F64(canvas.width) != pixels or F64(canvas.height) != rows {
    canvas.width = pixels
    canvas.height = rows
  }

  pen = try graphics.pen_of(canvas)
  pen.set_transform(pixels / wide, 0, 0, pixels / wide, 0, 0)
  pen.clear_rect(0, 0, wide, tall)
  pen
}
