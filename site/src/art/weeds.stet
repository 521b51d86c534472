// The weeds of the rock. Each function draws one plant, about the origin.
import browser
import random { Rng }
import ./brush { Pen, between, blob, disc, fill, oval, stroke }

pub fn draw_sea_lettuce(pen: Pen, edit dice: Rng) {
  pen.rotate(between(edit dice, -1.2, 1.2))
  pen.scale(0.85, 1.1)
  blade = blob(18.0, 17, 0.38, edit dice)
  stroke(pen, blade, "rgb(30 90 25 / 0.7)", 1.6)
  fill(
    pen,
    blade,
    "hsl({between(edit dice, 88.0, 112.0)} 62% {between(edit dice, 44.0, 58.0)}% / 0.92)",
  )
  stroke(pen, Path2D("M0 12Q-2 0-7-7M0 12Q2 0 1-11M0 12Q4 4 8-3"), "rgb(225 255 170 / 0.45)", 1.1)
}

pub fn draw_nori(pen: Pen, edit dice: Rng) {
  pen.rotate(between(edit dice, -0.45, 0.45))
  blade = Path2D("M0-17Q8-13 7-6Q12-1 8 4Q11 12 4 14Q1 21-3 15Q-10 14-8 6Q-12 0-7-5Q-8-13 0-17z")
  stroke(pen, blade, "rgb(50 15 40 / 0.7)", 1.5)
  fill(
    pen,
    blade,
    "hsl({between(edit dice, 308.0, 336.0)} 38% {between(edit dice, 32.0, 46.0)}% / 0.94)",
  )
  stroke(pen, Path2D("M-1-12Q-5-3-3 9M2-9Q5-1 3 7"), "rgb(255 205 235 / 0.42)", 1.2)
}

pub fn draw_sea_sac(pen: Pen, edit dice: Rng) {
  pen.rotate(between(edit dice, -0.55, 0.55))
  sac = Path2D("M0 13C-8 6-8-15 0-15C8-15 8 6 0 13z")
  stroke(pen, sac, "rgb(90 65 10 / 0.75)", 1.6)
  fill(pen, sac, "hsl({between(edit dice, 42.0, 54.0)} 76% {between(edit dice, 52.0, 62.0)}%)")
  oval(pen, 0.5, 3.0, 3.2, 7.0, "rgb(150 100 20 / 0.3)")
  oval(pen, -2.0, -8.0, 1.4, 3.6, "rgb(255 255 235 / 0.8)")
}

// A forking plant. Its stems are one path, and its tips are drawn on top.
data Frond { stems: Text = "", tips: List<(F64, F64)> = [] }

fn Frond.branch(edit self, x: F64, y: F64, angle: F64, length: F64, forks: Int, edit dice: Rng) {
  end_x = x + length * angle.sin()
  end_y = y - length * angle.cos()
  @stems.add("M{x} {y}L{end_x} {end_y}")
  if forks == 0 { return @tips.push((end_x, end_y)) }
  for side in [-1.0, 1.0] {
    @branch(
      end_x,
      end_y,
      angle + side * between(edit dice, 0.3, 0.62),
      length * 0.85,
      forks - 1,
      edit dice,
    )
  }
}

pub fn draw_coralline(pen: Pen, edit dice: Rng) {
  var frond = Frond {}
  frond.branch(0.0, 14.0, between(edit dice, -0.6, 0.6), 8.5, 3, edit dice)
  stroke(pen, Path2D(frond.stems), "#963f66", 3.8)
  stroke(pen, Path2D(frond.stems), "hsl({between(edit dice, 332.0, 350.0)} 82% 76%)", 2.4)
  for (x, y) in frond.tips { disc(pen, x, y, 1.5, "#fff0f2") }
}

// Out of the water, rockweed hangs down the rock.
pub fn draw_rockweed(pen: Pen, edit dice: Rng) {
  var frond = Frond {}
  frond.branch(0.0, -16.0, between(edit dice, 2.7, 3.6), 12.0, 2, edit dice)
  stroke(pen, Path2D(frond.stems), "#33300f", 6.2)
  stroke(pen, Path2D(frond.stems), "hsl({between(edit dice, 52.0, 70.0)} 52% 31%)", 4.6)
  stroke(pen, Path2D(frond.stems), "rgb(210 200 110 / 0.4)", 0.8)
  for (x, y) in frond.tips {
    oval(pen, x, y + 1.0, 3.4, 4.4, "#5c5516")
    oval(pen, x, y + 0.6, 2.7, 3.7, "#bdb245")
  }
}
