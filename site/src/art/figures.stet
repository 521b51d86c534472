// The things that move about the rock: the star and the stones.
import browser
import math { tau }
import random
import ./brush { Pen, between, blob, disc, fill, gradient, oval, polar, rounded, stroke }
import ./layout { Point }

// The arms curl as `phase` goes round. `hunch` is from 0 to 1, and draws them in over a meal.
pub fn draw_star(pen: Pen, phase: F64, hunch: F64 = 0.0) {
  tips = List.filled_by(5, arm => {
    curl = (phase + F64(arm) * 2.1).sin()
    polar(43.0 - 9.0 * hunch + 2.0 * curl, arm_angle(arm) + 0.15 * curl)
  })

  body = star_shape(tips)
  pen.translate(2, 4)
  stroke(pen, body, "rgb(10 10 20 / 0.4)", 6.0)
  pen.translate(-2, -4)
  stroke(pen, body, "#8a3410", 3.0)
  skin = pen.create_radial_gradient(-2, -3, 2, 0, 0, 42)
  skin.add_color_stop(0, "#ffa94d")
  skin.add_color_stop(1, "#ec6420")
  pen.fill_style = skin
  pen.fill(body)
  for arm, tip in tips { draw_spines(pen, polar(17.0, arm_angle(arm)), tip) }
}

fn arm_angle(arm: Int) -> F64 { tau * (F64(arm) / 5.0 - 0.25) }

fn star_shape(tips: [Point]) -> Path2D {
  var points = List<Point>()
  for arm, tip in tips {
    angle = arm_angle(arm)
    side = polar(4.0, angle + tau / 4.0)
    points.push(polar(21.0, angle - 0.38))
    points.push(Point { x: tip.x - side.x, y: tip.y - side.y })
    points.push(Point { x: tip.x + side.x, y: tip.y + side.y })
    points.push(polar(21.0, angle + 0.38))
    points.push(polar(12.5, angle + tau / 10.0))
  }

  rounded([points])
}

fn draw_spines(pen: Pen, shoulder: Point, tip: Point) {
  hub = Point { x: 0.0, y: 0.0 }
  for share in [0.35, 0.7] {
    spine = hub.toward(shoulder, share)
    disc(pen, spine.x, spine.y, 1.4, "#fff3dc")
  }

  for share in [0.05, 0.3, 0.55, 0.8] {
    spine = shoulder.toward(tip, share)
    disc(pen, spine.x, spine.y, 1.7 - share * 0.7, "#fff3dc")
  }
}

// Each stone has a shape of its own. `lift` is how far above the rock it's held.
pub fn draw_stone(pen: Pen, stone: Int, lift: F64) {
  var dice = random.new(stone + 40)
  oval(pen, 3.0, 9.0, 31.0, 22.0, "rgb(8 14 22 / 0.45)")
  pen.translate(0, -lift)
  pen.scale(1.08, 0.88)
  shape = blob(33.0, 8, 0.2, edit dice)
  hue = [30, 200, 20, 45, 215, 10][stone % 6]
  stroke(pen, shape, "hsl({hue} 12% 24%)", 3.0)
  tones = ["hsl({hue} 20% 91%)", "hsl({hue} 12% 72%)", "hsl({hue} 11% 44%)"]
  pen.fill_style = gradient(
    pen,
    Point { x: -12.0, y: -28.0 },
    Point { x: 10.0, y: 30.0 },
    tones.map(tone => tone[..]),
  )
  pen.fill(shape)
  pen.clip(shape)
  for _ in 0..36 {
    fleck = polar(between(edit dice, 2.0, 30.0), between(edit dice, 0.0, tau))
    disc(pen, fleck.x, fleck.y, between(edit dice, 0.5, 1.2), "rgb(40 40 45 / 0.22)")
  }

  pen.rotate(between(edit dice, 0.0, tau))
  stroke(pen, Path2D("M-34 4Q0-16 34 2"), "rgb(255 255 255 / 0.65)", 2.6)
}
