// The attached species that aren't weeds: the mussels, the barnacles, the sponge and the anemones.
// Each function draws one of them, about the origin.
import browser
import math { tau }
import random { Rng }
import ./brush { Pen, between, blob, disc, fill, gradient, oval, placed, polar, stroke }
import ./layout { Point }

const origin = Point { x: 0.0, y: 0.0 }

pub fn draw_mussel(pen: Pen, edit dice: Rng) {
  hue = between(edit dice, 214.0, 244.0)
  light = between(edit dice, 28.0, 42.0)
  shell = Path2D("M0 13C-4 9-8.5 0-7-7C-5.5-14 5-15 7-7C8 0 4 9 0 13z")
  pen.rotate(between(edit dice, -0.9, 0.9))
  stroke(pen, shell, "rgb(8 10 20 / 0.6)", 2.4)
  pen.fill_style = gradient(pen, Point { x: -7.0, y: -9.0 }, Point { x: 6.0, y: 7.0 }, [
    "hsl({hue} 34% {light}%)",
    "hsl({hue} 38% 12%)",
  ])
  pen.fill(shell)
  stroke(pen, Path2D("M-5-3Q0-9 5.5-3M-3.5 3Q0-1 4 3"), "hsl({hue} 40% 66% / 0.28)", 0.7)
  stroke(pen, Path2D("M-5-2Q-6-10-1-11"), "hsl({hue - 14.0} 66% 82% / 0.6)", 1.2)
  oval(pen, 0.0, 9.0, 1.3, 2.6, "rgb(190 175 165 / 0.45)")
}

pub fn draw_acorn_barnacle(pen: Pen, edit dice: Rng) {
  oval(pen, 1.0, 2.0, 8.5, 7.5, "rgb(40 30 20 / 0.35)")
  fill(pen, blob(9.0, 9, 0.2, edit dice), "hsl(42 34% {between(edit dice, 80.0, 92.0)}%)")
  for plate in 0..6 {
    foot = polar(7.4, tau * F64(plate) / 6.0 + 0.4)
    stroke(pen, Path2D("M0-1.5L{foot.x} {foot.y}"), "rgb(120 100 75 / 0.55)", 0.8)
  }

  disc(pen, 0.0, -1.5, 4.0, "#fffaf0")
  fill(pen, Path2D("M0-4.5l2.4 3l-2.4 3l-2.4-3z"), "#5b4a3c")
}

pub fn draw_goose_barnacle(pen: Pen, edit dice: Rng) {
  pen.rotate(between(edit dice, -0.6, 0.6))
  stroke(pen, Path2D("M0 12Q-2 6 0 0"), "#4a3830", 7.0)
  head = Path2D("M-6 1Q-8-9 1-16Q8-7 6 1Q0 4-6 1z")
  fill(pen, head, "#f6f3ea")
  stroke(pen, head, "#3d3836", 0.9)
  stroke(pen, Path2D("M-6-3L0-6L1-15M0-6L6-3M-2.5 2L-2-4M2.5 2L2.5-4"), "#3d3836", 0.8)
  stroke(pen, Path2D("M2-15Q7-9 6.5-3"), "#d8492f", 1.7)
}

pub fn draw_sponge(pen: Pen, edit dice: Rng) {
  lump = blob(17.0, 9, 0.35, edit dice)
  stroke(pen, lump, "#8f2018", 2.5)
  fill(pen, lump, "hsl({between(edit dice, 0.0, 9.0)} 76% 52%)")
  for _ in 0..14 {
    pore = polar(between(edit dice, 3.0, 12.0), between(edit dice, 0.0, tau))
    disc(pen, pore.x, pore.y, 0.8, "rgb(120 20 15 / 0.5)")
  }

  oval(pen, 0.0, -2.0, 5.0, 4.2, "#f5876a")
  oval(pen, 0.0, -2.0, 2.6, 2.0, "#6e1510")
}

pub fn draw_pink_anemone(pen: Pen, edit dice: Rng) {
  draw_anemone(pen, "#7f9a6c", "#c9d8b4", "#f77fb4", edit dice)
}

pub fn draw_green_anemone(pen: Pen, edit dice: Rng) {
  draw_anemone(pen, "#1f9a66", "#52e39c", "#c4ffd9", edit dice)
}

fn draw_anemone(pen: Pen, body: Str, arms: Str, tips: Str, edit dice: Rng) {
  disc(pen, 0.5, 1.5, 12.0, "rgb(15 40 30 / 0.55)")
  for reach in [14.0, 10.5] {
    for arm in 0..20 {
      angle = tau * F64(arm) / 20.0 + reach
      tip = Point { x: reach * between(edit dice, 0.88, 1.08), y: between(edit dice, -1.5, 1.5) }
      placed(pen, origin, () => draw_tentacle(pen, tip, arms, tips), angle: angle)
    }
  }

  disc(pen, 0.0, 0.0, 6.0, body)
  oval(pen, 0.0, 0.0, 2.4, 1.7, arms)
  oval(pen, 0.0, 0.0, 1.4, 0.5, "#1c3a2c")
}

fn draw_tentacle(pen: Pen, tip: Point, color: Str, tip_color: Str) {
  tentacle = Path2D("M5 0Q9 0 {tip.x} {tip.y}")
  stroke(pen, tentacle, "rgb(15 50 35 / 0.4)", 2.4)
  stroke(pen, tentacle, color, 1.7)
  disc(pen, tip.x, tip.y, 1.15, tip_color)
}
