// The sky, the open sea and the far shore, in each season.
import browser
import random
import ../rules/season { Season }
import ./layout { Point, horizon, width }
import ./brush { Pen, between, disc, downward, fill, oval, placed, stroke }

pub data Colors { zenith: Str, haze: Str, sea: Str, land: Str, sun: Str }

pub table colors(season: Season) -> Colors {
  :spring => Colors { zenith: "#8fc6dd", haze: "#eef3dc", sea: "#4b9aa5", land: "#5b8a6c", sun: "#fffbe0" }
  :summer => Colors { zenith: "#58aee0", haze: "#fdeebc", sea: "#2c8fae", land: "#57834f", sun: "#fff3b0" }
  :autumn => Colors { zenith: "#c98a86", haze: "#fcd49a", sea: "#557f8e", land: "#8a5f48", sun: "#ffedc2" }
  :winter => Colors { zenith: "#66799a", haze: "#d9e0e8", sea: "#48687e", land: "#55657a", sun: "#f1f4f8" }
}

table sun_height(season: Season) -> F64 {
  :summer => 58.0
  :spring => 42.0
  :autumn => 12.0
  :winter => 20.0
}

pub fn draw_sky(pen: Pen, season: Season, seconds: F64) {
  tones = colors(season)
  pen.fill_style = downward(pen, 0.0, horizon, [tones.zenith, tones.haze])
  pen.fill_rect(0, 0, width, horizon)
  draw_sun(pen, season, 790.0, horizon)
  for i in 0..4 {
    x = (F64(i) * 347.0 + seconds * (3.0 + F64(i))) % (width + 240.0) - 120.0
    draw_cloud(pen, Point { x, y: 22.0 + F64(i * 13 % 34) })
  }

  pen.fill_style = downward(pen, horizon - 26.0, 170.0, [tones.haze, tones.sea, tones.sea])
  pen.fill_rect(0, horizon, width, 110)
  draw_swell(pen, seconds)
  placed(pen, Point { x: 0.0, y: horizon + 8.0 }, () => draw_headland(pen, tones.land))
  placed(pen, Point { x: 930.0, y: horizon + 12.0 }, () => draw_stacks(pen, tones.land))
}

pub fn draw_sun(pen: Pen, season: Season, x: F64, sea_level: F64) {
  y = sea_level - sun_height(season)
  for radius in [44.0, 30.0] { disc(pen, x, y, radius, "rgb(255 250 225 / 0.2)") }
  disc(pen, x, y, 17.0, colors(season).sun)
}

pub fn draw_cloud(pen: Pen, at: Point) {
  cloud = Path2D("M-60 8q2-11 20-10q8-16 30-9q18-12 34 4q26-3 36 15z")
  placed(pen, at, () => fill(pen, cloud, "rgb(255 255 255 / 0.5)"))
}

fn draw_swell(pen: Pen, seconds: F64) {
  var dice = random.new(5)
  for _ in 0..46 {
    depth = dice.float()
    swing = (seconds * 0.7 + between(edit dice, 0.0, 7.0)).sin()
    x = between(edit dice, 0.0, width) + swing * 6.0
    oval(
      pen,
      x,
      horizon + 6.0 + depth * 64.0,
      8.0 + depth * 22.0,
      0.6 + depth,
      "rgb(255 255 255 / {0.24 + 0.16 * swing})",
    )
  }
}

fn draw_headland(pen: Pen, color: Str) {
  fill(pen, Path2D("M0-44q70-6 130 8q50 8 86 12l14 14l30 4l12 6h-272z"), color)
  for i in 0..15 {
    x = F64(i) * 12.5
    foot = Point { x, y: -42.0 + x * x / 2300.0 }
    placed(pen, foot, () => draw_spruce(pen, color), size: 0.85 + 0.3 * (x * 7.0).sin())
  }

  stroke(pen, Path2D("M0 0h280"), "rgb(255 255 255 / 0.55)", 2.0)
}

fn draw_spruce(pen: Pen, color: Str) {
  fill(pen, Path2D("M0-24l5 11h-2l5 9h-2l4 9h-20l4-9h-2l5-9h-2z"), color)
}

pub fn draw_stacks(pen: Pen, color: Str) {
  fill(
    pen,
    Path2D("M0 0l9-24l6-20l13-5l11 10l5 24l9 15zM62 0l6-16l9-5l7 9l5 12zM-26 0l6-8l9 8z"),
    color,
  )
  stroke(pen, Path2D("M-32 0h128"), "rgb(255 255 255 / 0.55)", 2.0)
}
