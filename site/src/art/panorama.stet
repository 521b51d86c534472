// Four seasons side by side. Each tide has a column, where that tide's gap grows up from the rock
// with a bead for each newcomer.
import browser
import math { tau }
import random
import ../rules/journal { Count, Gap, Journal }
import ../rules/pool { most_species }
import ../rules/season { Season, season_of, tides_a_season, tides_a_year }
import ../rules/species { Species }
import ./brush { Pen, between, disc, downward, fill, gradient, oval, placed, stroke }
import ./clumps { Stamps }
import ./figures
import ./layout { Point }
import ./sky

pub const width = 1200.0
pub const height = 440.0

const column_width = width / F64(tides_a_year)
const season_width = width / 4.0
const sea_level = 96.0
const seabed = 326.0
const bead_radius = 22.0

// The panorama shows a year's tides, from `first_tide`, which is the first of a season.
pub fn draw_panorama(pen: Pen, journal: Journal, first_tide: Size, now: Size) {
  seasons = List.filled_by(4, i => season_of(first_tide + i * tides_a_season))
  draw_landscape(pen, seasons)

  // The tides that are still to come are in mist.
  pen.fill_style = "rgb(240 244 245 / 0.22)"
  pen.fill_rect(F64(now - first_tide) * column_width, 0, width, seabed)
  draw_seabed(pen)

  var stamps = Stamps()
  for gap in journal.gaps {
    if 0 <= gap.tide - first_tide < tides_a_year {
      draw_gap(pen, gap, gap.tide - first_tide, edit stamps)
    }
  }

  draw_counts(
    pen,
    journal.counts.filter(count => 0 <= count.tide - first_tide < tides_a_year),
    first_tide,
  )
}

fn draw_landscape(pen: Pen, seasons: [Season]) {
  tones = seasons.map(season => sky.colors(season))
  draw_band(pen, 0.0, sea_level, tones.map(tone => tone.zenith))
  pen.fill_style =
    downward(pen, 10.0, sea_level, ["rgb(255 244 220 / 0)", "rgb(255 244 220 / 0.8)"])
  pen.fill_rect(0, 0, width, sea_level)
  for i, season in seasons {
    placed(pen, Point { x: F64(i) * season_width, y: 0.0 }, () => draw_weather(pen, season))
  }

  draw_band(pen, sea_level, height, tones.map(tone => tone.sea))
  pen.fill_style =
    downward(pen, sea_level, seabed, ["rgb(190 240 235 / 0.3)", "rgb(8 36 54 / 0.7)"])
  pen.fill_rect(0, sea_level, width, height)
  for ray in 0..9 {
    x = F64(ray) * 141.0 + 50.0
    fill(
      pen,
      Path2D("M{x} {sea_level}h{20 + ray % 3 * 14}l-44 240h-64z"),
      "rgb(255 255 255 / 0.045)",
    )
  }

  stroke(pen, Path2D("M0 {sea_level}q12-4 24 0{"t24 0".repeat(50)}"), "rgb(255 255 255 / 0.8)", 2.5)
}

// Each season's color blends into the next.
fn draw_band(pen: Pen, top: F64, bottom: F64, colors: [Str]) {
  (left, right) = (season_width / 2.0, width - season_width / 2.0)
  pen.fill_style = gradient(pen, Point { x: left, y: 0.0 }, Point { x: right, y: 0.0 }, colors)
  pen.fill_rect(0, top, width, bottom - top)
}

// What's blowing about in the air: blossom, nothing, leaves or snow.
table flurry(season: Season) -> Str? {
  :spring => "#ffe3ee"
  :summer => none
  :autumn => "#b5522a"
  :winter => "white"
}

fn draw_weather(pen: Pen, season: Season) {
  var dice = random.new(Int(season))
  sky.draw_sun(pen, season, 230.0, sea_level)
  sky.draw_cloud(pen, Point { x: between(edit dice, 90.0, 190.0), y: 56.0 })
  stacks = Point { x: between(edit dice, 40.0, 110.0), y: sea_level }
  placed(pen, stacks, () => sky.draw_stacks(pen, sky.colors(season).land), size: 0.75)
  color = flurry(season) else return
  for _ in 0..34 {
    at = Point { x: between(edit dice, 0.0, season_width), y: between(edit dice, 0.0, sea_level) }
    placed(pen, at, () => oval(pen, 0.0, 0.0, 2.3, 1.5, color), angle: between(edit dice, 0.0, tau))
  }
}

fn draw_seabed(pen: Pen) {
  var dice = random.new(3)
  rock = Path2D("M0 {height}")
  for step in 0..=40 {
    rock.line_to(F64(step) * 30.0, seabed - between(edit dice, 0.0, 14.0))
  }

  rock.line_to(width, height)
  pen.fill_style = downward(pen, seabed - 14.0, seabed + 40.0, ["#3d4a52", "#1a252e"])
  pen.fill(rock)
}

fn column_middle(column: Int) -> F64 { (F64(column) + 0.5) * column_width }

// The beads of a long succession overlap, so that they all fit.
pub fn bead_point(column: Int, index: Int, count: Int) -> Point {
  spacing = min(47.0, 226.0 / F64(max(count - 1, 1)))
  sway = 2.5 * F64(column + 2 * index).sin()
  Point { x: column_middle(column) + sway, y: seabed - 50.0 - spacing * F64(index) }
}

fn draw_gap(pen: Pen, gap: Gap, column: Int, edit stamps: Stamps) {
  foot = Point { x: column_middle(column), y: seabed - 2.0 }
  count = gap.arrivals.size
  stalk = Path2D("M{foot.x} {foot.y}")
  for index in 0..count {
    stalk.line_to(bead_point(column, index, count).x, bead_point(column, index, count).y)
  }

  // A gap that's still open has a bud at its tip.
  if gap.is_open() {
    top = if count == 0 { foot } else { bead_point(column, count - 1, count) }
    stalk.line_to(top.x, top.y - 34.0)
    disc(pen, top.x, top.y - 34.0, 4.5, "#fff4d6")
  }

  stroke(pen, stalk, "#fff4d6", 2.0)
  placed(pen, foot, () => figures.draw_star(pen, F64(column)), size: 0.42, angle: F64(gap.tide))
  for index, arrival in gap.arrivals {
    placed(
      pen,
      bead_point(column, index, count),
      () => draw_bead(pen, arrival.species, edit stamps),
    )
  }
}

fn draw_bead(pen: Pen, species: Species, edit stamps: Stamps) {
  disc(pen, 0.0, 0.0, bead_radius, if species == :mussel { "#8d9ab5" } else { "#fff4d6" })
  disc(pen, 0.0, 0.0, bead_radius - 1.5, if species == :mussel { "#2d3855" } else { "#cfc6b2" })
  pen.scale(0.47, 0.47)
  stamps.stamp(pen, species, :old, 1, 0.0)
}

pub fn count_point(column: Int, species: Int) -> Point {
  Point { x: column_middle(column), y: height - 13.0 - 66.0 * F64(species) / F64(most_species) }
}

fn draw_counts(pen: Pen, counts: [Count], first_tide: Size) {
  draw_line(pen, counts.map(count => (count.tide - first_tide, count.starless)), "#93a5c4", 15.0)
  draw_line(pen, counts.map(count => (count.tide - first_tide, count.with_star)), "#ffb13d", -7.0)
}

// Each point is a column and a count. The count is written wherever it changes, `label_drop` below
// the line.
fn draw_line(pen: Pen, points: [(Int, Int)], color: Str, label_drop: F64) {
  line = Path2D()
  for (column, species) in points {
    line.line_to(count_point(column, species).x, count_point(column, species).y)
  }

  stroke(pen, line, color, 2.5)

  pen.font = "600 12px system-ui, sans-serif"
  pen.text_align = :center
  for i, (column, species) in points {
    if i > 0 and points[i - 1].1 == species { continue }
    at = count_point(column, species)
    disc(pen, at.x, at.y, 3.5, color)
    pen.fill_text("{species}", at.x, at.y + label_drop)
  }
}
