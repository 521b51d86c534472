// The whole picture of the pool, from the sky to the star.
import browser
import ../rules/grid { Spot }
import ../rules/growth { Bed }
import ../rules/pool { Pool }
import ./brush { Pen, placed, sheet }
import ./clumps { Stamps }
import ./figures
import ./layout { height, middle, stone_point, width }
import ./rock
import ./sky

// A painter keeps the drawings that last from frame to frame. It's made for one pool's rock.
pub type Painter { bare_rock: HTMLCanvasElement, waterline: layout.Outline, stamps: Stamps }

pub fn Painter.new(bed: Bed) -> Painter {
  bare_rock = sheet(width, height, 2.0, pen => rock.draw_rock(pen, bed))
  Painter { bare_rock, waterline: rock.contour(bed, :pool), stamps: Stamps() }
}

pub fn Painter.paint(edit self, pen: Pen, pool: Pool, seconds: F64) {
  sky.draw_sky(pen, pool.season(), seconds)
  pen.draw_image(@bare_rock, 0, 0, width, height)
  @paint_life(pen, pool.bed, seconds)
  rock.draw_water(pen, @waterline, seconds)
  for stone, place in pool.stones.places {
    placed(pen, stone_point(place), () => figures.draw_stone(pen, stone, 0.0))
  }

  placed(pen, middle(pool.star), () => figures.draw_star(pen, seconds * 0.8))
}

fn Painter.paint_life(edit self, pen: Pen, bed: Bed, seconds: F64) {
  for spot, patch in bed {
    owner = patch.owner else continue
    current = (seconds * 1.2 + F64(spot)).sin() * if patch.height == :pool { 2.0 } else { 0.6 }
    placed(
      pen,
      middle(spot),
      () => @stamps.stamp(pen, owner.species, owner.stage(), spot * 7 / 3, current),
    )
  }
}
