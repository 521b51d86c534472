import browser
import ./art/layout { height, width }
import ./art/brush { fitted_pen, sheet }
import ./art/rock
import ./art/sky
import ./rules/pool { Pool }

var pool = Pool(2)

fn animate(canvas: HTMLCanvasElement) {
  bare_rock = sheet(width, height, 2.0, pen => rock.draw_rock(pen, @pool.bed))
  loop {
    seconds = (await Window.next_frame()) / 1000.0
    pen = fitted_pen(canvas, width, height) else return
    sky.draw_sky(pen, @pool.season(), seconds)
    pen.draw_image(bare_rock, 0, 0, width, height)
    rock.draw_water(pen, rock.contour(@pool.bed, :pool), seconds)
  }
}

view Page() {
  <main>
    <h1>"One Star in the Pool"</h1>
    <canvas id="pool" role="img" aria-label="The pool" on.mount={await animate(element)}></canvas>
  </main>
}
