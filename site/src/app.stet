import browser
import ./art/layout { height, width }
import ./art/brush { fitted_pen }
import ./art/scene { Painter }
import ./rules/pool { Pool }

var pool = Pool(2)

fn animate(canvas: HTMLCanvasElement) {
  var painter = Painter(@pool.bed)
  loop {
    seconds = (await Window.next_frame()) / 1000.0
    pen = fitted_pen(canvas, width, height) else return
    painter.paint(pen, @pool, seconds)
  }
}

view Page() {
  <main>
    <h1>"One Star in the Pool"</h1>
    <canvas id="pool" role="img" aria-label="The pool" on.mount={await animate(element)}></canvas>
  </main>
}
