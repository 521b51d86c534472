// The picture of the pool, with the buttons that move time on.
import browser
import icons { Icon }
import ../art/brush { fitted_pen }
import ../art/layout { height, width }
import ../art/painter { Painter }
import ../art/scene { scene_of }
import ../state/visit

live picture = scene_of(visit.shown)

fn animate(canvas: HTMLCanvasElement) {
  var painting = Painter(visit.shown.bed)
  loop {
    now = await Window.next_frame()
    is_still = Window.matches_media("(prefers-reduced-motion: reduce)")
    pen = fitted_pen(canvas, width, height) else return
    painting.paint(pen, @picture, visit.moving, if is_still { 0.0 } else { now / 1000.0 })
  }
}

pub view Stage() {
  <section class="stage" aria-label="The pool">
    <canvas id="pool" role="img" aria-label="The rock" on.mount={await animate(element)}></canvas>
    <div class="controls">
      <TideButtons/>
    </div>
  </section>
}

// The main button skips a playback, so that a double click can't spend two tides.
view TideButtons() {
  <button disabled={visit.is_playing} on.click={visit.pass_season()}>
    <Icon name={icons.fast_forward}/>
    "Next season"
  </button>
  <button
    class="primary tide"
    on.click={if visit.is_playing { visit.skip_playback() } else { visit.pass_tide() }}
  >
    <Icon name={icons.waves}/>
    if visit.is_playing { "Skip ahead" } else { "Next low tide" }
  </button>
}
