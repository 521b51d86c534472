// Keeps the canvas of the rock in step with the page, a frame at a time.
import browser
import ../art/brush { fitted_pen }
import ../art/layout { height, width }
import ../art/painter { Painter }
import ../art/scene { Pointing, scene_of, starless_scene_of }
import ../state/hand
import ../state/lens
import ../state/visit

live picture = if lens.is_starless {
  starless_scene_of(visit.shown)
} else {
  scene_of(hand.preview, remembered: visit.shown_game.remembered)
}

live pointing = Pointing { spot: hand.pointed_at, stone: hand.hold?.stone, picked_out: lens.lit }

pub fn animate(canvas: HTMLCanvasElement) {
  var painting = Painter(visit.shown.bed)
  loop {
    now = await Window.next_frame()
    is_still = Window.matches_media("(prefers-reduced-motion: reduce)")
    pen = fitted_pen(canvas, width, height) else return
    painting.paint(
      pen,
      @picture,
      @pointing,
      visit.moving,
      if is_still { 0.0 } else { now / 1000.0 },
    )
  }
}
