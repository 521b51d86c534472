// The canvas of the rock, which passes the pointer and the keys on to the hand.
import browser
import ../art/graphics
import ../state/hand
import ../state/pointer { device_of, pointer_of }
import ./painting { animate }

pub view Rock() {
  var is_over_stone = false

  task paint {
    restart on graphics.restorations

    await next_draw()
    await animate(document.element("canvas#pool"))
  }

  <canvas
    id="pool"
    tabindex="0"
    role="application"
    aria-label="The rock. The arrow keys look around, and Enter lifts the nearest stone or sets it down."
    class.over-stone={@is_over_stone}
    class.holding={hand.hold is not none}
    on.pointerdown={if event.button == 0 { hand.press_at(pointer_of(event)) }}
    on.pointermove={
      hand.move_to(pointer_of(event))
      @is_over_stone = hand.stone_near(pointer_of(event)) is not none
    }
    on.pointerup={hand.release(pointer_of(event))}
    on.pointercancel={hand.put_back()}
    on.pointerleave={hand.leave(device_of(event))}
    on.blur={hand.put_back()}
    on.keydown={press_key(event)}
  ></canvas>
}

fn press_key(event: KeyEvent) {
  match event.key {
    "ArrowLeft" => hand.step(-1, 0)
    "ArrowRight" => hand.step(1, 0)
    "ArrowUp" => hand.step(0, -1)
    "ArrowDown" => hand.step(0, 1)
    "Enter" | " " => if not event.repeat { hand.lift_or_set_down() }
    else => return
  }

  event.prevent_default()
}
