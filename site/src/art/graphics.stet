// A browser can take a canvas's pixels away, as it does when its graphics restart. It usually
// restores the canvas soon after, but blank.
import browser

// Whatever draws on a canvas starts again when this changes.
pub var restorations = 0

pub var needs_reload = false
var lost: List<HTMLCanvasElement> = []

// These events don't bubble, so they're caught on their way down.
task watch_page {
  document.on_contextlost(event => note_loss(event), capture: true)
  document.on_contextrestored(event => note_restoration(event), capture: true)
}

// The page doesn't hear of a canvas that isn't on it.
pub fn watch_sheet(canvas: HTMLCanvasElement) {
  canvas.on_contextlost(event => note_loss(event))
  canvas.on_contextrestored(event => note_restoration(event))
}

fn canvas_of(event: Event) -> HTMLCanvasElement? { event.target?.as<HTMLCanvasElement>() }

fn note_loss(event: Event) {
  if canvas_of(event) is some(canvas) { @lost.push(canvas) }
}

fn note_restoration(event: Event) {
  @lost.retain(canvas => canvas != canvas_of(event))
  redraw()
}

// Canvases are restored one by one, so this waits for a lull, and they're all drawn just once.
action redraw() {
  restart if running

  await sleep(100ms)

  // Those that aren't on the page are about to be made afresh, so they needn't be waited for.
  @lost.retain(canvas => canvas.is_connected)
  @needs_reload = @needs_reload and not @lost.is_empty()
  @restorations += 1
}

task give_up {
  run while not @lost.is_empty()

  await sleep(3s)
  @needs_reload = true
}

// A canvas that the browser has no room for is as good as lost.
pub fn pen_of(canvas: HTMLCanvasElement) -> CanvasRenderingContext2D? {
  pen = canvas.get_context("2d")
  if pen is none { @lost.push(canvas) }
  pen
}
