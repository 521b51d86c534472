// A page test has no pen, so only these try one.
import ./pointer { Device }

fn at(device: Device, pixels: F64, scale: F64) -> Pointer {
  (point, pixel) = (Point { x: pixels / scale, y: 0.0 }, Point { x: pixels, y: 0.0 })
  Pointer { id: 1, device, point, pixel, scale }
}

// What a press is at each of some distances from where it began, in pixels.
fn gestures(first: Press, path: [F64]) -> List<Gesture> {
  var latest = copy first, seen = List<Gesture>()
  for pixels in path {
    latest = latest.moved_to(at(first.start.device, pixels, first.start.scale))
    seen.push(latest.gesture)
  }

  seen
}

test "a finger or a pen that lifts a stone drags it once it has both slipped and pulled" {
  device = each(Device.finger, Device.pen)
  (small, large) = (Press.lifting(at(device, 0.0, 0.25)), Press.lifting(at(device, 0.0, 1.0)))
  expect gestures(small, [10.0, 11.0, 0.0]) == [:lifting_tap, :drag, :drag]
  expect gestures(large, [10.0, 11.0, 0.0, 15.9, 16.0])
    == [:lifting_tap, :lift, :lift, :lift, :drag]
}

test "a finger or a pen that lifts nothing is a tap for 10 pixels, on a picture of any size" {
  start = at(each(Device.finger, Device.pen), 0.0, each(0.25, 1.0))
  expect gestures(Press.plain(start), [10.0, 11.0, 0.0]) == [:tap, :drag, :drag]
}

test "a mouse is allowed no slip" {
  start = at(:mouse, 0.0, 0.25)
  expect gestures(Press.lifting(start), [3.9, 4.0, 0.0]) == [:lift, :drag, :drag]
  expect Press.plain(start).gesture == :drag and not is_touch_on(start, start.point)
}
