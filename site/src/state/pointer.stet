// A mouse, a pen or a finger on the picture of the rock.
import ../art/layout { Point, height, width }

// `grab_radius` is how near a stone it has to be to lift it, in the picture's units. One that
// `is_touch` lands on the glass and slips a little, so it taps where a mouse clicks.
//
// A pen is some of each. It slips as a finger does, but its tip is as exact as a mouse's, and it
// hovers.
pub table Device | grab_radius: F64 | is_touch: Bool | can_hover: Bool {
  mouse          | 38.0             | false          | true
  pen            | 38.0             | true           | true
  finger         | 56.0             | true           | false
}

pub fn device_of(event: PointerEvent) -> Device {
  if event.touch { :finger } else if event.pen { :pen } else { :mouse }
}

// `point` is in the picture's units, `pixel` is in the window's, and `scale` is how many pixels
// there are to a unit.
pub data Pointer { id: Int, device: Device, point: Point, pixel: Point, scale: F64 }

pub fn pointer_of(event: PointerEvent) -> Pointer {
  Pointer {
    id: event.id,
    device: device_of(event),
    point: Point { x: event.x * width / event.width, y: event.y * height / event.height },
    pixel: Point { x: event.client_x, y: event.client_y },
    scale: event.width / width,
  }
}
