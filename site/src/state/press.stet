// What a press on the rock has become, between the pointer's going down and its coming up.
import ../art/layout { Point }
import ./pointer { Pointer }

// A finger slips as far on a small picture as on a large one, so this is in the window's pixels.
// It's 10, and a little for the way that a browser rounds a touch's position.
const slip_pixels = 10.05

// A pointer that's this near where it lifted a stone hasn't pulled it away. That depends on how
// large the stone is drawn, so this is in the picture's units.
const pull_units = 16.0

pub type Gesture =
  // A touch that hasn't gone further than a slip. It counts as being where it landed.
  | tap
  // The same, but it has lifted a stone.
  | lifting_tap
  // Any other press that has lifted a stone, and hasn't yet pulled it away.
  | lift
  // The hand follows the pointer, as it does at once for a mouse that has lifted nothing.
  | drag

pub data Press { start: Pointer, gesture: Gesture }

// A press that has just lifted a stone.
pub fn Press.lifting(start: Pointer) -> Press {
  Press { start, gesture: if start.device.is_touch { :lifting_tap } else { :lift } }
}

// A press that lifts nothing, since no stone is near or one is in the hand already.
pub fn Press.plain(start: Pointer) -> Press {
  Press { start, gesture: if start.device.is_touch { :tap } else { :drag } }
}

// A press never turns back into what it was, even if the pointer comes back.
pub fn Press.moved_to(self, now: Pointer) -> Press {
  gesture: Gesture = match @gesture {
    :tap | :lifting_tap if @start.pixel.distance_to(now.pixel) <= slip_pixels => @gesture
    :lifting_tap | :lift if @start.point.distance_to(now.point) < pull_units => :lift
    else => :drag
  }

  Press { start: @start, gesture }
}

// Whether letting go now sets down the stone in the hand. One that's only been lifted stays there.
pub fn Press.sets_down(self) -> Bool { @gesture is :tap | :drag }

// Turning a phone moves the rock under a finger that hasn't moved at all.
pub fn Press.was_turned(self, now: Pointer) -> Bool {
  now.device.is_touch and now.scale != @start.scale
}

// Whether a touch has landed within a slip of a point of the picture.
pub fn is_touch_on(pointer: Pointer, point: Point) -> Bool {
  pointer.device.is_touch and point.distance_to(pointer.point) * pointer.scale <= slip_pixels
}
