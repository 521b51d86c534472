// The player's hand: what it's pointing at, and the stone that it's holding.
//
// A stone can be dragged, or lifted with one click or tap and set down with another, or moved by
// the keys. The pool doesn't change until the stone is set down.
import widgets/toasts
import ../art/layout {
  Point, crack_at, nearest_stone, patch_at, stone_for_keys, stone_place_at, stone_point,
}
import ../rules/grid { Spot, column_of, row_of, spot_at }
import ../rules/pool { Pool }
import ../rules/stones { Stone }
import ./lens
import ./visit

// `place` is where the stone would land. It's none while the stone is off the rock. `tapped_at` is
// where a tap lifted it, until it's carried somewhere.
pub data Hold { stone: Stone, place: Spot?, tapped_at: Point? = none }

// A mouse, or a touch by a finger or a pen. `point` is in the picture's units, `pixel` is in the
// window's, and `scale` is how many pixels there are to a unit.
pub data Pointer { id: Int, is_touch: Bool, point: Point, pixel: Point, scale: F64 }

// A press that lifted a stone stays a click until it has gone `drag_distance` from `start`. Any
// touch stays a tap until it has gone `tap_pixels`.
data Press { start: Pointer, is_lifting: Bool, is_tap: Bool }

const drag_distance = 16.0

// It's 10, and a little for the way that a browser rounds a touch's position.
const tap_pixels = 10.05

pub var hold: Hold? = none
pub var pointed_at: Spot? = none
var press: Press? = none

// Just where the mouse or the finger is. The keys only point at a whole patch.
var tip: Point? = none
pub live is_by_keys = @tip is none

pub live pointed_crack: Spot? = if @tip is some(point) {
  crack_at(point, visit.shown.stones, lens.animals.crabs)
} else {
  none
}

// The pool as it would be if the stone were set down now.
pub live preview = if @hold is some(Hold { stone, place: some(place), .. }) {
  visit.shown.with_stone(stone, place)
} else {
  visit.shown
}

// `reach` is how near the point a stone has to be. The twin is only for looking at, so it has no
// stones to lift.
pub fn stone_near(point: Point, reach: F64) -> Stone? {
  if lens.is_starless { return none }
  stone = nearest_stone(visit.pool.stones, point)
  if stone_point(visit.pool.stones.places[stone]).distance_to(point) > reach { return none }
  stone
}

pub fn press_at(pointer: Pointer, reach: F64) {
  if @press is not none { return }
  lens.clear_pick()
  stone = if @hold is none { stone_near(pointer.point, reach) } else { none }
  @press = Press { start: pointer, is_lifting: stone is not none, is_tap: pointer.is_touch }
  aim(pointer.point)
  if stone is some(found) {
    lift(found, tapped_at: if pointer.is_touch { pointer.point } else { none })
  } else if not is_second_tap(pointer) {
    carry_to(stone_place_at(pointer.point))
  }
}

// A tap by the one that lifted a stone means to put it back, though another crack may be nearer.
fn is_second_tap(pointer: Pointer) -> Bool {
  first = @hold?.tapped_at else return false
  pointer.is_touch and first.distance_to(pointer.point) * pointer.scale <= tap_pixels
}

pub fn move_to(pointer: Pointer) {
  if edit @press is some(pressing) {
    start = copy pressing.start
    if start.id != pointer.id { return }
    if was_turned(start, pointer) { return put_back() }
    if pressing.is_tap and start.pixel.distance_to(pointer.pixel) <= tap_pixels { return }
    pressing.is_tap = false
    if pressing.is_lifting and start.point.distance_to(pointer.point) < drag_distance { return }
    pressing.is_lifting = false
  } else if pointer.is_touch and @hold?.tapped_at is not none {
    // The stone waits for the next tap, whatever a second finger or a hovering pen does.
    return
  }

  aim(pointer.point)
  carry_to(stone_place_at(pointer.point))
}

// Turning a phone moves the rock under a finger that hasn't moved at all.
fn was_turned(start: Pointer, now: Pointer) -> Bool { now.is_touch and now.scale != start.scale }

fn carry_to(place: Spot?) {
  if @hold?.stone is some(stone) { @hold = Hold { stone, place } }
}

fn aim(point: Point) {
  @pointed_at = patch_at(point)
  @tip = point
}

pub fn release(pointer: Pointer) {
  pressing = copy @press else return
  if pressing.start.id != pointer.id { return }
  if was_turned(pressing.start, pointer) { return put_back() }
  @press = none
  if not pressing.is_lifting { set_down() }
}

pub fn leave() {
  @pointed_at = none
  @tip = none
}

// Moves the held stone by whole patches, or the place that's pointed at if there isn't one.
pub fn step(right: Int, down: Int) {
  from = @hold?.place else @pointed_at else visit.pool.star
  to = spot_at(column_of(from) + right, row_of(from) + down) else from
  @pointed_at = to
  @tip = none
  carry_to(to)
}

pub fn lift_or_set_down() {
  if @hold is not none { return set_down() }
  if lens.is_starless { return }
  lift(stone_for_keys(visit.pool.stones, @pointed_at else visit.pool.star))
}

fn lift(stone: Stone, tapped_at: Point? = none) {
  visit.skip_playback()
  lens.clear_pick()
  @hold = Hold { stone, place: visit.pool.stones.places[stone], tapped_at }
}

pub fn put_back() {
  @hold = none
  @press = none
}

fn set_down() {
  held = copy @hold else return
  put_back()
  place = held.place else return
  if visit.pool.stones.at(place) is some(other) {
    if other != held.stone { toasts.show("There's a stone there already.") }
    return
  }

  visit.shift_stone(held.stone, place)
}
