// The player's hand: what it's pointing at, and the stone that it's holding.
//
// A stone can be dragged, or lifted with one click or tap and set down with another, or moved by
// the keys. The pool doesn't change until the stone is set down.
import widgets/toasts
import ../art/layout {
  Point, crack_at, nearest_stone, patch_at, stone_for_keys, stone_place_at, stone_point,
}
import ../rules/grid { Spot, column_of, row_of, spot_at }
import ../rules/pool { Pool }
import ../rules/stones { Stone }
import ./lens
import ./pointer { Device, Pointer }
import ./press { Press, is_touch_on }
import ./visit

// A stone that a tap has lifted waits where it is for a second tap. Any other is carried about.
pub type Grip = carried | tapped(at: Point)

// `place` is where the stone would land. It's none while the stone is off the rock.
pub data Hold { stone: Stone, place: Spot?, grip: Grip }

// A pointer aims at an exact point, and the keys only at a whole patch.
type Aim = nowhere | pointer(Point) | keys(Spot)

pub var hold: Hold? = none
var aim = Aim.nowhere
var press: Press? = none

pub live is_by_keys = @aim is :keys(_)

pub live pointed_at: Spot? = match @aim {
  :nowhere => none
  :pointer(point) => patch_at(point)
  :keys(spot) => spot
}

pub live pointed_crack: Spot? = if @aim is :pointer(point) {
  crack_at(point, visit.shown.stones, lens.animals.crabs)
} else {
  none
}

// The pool as it would be if the stone were set down now.
pub live preview = if @hold is some(Hold { stone, place: some(place), .. }) {
  visit.shown.with_stone(stone, place)
} else {
  visit.shown
}

// The stone that a pointer is near enough to lift. The twin is only for looking at, so it has none.
pub fn stone_near(pointer: Pointer) -> Stone? {
  if lens.is_starless { return none }
  stone = nearest_stone(visit.pool.stones, pointer.point)
  distance = stone_point(visit.pool.stones.places[stone]).distance_to(pointer.point)
  if distance > pointer.device.grab_radius { none } else { stone }
}

pub fn press_at(pointer: Pointer) {
  if @press is not none { return }
  lens.clear_pick()
  @aim = :pointer(pointer.point)
  if @hold is none and stone_near(pointer) is some(stone) {
    @press = Press.lifting(pointer)
    lift(stone, if pointer.device.is_touch { :tapped(pointer.point) } else { :carried })
  } else {
    @press = Press.plain(pointer)
    if not is_second_tap(pointer) { carry_to(stone_place_at(pointer.point)) }
  }
}

// A tap by the one that lifted a stone means to put it back, though another crack may be nearer.
fn is_second_tap(pointer: Pointer) -> Bool {
  @hold?.grip is some(:tapped(first)) and is_touch_on(pointer, first)
}

pub fn move_to(pointer: Pointer) {
  match copy @press {
    none => hover(pointer)
    some(pressing) if pressing.start.id != pointer.id => {}
    some(pressing) if pressing.was_turned(pointer) => put_back()
    some(pressing) => {
      moved = pressing.moved_to(pointer)
      @press = moved
      if moved.gesture == :drag { follow(pointer.point) }
    }
  }
}

// A tapped stone waits for the next tap, whatever a second finger or a hovering pen does.
fn hover(pointer: Pointer) {
  is_waiting = pointer.device.is_touch and @hold?.grip is some(:tapped(_))
  if not is_waiting { follow(pointer.point) }
}

fn follow(point: Point) {
  @aim = :pointer(point)
  carry_to(stone_place_at(point))
}

fn carry_to(place: Spot?) {
  if @hold?.stone is some(stone) { @hold = Hold { stone, place, grip: :carried } }
}

pub fn release(pointer: Pointer) {
  pressing = copy @press else return
  if pressing.start.id != pointer.id { return }
  if pressing.was_turned(pointer) { return put_back() }
  @press = none
  if pressing.sets_down() { set_down() }
}

// A finger leaves whenever it's lifted, so what it last touched stays pointed at.
pub fn leave(device: Device) {
  if device.can_hover { @aim = :nowhere }
}

// Moves the held stone by whole patches, or the place that's pointed at if there isn't one.
pub fn step(right: Int, down: Int) {
  from = @hold?.place else @pointed_at else visit.pool.star
  to = spot_at(column_of(from) + right, row_of(from) + down) else from
  @aim = :keys(to)
  carry_to(to)
}

pub fn lift_or_set_down() {
  if @hold is not none { return set_down() }
  if lens.is_starless { return }
  lift(stone_for_keys(visit.pool.stones, @pointed_at else visit.pool.star), :carried)
}

fn lift(stone: Stone, grip: Grip) {
  visit.skip_playback()
  lens.clear_pick()
  @hold = Hold { stone, place: visit.pool.stones.places[stone], grip }
}

pub fn put_back() {
  @hold = none
  @press = none
}

fn set_down() {
  held = copy @hold else return
  put_back()
  place = held.place else return
  if visit.pool.stones.at(place) is some(other) {
    if other != held.stone { toasts.show("There's a stone there already.") }
    return
  }

  visit.shift_stone(held.stone, place)
}
