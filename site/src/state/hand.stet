// The player's hand: what it's pointing at, and the stone that it's holding.
//
// A stone can be dragged, or lifted with one click and set down with another, or moved by the keys.
// The pool doesn't change until the stone is set down.
import widgets/toasts
import ../art/layout {
  Point, crack_at, nearest_stone, patch_at, stone_for_keys, stone_place_at, stone_point,
}
import ../rules/grid { Spot, column_of, row_of, spot_at }
import ../rules/pool { Pool }
import ../rules/stones { Stone }
import ./lens
import ./visit

// `place` is where the stone would land. It's none while the stone is off the rock.
pub data Hold { stone: Stone, place: Spot? }

// A press that lifted a stone stays a click until it has gone some way from `start`.
data Press { pointer: Int, start: Point, is_lifting: Bool }

const drag_distance = 16.0

pub var hold: Hold? = none
pub var pointed_at: Spot? = none
var press: Press? = none

// Just where the mouse or the finger is. The keys only point at a whole patch.
var tip: Point? = none
pub live is_by_keys = @tip is none

pub live pointed_crack: Spot? = if @tip is some(point) {
  crack_at(point, visit.shown.stones, lens.animals.crabs)
} else {
  none
}

// The pool as it would be if the stone were set down now.
pub live preview = if @hold is some(Hold { stone, place: some(place) }) {
  visit.shown.with_stone(stone, place)
} else {
  visit.shown
}

// `reach` is how near the point a stone has to be. The twin is only for looking at, so it has no
// stones to lift.
pub fn stone_near(point: Point, reach: F64) -> Stone? {
  if lens.is_starless { return none }
  stone = nearest_stone(visit.pool.stones, point)
  if stone_point(visit.pool.stones.places[stone]).distance_to(point) > reach { return none }
  stone
}

pub fn press_at(point: Point, pointer: Int, reach: F64) {
  if @press is not none { return }
  lens.clear_pick()
  stone = if @hold is none { stone_near(point, reach) } else { none }
  if stone is some(found) { lift(found) }
  @press = Press { pointer, start: point, is_lifting: stone is not none }
  aim(point)
  move_to(point, pointer)
}

pub fn move_to(point: Point, pointer: Int) {
  if edit @press is some(pressing) {
    if pressing.pointer != pointer { return }
    if pressing.is_lifting and pressing.start.distance_to(point) < drag_distance { return }
    pressing.is_lifting = false
  }

  aim(point)
  if edit @hold is some(held) { held.place = stone_place_at(point) }
}

fn aim(point: Point) {
  @pointed_at = patch_at(point)
  @tip = point
}

pub fn release(pointer: Int) {
  pressing = copy @press else return
  if pressing.pointer != pointer { return }
  @press = none
  if not pressing.is_lifting { set_down() }
}

pub fn leave() {
  @pointed_at = none
  @tip = none
}

// Moves the held stone by whole patches, or the place that's pointed at if there isn't one.
pub fn step(right: Int, down: Int) {
  from = @hold?.place else @pointed_at else visit.pool.star
  to = spot_at(column_of(from) + right, row_of(from) + down) else from
  @pointed_at = to
  @tip = none
  if edit @hold is some(held) { held.place = to }
}

pub fn lift_or_set_down() {
  if @hold is not none { return set_down() }
  if lens.is_starless { return }
  lift(stone_for_keys(visit.pool.stones, @pointed_at else visit.pool.star))
}

fn lift(stone: Stone) {
  visit.skip_playback()
  lens.clear_pick()
  @hold = Hold { stone, place: visit.pool.stones.places[stone] }
}

pub fn put_back() {
  @hold = none
  @press = none
}

fn set_down() {
  held = copy @hold else return
  put_back()
  place = held.place else return
  if visit.pool.stones.at(place) is some(other) {
    if other != held.stone { toasts.show("There's a stone there already.") }
    return
  }

  visit.shift_stone(held.stone, place)
}
