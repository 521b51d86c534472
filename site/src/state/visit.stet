// The player's pool, and the playback of its tides.
import storage
import extra/undo
import widgets/toasts
import ../art/motion { Grazing, Motion, Phase }
import ../rules/game { Game }
import ../rules/grid { Spot }
import ../rules/pool { Pool }
import ../rules/season { tide_in_season, tides_a_season }
import ../rules/star { Trip }
import ../rules/stones { Stone }
import ./lens

// Everyone's first pool is the same one, which was picked as a good one to learn on.
live saved = storage.slot(
  "pool",
  Game("Otter Hollow", 2),
  shows_notice: false,
  on.outside_change: clear_undo_and_playback(),
)

pub live game = @saved.value
pub live pool = @game.pool
pub live is_save_unreadable = @saved.is_unreadable
pub live is_unsaved = @saved.has_failed

// Tides take effect at once, and are then played back on a copy of the game as it was. So a
// playback can be cut short at any moment, and nothing is lost.
var past: Game? = none
pub var moving: Motion? = none

// Everything on the page reads these, so the figures keep in step with the picture.
pub live shown_game = @past else @game
pub live shown = @shown_game.pool
pub live is_playing = @past is not none

// The pool before and after the player last passed time. It isn't saved, and is only given out
// while the page shows the low tide that they came to.
var passage: (Pool, Pool)? = none

pub live last_passage = if @passage is some((_, after)) and after.is_same_low_tide(@shown) {
  @passage
} else {
  none
}

// Stones can be put back, but only until the tide comes in.
var history = undo.History<Pool>.new(max_steps: 50)
pub live can_undo = @history.can_undo()

// Neither is of any use once the game has been replaced, by a new pool or by another tab's save.
fn clear_undo_and_playback() {
  @history.clear()
  skip_playback()
}

// A tab can miss another's save, and then the player has chosen by a pool that's no longer there.
// Such a tab only catches up, and this returns false.
fn save(changed: Game) -> Bool {
  seen = copy @game
  is_saved = @saved.change(it => {
    if it != seen { return false }
    it = changed
    true
  })

  if not is_saved {
    clear_undo_and_playback()
    toasts.show("Your pool had changed in another tab, so this one has only caught up.")
  }

  is_saved
}

pub fn adopt(name: Str) {
  if save(Game(name, Random.below(1_000_000_000))) { clear_undo_and_playback() }
}

pub fn shift_stone(stone: Stone, place: Spot) {
  var shifted = copy @game
  if shifted.shift_stone(stone, place) is some(before) { save_move(shifted, before) }
}

pub fn remember_stones() {
  var noted = copy @game
  noted.remember_stones()
  if save(noted) { toasts.show("Stones remembered.") }
}

pub fn return_stones() {
  var returned = copy @game
  if returned.return_stones() is some(before) { save_move(returned, before) }
}

// However many stones have moved, it's one step for Undo.
fn save_move(moved: Game, before: Pool) {
  if not save(moved) { return }
  @history.record(before)
  if moved.pool.star != before.star {
    toasts.show("You opened the star's nook, so it dropped back into the water.")
  }
}

pub fn undo_shift() {
  var earlier = copy @pool, restored = copy @game
  if not @history.undo(edit earlier) { return }
  restored.take_back(earlier)
  _ = save(restored)
}

pub fn pass_tide() { pass_tides(1) }

pub fn pass_season() { pass_tides(tides_a_season + 1 - tide_in_season(@pool.tide)) }

fn pass_tides(count: Int) {
  before = copy @game
  var later = copy before
  later.pass_tides(count)
  if not save(later) { return }
  @history.clear()
  @passage = (before.pool, later.pool)
  if not Window.matches_media("(prefers-reduced-motion: reduce)") { play_back(before, count) }
}

pub fn skip_playback() {
  play_back.stop()
  @past = none
  @moving = none
}

action play_back(before: Game, count: Int) {
  restart if running

  // A run of tides is a time-lapse, in which the sea only comes in once so that it doesn't flash.
  pace = if count == 1 { 1.0 } else { 0.35 }
  var replayed = copy before
  for tide in 1..=count {
    @past = replayed
    if replayed.forage() is some(trip) { await play_trip(trip, replayed, pace) }
    if tide == count { await play(:flooding, 0.7) }
    at_low_tide = copy replayed.pool
    replayed.flood()
    await play_grazing(at_low_tide, replayed.pool, tide == count, pace)
  }

  @past = replayed
  await play(:ebbing, 0.8)
  @past = none
  @moving = none
}

fn play_trip(trip: Trip, fed: Game, pace: F64) {
  await play(:crawling(trip.out), pace * 0.22 * F64(trip.out.size))
  await play(:feeding(trip.meal), pace * 0.6)
  @past = fed
  await play(:crawling(trip.back.reversed()), pace * 0.18 * F64(trip.back.size))
}

// Only the limpet of the pool that's being shown is waited for.
fn play_grazing(before: Pool, after: Pool, is_under_sea: Bool, pace: F64) {
  walk = if lens.is_starless {
    after.starless_animals.limpet_walk(before.starless_animals, after.starless)
  } else {
    after.animals.limpet_walk(before.animals, after.bed)
  }

  steps = walk else return
  seconds = pace * 0.45 * F64(steps.size)
  await play(:grazing(Grazing { steps, is_starless: lens.is_starless, is_under_sea }), seconds)
}

fn play(phase: Phase, seconds: F64) {
  @moving = Motion { phase, progress: 0.0 }
  start = await Window.next_frame()
  var progress = 0.0
  while progress < 1.0 {
    progress = min(((await Window.next_frame()) - start) / (seconds * 1000.0), 1.0)
    @moving = Motion { phase, progress }
  }
}
