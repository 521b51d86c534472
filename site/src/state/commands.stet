// What the buttons and their shortcuts do.
import widgets/shortcuts
import widgets/toasts
import ./hand
import ./lens
import ./pointer { device_of }
import ./visit

pub type Command = next_tide | next_season | skip | undo | remember | return_stones | escape

pub const all: List<shortcuts.Command<Command>> = [
  shortcuts.Command { id: Command.next_tide, label: "Next low tide", keys: "n" },
  shortcuts.Command { id: Command.next_season, label: "Next season", keys: "s" },
  shortcuts.Command { id: Command.undo, label: "Undo a stone's move", keys: "mod+z" },
  shortcuts.Command { id: Command.remember, label: "Remember stones", keys: "k" },
  shortcuts.Command { id: Command.return_stones, label: "Return stones", keys: "r" },
  shortcuts.Command {
    id: Command.escape,
    label: "Skip ahead, or put the stone back",
    keys: "escape",
  },
]

// The stones are neither remembered nor returned while the page shows a playback or the twin.
pub live can_arrange = not visit.is_playing and not lens.is_starless

// A stray press passes no time, and neither remembers nor returns the stones. It's the rest of a
// double click, a key that's being held down, or a press that began during a playback.
pub fn run(command: Command, is_stray: Bool) {
  was_holding = hand.hold is not none
  hand.put_back()

  // The page was showing the pool as if that stone were set down, so nothing more is done.
  if was_holding {
    if command is :next_tide | :next_season {
      toasts.show("You were holding a stone. It went back, and no tide has passed.")
    }

    return
  }

  match command {
    :next_tide | :next_season if is_stray or visit.is_playing => return
    :next_tide => visit.pass_tide()
    :next_season => visit.pass_season()
    :skip => visit.skip_playback()
    :undo => visit.undo_shift()
    :remember | :return_stones if is_stray or not @can_arrange => return
    :remember => visit.remember_stones()
    :return_stones => visit.return_stones()
    :escape => {
      visit.skip_playback()
      lens.clear_pick()
    }
  }
}

// A browser may not count a finger's taps, so those are timed here. A pen's are left to the browser
// to count, as a mouse's clicks are.
const double_tap_ms = 400.0

var last_tap: (Command, F64)? = none

pub fn click(command: Command, event: PointerEvent, began_in_playback: Bool = false) {
  is_finger = device_of(event) == :finger

  // A tide can't be undone, so its buttons are wary of a tap that follows one on any other.
  is_double_tap = is_finger
    and @last_tap is some((tapped, time))
    and event.time_stamp - time < double_tap_ms
    and (tapped == command or command is :next_tide | :next_season)
  if is_finger { @last_tap = (command, event.time_stamp) }
  run(command, event.click_count > 1 or is_double_tap or began_in_playback)
}

pub fn adopt(name: Str) {
  lens.show_starless(false)
  lens.clear_pick()
  visit.adopt(name)
}
