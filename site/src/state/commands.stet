// What the buttons and their shortcuts do.
import widgets/shortcuts
import ./hand
import ./lens
import ./visit

pub type Command = next_tide | next_season | undo | put_back

pub const all: List<shortcuts.Command<Command>> = [
  shortcuts.Command { id: Command.next_tide, label: "Next low tide", keys: "n" },
  shortcuts.Command { id: Command.next_season, label: "Next season", keys: "s" },
  shortcuts.Command { id: Command.undo, label: "Undo a stone's move", keys: "mod+z" },
  shortcuts.Command { id: Command.put_back, label: "Put the stone back", keys: "escape" },
]

// A stone that's still in the hand goes back first, whatever the command.
pub fn run(command: Command) {
  was_holding = hand.hold is not none
  hand.put_back()
  match command {
    // This skips a playback, so that a double click doesn't spend a second tide unseen.
    :next_tide => if visit.is_playing { visit.skip_playback() } else { visit.pass_tide() }
    :next_season => if not visit.is_playing { visit.pass_season() }
    :undo => if not was_holding { visit.undo_shift() }
    :put_back => lens.clear_pick()
  }
}

pub fn adopt(name: Str) {
  lens.show_starless(false)
  lens.clear_pick()
  visit.adopt(name)
}
