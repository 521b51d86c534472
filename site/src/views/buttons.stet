// The buttons that give commands: those that pass time or skip it, and those that move the stones.
import icons { Icon }
import ../state/commands { Command }
import ../state/hand
import ../state/visit

pub view SkipButton() {
  <button on.click={commands.click(:skip, event)}>
    <Icon name={icons.skip_forward}/>
    "Skip ahead"
  </button>
}

pub view UndoButton() {
  <button
    class="ghost icon"
    aria-label="Undo"
    data-tip="Undo a stone's move"
    disabled={not visit.can_undo}
    on.click={commands.click(:undo, event)}
  >
    <Icon name={icons.undo_2}/>
  </button>
}

pub view TideButtons() {
  <CommandButton command={:next_season}>
    <Icon name={icons.fast_forward}/>"Next season"
  </CommandButton>
  <CommandButton class="primary tide" command={:next_tide}>
    <Icon name={icons.waves}/>
    "Next low tide"
  </CommandButton>
}

pub view Arrangement() {
  <div class="arrangement" on.mousedown={keep_hold(event)}>
    <CommandButton command={:remember} is_ready={commands.can_arrange}>
      "Remember stones"
    </CommandButton>
    <CommandButton
      command={:return_stones}
      is_ready={commands.can_arrange and visit.game.can_return_stones()}
    >
      "Return stones"
    </CommandButton>
  </div>
}

// If a button took the focus, a held stone would go back before its command knew of it.
pub fn keep_hold(event: PointerEvent) {
  if hand.hold is not none { event.prevent_default() }
}

// It does nothing during a playback, or until it's ready. But it isn't `disabled`, which would take
// the focus from it, and keep it from putting back a held stone.
view CommandButton(command: Command, is_ready: Bool = true, children: view(), ...button) {
  var began_in_playback = false

  <button
    ...
    aria-disabled={visit.is_playing or not is_ready}
    on.pointerdown={@began_in_playback = visit.is_playing}
    on.keydown={
      if event.key is "Enter" | " " and not event.repeat { @began_in_playback = visit.is_playing }
    }
    on.click={
      commands.click(command, event, began_in_playback: @began_in_playback)
      @began_in_playback = false
    }
  >
    children()
  </button>
}
