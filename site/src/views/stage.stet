// The picture of the pool, with the buttons that arrange its stones and move time on.
import browser
import icons { Icon }
import ../art/brush { fitted_pen }
import ../art/graphics
import ../art/layout { height, width }
import ../art/painter { Painter }
import ../art/rock { rim_color }
import ../art/scene { Pointing, scene_of, starless_scene_of }
import ../rules/grid { Spot }
import ../rules/species { Height }
import ../rules/stones { shades }
import ../state/commands { Command }
import ../state/hand
import ../state/lens
import ../state/pointer { device_of, pointer_of }
import ../state/visit
import ./forecast { Warning }
import ./words

live picture = if lens.is_starless {
  starless_scene_of(visit.shown)
} else {
  scene_of(hand.preview, remembered: visit.shown_game.remembered)
}

live pointing = Pointing { spot: hand.pointed_at, stone: hand.hold?.stone, picked_out: lens.lit }

live caption = choose_caption()

fn choose_caption() -> Text {
  if hand.hold is some(held) { return holding_caption(held) }
  if hand.pointed_at is some(spot) { return patch_caption(spot) }
  if lens.is_starless {
    return "The same rock, the same stones and the same tides, had there never been a star."
  }

  "Drag a stone to give the star a damp route. It can reach anything inside the dashed line."
}

// A finger can't touch a patch that's beside a stone without lifting that stone, so its animals are
// named until the stone is moved.
fn holding_caption(held: hand.Hold) -> Text {
  text = words.holding(visit.pool, held.stone, held.place, held.grip is :tapped(_))
  (home, spot) = (visit.pool.stones.places[held.stone], hand.pointed_at else return text)
  if held.place != home or not shades(home, spot) { return text }
  text + words.visitors(visit.pool.animals, spot)
}

fn crack_caption(place: Spot) -> Text {
  words.crack(lens.bed, lens.animals, place, visit.shown.stones.places.has(place))
}

fn patch_caption(spot: Spot) -> Text {
  visitors = words.visitors(lens.animals, spot)
  if hand.pointed_crack is some(place) { return crack_caption(place) + visitors }

  has_choice = not lens.is_starless and not visit.is_playing
  var text = if has_choice {
    words.closer_look(visit.shown, spot)
  } else {
    "{words.describe(lens.bed[spot])}."
  }

  text.add(visitors)

  // The keys point at a stone by way of its patch.
  is_at_stone = hand.is_by_keys and visit.shown.stones.places.has(spot)
  if is_at_stone or lens.animals.crabs.has(spot) { text.add(" {crack_caption(spot)}") }
  text
}

fn animate(canvas: HTMLCanvasElement) {
  var painting = Painter(visit.shown.bed)
  loop {
    now = await Window.next_frame()
    is_still = Window.matches_media("(prefers-reduced-motion: reduce)")
    pen = fitted_pen(canvas, width, height) else return
    painting.paint(
      pen,
      @picture,
      @pointing,
      visit.moving,
      if is_still { 0.0 } else { now / 1000.0 },
    )
  }
}

pub view Stage() {
  <section class="stage" aria-label="The pool">
    <Rock key={visit.shown.seed}/>
    // Skip ahead has a place to itself, where a press that comes too late finds nothing.
    <div class="strip">
      if visit.is_playing {
        <button on.click={commands.click(:skip, event)}>
          <Icon name={icons.skip_forward}/>
          "Skip ahead"
        </button>
      } else {
        <span class="muted">"Rock heights"</span>
      }
      <HeightKey/>
    </div>
    <TwinSwitch/>
    <Arrangement/>
    <div class="controls" on.mousedown={keep_hold(event)}>
      <Warning/>
      <p class="caption" aria-live="polite">{@caption}</p>
      <Buttons/>
    </div>
    <Changes/>
  </section>
}

// If a button took the focus, a held stone would go back before its command knew of it.
fn keep_hold(event: PointerEvent) {
  if hand.hold is not none { event.prevent_default() }
}

fn press_key(event: KeyEvent) {
  match event.key {
    "ArrowLeft" => hand.step(-1, 0)
    "ArrowRight" => hand.step(1, 0)
    "ArrowUp" => hand.step(0, -1)
    "ArrowDown" => hand.step(0, 1)
    "Enter" | " " => if not event.repeat { hand.lift_or_set_down() }
    else => return
  }

  event.prevent_default()
}

view Rock() {
  var is_over_stone = false

  task paint {
    restart on graphics.restorations

    await next_draw()
    await animate(document.element("canvas#pool"))
  }

  <canvas
    id="pool"
    tabindex="0"
    role="application"
    aria-label="The rock. The arrow keys look around, and Enter lifts the nearest stone or sets it down."
    class.over-stone={@is_over_stone}
    class.holding={hand.hold is not none}
    on.pointerdown={if event.button == 0 { hand.press_at(pointer_of(event)) }}
    on.pointermove={
      hand.move_to(pointer_of(event))
      @is_over_stone = hand.stone_near(pointer_of(event)) is not none
    }
    on.pointerup={hand.release(pointer_of(event))}
    on.pointercancel={hand.put_back()}
    on.pointerleave={hand.leave(device_of(event))}
    on.blur={hand.put_back()}
    on.keydown={press_key(event)}
  ></canvas>
}

view HeightKey() {
  <ul class="heights" aria-label="The color of each height's rim">
    for level in Height.all.reversed() {
      <li><i style.background-color={rim_color(level)}></i>{words.capitalized(level.label)}</li>
    }
  </ul>
}

view TwinSwitch() {
  <div class="segmented twin-switch" role="group" aria-label="Which pool to show">
    <button aria-pressed={not lens.is_starless} on.click={lens.show_starless(false)}>
      "Your pool"
    </button>
    <button aria-pressed={lens.is_starless} on.click={lens.show_starless(true)}>
      "Without the star"
    </button>
  </div>
}

view Arrangement() {
  <div class="arrangement" on.mousedown={keep_hold(event)}>
    <CommandButton command={:remember} is_ready={commands.can_arrange}>
      "Remember stones"
    </CommandButton>
    <CommandButton
      command={:return_stones}
      is_ready={commands.can_arrange and visit.game.can_return_stones()}
    >
      "Return stones"
    </CommandButton>
  </div>
}

view Changes() {
  <p class="changes" role="status">
    if visit.last_passage is some((before, after)) {
      if lens.is_starless { <span class="muted">"In your pool. "</span> }
      {words.changes(before, after)}
    }
  </p>
}

view Buttons() {
  <button
    class="ghost icon"
    aria-label="Undo"
    data-tip="Undo a stone's move"
    disabled={not visit.can_undo}
    on.click={commands.click(:undo, event)}
  >
    <Icon name={icons.undo_2}/>
  </button>
  <CommandButton command={:next_season}>
    <Icon name={icons.fast_forward}/>"Next season"
  </CommandButton>
  <CommandButton class="primary tide" command={:next_tide}>
    <Icon name={icons.waves}/>
    "Next low tide"
  </CommandButton>
}

// It does nothing during a playback, or until it's ready. But it isn't `disabled`, which would take
// the focus from it, and keep it from putting back a held stone.
view CommandButton(command: Command, is_ready: Bool = true, children: view(), ...button) {
  var began_in_playback = false

  <button
    ...
    aria-disabled={visit.is_playing or not is_ready}
    on.pointerdown={@began_in_playback = visit.is_playing}
    on.keydown={
      if event.key is "Enter" | " " and not event.repeat { @began_in_playback = visit.is_playing }
    }
    on.click={
      commands.click(command, event, began_in_playback: @began_in_playback)
      @began_in_playback = false
    }
  >
    children()
  </button>
}
