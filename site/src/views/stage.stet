// The panel that has the rock, with its key, its caption and its buttons.
import ../art/rock { rim_color }
import ../rules/species { Height }
import ../state/lens
import ../state/visit
import ./buttons { Arrangement, SkipButton, TideButtons, UndoButton, keep_hold }
import ./caption { Caption }
import ./forecast { Warning }
import ./rock_canvas { Rock }
import ./words

pub view Stage() {
  <section class="stage" aria-label="The pool">
    <Rock key={visit.shown.seed}/>
    // Skip ahead has a place to itself, where a press that comes too late finds nothing.
    <div class="strip">
      if visit.is_playing {
        <SkipButton/>
      } else {
        <span class="muted">"Rock heights"</span>
      }
      <HeightKey/>
    </div>
    <TwinSwitch/>
    <Arrangement/>
    <div class="controls" on.mousedown={keep_hold(event)}>
      <Warning/>
      <Caption/>
      <UndoButton/>
      <TideButtons/>
    </div>
    <Changes/>
  </section>
}

view HeightKey() {
  <ul class="heights" aria-label="The color of each height's rim">
    for level in Height.all.reversed() {
      <li><i style.background-color={rim_color(level)}></i>{words.capitalized(level.label)}</li>
    }
  </ul>
}

view TwinSwitch() {
  <div class="segmented twin-switch" role="group" aria-label="Which pool to show">
    <button aria-pressed={not lens.is_starless} on.click={lens.show_starless(false)}>
      "Your pool"
    </button>
    <button aria-pressed={lens.is_starless} on.click={lens.show_starless(true)}>
      "Without the star"
    </button>
  </div>
}

view Changes() {
  <p class="changes" role="status">
    if visit.last_passage is some((before, after)) {
      if lens.is_starless { <span class="muted">"In your pool. "</span> }
      {words.changes(before, after)}
    }
  </p>
}
