// The panorama of the seasons, and the story of the gap that's chosen in it.
import browser
import icons { Icon }
import ../art/graphics
import ../art/panorama
import ../rules/journal { Journal }
import ../rules/season { tides_a_season, tides_a_year }
import ../state/lens
import ../state/visit
import ./words

live journal = visit.shown_game.journal

// The first tides of the oldest and the newest four seasons that can be shown.
live earliest =
  ((@journal.counts.first()?.tide else 0) + tides_a_season - 1) / tides_a_season * tides_a_season

live latest = max(visit.shown.tide / tides_a_season - 3, 0) * tides_a_season

pub view Seasons() {
  // It's none while the panorama keeps up with the present.
  var turned_back_to: Int? = none
  live first_tide: Size = min(@turned_back_to else @latest, @latest)

  fn turn(years: Int) {
    wanted = max(@first_tide + years * tides_a_year, @earliest)
    @turned_back_to = if wanted >= @latest { none } else { wanted }
  }

  task follow_present {
    run while @turned_back_to is none
    restart on visit.shown.tide

    await next_draw()
    scroll_to(visit.shown.tide - @first_tide)
  }

  <section id="seasons" class="panel seasons">
    <header>
      <hgroup>
        <h2>"The seasons"</h2>
        <p class="muted">
          "Each stalk is a gap that the star opened. Its newcomers grow upward in the order they came."
        </p>
      </hgroup>
      <button class="small" disabled={@first_tide <= @earliest} on.click={turn(-1)}>
        <Icon name={icons.chevron_left}/>"Earlier"
      </button>
      <button class="small" disabled={@first_tide >= @latest} on.click={turn(1)}>
        "Later"<Icon name={icons.chevron_right}/>
      </button>
    </header>
    <div class="scroller"><Panorama first_tide={@first_tide}/></div>
    <footer>
      <Story/>
      <p class="key">
        <span class="with-star">"Species with the star"</span>
        <span class="starless">"Without"</span>
      </p>
    </footer>
  </section>
}

// In a frame that's too narrow for the whole year, this puts a tide's column and the one before it
// in the middle. It moves only the frame, where `scroll_into_view` would move the page too.
fn scroll_to(column: Int) {
  frame = document.element("div.scroller")
  left_edge = F64(frame.scroll_width) * F64(column) / F64(tides_a_year)
  frame.scroll_left = left_edge - F64(frame.client_width) / 2.0
}

// The canvas has twice the pixels of the drawing, so that it's sharp at any usual size.
fn paint(journal: Journal, first_tide: Size) {
  canvas = document.element("canvas#panorama")
  pen = graphics.pen_of(canvas) else return
  pen.set_transform(2, 0, 0, 2, 0, 0)
  panorama.draw_panorama(pen, journal, first_tide, visit.shown.tide)
}

view Panorama(first_tide: Size) {
  task repaint {
    restart on @journal, first_tide, graphics.restorations

    await next_draw()
    paint(@journal, first_tide)
  }

  <div class="panorama">
    <canvas id="panorama" width="2400" height="880" aria-hidden="true"></canvas>
    <div class="season-names">
      for season in 0..4 {
        <span>{words.season_and_year(first_tide + season * tides_a_season)}</span>
      }
    </div>
    <div class="gaps">
      for tide in first_tide..first_tide + tides_a_year {
        if @journal.gap_at(tide) is some(gap) {
          <button
            class="plain gap"
            aria-label="Gap of {words.date(tide)}"
            aria-pressed={lens.gap?.tide == tide}
            on.click={lens.toggle(:gap(gap.tide))}
          ></button>
        } else {
          <span></span>
        }
      }
    </div>
  </div>
}

view Story() {
  <p class="story" aria-live="polite">
    if lens.gap is some(gap) {
      {words.story(gap, visit.shown.bed[gap.spot].height)}
    } else if @journal.gaps.is_empty() {
      <span class="muted">"No gaps yet. The star's first meal will open one."</span>
    } else {
      <span class="muted">
        "Choose a stalk to read its story, and to light up its patch in the pool."
      </span>
    }
  </p>
}
