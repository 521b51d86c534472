// What the star means to do at this low tide, and who the stones leave uncovered.
import ../rules/pool { Pool }
import ../state/hand
import ../state/lens
import ../state/visit
import ./words

pub view Forecast() {
  <section class="panel forecast">
    <h2>
      if lens.is_starless { "A pool with no star" } else { "The star's next meal" }
    </h2>
    if lens.is_starless {
      <p class="plan">
        "In 1963, Robert Paine began prying the stars off a stretch of shore, and mussels took it over. He called the star a keystone species."
      </p>
    } else if visit.is_playing {
      <p class="plan muted">"The star feeds, and the sea comes and goes…"</p>
    } else {
      <Plan pool={hand.preview}/>
    }
    <Warning/>
  </section>
}

view Plan(pool: Pool) {
  live trip = pool.plan()
  live moisture = pool.season().moisture

  if @trip is some(trip) {
    <p class="plan">{words.plan(pool, trip)}</p>
    <div class="drops" aria-hidden="true">
      for drop in 0..@moisture { <i class.spent={drop >= @moisture - trip.cost}></i> }
    </div>
    <p class="cost muted">"The trip takes {trip.cost} of its {@moisture} drops of moisture."</p>
  } else {
    <p class="plan">"It can't reach a meal and get back, so it will go hungry."</p>
    <p class="cost muted">"Lay stones toward the mussels to give it a damp route."</p>
  }
}

// A phone shows this by the tide's buttons, and any other screen in the forecast.
pub view Warning() {
  <div class="uncovered" aria-live="polite">
    if not lens.is_starless and not visit.is_playing { {words.uncovered(hand.preview)} }
  </div>
}
